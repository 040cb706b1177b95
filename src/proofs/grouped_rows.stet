// Checks on what --group does to a banner's outcome: it merges rows, and changes nothing else.
part of outcome

// Of two outcomes that replays give for one banner, with and without grouping, only the rows
// differ.
pub proof fn grouping_changes_no_figure(scene: Scene, plain: Outcome, grouped: Outcome) {
  require plain.banner == grouped.banner
  require plain.is_true(scene, false, scene.end_ms) and grouped.is_true(scene, true, scene.end_ms)
  claim grouped.ledger.visible == plain.ledger.visible
    and grouped.ledger.total == plain.ledger.total
  claim grouped.stopwatch.history == plain.stopwatch.history

  // Showings are in order and never touch, so this leaves them no way to differ.
  claim every ms in 0..scene.end_ms {
    (any showing in grouped.stopwatch.showings { showing.has(ms) })
      == any showing in plain.stopwatch.showings { showing.has(ms) }
  }
}

// A grouped row's pixel-ms are exactly the sum of the rows that it replaces.
pub proof fn a_group_is_the_sum_of_its_rows(
  scene: Scene,
  plain: Outcome,
  grouped: Outcome,
  payer: Culprit,
) {
  spec banner = plain.banner
  spec rows = members(scene.page, true, banner, payer)

  require grouped.banner == banner and grouped.has_true_charge(scene, true, scene.end_ms, payer)
  require every row in rows { plain.has_true_charge(scene, false, scene.end_ms, row) }

  claim charge_of(grouped.ledger.charges, payer).pixel_ms
    == rows.sum(row => charge_of(plain.ledger.charges, row).pixel_ms)

  prove every ms in 0..scene.end_ms {
    owed_at(scene, true, ms, banner, payer)
      == rows.sum(row => owed_at(scene, false, ms, banner, row))
  } by {
    sum_same(
      rows,
      row => owed_at(scene, false, ms, banner, row),
      row => blamed_at(scene, ms, banner, row),
    )
  }

  sum_by_rows_or_columns(
    rows,
    range_list(0, scene.end_ms),
    (row, ms) => owed_at(scene, false, ms, banner, row),
    row => charge_of(plain.ledger.charges, row).pixel_ms,
    ms => owed_at(scene, true, ms, banner, payer),
  )
}
