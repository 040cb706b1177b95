import ./frame { Frame }
import ./page { Element, Length, Page }
import ./ranking { Ranking }

const header = Culprit { element: 2, effect: :cover }

// A square banner, with its top rows under a header.
fn covered(side: Length, rows: Length) -> View {
  var page = Page(side, side)
  banner = page.add(Element { name: "banner", width: side, height: side })
  _ = page.add(Element { name: "header", width: side, height: rows })
  ranking = Ranking(page)
  Frame(page, ranking).sightline(banner).view()
}

test "a culprit is charged for its pixels, for as long as it hid them" {
  var ledger = Ledger()
  ledger.add(covered(10, rows: 3), 100)
  ledger.add(covered(10, rows: 0), 50)
  ledger.add(covered(10, rows: 10), 0)
  ledger.add(covered(10, rows: 1), 10)
  expect ledger.total == 16_000 and ledger.visible == 12_900
  expect ledger.charges == Map.of_pairs([(header, Charge { pixel_ms: 3100, ms: 110, peak: 30 })])
}

test "the largest banner can be hidden for the longest time" {
  var ledger = Ledger()
  ledger.add(covered(1_000_000_000, rows: 1_000_000_000), 1_000_000_000_000)
  expect ledger.charges.get(header)?.pixel_ms == i128(1_000_000_000_000_000_000) * 1_000_000_000_000
}
