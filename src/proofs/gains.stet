// Why a trial's figures are those of the pixels, and why more suspects gain more.
part of trial

spec fn Score.sums_up(self, outcome: Outcome) -> Bool {
  stopwatch = outcome.stopwatch
  @visible == outcome.ledger.visible
    and @qualifying_ms == range_list(0, stopwatch.now).count(ms => stopwatch.qualifies_at(ms))
}

spec fn has_qualifying(outcome: Outcome, showing: Showing) -> Bool {
  outcome.stopwatch.showings.has(showing)
    and showing.to - showing.from >= outcome.stopwatch.rule.for_ms
}

spec fn Gain.compares(self, real: Outcome, tried: Outcome) -> Bool {
  @banner == real.banner
    and @total == real.ledger.total
    and @was.sums_up(real)
    and @now.sums_up(tried)
    and every showing: Showing {
      @new_showings.has(showing)
        == (has_qualifying(tried, showing) and not has_qualifying(real, showing))
    }
}

proof fn gain_is_true(scene: Scene, edited: Scene, real: Outcome, tried: Outcome, gain: Gain) {
  require is_outcome(real, scene) and is_outcome(tried, edited)
  require tried.banner == real.banner and gain.compares(real, tried)
  claim gain.is_between(scene, edited)

  score_is_true(scene, real, gain.was)
  score_is_true(edited, tried, gain.now)  // Each side is an ordinary replay of its own scene.
  prove every showing: Showing {
    has_qualifying(real, showing) == qualifies(scene, real.banner, showing)
      and has_qualifying(tried, showing) == qualifies(edited, real.banner, showing)
  } by {
    showing_is_true(scene, real, showing)
    showing_is_true(edited, tried, showing)  // The same goes for the showings.
  }
}

proof fn showing_is_true(scene: Scene, outcome: Outcome, showing: Showing) {
  spec stopwatch = outcome.stopwatch

  require is_outcome(outcome, scene)

  claim has_qualifying(outcome, showing) == qualifies(scene, outcome.banner, showing)

  stopwatch.lists_whole_stretches(showing)
}

proof fn score_is_true(scene: Scene, outcome: Outcome, score: Score) {
  spec stopwatch = outcome.stopwatch

  require is_outcome(outcome, scene) and score.sums_up(outcome)

  claim score.is_of(scene, outcome.banner)

  prove every from in 0..scene.end_ms, to in 0..=scene.end_ms {
    stopwatch.is_enough(from, to) == is_enough(scene, outcome.banner, from, to)
  }

  prove every ms in 0..scene.end_ms {
    stopwatch.qualifies_at(ms) == qualifies_at(scene, outcome.banner, ms)
  }
}

proof fn more_suspects_gain_more(
  scene: Scene,
  suspect: Id,
  suspects: [Id],
  one: Trial,
  all: Trial,
) {
  require suspects.has(suspect)
  require one.is_of(scene, [suspect]) and all.is_of(scene, suspects)
  claim all.gains_as_much_as(one)

  prove is_clearer(all.edited, one.edited)
  prove every id: Int {
    qualifying_time(all.edited, id) >= qualifying_time(one.edited, id)
      and visible_pixel_ms(all.edited, id) >= visible_pixel_ms(one.edited, id)
  } by {
    no_time_is_lost(all.edited, one.edited, id)
  }

  prove every id in banners(scene.page) {
    if qualifying_time(scene, id) == 0 and qualifying_time(one.edited, id) > 0 {
      qualifying_time(all.edited, id) > 0
    }
  }
}

proof fn same_banners(clear: Scene, scene: Scene) {
  require is_clearer(clear, scene)
  claim banners(clear.page) == banners(scene.page)

  filter_same(
    range_list(0, scene.page.elements.size),
    id => clear.page.elements.get(id)?.is_banner == true,
    id => scene.page.elements.get(id)?.is_banner == true,
  )
}
