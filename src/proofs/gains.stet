// Why a trial's figures are those of the pixels, and why more suspects gain more.
part of trial

// Whether this is how a replay of the scene leaves the banner.
spec fn is_tally(tally: Tally, scene: Scene, banner: Int) -> Bool {
  tally.stopwatch.rule == scene.rule
    and tally.stopwatch.now == scene.end_ms
    and tally.visible == visible_pixel_ms(scene, banner)
    and every ms, sight in tally.stopwatch.history {
      sight.visible == pixels.visible_pixels(scene.page_at(ms), banner)
        and sight.area == all_pixels(scene.page_at(ms), banner)
    }
}

// Whether the source has each banner's figures in the edited scene.
spec fn Source.tells_of(self, real: [Outcome], edited: Scene) -> Bool {
  match self {
    :forks_of(suspect) => every outcome in real {
      is_tally(outcome.without(suspect), edited, outcome.banner)
    }
    :replayed(outcomes) => outcomes.size == real.size and every at, outcome in outcomes {
      outcome.banner == real[at].banner and is_outcome(outcome, edited)
    }
  }
}

spec fn Score.sums_up(self, tally: Tally) -> Bool {
  stopwatch = tally.stopwatch
  @visible == tally.visible
    and @qualifying_ms == range_list(0, stopwatch.now).count(ms => stopwatch.qualifies_at(ms))
}

spec fn has_qualifying(tally: Tally, showing: Showing) -> Bool {
  tally.stopwatch.showings.has(showing) and showing.to - showing.from >= tally.stopwatch.rule.for_ms
}

spec fn Gain.compares(self, real: Outcome, tried: Tally) -> Bool {
  @banner == real.banner
    and @total == real.ledger.total
    and @was.sums_up(real.tally())
    and @now.sums_up(tried)
    and every showing: Showing {
      @new_showings.has(showing)
        == (has_qualifying(tried, showing) and not has_qualifying(real.tally(), showing))
    }
}

proof fn gain_is_true(scene: Scene, edited: Scene, real: Outcome, tried: Tally, gain: Gain) {
  require is_outcome(real, scene) and is_tally(tried, edited, real.banner)
  require gain.compares(real, tried)
  claim gain.is_between(scene, edited)

  score_is_true(scene, real.banner, real.tally(), gain.was)
  score_is_true(edited, real.banner, tried, gain.now)  // Each side is a replay of its own scene.
  prove every showing: Showing {
    has_qualifying(real.tally(), showing) == qualifies(scene, real.banner, showing)
      and has_qualifying(tried, showing) == qualifies(edited, real.banner, showing)
  } by {
    showing_is_true(scene, real.banner, real.tally(), showing)
    showing_is_true(edited, real.banner, tried, showing)  // The same goes for the showings.
  }
}

proof fn showing_is_true(scene: Scene, banner: Int, tally: Tally, showing: Showing) {
  require is_tally(tally, scene, banner)
  claim has_qualifying(tally, showing) == qualifies(scene, banner, showing)

  tally.stopwatch.lists_whole_stretches(showing)
}

proof fn score_is_true(scene: Scene, banner: Int, tally: Tally, score: Score) {
  spec stopwatch = tally.stopwatch

  require is_tally(tally, scene, banner) and score.sums_up(tally)

  claim score.is_of(scene, banner)

  prove every from in 0..scene.end_ms, to in 0..=scene.end_ms {
    stopwatch.is_enough(from, to) == is_enough(scene, banner, from, to)
  }

  prove every ms in 0..scene.end_ms {
    stopwatch.qualifies_at(ms) == qualifies_at(scene, banner, ms)
  }
}

proof fn fork_is_a_replay(scene: Scene, edited: Scene, suspect: Id, banner: Int, fork: Tally) {
  require edited.is_without(scene, [suspect])
    and fork.is_without(scene, suspect, banner, scene.end_ms)
  claim is_tally(fork, edited, banner)

  prove every ms in 0..scene.end_ms {
    pixels.visible_pixels(edited.page_at(ms), banner)
        == pixels.visible_without(scene.page_at(ms), suspect, banner)
      and all_pixels(edited.page_at(ms), banner) == all_pixels(scene.page_at(ms), banner)
  } by {
    transparency.only_the_suspect_goes(edited, scene, suspect, banner, ms)
    transparency.no_pixel_is_lost(edited, scene, banner, ms)
  }
}

proof fn one_tally_has_one_score(scene: Scene, edited: Scene, banner: Int, tally: Tally) {
  require is_tally(tally, scene, banner) and is_tally(tally, edited, banner)
  claim qualifying_time(edited, banner) == qualifying_time(scene, banner)

  prove every from in 0..scene.end_ms, to in 0..=scene.end_ms {
    is_enough(edited, banner, from, to) == is_enough(scene, banner, from, to)
  }

  prove every ms in 0..scene.end_ms {
    qualifies_at(edited, banner, ms) == qualifies_at(scene, banner, ms)
  }
}

proof fn more_suspects_gain_more(
  scene: Scene,
  suspect: Id,
  suspects: [Id],
  one: Trial,
  all: Trial,
) {
  require suspects.has(suspect)
  require one.is_of(scene, [suspect]) and all.is_of(scene, suspects)
  claim all.gains_as_much_as(one)

  prove is_clearer(all.edited, one.edited)
  prove every id: Int {
    qualifying_time(all.edited, id) >= qualifying_time(one.edited, id)
      and visible_pixel_ms(all.edited, id) >= visible_pixel_ms(one.edited, id)
  } by {
    no_time_is_lost(all.edited, one.edited, id)
  }

  prove every id in banners(scene.page) {
    if qualifying_time(scene, id) == 0 and qualifying_time(one.edited, id) > 0 {
      qualifying_time(all.edited, id) > 0
    }
  }
}

proof fn same_banners(clear: Scene, scene: Scene) {
  require is_clearer(clear, scene)
  claim banners(clear.page) == banners(scene.page)

  filter_same(
    range_list(0, scene.page.elements.size),
    id => clear.page.elements.get(id)?.is_banner == true,
    id => scene.page.elements.get(id)?.is_banner == true,
  )
}
