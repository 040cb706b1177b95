// Why measuring only the last page of each moment that has events, and the page at the start, gives
// the same answer as looking at every millisecond. Measuring the pages that last no time adds
// nothing.
part of replay

spec fn are_views(
  measurements: [Measurement],
  page: Page,
  first: Page,
  is_grouped: Bool,
  outcomes: [Outcome],
) -> Bool {
  measurements.size == outcomes.size and every at, each in measurements {
    each.banner == outcomes[at].banner and is_view(each.view, page, first, is_grouped, each.banner)
  }
}

// When the last of the first `count` events happened.
spec fn time_after(scene: Scene, count: Int) -> Int { scene.events.get(count - 1)?.at_ms else 0 }

// When the next one happens, or else the replay ends.
spec fn time_of_next(scene: Scene, count: Int) -> Int {
  scene.events.get(count)?.at_ms else scene.end_ms
}

spec fn have_held(
  after: [Outcome],
  before: [Outcome],
  measurements: [Measurement],
  until: Int,
) -> Bool {
  after.size == before.size == measurements.size
    and every at, outcome in after { outcome.has_held(before[at], measurements[at].view, until) }
}

// Whether this page is on screen for all of a time.
spec fn stands(scene: Scene, page: Page, from: Int, to: Int) -> Bool {
  every ms in from..to { scene.page_at(ms) == page }
}

proof fn page_stands_between_events(scene: Scene, count: Int) {
  require 0 <= count <= scene.events.size

  spec next = time_of_next(scene, count)
  claim stands(scene, scene.page_after(count), time_after(scene, count), next)

  prove every at in count..scene.events.size { scene.events[at].at_ms >= next }

  prove every ms in time_after(scene, count)..next {
    scene.events.count(event => event.at_ms <= ms) == count
  }
}

// A sum grows evenly while what's added stays the same.
proof fn steady_sum(from: Int, to: Int, amount: Int, f: fn(Int) -> Int) {
  require 0 <= from <= to and every ms in from..to { f(ms) == amount }
  claim range_list(0, to).sum(f) == range_list(0, from).sum(f) + amount * (to - from)
  decreases to

  if from < to { steady_sum(from, to - 1, amount, f) }
}

proof fn steady_count(from: Int, to: Int, answer: Bool, f: fn(Int) -> Bool) {
  require 0 <= from <= to and every ms in from..to { f(ms) == answer }
  claim range_list(0, to).count(f)
    == range_list(0, from).count(f) + if answer { to - from } else { 0 }
  decreases to

  if from < to { steady_count(from, to - 1, answer, f) }
}

proof fn holding_keeps_charge_true(
  scene: Scene,
  is_grouped: Bool,
  before: Outcome,
  after: Outcome,
  culprit: Culprit,
  hidden: Int,
) {
  spec from = before.stopwatch.now
  spec to = after.stopwatch.now

  require from <= to and after.banner == before.banner and hidden >= 0
  require before.has_true_charge(scene, is_grouped, from, culprit)
  require every ms in from..to {
    owed_at(scene, is_grouped, ms, before.banner, culprit) == hidden
  }

  require charge_of(after.ledger.charges, culprit)
    .follows(charge_of(before.ledger.charges, culprit), hidden, to - from)

  claim after.has_true_charge(scene, is_grouped, to, culprit)

  steady_sum(from, to, hidden, ms => owed_at(scene, is_grouped, ms, before.banner, culprit))
  steady_count(
    from,
    to,
    hidden > 0,
    ms => owed_at(scene, is_grouped, ms, before.banner, culprit) > 0,
  )
  if from < to {
    prove owed_at(scene, is_grouped, from, before.banner, culprit) == hidden
  }
}

proof fn view_has_what_is_owed(
  scene: Scene,
  is_grouped: Bool,
  ms: Int,
  view: View,
  banner: Int,
  culprit: Culprit,
) {
  require is_view(view, scene.page_at(ms), scene.page, is_grouped, banner)
  claim owed_at(scene, is_grouped, ms, banner, culprit) == lost_to(view.losses, culprit)
}

proof fn holding_keeps_it_true(
  scene: Scene,
  is_grouped: Bool,
  page: Page,
  view: View,
  before: Outcome,
  after: Outcome,
) {
  spec from = before.stopwatch.now
  spec to = after.stopwatch.now

  require before.is_true(scene, is_grouped, from)
  require stands(scene, page, from, to)
    and is_view(view, page, scene.page, is_grouped, before.banner)
  require after.has_held(before, view, to)

  claim after.is_true(scene, is_grouped, to)

  steady_sum(from, to, view.sight.area, ms => all_pixels(scene.page_at(ms), before.banner))
  steady_sum(from, to, view.sight.visible, ms => visible_pixels(scene.page_at(ms), before.banner))
  prove every culprit: Culprit { after.has_true_charge(scene, is_grouped, to, culprit) } by {
    prove every ms in from..to {
      owed_at(scene, is_grouped, ms, before.banner, culprit) == lost_to(view.losses, culprit)
    } by {
      view_has_what_is_owed(scene, is_grouped, ms, view, before.banner, culprit)
    }

    holding_keeps_charge_true(
      scene,
      is_grouped,
      before,
      after,
      culprit,
      lost_to(view.losses, culprit),
    )
  }
}

// `count` events have happened, and time passes until the next one.
proof fn all_stay_true(
  scene: Scene,
  is_grouped: Bool,
  count: Int,
  measurements: [Measurement],
  before: [Outcome],
  after: [Outcome],
) {
  require 0 <= count <= scene.events.size
  require are_views(measurements, scene.page_after(count), scene.page, is_grouped, before)
  require every outcome in before { outcome.is_true(scene, is_grouped, time_after(scene, count)) }
  require have_held(after, before, measurements, time_of_next(scene, count))
  claim after.map(outcome => Int(outcome.banner)) == before.map(outcome => Int(outcome.banner))
  claim every at in 0..after.size {
    after[at].is_true(scene, is_grouped, time_of_next(scene, count))
  } by {
    page_stands_between_events(scene, count)
    holding_keeps_it_true(
      scene,
      is_grouped,
      scene.page_after(count),
      measurements[at].view,
      before[at],
      after[at],
    )
  }
}

proof fn the_charged_hid_something(scene: Scene, is_grouped: Bool, outcome: Outcome) {
  spec banner = outcome.banner

  require outcome.is_true(scene, is_grouped, scene.end_ms)

  claim every culprit, _ in outcome.ledger.charges {
    is_rightly_named(scene, is_grouped, banner, culprit)
  } by {
    prove every ms in 0..scene.end_ms {
      if owed_at(scene, is_grouped, ms, banner, culprit) > 0 {
        is_rightly_named(scene, is_grouped, banner, culprit)
      }
    } by {
      only_what_hides_owes(scene, is_grouped, ms, banner, culprit)
    }
  }
}

proof fn only_what_hides_owes(
  scene: Scene,
  is_grouped: Bool,
  ms: Int,
  banner: Int,
  culprit: Culprit,
) {
  require 0 <= ms < scene.end_ms
  claim owed_at(scene, is_grouped, ms, banner, culprit) == 0
    or is_rightly_named(scene, is_grouped, banner, culprit)

  prove every member: Culprit {
    blamed_at(scene, ms, banner, member) == 0 or ever_hid(scene, banner, member)
  } by {
    pixels.only_what_hides_is_blamed(scene.page_at(ms), member, banner)
  }
}
