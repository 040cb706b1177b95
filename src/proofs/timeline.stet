// Why measuring once after each event gives the same answer as looking at every millisecond.
part of replay

spec fn Outcome.is_true(self, scene: Scene, end: Int) -> Bool {
  @stopwatch.rule == scene.rule
    and @has_true_history(scene, end)
    and @has_true_totals(scene, end)
    and every culprit: Culprit { @has_true_charge(scene, end, culprit) }
}

spec fn are_views(measurements: [Measurement], page: Page, outcomes: [Outcome]) -> Bool {
  measurements.size == outcomes.size and every at, each in measurements {
    each.banner == outcomes[at].banner and each.view.is_of(page, each.banner)
  }
}

// When the last of the first `count` events happened.
spec fn time_after(scene: Scene, count: Int) -> Int { scene.events.get(count - 1)?.at_ms else 0 }

// When the next one happens, or else the replay ends.
spec fn time_of_next(scene: Scene, count: Int) -> Int {
  scene.events.get(count)?.at_ms else scene.end_ms
}

// Whether this outcome is `before`, with the same view added for each millisecond up to `until`.
spec fn Outcome.has_held(self, before: Outcome, view: View, until: Int) -> Bool {
  from = before.stopwatch.now
  @banner == before.banner
    and @stopwatch.rule == before.stopwatch.rule
    and from <= until == @stopwatch.now
    and @stopwatch.history
      == before.stopwatch.history + range_list(from, until).map(_ => view.sight)
    and @ledger.total == before.ledger.total + view.sight.area * (until - from)
    and @ledger.visible == before.ledger.visible + view.sight.visible * (until - from)
    and every culprit: Culprit {
      charge_of(@ledger.charges, culprit).follows(
        charge_of(before.ledger.charges, culprit),
        lost_to(view.losses, culprit),
        until - from,
      )
    }
}

spec fn have_held(
  after: [Outcome],
  before: [Outcome],
  measurements: [Measurement],
  until: Int,
) -> Bool {
  after.size == before.size == measurements.size
    and every at, outcome in after { outcome.has_held(before[at], measurements[at].view, until) }
}

// Whether this page is on screen for all of a time.
spec fn stands(scene: Scene, page: Page, from: Int, to: Int) -> Bool {
  every ms in from..to { scene.page_at(ms) == page }
}

proof fn page_stands_between_events(scene: Scene, count: Int) {
  require 0 <= count <= scene.events.size

  spec next = time_of_next(scene, count)
  claim stands(scene, scene.page_after(count), time_after(scene, count), next)

  prove every at in count..scene.events.size { scene.events[at].at_ms >= next }

  prove every ms in time_after(scene, count)..next {
    scene.events.count(event => event.at_ms <= ms) == count
  }
}

// A sum grows evenly while what's added stays the same.
proof fn steady_sum(from: Int, to: Int, amount: Int, f: fn(Int) -> Int) {
  require 0 <= from <= to and every ms in from..to { f(ms) == amount }
  claim range_list(0, to).sum(f) == range_list(0, from).sum(f) + amount * (to - from)
  decreases to

  if from < to { steady_sum(from, to - 1, amount, f) }
}

proof fn steady_count(from: Int, to: Int, answer: Bool, f: fn(Int) -> Bool) {
  require 0 <= from <= to and every ms in from..to { f(ms) == answer }
  claim range_list(0, to).count(f)
    == range_list(0, from).count(f) + if answer { to - from } else { 0 }
  decreases to

  if from < to { steady_count(from, to - 1, answer, f) }
}

proof fn holding_keeps_charge_true(
  scene: Scene,
  before: Outcome,
  after: Outcome,
  culprit: Culprit,
  hidden: Int,
) {
  spec from = before.stopwatch.now
  spec to = after.stopwatch.now

  require from <= to and after.banner == before.banner and hidden >= 0
  require before.has_true_charge(scene, from, culprit)
  require every ms in from..to { blamed_at(scene, ms, before.banner, culprit) == hidden }
  require charge_of(after.ledger.charges, culprit)
    .follows(charge_of(before.ledger.charges, culprit), hidden, to - from)

  claim after.has_true_charge(scene, to, culprit)

  steady_sum(from, to, hidden, ms => blamed_at(scene, ms, before.banner, culprit))
  steady_count(from, to, hidden > 0, ms => blamed_at(scene, ms, before.banner, culprit) > 0)
  if from < to {
    prove blamed_at(scene, from, before.banner, culprit) == hidden
  }
}

proof fn holding_keeps_it_true(
  scene: Scene,
  page: Page,
  view: View,
  before: Outcome,
  after: Outcome,
) {
  spec from = before.stopwatch.now
  spec to = after.stopwatch.now

  require before.is_true(scene, from)
  require stands(scene, page, from, to) and view.is_of(page, before.banner)
  require after.has_held(before, view, to)

  claim after.is_true(scene, to)

  steady_sum(from, to, view.sight.area, ms => all_pixels(scene.page_at(ms), before.banner))
  steady_sum(from, to, view.sight.visible, ms => visible_pixels(scene.page_at(ms), before.banner))
  prove every culprit: Culprit { after.has_true_charge(scene, to, culprit) } by {
    holding_keeps_charge_true(scene, before, after, culprit, lost_to(view.losses, culprit))
  }
}

// `count` events have happened, and time passes until the next one.
proof fn all_stay_true(
  scene: Scene,
  count: Int,
  measurements: [Measurement],
  before: [Outcome],
  after: [Outcome],
) {
  require 0 <= count <= scene.events.size
  require are_views(measurements, scene.page_after(count), before)
  require every outcome in before { outcome.is_true(scene, time_after(scene, count)) }
  require have_held(after, before, measurements, time_of_next(scene, count))
  claim after.map(outcome => Int(outcome.banner)) == before.map(outcome => Int(outcome.banner))
  claim every at in 0..after.size { after[at].is_true(scene, time_of_next(scene, count)) } by {
    page_stands_between_events(scene, count)
    holding_keeps_it_true(
      scene,
      scene.page_after(count),
      measurements[at].view,
      before[at],
      after[at],
    )
  }
}

proof fn the_charged_hid_something(scene: Scene, outcome: Outcome) {
  require outcome.is_true(scene, scene.end_ms)
  claim every culprit, _ in outcome.ledger.charges { ever_hid(scene, outcome.banner, culprit) } by {
    prove any ms in 0..scene.end_ms { blamed_at(scene, ms, outcome.banner, culprit) > 0 }
    prove every ms in 0..scene.end_ms {
      if blamed_at(scene, ms, outcome.banner, culprit) > 0 {
        pixels.hides_any(scene.page_at(ms), culprit, outcome.banner)
      }
    } by {
      pixels.only_what_hides_is_blamed(scene.page_at(ms), culprit, outcome.banner)
    }
  }
}
