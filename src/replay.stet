// Plays a scene's events in order, and measures every banner in each page that they put on screen.
import ./forks { Tally }
import ./frame { Culprit, Frame, View, lost_to }
import ./grouping { Groups, members }
import ./ledger { Ledger, charge_of }
import ./page { Id, Page, banners, is_banner_at }
import ./pixels { all_pixels, blamed_pixels, visible_pixels }
import ./ranking { Ranking }
import ./scene { Event, Scene }
import ./showing { Ms, Stopwatch }
import ./suspects { Lineup }
import ./totals { blamed_at, ever_hid, is_rightly_named, owed_at }

part proofs/forking, proofs/grouped_rows, proofs/timeline

pub data Outcome {
  banner: Id,
  stopwatch: Stopwatch,
  ledger: Ledger,
  forks: Map<Id, Tally> = Map(),  // how it fared without each suspect that ever hid any of it
}

pub data Measurement {
  banner: Id,
  view: View,
  visible_without: Map<Id, Int>,  // its pixels without each suspect that hides any of it now
}

spec fn Measurement.without(self, suspect: Id) -> Int {
  @visible_without.get(suspect) else @view.sight.visible
}

pub fn Outcome.tally(self) -> Tally { Tally { stopwatch: @stopwatch, visible: @ledger.visible } }

// Whether the history is that of the page as it stood in each millisecond before `end`.
pub spec fn Outcome.has_true_history(self, scene: Scene, end: Int) -> Bool {
  @stopwatch.now == end and every ms, sight in @stopwatch.history {
    sight.visible == visible_pixels(scene.page_at(ms), @banner)
      and sight.area == all_pixels(scene.page_at(ms), @banner)
  }
}

// How the banner has fared without a suspect. Until it forks, that's as it really has.
pub spec fn Outcome.without(self, suspect: Id) -> Tally {
  @forks.get(suspect) else Tally { stopwatch: @stopwatch, visible: @ledger.visible }
}

// Whether the totals are those of the same pages.
pub spec fn Outcome.has_true_totals(self, scene: Scene, end: Int) -> Bool {
  @ledger.total == range_list(0, end).sum(ms => all_pixels(scene.page_at(ms), @banner))
    and @ledger.visible == range_list(0, end).sum(ms => visible_pixels(scene.page_at(ms), @banner))
}

// Whether a culprit is charged for just the pixels that it owed in those pages.
pub spec fn Outcome.has_true_charge(
  self,
  scene: Scene,
  is_grouped: Bool,
  end: Int,
  culprit: Culprit,
) -> Bool {
  charge = charge_of(@ledger.charges, culprit)
  charge.pixel_ms == range_list(0, end).sum(ms => owed_at(scene, is_grouped, ms, @banner, culprit))
    and charge.ms
      == range_list(0, end).count(ms => owed_at(scene, is_grouped, ms, @banner, culprit) > 0)
    and (every ms in 0..end {
      owed_at(scene, is_grouped, ms, @banner, culprit) <= charge.peak
    })
    and (charge.peak == 0 or any ms in 0..end {
      owed_at(scene, is_grouped, ms, @banner, culprit) == charge.peak
    })
}

// Whether these are what replaying the scene gives.
pub spec fn are_outcomes(outcomes: [Outcome], scene: Scene) -> Bool {
  outcomes.map(outcome => Int(outcome.banner)) == banners(scene.page)
    and every outcome in outcomes { is_outcome(outcome, scene) }
}

pub spec fn is_outcome(outcome: Outcome, scene: Scene) -> Bool {
  outcome.stopwatch.rule == scene.rule
    and outcome.has_true_history(scene, scene.end_ms)
    and outcome.has_true_totals(scene, scene.end_ms)
}

// What a replay does beyond measuring each page that's on screen.
pub data Plan {
  suspects: List<Id> = [],     // also follow how each banner would fare without each of these
  is_grouped: Bool = false,    // charge each outermost pinned element and its contents as one cover
  measures_all: Bool = false,  // also measure the pages that last no time, for an observer to see
}

// A plain replay, which nobody observes.
pub fn outcomes_of(scene: Scene) -> List<Outcome> {
  claim are_outcomes(result, scene)

  run(scene, Plan {}, (_, _) => {})
}

// Returns an outcome for each banner, in the page's order. `observe` is given the measurements of
// each page, with the event that left it, or none at the start.
pub fn run<E>(
  scene: Scene,
  plan: Plan,
  observe: fn(Event?, [Measurement]) fails E,
) -> List<Outcome> {
  // Every banner gets one outcome, and nothing else does.
  claim if succeeds {
    result.map(outcome => Int(outcome.banner)) == banners(scene.page)
  }

  // Every banner is timed to the very end, by the scene's own rule.
  claim if succeeds {
    every outcome in result {
      outcome.stopwatch.now == scene.end_ms and outcome.stopwatch.rule == scene.rule
    }
  }

  claim if succeeds {
    every outcome in result {
      outcome.has_true_history(scene, scene.end_ms)
        and outcome.has_true_totals(scene, scene.end_ms)
        and every culprit: Culprit {
          outcome.has_true_charge(scene, plan.is_grouped, scene.end_ms, culprit)
        }
    }
  }

  claim if succeeds {
    every outcome in result, suspect in plan.suspects {
      outcome.without(suspect).is_without(scene, suspect, outcome.banner, scene.end_ms)
    }
  }

  // No showing has a millisecond in which too little of the banner could be seen.
  claim if succeeds {
    every outcome in result, showing in outcome.stopwatch.showings, ms in showing.from..showing.to {
      visible_pixels(scene.page_at(ms), outcome.banner) * 10_000
        > all_pixels(scene.page_at(ms), outcome.banner) * scene.rule.above_percent.units
    }
  }

  // Nothing is named as a culprit unless there was a time when it, or a member of its group, hid
  // one of the banner's pixels.
  claim if succeeds {
    every outcome in result {
      every culprit, _ in outcome.ledger.charges {
        is_rightly_named(scene, plan.is_grouped, outcome.banner, culprit)
      }
    }
  }

  var page = copy scene.page, outcomes = start(scene)
  ranking = Ranking(page)  // No event changes it, the lineup or the groups.
  lineup = Lineup(page, plan.suspects)
  groups = Groups(page, ranking, plan.is_grouped)
  var now: Ms = 0
  for count in 0..scene.events.size + 1 {
    invariant page == scene.page_after(count - 1) and ranking.fits(page)
    invariant now == if count == 0 { 0 } else { time_of_next(scene, count - 1) }
    invariant outcomes.map(outcome => Int(outcome.banner)) == banners(scene.page)
    invariant every outcome in outcomes { outcome.is_true(scene, plan.is_grouped, now) }
    invariant lineup.fits(page) and have_true_forks(outcomes, scene, plan.suspects, now)

    latest = scene.events.get(count - 1)
    if latest is some(event) {
      proof ranking.survives(page, event.element, event.change)
      proof lineup.survives(page, event.element, event.change)
      page.apply(event.element, event.change)
    }

    until = scene.events.get(count)?.at_ms else scene.end_ms
    if until == now and not plan.measures_all { continue }  // This page is never on screen.

    measurements = measure(page, ranking, lineup, groups, outcomes)
    observe(latest, measurements)
    spec before = outcomes
    hold(edit outcomes, measurements, until)
    proof all_stay_true(scene, plan.is_grouped, count, measurements, before, outcomes)
    proof forks_stay_true(scene, plan.suspects, count, measurements, before, outcomes)
    now = until
  }

  prove every outcome in outcomes {
    every culprit, _ in outcome.ledger.charges {
      is_rightly_named(scene, plan.is_grouped, outcome.banner, culprit)
    }
  } by {
    the_charged_hid_something(scene, plan.is_grouped, outcome)
  }

  outcomes
}

fn start(scene: Scene) -> List<Outcome> {
  claim result.map(outcome => Int(outcome.banner)) == banners(scene.page)
  claim every outcome in result, is_grouped: Bool { outcome.is_true(scene, is_grouped, 0) }
  claim every outcome in result { outcome.forks.is_empty() }

  var outcomes = List<Outcome>()
  for banner, element in scene.page.elements {
    if not element.is_banner { continue }
    outcomes.push(Outcome { banner, stopwatch: Stopwatch(scene.rule), ledger: Ledger() })
  }

  outcomes
}

fn measure(
  page: Page,
  ranking: Ranking,
  lineup: Lineup,
  groups: Groups,
  outcomes: [Outcome],
) -> List<Measurement> {
  proved require ranking.fits(page) and lineup.fits(page)
  proved require every outcome in outcomes { is_banner_at(groups.page, outcome.banner) }
  claim are_views(result, page, groups.page, groups.is_grouped, outcomes)
  claim every each in result { each.sees_past(page, lineup.suspects) }
  claim terminates

  now = Frame(page, ranking)
  outcomes.map(outcome => measure_one(now, lineup, groups, outcome.banner))
}

fn measure_one(now: Frame, lineup: Lineup, groups: Groups, banner: Id) -> Measurement {
  proved require lineup.fits(now.page)
  proved require is_banner_at(groups.page, banner)
  claim result.banner == banner
    and is_view(result.view, now.page, groups.page, groups.is_grouped, banner)
  claim result.sees_past(now.page, lineup.suspects)

  line = now.sightline(banner)
  var view = line.view()
  visible_without = forks.look_past(line, view, lineup)  // It needs the covers' own names.
  groups.merge(edit view, banner)
  Measurement { banner, view, visible_without }
}

// Lets time pass while nothing changes.
fn hold(edit outcomes: List<Outcome>, measurements: [Measurement], until: Ms) {
  require measurements.size == outcomes.size
  claim have_held(outcomes, old outcomes, measurements, until)
  claim every at, outcome in outcomes {
    outcome.has_held_forks((old outcomes)[at], measurements[at], until)
  }

  for at, edit outcome in outcomes { outcome.hold(measurements[at], until) }
}

fn Outcome.hold(edit self, measurement: Measurement, until: Ms) {
  claim @has_held(old self, measurement.view, until)
  claim @has_held_forks(old self, measurement, until)

  view = measurement.view
  for suspect, _ in measurement.visible_without {
    invariant identical(self, Outcome { ..old self, forks: @forks })
    invariant every other: Id { @without(other) == (old self).without(other) }
    invariant every done, _ in measurement.visible_without { _rest.has(done) or @forks.has(done) }

    if not @forks.has(suspect) { @forks[suspect] = @tally() }
  }

  forks.hold_all(edit @forks, view.sight, measurement.visible_without, until)

  @ledger.add(view, until - @stopwatch.now)
  @stopwatch.hold(view.sight, until)
}
