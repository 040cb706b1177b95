// Plays a scene's events in order, and measures every banner in each page that they put on screen.
import ./forks { Tally }
import ./frame { Culprit, Frame, View, lost_to }
import ./grouping { Groups }
import ./ledger { Ledger, charge_of }
import ./measurement { Measurement, is_view }
import ./outcome { Outcome, are_outcomes, have_true_forks }
import ./page { Id, Page, banners, is_banner_at }
import ./pixels { all_pixels, visible_pixels }
import ./ranking { Ranking }
import ./scene { Event, Scene }
import ./showing { Ms, Stopwatch }
import ./suspects { Lineup }
import ./totals { blamed_at, ever_hid, is_rightly_named, owed_at }

part proofs/forking, proofs/timeline

// What a replay does beyond measuring each page that's on screen.
pub data Plan {
  suspects: List<Id> = [],     // also follow how each banner would fare without each of these
  is_grouped: Bool = false,    // charge each outermost pinned element and its contents as one cover
  measures_all: Bool = false,  // also measure the pages that last no time, for an observer to see
}

// A plain replay, which nobody observes.
pub fn outcomes_of(scene: Scene) -> List<Outcome> {
  claim are_outcomes(result, scene)

  run(scene, Plan {}, (_, _) => {})
}

// Returns an outcome for each banner, in the page's order. `observe` is given the measurements of
// each page, with the event that left it, or none at the start.
pub fn run<E>(
  scene: Scene,
  plan: Plan,
  observe: fn(Event?, [Measurement]) fails E,
) -> List<Outcome> {
  // Every banner gets one outcome, and nothing else does.
  claim if succeeds {
    result.map(outcome => Int(outcome.banner)) == banners(scene.page)
  }

  // Every banner is timed to the very end, by the scene's own rule.
  claim if succeeds {
    every outcome in result {
      outcome.stopwatch.now == scene.end_ms and outcome.stopwatch.rule == scene.rule
    }
  }

  claim if succeeds {
    every outcome in result {
      outcome.has_true_history(scene, scene.end_ms)
        and outcome.has_true_totals(scene, scene.end_ms)
        and every culprit: Culprit {
          outcome.has_true_charge(scene, plan.is_grouped, scene.end_ms, culprit)
        }
    }
  }

  // Every banner is also followed without each suspect.
  claim if succeeds { have_true_forks(result, scene, plan.suspects, scene.end_ms) }

  // No showing has a millisecond in which too little of the banner could be seen.
  claim if succeeds {
    every outcome in result, showing in outcome.stopwatch.showings, ms in showing.from..showing.to {
      visible_pixels(scene.page_at(ms), outcome.banner) * 10_000
        > all_pixels(scene.page_at(ms), outcome.banner) * scene.rule.above_percent.units
    }
  }

  // Nothing is named as a culprit unless there was a time when it, or a member of its group, hid
  // one of the banner's pixels.
  claim if succeeds {
    every outcome in result {
      every culprit, _ in outcome.ledger.charges {
        is_rightly_named(scene, plan.is_grouped, outcome.banner, culprit)
      }
    }
  }

  var page = copy scene.page, outcomes = start(scene)
  ranking = Ranking(page)  // No event changes it, the lineup or the groups.
  lineup = Lineup(page, plan.suspects)
  groups = Groups(page, ranking, plan.is_grouped)
  var now: Ms = 0
  for count in 0..scene.events.size + 1 {
    invariant page == scene.page_after(count - 1) and ranking.fits(page)
    invariant now == if count == 0 { 0 } else { time_of_next(scene, count - 1) }
    invariant outcomes.map(outcome => Int(outcome.banner)) == banners(scene.page)
    invariant every outcome in outcomes { outcome.is_true(scene, plan.is_grouped, now) }
    invariant lineup.fits(page) and have_true_forks(outcomes, scene, plan.suspects, now)

    latest = scene.events.get(count - 1)
    if latest is some(event) {
      proof ranking.survives(page, event.element, event.change)
      proof lineup.survives(page, event.element, event.change)
      page.apply(event.element, event.change)
    }

    until = scene.events.get(count)?.at_ms else scene.end_ms
    if until == now and not plan.measures_all { continue }  // This page is never on screen.

    measurements = measure(page, ranking, lineup, groups, outcomes)
    observe(latest, measurements)
    spec before = outcomes
    hold(edit outcomes, measurements, until)
    proof all_stay_true(scene, plan.is_grouped, count, measurements, before, outcomes)
    proof forks_stay_true(scene, plan.suspects, count, measurements, before, outcomes)
    now = until
  }

  prove every outcome in outcomes {
    every culprit, _ in outcome.ledger.charges {
      is_rightly_named(scene, plan.is_grouped, outcome.banner, culprit)
    }
  } by {
    the_charged_hid_something(scene, plan.is_grouped, outcome)
  }

  outcomes
}

fn start(scene: Scene) -> List<Outcome> {
  claim result.map(outcome => Int(outcome.banner)) == banners(scene.page)
  claim every outcome in result, is_grouped: Bool { outcome.is_true(scene, is_grouped, 0) }
  claim every outcome in result { outcome.forks.is_empty() }

  var outcomes = List<Outcome>()
  for banner, element in scene.page.elements {
    if not element.is_banner { continue }
    outcomes.push(Outcome { banner, stopwatch: Stopwatch(scene.rule), ledger: Ledger() })
  }

  outcomes
}

fn measure(
  page: Page,
  ranking: Ranking,
  lineup: Lineup,
  groups: Groups,
  outcomes: [Outcome],
) -> List<Measurement> {
  proved require ranking.fits(page) and lineup.fits(page)
  proved require every outcome in outcomes { is_banner_at(groups.page, outcome.banner) }
  claim are_views(result, page, groups.page, groups.is_grouped, outcomes)
  claim every each in result { each.sees_past(page, lineup.suspects) }
  claim terminates

  now = Frame(page, ranking)
  outcomes.map(outcome => Measurement(now, lineup, groups, outcome.banner))
}

// Lets time pass while nothing changes.
fn hold(edit outcomes: List<Outcome>, measurements: [Measurement], until: Ms) {
  require measurements.size == outcomes.size
  claim have_held(outcomes, old outcomes, measurements, until)
  claim every at, outcome in outcomes {
    outcome.has_held_forks((old outcomes)[at], measurements[at], until)
  }

  for at, edit outcome in outcomes { outcome.hold(measurements[at], until) }
}
