// Plays a scene's events in order, and measures every banner after each.
import ./frame { Frame, View }
import ./ledger { Ledger }
import ./page { Id, Page }
import ./scene { Event, Scene }
import ./showing { Ms, Stopwatch }
import ./stacking { Stacking }

pub data Outcome { banner: Id, stopwatch: Stopwatch, ledger: Ledger }

pub data Measurement { banner: Id, view: View }

// Returns an outcome for each banner, in the page's order. `observe` is given the measurements at
// the start, with no event, and then after each event.
pub fn run<E>(scene: Scene, observe: fn(Event?, [Measurement]) fails E) -> List<Outcome> {
  // Every banner is timed to the very end, by the scene's own rule.
  claim if succeeds {
    every outcome in result {
      outcome.stopwatch.now == scene.end_ms and outcome.stopwatch.rule == scene.rule
    }
  }

  var page = copy scene.page, outcomes = List<Outcome>()
  for banner, element in page.elements {
    if not element.is_banner { continue }
    outcomes.push(Outcome { banner, stopwatch: Stopwatch(scene.rule), ledger: Ledger() })
  }

  stacking = Stacking(page)  // No event changes it.
  var measurements = measure(page, stacking, outcomes)
  observe(none, measurements)
  for event in scene.events {
    invariant every outcome in outcomes { outcome.stopwatch.rule == scene.rule }
    invariant stacking.fits(page)

    hold(edit outcomes, measurements, event.at_ms)
    proof stacking.survives(page, event.element, event.change)
    page.apply(event.element, event.change)
    measurements = measure(page, stacking, outcomes)
    observe(event, measurements)
  }

  hold(edit outcomes, measurements, scene.end_ms)
  outcomes
}

fn measure(page: Page, stacking: Stacking, outcomes: [Outcome]) -> List<Measurement> {
  proved require stacking.fits(page)

  now = Frame(page, stacking)
  outcomes.map(outcome => Measurement { banner: outcome.banner, view: now.view(outcome.banner) })
}

// Lets time pass while nothing changes.
fn hold(edit outcomes: List<Outcome>, measurements: [Measurement], until: Ms) {
  claim outcomes.size == (old outcomes).size
  claim every at, outcome in outcomes {
    outcome.stopwatch.now == until and outcome.stopwatch.rule == (old outcomes)[at].stopwatch.rule
  }

  for at, edit outcome in outcomes {
    view = measurements[at].view
    outcome.ledger.add(view, until - outcome.stopwatch.now)
    outcome.stopwatch.hold(view.sight, until)
  }
}
