// Replays a scene without some of its elements, and works out what each banner would gain.
import ./page { Id }
import ./replay { Outcome }
import ./scene { Scene }
import ./showing { Showing }
import ./transparency

// How a banner fared in one replay. `visible` is in pixel-ms.
pub data Score { visible: i128, qualifying_ms: Int }

pub data Gain {
  banner: Id,
  total: i128,  // its pixel-ms, visible or not
  was: Score,
  now: Score,
  new_showings: List<Showing>,  // the qualifying ones that the real replay lacks
}

// Every showing takes some time, so a banner with no qualifying time has no qualifying showing.
pub fn Gain.is_rescued(self) -> Bool { @was.qualifying_ms == 0 and @now.qualifying_ms > 0 }

// `gains` has just the banners whose visible pixel-ms changed, in the page's order.
pub data Trial { gains: List<Gain> }

pub fn Trial.rescued(self) -> Int { @gains.count(gain => gain.is_rescued()) }

pub fn Trial.ms_gained(self) -> i128 {
  @gains.sum(gain => i128(gain.now.qualifying_ms) - gain.was.qualifying_ms)
}

pub fn Trial.pixel_ms_gained(self) -> i128 {
  @gains.sum(gain => gain.now.visible - gain.was.visible)
}

pub data Solo { suspect: Id, trial: Trial }

// Lower is better.
fn Solo.rank(self) -> (Int, i128, i128, Id) {
  (-@trial.rescued(), -@trial.ms_gained(), -@trial.pixel_ms_gained(), @suspect)
}

// `alone` has the best first, and there's no `together` unless there are several suspects.
pub data Findings { alone: List<Solo>, together: Trial? }

// Tries each suspect alone, and then all of them. `real` is what the scene gave as it stands.
pub fn investigate(scene: Scene, real: [Outcome], suspects: [Id]) -> Findings {
  var alone = suspects.map(suspect => Solo { suspect, trial: run(scene, real, [suspect]) })
  alone.sort_by(solo => solo.rank())
  Findings { alone, together: if suspects.size >= 2 { run(scene, real, suspects) } else { none } }
}

fn run(scene: Scene, real: [Outcome], suspects: [Id]) -> Trial {
  outcomes = replay.run(scene.without(suspects), (_, _) => {})
  var gains = List<Gain>()
  for at, outcome in outcomes {
    if outcome.ledger.visible != real[at].ledger.visible { gains.push(compare(real[at], outcome)) }
  }

  Trial { gains }
}

fn compare(real: Outcome, tried: Outcome) -> Gain {
  known = Set.of(real.stopwatch.qualifying())
  Gain {
    banner: real.banner,
    total: real.ledger.total,
    was: score(real),
    now: score(tried),
    new_showings: tried.stopwatch.qualifying().filter(showing => not known.has(showing)),
  }
}

fn score(outcome: Outcome) -> Score {
  Score { visible: outcome.ledger.visible, qualifying_ms: outcome.stopwatch.qualifying_ms() }
}
