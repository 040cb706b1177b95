// Follows a banner through the replays without each suspect, all within the real one. Until a
// suspect is charged for one of the banner's pixels, going without it changes nothing. So that's
// when the banner's figures fork, and only while it's charged is the banner measured again.
import ./frame { Sightline, View }
import ./ledger { Ledger }
import ./page { Id }
import ./pixels { all_pixels, goes_with, visible_without }
import ./scene { Scene }
import ./showing { Ms, Sight, Stopwatch }
import ./suspects { Lineup }

// How a banner has fared so far in one replay. `visible` is in pixel-ms.
pub data Tally { stopwatch: Stopwatch, visible: i128 }

// Whether these are the figures of each millisecond before `end`, if the suspect hid nothing.
pub spec fn Tally.is_without(self, scene: Scene, suspect: Id, banner: Int, end: Int) -> Bool {
  @stopwatch.rule == scene.rule
    and @stopwatch.now == end
    and @visible
      == range_list(0, end).sum(ms => visible_without(scene.page_at(ms), suspect, banner))
    and every ms, sight in @stopwatch.history {
      sight.visible == visible_without(scene.page_at(ms), suspect, banner)
        and sight.area == all_pixels(scene.page_at(ms), banner)
    }
}

// Whether this is `before`, with the same sight added for each millisecond up to `until`.
pub spec fn Tally.has_held(self, before: Tally, visible: Int, area: Int, until: Int) -> Bool {
  from = before.stopwatch.now
  @stopwatch.rule == before.stopwatch.rule
    and from <= until == @stopwatch.now
    and @visible == before.visible + visible * (until - from)
    and every ms, sight in @stopwatch.history {
      if ms < from {
        sight == before.stopwatch.history[ms]
      } else {
        sight.visible == visible and sight.area == area
      }
    }
}

fn Tally.hold(edit self, sight: Sight, until: Ms) {
  claim @has_held(old self, sight.visible, sight.area, until)

  @visible += i128(sight.visible) * (until - @stopwatch.now)
  @stopwatch.hold(sight, until)
}

// Lets time pass in each of a banner's forks. A suspect that hides any of it for the first time
// gets a new one, which starts from the real stopwatch and ledger.
pub fn hold(
  edit forks: Map<Id, Tally>,
  stopwatch: Stopwatch,
  ledger: Ledger,
  real: Sight,
  seen_past: Map<Id, Int>,
  until: Ms,
) {
  claim every suspect: Id {
    forks.has(suspect) == ((old forks).has(suspect) or seen_past.has(suspect))
  }

  claim every suspect, fork in forks {
    before = (old forks).get(suspect) else Tally { stopwatch, visible: ledger.visible }
    fork.has_held(before, seen_past.get(suspect) else real.visible, real.area, until)
  }

  for suspect, _ in seen_past {
    invariant every other: Id {
      forks.has(other)
        == ((old forks).has(other) or (seen_past.has(other) and not _rest.has(other)))
    }

    invariant every other, fork in forks {
      fork == ((old forks).get(other) else Tally { stopwatch, visible: ledger.visible })
    }

    if not forks.has(suspect) {
      forks[suspect] = Tally { stopwatch, visible: ledger.visible }
    }
  }

  advance(edit forks, real, seen_past, until)
}

// A fork whose suspect hides nothing just now sees what's really seen.
fn advance(edit forks: Map<Id, Tally>, real: Sight, seen_past: Map<Id, Int>, until: Ms) {
  claim every suspect: Id { forks.has(suspect) == (old forks).has(suspect) }
  claim every suspect, fork in forks {
    fork.has_held((old forks)[suspect], seen_past.get(suspect) else real.visible, real.area, until)
  }

  for suspect, edit fork in forks {
    fork.hold(Sight { ..real, visible: seen_past.get(suspect) else real.visible }, until)
  }
}

// Returns the pixels that would be visible without each suspect that the view charges anything to.
pub fn look_past(line: Sightline, view: View, lineup: Lineup) -> Map<Id, Int> {
  proved require lineup.fits(line.page)
  claim every suspect, count in result { count == visible_without(line.page, suspect, line.banner) }

  claim every suspect in lineup.suspects, loss in view.losses {
    if goes_with(line.page, suspect, loss.culprit) { result.has(suspect) }
  }

  var visible = Map<Id, Int>()
  for loss in view.losses {
    if loss.culprit.effect is :clip { continue }
    for suspect in lineup.around[loss.culprit.element].value {
      if not visible.has(suspect) { visible[suspect] = line.visible_without(lineup, suspect) }
    }
  }

  visible
}
