// How a banner has fared in a replay, and what it takes for those figures to be true.
import ./forks { Tally }
import ./frame { Culprit, View, lost_to }
import ./grouping { members }
import ./ledger { Ledger, charge_of }
import ./measurement { Measurement }
import ./page { Id, banners }
import ./pixels { all_pixels, visible_pixels }
import ./scene { Scene }
import ./showing { Ms, Stopwatch }
import ./totals { blamed_at, owed_at }

part proofs/grouped_rows

pub data Outcome {
  banner: Id,
  stopwatch: Stopwatch,
  ledger: Ledger,
  forks: Map<Id, Tally> = Map(),  // how it fared without each suspect that ever hid any of it
}

pub fn Outcome.tally(self) -> Tally { Tally { stopwatch: @stopwatch, visible: @ledger.visible } }

// How the banner has fared without a suspect. Until it forks, that's as it really has.
pub spec fn Outcome.without(self, suspect: Id) -> Tally {
  @forks.get(suspect) else Tally { stopwatch: @stopwatch, visible: @ledger.visible }
}

// Whether the history is that of the page as it stood in each millisecond before `end`.
pub spec fn Outcome.has_true_history(self, scene: Scene, end: Int) -> Bool {
  @stopwatch.now == end and every ms, sight in @stopwatch.history {
    sight.visible == visible_pixels(scene.page_at(ms), @banner)
      and sight.area == all_pixels(scene.page_at(ms), @banner)
  }
}

// Whether the totals are those of the same pages.
pub spec fn Outcome.has_true_totals(self, scene: Scene, end: Int) -> Bool {
  @ledger.total == range_list(0, end).sum(ms => all_pixels(scene.page_at(ms), @banner))
    and @ledger.visible == range_list(0, end).sum(ms => visible_pixels(scene.page_at(ms), @banner))
}

// Whether a culprit is charged for just the pixels that it owed in those pages.
pub spec fn Outcome.has_true_charge(
  self,
  scene: Scene,
  is_grouped: Bool,
  end: Int,
  culprit: Culprit,
) -> Bool {
  charge = charge_of(@ledger.charges, culprit)
  charge.pixel_ms == range_list(0, end).sum(ms => owed_at(scene, is_grouped, ms, @banner, culprit))
    and charge.ms
      == range_list(0, end).count(ms => owed_at(scene, is_grouped, ms, @banner, culprit) > 0)
    and (every ms in 0..end {
      owed_at(scene, is_grouped, ms, @banner, culprit) <= charge.peak
    })
    and (charge.peak == 0 or any ms in 0..end {
      owed_at(scene, is_grouped, ms, @banner, culprit) == charge.peak
    })
}

pub spec fn Outcome.is_true(self, scene: Scene, is_grouped: Bool, end: Int) -> Bool {
  @stopwatch.rule == scene.rule
    and @has_true_history(scene, end)
    and @has_true_totals(scene, end)
    and every culprit: Culprit { @has_true_charge(scene, is_grouped, end, culprit) }
}

pub spec fn is_outcome(outcome: Outcome, scene: Scene) -> Bool {
  outcome.stopwatch.rule == scene.rule
    and outcome.has_true_history(scene, scene.end_ms)
    and outcome.has_true_totals(scene, scene.end_ms)
}

// Whether these are what replaying the scene gives.
pub spec fn are_outcomes(outcomes: [Outcome], scene: Scene) -> Bool {
  outcomes.map(outcome => Int(outcome.banner)) == banners(scene.page)
    and every outcome in outcomes { is_outcome(outcome, scene) }
}

// Whether the replay has followed each of these suspects up to `end`.
pub spec fn have_true_forks(outcomes: [Outcome], scene: Scene, suspects: [Id], end: Int) -> Bool {
  every outcome in outcomes, suspect in suspects {
    outcome.without(suspect).is_without(scene, suspect, outcome.banner, end)
  }
}

// Whether this outcome is `before`, with the same view added for each millisecond up to `until`.
pub spec fn Outcome.has_held(self, before: Outcome, view: View, until: Int) -> Bool {
  from = before.stopwatch.now
  @banner == before.banner
    and @stopwatch.rule == before.stopwatch.rule
    and from <= until == @stopwatch.now
    and @stopwatch.history
      == before.stopwatch.history + range_list(from, until).map(_ => view.sight)
    and @ledger.total == before.ledger.total + view.sight.area * (until - from)
    and @ledger.visible == before.ledger.visible + view.sight.visible * (until - from)
    and every culprit: Culprit {
      charge_of(@ledger.charges, culprit).follows(
        charge_of(before.ledger.charges, culprit),
        lost_to(view.losses, culprit),
        until - from,
      )
    }
}

pub spec fn Outcome.has_held_forks(
  self,
  before: Outcome,
  measurement: Measurement,
  until: Int,
) -> Bool {
  every suspect: Id {
    @without(suspect).has_held(
      before.without(suspect),
      measurement.without(suspect),
      measurement.view.sight.area,
      until,
    )
  }
}

// Lets time pass while the banner stays as it was measured.
pub fn Outcome.hold(edit self, measurement: Measurement, until: Ms) {
  claim @has_held(old self, measurement.view, until)
  claim @has_held_forks(old self, measurement, until)

  view = measurement.view
  forks.hold(edit @forks, @stopwatch, @ledger, view.sight, measurement.visible_without, until)
  @ledger.add(view, until - @stopwatch.now)
  @stopwatch.hold(view.sight, until)
}
