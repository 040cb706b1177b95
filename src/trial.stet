// Works out what each banner would gain without the suspects, and ranks them. One suspect's figures
// are read from the forks that the real replay kept, and all of them together take one more replay.
import ./forks { Tally }
import ./outcome { Outcome, are_outcomes, have_true_forks, is_outcome }
import ./page { Id, banners }
import ./pixels { all_pixels }
import ./replay
import ./scene { Scene }
import ./showing { Showing }
import ./totals { is_enough, qualifies, qualifies_at, qualifying_time, visible_pixel_ms }
import ./transparency { is_clearer, no_time_is_lost }

part proofs/gains

// How a banner fared in one replay. `visible` is in pixel-ms.
pub data Score { visible: i128, qualifying_ms: Int }

pub data Gain {
  banner: Id,
  total: i128,  // its pixel-ms, visible or not
  was: Score,
  now: Score,
  new_showings: List<Showing>,  // the qualifying ones that the real replay lacks
}

// Every showing takes some time, so a banner with no qualifying time has no qualifying showing.
pub fn Gain.is_rescued(self) -> Bool { @was.qualifying_ms == 0 and @now.qualifying_ms > 0 }

pub data Trial {
  edited: ProofOnly<Scene>,
  gains: List<Gain> = [],  // just the banners whose visible pixel-ms changed, in the page's order
  rescued: Int = 0,
  ms_gained: i128 = 0,
  pixel_ms_gained: i128 = 0,
}

pub data Solo { suspect: Id, trial: Trial }

// `alone` has the best first, and there's no `together` unless there are several suspects.
pub data Findings { alone: List<Solo>, together: Trial? }

pub spec fn Score.is_of(self, scene: Scene, banner: Int) -> Bool {
  @visible == visible_pixel_ms(scene, banner) and @qualifying_ms == qualifying_time(scene, banner)
}

pub spec fn Gain.is_between(self, scene: Scene, edited: Scene) -> Bool {
  @was.is_of(scene, @banner)
    and @now.is_of(edited, @banner)
    and @total == range_list(0, scene.end_ms).sum(ms => all_pixels(scene.page_at(ms), @banner))
    and every showing: Showing {
      @new_showings.has(showing)
        == (qualifies(edited, @banner, showing) and not qualifies(scene, @banner, showing))
    }
}

// Whether these are the figures that looking at each pixel of both scenes would give.
pub spec fn Trial.is_between(self, scene: Scene, edited: Scene, ids: [Int]) -> Bool {
  @gains.map(gain => Int(gain.banner))
      == ids.filter(id => visible_pixel_ms(edited, id) != visible_pixel_ms(scene, id))
    and (every gain in @gains { gain.is_between(scene, edited) })
    and @rescued
      == ids.count(id => qualifying_time(scene, id) == 0 and qualifying_time(edited, id) > 0)
    and @ms_gained == ids.sum(id => qualifying_time(edited, id) - qualifying_time(scene, id))
    and @pixel_ms_gained
      == ids.sum(id => visible_pixel_ms(edited, id) - visible_pixel_ms(scene, id))
}

pub spec fn Trial.is_of(self, scene: Scene, suspects: [Id]) -> Bool {
  opaque

  @edited.is_without(scene, suspects) and @is_between(scene, @edited, banners(scene.page))
}

pub spec fn Trial.loses_nothing(self) -> Bool {
  every gain in @gains {
    gain.now.visible > gain.was.visible and gain.now.qualifying_ms >= gain.was.qualifying_ms
  }
}

// It does so in its totals, and for each banner.
pub spec fn Trial.gains_as_much_as(self, other: Trial) -> Bool {
  @rescued >= other.rescued
    and @ms_gained >= other.ms_gained
    and @pixel_ms_gained >= other.pixel_ms_gained
    and every banner: Int {
      qualifying_time(@edited, banner) >= qualifying_time(other.edited, banner)
        and visible_pixel_ms(@edited, banner) >= visible_pixel_ms(other.edited, banner)
    }
}

pub spec fn Solo.may_precede(self, other: Solo) -> Bool {
  (a, b) = (@trial, other.trial)
  if a.rescued != b.rescued { return a.rescued > b.rescued }
  if a.ms_gained != b.ms_gained { return a.ms_gained > b.ms_gained }
  if a.pixel_ms_gained != b.pixel_ms_gained { return a.pixel_ms_gained > b.pixel_ms_gained }
  @suspect <= other.suspect
}

// Tries each suspect alone, and then all of them.
pub fn investigate(scene: Scene, real: [Outcome], suspects: [Id]) -> Findings {
  proved require are_outcomes(real, scene)
  proved require have_true_forks(real, scene, suspects, scene.end_ms)

  // Each suspect gets one trial, which depends on no other, and the best comes first.
  claim is_permutation(result.alone.map(solo => solo.suspect), suspects)
  claim every solo in result.alone { solo.trial.is_of(scene, [solo.suspect]) }

  claim every i in 0..result.alone.size, j in i + 1..result.alone.size {
    result.alone[i].may_precede(result.alone[j])
  }

  claim (result.together is not none) == (suspects.size >= 2)
  claim if result.together is some(all) { all.is_of(scene, suspects) }

  // Nothing is ever lost, and all of the suspects gain at least as much as any one.
  claim every solo in result.alone { solo.trial.loses_nothing() }
  claim if result.together is some(all) {
    all.loses_nothing() and every solo in result.alone { all.gains_as_much_as(solo.trial) }
  }

  var alone = suspects.map(suspect => Solo { suspect, trial: read_forks(scene, real, suspect) })
  alone.sort_by(solo => {
    (-solo.trial.rescued, -solo.trial.ms_gained, -solo.trial.pixel_ms_gained, solo.suspect)
  })

  prove every i in 0..alone.size, j in i + 1..alone.size { alone[i].may_precede(alone[j]) }
  if suspects.size < 2 { return Findings { alone, together: none } }

  together = replay_without(scene, real, suspects)
  prove every solo in alone { together.gains_as_much_as(solo.trial) } by {
    more_suspects_gain_more(scene, solo.suspect, suspects, solo.trial, together)
  }

  Findings { alone, together }
}

// The real replay has already followed each banner that the suspect ever hid.
fn read_forks(scene: Scene, real: [Outcome], suspect: Id) -> Trial {
  proved require are_outcomes(real, scene) and have_true_forks(real, scene, [suspect], scene.end_ms)
  claim result.is_of(scene, [suspect])
  claim result.loses_nothing()

  spec edited = scene.cleared_of(suspect)
  prove every outcome in real { is_tally(outcome.without(suspect), edited, outcome.banner) } by {
    fork_is_a_replay(scene, edited, suspect, outcome.banner, outcome.without(suspect))
  }

  add_up(scene, real, proof_only(edited), :forks_of(suspect))
}

fn replay_without(scene: Scene, real: [Outcome], suspects: [Id]) -> Trial {
  proved require are_outcomes(real, scene)
  claim result.is_of(scene, suspects)
  claim result.loses_nothing()

  edited = scene.without(suspects)
  proof same_banners(edited, scene)
  add_up(scene, real, proof_only(edited), :replayed(replay.outcomes_of(edited)))
}

// Where a trial finds how the banners fared in the edited scene.
type Source = forks_of(Id) | replayed(List<Outcome>)

// It's inlined so that the loop needn't ask which source it has, for every suspect and banner.
inline fn add_up(scene: Scene, real: [Outcome], edited: ProofOnly<Scene>, source: Source) -> Trial {
  proved require are_outcomes(real, scene) and is_clearer(edited, scene)
  proved require source.tells_of(real, edited)
  claim result.edited == edited and result.is_between(scene, edited, banners(scene.page))
  claim result.loses_nothing()

  var trial = Trial { edited }
  for at, outcome in real {
    invariant trial.is_between(scene, edited, banners(scene.page)[..at]) and trial.loses_nothing()

    proof no_time_is_lost(edited, scene, outcome.banner)
    tried: read Tally? = match source {
      :forks_of(suspect) => outcome.forks.get(suspect)
      :replayed(outcomes) => outcomes[at].tally()
    }

    if tried is some(tally) {
      gain = compare(outcome, tally)
      proof gain_is_true(scene, edited, outcome, tally, gain)
      trial.add(gain)
    } else {
      // The suspect never hid this banner, so there's nothing to add.
      proof one_tally_has_one_score(scene, edited, outcome.banner, outcome.tally())
    }
  }

  trial
}

fn Trial.add(edit self, take gain: Gain) {
  if gain.is_rescued() { @rescued += 1 }
  @ms_gained += gain.now.qualifying_ms - gain.was.qualifying_ms
  @pixel_ms_gained += gain.now.visible - gain.was.visible
  if gain.now.visible != gain.was.visible { @gains.push(gain) }
}

fn compare(real: Outcome, tried: Tally) -> Gain {
  claim result.compares(real, tried)

  known = Set.of(real.stopwatch.qualifying())
  Gain {
    banner: real.banner,
    total: real.ledger.total,
    was: score(real.tally()),
    now: score(tried),
    new_showings: tried.stopwatch.qualifying().filter(showing => not known.has(showing)),
  }
}

fn score(tally: Tally) -> Score {
  Score { visible: tally.visible, qualifying_ms: tally.stopwatch.qualifying_ms() }
}
