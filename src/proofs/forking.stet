// Why a banner's forks have the figures of a replay without each suspect.
part of replay

proof fn holding_keeps_a_fork_true(
  scene: Scene,
  page: Page,
  suspect: Id,
  banner: Int,
  before: Tally,
  after: Tally,
) {
  spec from = before.stopwatch.now
  spec to = after.stopwatch.now
  spec visible = pixels.visible_without(page, suspect, banner)

  require before.is_without(scene, suspect, banner, from) and stands(scene, page, from, to)
  require after.has_held(before, visible, all_pixels(page, banner), to)

  claim after.is_without(scene, suspect, banner, to)

  steady_sum(from, to, visible, ms => pixels.visible_without(scene.page_at(ms), suspect, banner))
}

// `count` events have happened, and time passes until the next one.
proof fn forks_stay_true(
  scene: Scene,
  suspects: [Id],
  count: Int,
  measurements: [Measurement],
  before: [Outcome],
  after: [Outcome],
) {
  spec page = scene.page_after(count)
  spec until = time_of_next(scene, count)

  require 0 <= count <= scene.events.size and after.size == before.size == measurements.size
  require have_true_forks(before, scene, suspects, time_after(scene, count))
  require every at, each in measurements {
    each.banner == before[at].banner == after[at].banner
      and each.sees_past(page, suspects)
      and after[at].has_held_forks(before[at], each, until)
  }

  claim have_true_forks(after, scene, suspects, until)

  page_stands_between_events(scene, count)
  prove every at in 0..after.size, suspect in suspects {
    after[at].without(suspect).is_without(scene, suspect, after[at].banner, until)
  } by {
    holding_keeps_a_fork_true(
      scene,
      page,
      suspect,
      after[at].banner,
      before[at].without(suspect),
      after[at].without(suspect),
    )
  }
}
