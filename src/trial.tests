import ./model { World }

fn try_without(world: World, suspects: [Int]) -> Trial {
  script = scene.read(world.json())
  replay_without(script, replay.outcomes_of(script), suspects.map(id => Id(id)))
}

fn score_in(world: World, banner: Int) -> Score {
  film = world.film(banner)
  Score {
    visible: film.sum(model.visible),
    qualifying_ms: world.qualifying(film).sum(((from, to)) => to - from),
  }
}

test "a trial agrees with looking at each pixel of the edited scene" (seed: u64, choice: u64) {
  world = World(seed)
  suspects = world.pick_suspects(choice)
  edited = world.without(suspects)
  gains = try_without(world, suspects).gains
  expect gains.map(gain => Int(gain.banner))
    == world.banners().filter(banner => score_in(edited, banner) != score_in(world, banner))
  for gain in gains {
    expect gain.was == score_in(world, gain.banner) and gain.now == score_in(edited, gain.banner)
    had = world.qualifying(world.film(gain.banner))
    expect gain.new_showings.map(each => (Int(each.from), Int(each.to)))
      == edited.qualifying(edited.film(gain.banner)).filter(each => not had.has(each))
  }
}

test "a suspect's forks give what a replay without it does, whoever else is followed" (
  seed: u64,
  choice: u64,
  is_grouped: Bool,
  measures_all: Bool,
) {
  world = World(seed)
  script = scene.read(world.json())
  suspects = world.pick_suspects(choice).map(id => Id(id))
  real = replay.run(script, replay.Plan { suspects, is_grouped, measures_all }, (_, _) => {})
  for suspect in suspects {
    expect read_forks(script, real, suspect).gains == replay_without(script, real, [suspect]).gains
  }
}

test "nothing is lost, and all of the suspects gain at least as much as any one" (
  seed: u64,
  choice: u64,
) {
  world = World(seed)
  suspects = world.pick_suspects(choice)
  together = try_without(world, suspects)
  for suspect in suspects {
    alone = try_without(world, [suspect])
    for gain in alone.gains {
      expect gain.now.visible > gain.was.visible
      expect gain.now.qualifying_ms >= gain.was.qualifying_ms
    }

    expect together.rescued >= alone.rescued
    expect together.ms_gained >= alone.ms_gained
    expect together.pixel_ms_gained >= alone.pixel_ms_gained
  }
}
