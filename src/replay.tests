import ./frame { Culprit }
import ./model { World }

fn label(culprit: Culprit) -> Text { "{culprit.effect.name} {model.name_of(culprit.element)}" }

fn counted(view: View) -> Map<Text, Int> {
  var counts = Map.of(view.losses, loss => (label(loss.culprit), loss.pixels))
  if view.sight.visible > 0 { counts["visible"] = view.sight.visible }
  counts
}

test "after every event, each pixel has the fate that the model gives it" (seed: u64) {
  world = World(seed)
  var done = 0
  _ = run(scene.read(world.json()), Plan { measures_all: true }, (event, measurements) => {
    expect event?.at_ms == world.steps.get(done - 1)?.at_ms
    expect measurements.size == world.parts.count(part => part.banner)
    for each in measurements {
      expect counted(each.view) == model.fates(world.after(done), each.banner)
    }

    done += 1
  })

  expect done == world.steps.size + 1
}

test "unless all are asked for, just the pages that are on screen are measured" (seed: u64) {
  world = World(seed)
  var times = List<Int>()
  _ = run(scene.read(world.json()), Plan {}, (event, _) => { times.push(event?.at_ms else 0) })

  every_ms = List.filled_by(world.end_ms, ms => Int(ms))
  expect times == every_ms.filter(ms => ms == 0 or world.steps.any(step => step.at_ms == ms))
}

test "showings and charges agree with looking at each millisecond" (seed: u64) {
  world = World(seed)
  for outcome in outcomes_of(scene.read(world.json())) {
    expect world.parts[outcome.banner].banner
    film = world.film(outcome.banner)
    expect outcome.stopwatch.qualifying().map(each => (Int(each.from), Int(each.to)))
      == world.qualifying(film)
    expect outcome.ledger.total == film.sum(model.area)
    expect outcome.ledger.visible == film.sum(model.visible)
    for culprit, charge in outcome.ledger.charges {
      pixels = film.filter_map(counts => counts.get(label(culprit)))
      expect charge.pixel_ms == pixels.sum()
      expect charge.ms == pixels.size and charge.peak == pixels.max()
    }
  }
}
