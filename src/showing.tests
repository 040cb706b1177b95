const half_for_a_second = Rule { above_percent: 50, for_ms: 1000 }

// Each step is how many of 100 pixels were visible, and until when.
fn qualifying(steps: [(Int, Ms)]) -> List<(Int, Int)> {
  var stopwatch = Stopwatch(half_for_a_second)
  for (visible, until) in steps { stopwatch.hold(Sight { visible, area: 100 }, until) }
  stopwatch.qualifying().map(showing => (Int(showing.from), Int(showing.to)))
}

test "exactly the required time is enough, but exactly the threshold isn't" {
  expect qualifying([(51, 1000)]) == [(0, 1000)]
  expect qualifying([(51, 999)]).is_empty()
  expect qualifying([(50, 5000)]).is_empty()
}

test "a showing goes on through changes that stay above the threshold" {
  expect qualifying([(0, 200), (100, 700), (60, 1100), (90, 1500), (10, 1600)]) == [(200, 1500)]
}

test "a dip of one millisecond starts the count again" {
  expect qualifying([(100, 900), (0, 901), (100, 1800)]).is_empty()
  expect qualifying([(100, 1000), (0, 1001), (100, 2001)]) == [(0, 1000), (1001, 2001)]
}

test "what lasts no time neither interrupts a showing nor starts one" {
  expect qualifying([(100, 600), (0, 600), (100, 1200)]) == [(0, 1200)]

  var stopwatch = Stopwatch(Rule { above_percent: 0, for_ms: 0 })
  stopwatch.hold(Sight { visible: 1, area: 1 }, 0)
  expect stopwatch.qualifying().is_empty()
}

test "the threshold is compared without rounding" {
  third = Rule { above_percent: 33.33, for_ms: 0 }
  expect third.is_above(Sight { visible: 1, area: 3 })
  expect not third.is_above(Sight { visible: 3333, area: 10_000 })

  huge = 1_000_000_000_000_000_000
  expect half_for_a_second.is_above(Sight { visible: huge / 2 + 1, area: huge })
  expect not half_for_a_second.is_above(Sight { visible: 0, area: 0 })
}
