#!/bin/sh
# Without --events, a page that's never on screen costs next to nothing, whatever the events, their
# times and the other options are.
set -eu
. "$(dirname "$0")/helpers.sh"

# A window narrows in 120 steps, and at each, all of 5,000 tiles are moved and resized. Tile 0 is
# 200 px wide for 16 ms, a pixel less for each 16 ms after that, and then 80 px wide for 80 ms.
replay 1000 2000 '
  for (i = 0; i < 5000; i++) element("tile" i, i % 5 * 200, int(i / 5) * 100, 200, 100, i % 25 ? "" : banner)
' '
  for (step = 1; step <= 120; step++) for (i = 0; i < 5000; i++) {
    event(step * 16, "move", "tile" i, "x", i % 5 * (200 - step))
    event(step * 16, "resize", "tile" i, "width", 200 - step)
  }
'
expect_line '^  visible +100.0% +27,616,000$'

# moments SEED REPEATS. Writes 10,000 elements, and a few moments with 100 events each. Before each
# event come REPEATS others like it, whose values it replaces at once.
moments() {
  generate '
    BEGIN {
      start_random(seed)
      begin_scene(1000, 1000, 10, 40)
      element("header", 0, 0, 1000, 50, ", \"sticky_top\": 0")
      for (i = 0; i < 10000; i++) {
        element("e" i, below(1000), below(100000), 99, 99, ", \"clips\": true" (below(20) ? "" : banner))
      }

      # The moments include the very start and the very end.
      split("scroll move resize", verbs)
      for (at_ms = 0; at_ms <= 40; at_ms += 10) for (i = 0; i < 100; i++) {
        verb = verbs[1 + below(3)]
        name = "e" below(10000)
        field = verb == "resize" ? "height" : "y"
        for (k = 0; k < '"$2"'; k++) event(at_ms, verb, name, field, k)
        event(at_ms, verb, name, field, below(1000))
      }
      end_scene()
    }' "$1"
}

seed=0
for options in "" --group --suspects "--without e1 --without e2 --group"; do
  seed=$((seed + 1))
  moments "$seed" 0
  run_within 10 $options
  tail -n +2 out > expected  # The first line counts the events.

  moments "$seed" 1000
  run_within 10 $options
  tail -n +2 out | cmp - expected
done
