#!/bin/sh
# Without --events, a page that's never on screen costs next to nothing, whatever the events, their
# times and the other options are. Runs generated scenes through the built program, $PROGRAM.
set -eu

# scene SEED REPEATS. Prints 10,000 elements, and a few moments with 100 events each. Before each
# event come REPEATS others like it, whose values it replaces at once.
scene() {
  awk -v seed="$1" -v repeats="$2" '
    function below(n) { state = state * 16807 % 2147483647; return int(state / 2147483647 * n) }
    function event(at_ms, verb, id, value) {
      printf "%s{\"at_ms\": %d, \"do\": \"%s\", \"element\": \"e%d\", \"%s\": %d}\n",
        (events++ ? "," : ""), at_ms, verb, id, (verb == "resize" ? "height" : "y"), value
    }
    BEGIN {
      state = seed * 7654321 % 2147483647
      split("scroll move resize", verbs)
      printf "{\"viewport\": {\"width\": 1000, \"height\": 1000}, \"end_ms\": 40,"
      printf "\"rule\": {\"above_percent\": 50, \"for_ms\": 10}, \"elements\": ["
      printf "{\"name\": \"header\", \"width\": 1000, \"height\": 50, \"sticky_top\": 0}"
      for (i = 0; i < 10000; i++) {
        printf ",{\"name\": \"e%d\", \"x\": %d, \"y\": %d, \"width\": 99, \"height\": 99, \"clips\": true, \"banner\": %s}\n",
          i, below(1000), below(100000), (below(20) ? "false" : "true")
      }

      # The moments include the very start and the very end.
      printf "], \"events\": ["
      for (at_ms = 0; at_ms <= 40; at_ms += 10) for (i = 0; i < 100; i++) {
        verb = verbs[1 + below(3)]
        id = below(10000)
        for (k = 0; k < repeats; k++) event(at_ms, verb, id, k)
        event(at_ms, verb, id, below(1000))
      }
      print "]}"
    }'
}

seed=0
for options in "" --group --suspects "--without e1 --without e2 --group"; do
  seed=$((seed + 1))
  scene "$seed" 0 | "$PROGRAM" $options | tail -n +2 > expected  # The first line counts the events.
  scene "$seed" 1000 > scene.json
  (ulimit -t 10; "$PROGRAM" $options scene.json > out) ||
    { echo "seed $seed failed or took over 10 s of CPU time"; exit 1; }
  tail -n +2 out | cmp - expected
done
