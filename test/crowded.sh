#!/bin/sh
# However covers are shaped, placed and stacked, a crowded banner gets its report in a few seconds.
# Runs generated scenes through the built program, $PROGRAM.
set -eu

# Prints a scene of one banner, of any proportions, under a shuffled mix of covers. At most a
# thousand rows cross as many columns, since the time may grow with the number of crossings.
scene() {
  awk -v seed="$1" '
    function below(n) { state = state * 16807 % 2147483647; return int(state / 2147483647 * n) }
    function cover(x, y, w, h, z) {
      printf ",{\"name\": \"c%d\", \"x\": %d, \"y\": %d, \"width\": %d, \"height\": %d, \"z\": %d}\n",
        covers++, x, y, w, h, z
    }
    function row() { cover(0, top + below(down), width, 1, below(1000)) }
    function column() { cover(left + below(across), 0, 1, height, below(1000)) }
    function speck() { cover(left + below(across), top + below(down), 1, 1, below(1000)) }
    function backdrop() { cover(0, 0, width, height, -1) }
    function stair(i) { cover(0, 0, left + i, top + down - i, below(1000)) }
    BEGIN {
      state = seed * 7654321 % 2147483647
      width = 10 ^ (5 + below(5))
      height = 10 ^ (5 + below(5))

      # The covers gather in one region, which may be a small part of the banner.
      across = below(2) ? width : 100000
      down = below(2) ? height : 100000
      left = below(width - across)
      top = below(height - down)

      printf "{\"viewport\": {\"width\": %d, \"height\": %d}, \"end_ms\": 1,", width, height
      printf "\"rule\": {\"above_percent\": 50, \"for_ms\": 1}, \"elements\": ["
      printf "{\"name\": \"ad\", \"width\": %d, \"height\": %d, \"banner\": true, \"z\": -2}", width, height
      for (i = 0; i < 100000; i++) {
        if (seed % 5 == 0) row()
        if (seed % 5 == 1) column()
        if (seed % 5 == 2) speck()
        if (seed % 5 == 3) stair(i)
        if (seed % 5 == 4) backdrop()
      }
      if (seed % 5 > 1) for (i = 0; i < 1000; i++) { row(); column() }
      print "]}"
    }'
}

failed=
for seed in 1 2 3 4 5 6 7 8 9 10; do
  scene "$seed" > scene.json
  (ulimit -t 10; "$PROGRAM" scene.json > out) && grep -qE '^  total +100.0%' out || failed="$failed $seed"
done

[ -z "$failed" ] || { echo "these seeds failed or took over 10 s of CPU time:$failed"; exit 1; }
