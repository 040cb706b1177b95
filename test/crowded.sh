#!/bin/sh
# A banner under 100,000 rows, columns, specks, stairs or backdrops gets its report in a few
# seconds. Some other shapes take far longer, as the table of speeds in README.md says.
set -eu
. "$(dirname "$0")/helpers.sh"

# Writes a scene of one banner, of any proportions, under a shuffled mix of covers. At most a
# thousand rows cross as many columns, since the time may grow with the number of crossings.
crowd() {
  generate '
    function cover(x, y, w, h, z) { element("c" covers++, x, y, w, h, ", \"z\": " z) }
    function row() { cover(0, top + below(down), width, 1, below(1000)) }
    function column() { cover(left + below(across), 0, 1, height, below(1000)) }
    function speck() { cover(left + below(across), top + below(down), 1, 1, below(1000)) }
    function backdrop() { cover(0, 0, width, height, -1) }
    function stair(i) { cover(0, 0, left + i, top + down - i, below(1000)) }
    BEGIN {
      start_random(seed)
      width = 10 ^ (5 + below(5))
      height = 10 ^ (5 + below(5))

      # The covers gather in one region, which may be a small part of the banner.
      across = below(2) ? width : 100000
      down = below(2) ? height : 100000
      left = below(width - across)
      top = below(height - down)

      begin_scene(width, height, 1, 1)
      element("ad", 0, 0, width, height, banner ", \"z\": -2")
      for (i = 0; i < 100000; i++) {
        if (seed % 5 == 0) row()
        if (seed % 5 == 1) column()
        if (seed % 5 == 2) speck()
        if (seed % 5 == 3) stair(i)
        if (seed % 5 == 4) backdrop()
      }
      if (seed % 5 > 1) for (i = 0; i < 1000; i++) { row(); column() }
      end_scene()
    }' "$1"
}

for seed in 1 2 3 4 5 6 7 8 9 10; do
  crowd "$seed"
  run_within 10
  expect_line '^  total +100.0%'
done
