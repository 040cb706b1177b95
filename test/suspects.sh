#!/bin/sh
# Hundreds of suspects that each hide a little cost a few replays between them, whatever their kind
# and however they're chosen.
set -eu
. "$(dirname "$0")/helpers.sh"

# A feed of 200 sections, whose sticky titles each hide only their own banner, scrolled 15 px at a
# time. Banner 100 is more than half in view for scrolls of 149,250 to 150,090, or to 150,150
# without its title.
replay 1000 340000 '
  element("header", 0, 0, 1000, 80, ", \"sticky_top\": 0, \"z\": 10")
  for (i = 0; i < 200; i++) {
    in_section = inside("section" i)
    element("section" i, 0, 80 + i * 1500, 1000, 1500, ", \"transparent\": true")
    element("title" i, 0, 0, 1000, 60, in_section ", \"sticky_top\": 80, \"z\": 5")
    element("promo" i, 0, 60, 1000, 200, in_section banner)
    for (j = 0; j < 22; j++) element("tile" i "-" j, j % 2 * 500, 260 + int(j / 2) * 110, 500, 110, in_section)
  }
' 'for (i = 0; i < 20000; i++) scroll(i * 17, i * 15)'
run_within 20 --suspects
expect_line '^Without title100: 1 banner rescued, 1,037 ms gained$'
expect_line '^  promo100: .* 1,037 ms qualifying \(was 0 ms\), rescued$'
expect_count 202 '^Without'

# Writes a feed of 400 sections and 5,000 moments. Each section has a banner, and a cover in two parts.
random_feed() {
  generate '
    BEGIN {
      start_random(seed)
      begin_scene(1000, 600, 100, 80000)
      for (i = 0; i < 400; i++) {
        section = "section" i
        element(section, 0, i * 300, 1000, 300, "")
        for (j = 0; j < 10; j++) element("tile" i "-" j, j * 100, 200, 100, 100, inside(section))

        # A sticky title, a widget that all the banners pass under, or a badge on a fixed banner.
        kind = below(20)
        if (kind < 16) {
          element("ad" i, 0, 0, 900, 200, inside(section) banner)
          element("cover" i, 0, 0, 900, 10 + below(150), inside(section) ", \"sticky_top\": 0")
        } else if (kind < 17) {
          element("ad" i, 0, 0, 900, 200, inside(section) banner)
          element("cover" i, below(900), below(600), 20, 20, inside(section) ", \"fixed\": true")
        } else {
          element("ad" i, 900 + i % 10 * 10, int(i / 10) * 15, 10, 15, inside(section) banner ", \"fixed\": true")
          element("cover" i, 900 + i % 10 * 10, int(i / 10) * 15, 10, 1 + below(10), inside(section) ", \"fixed\": true")
        }
        element("part" i, 0, 0, 5, 12, inside("cover" i))
      }
      for (i = 0; i < 5000; i++) scroll(i * 16, i * 24 + below(24))
      end_scene()
    }' "$1"
}

# Prints the section on a suspect, from the report on standard input.
section() {
  awk -v RS= -v heading="Without $1:" 'index($0, heading) == 1'
}

covers=$(seq -f '--without cover%g' 0 399)
parts=$(seq -f '--without part%g' 0 399)
seed=0
for options in --suspects "--suspects --group $parts" "$covers"; do
  seed=$((seed + 1))
  random_feed "$seed"
  run_within 20 $options

  # Its section is the same as if it were the only suspect.
  suspect=cover$((seed * 100))
  "$PROGRAM" --without "$suspect" scene.json | section "$suspect" > expected
  grep -q ' visible (was ' expected || fail "$suspect hid nothing"
  section "$suspect" < out | cmp - expected
done
