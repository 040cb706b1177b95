#!/bin/sh
# Runs large and extreme scenes through the built program, $PROGRAM, and checks answers that can be
# worked out by hand.
set -eu
. "$(dirname "$0")/helpers.sh"

# Five minutes of scrolling, 5 px every 16 ms, past 5,000 tiles, of which 200 are banners. Tile 2500
# starts at y 50,000, and is more than half in view for scrolls of 49,055 to 49,945.
replay 1000 320000 '
  element("header", 0, 0, 1000, 100, ", \"sticky_top\": 0, \"z\": 1")
  for (i = 0; i < 5000; i++) element("tile" i, i % 5 * 200, int(i / 5) * 100, 200, 100, i % 25 ? "" : banner)
' 'for (i = 0; i < 20000; i++) scroll(i * 16, i * 5)'
expect_line '^tile2500: 1 qualifying showing, 2,864 ms in all$'
run_within 20 --suspects  # Without the header, it stays until a scroll of 50,045.
expect_line '^  tile2500: .* 3,184 ms qualifying \(was 2,864 ms\)$'

# 100,000 clips, one inside another, each a pixel narrower.
replay 200000 1000 '
  element("box0", 0, 0, 200000, 1, "")
  for (i = 1; i <= 100000; i++) element("box" i, 0, 0, 200000 - i, 1, ", \"clips\": true" inside("box" (i - 1)))
  element("ad", 0, 0, 200000, 1, banner inside("box100000"))
' ''
expect_line '^ad: never above the threshold$'
expect_line '^  visible +50.0% +100,000,000$'

# 100,000 banners, one inside another, all in a fixed panel and over a fixed strip that's inside the
# innermost. Looking through each banner's contents for the strip would take minutes.
replay 1000 1000 '
  element("ad0", 0, 0, 100, 100, banner ", \"fixed\": true")
  for (i = 1; i <= 100000; i++) element("ad" i, 0, 0, 100, 100, banner inside("ad" (i - 1)))
  element("strip", 0, 0, 100, 10, ", \"fixed\": true, \"z\": -1" inside("ad100000"))
  for (i = 0; i < 100000; i++) element("dot" i, 0, 0, 1, 1, inside("ad100000"))
' 'for (i = 0; i < 3; i++) scroll(i, i)'
expect_count 100001 '^  covered by strip +10.0% '
run_within 20 --suspects  # The strip is 100,000 deep in the panel, so the panel is the only suspect.
expect_count 1 '^Without'
expect_count 100001 ': 100\.0% visible \(was 90\.0%\)'
run_within 20 --group  # Every banner is in the panel, so none is covered by it.
expect_count 100001 '^  covered by strip +10.0% '

# A header whose 100,000 parts are one inside another, and 100,000 pop-ups of two parts each.
# Looking through the groups for each part's would take minutes.
replay 400000 1000 '
  element("ad", 0, 0, 400000, 1, banner)
  element("part0", 0, 0, 1, 1, ", \"fixed\": true")
  for (i = 1; i < 100000; i++) element("part" i, 1, 0, 1, 1, inside("part" (i - 1)))
  for (i = 0; i < 100000; i++) {
    element("pop" i, 100000 + 2 * i, 0, 1, 1, ", \"fixed\": true")
    element("close" i, 1, 0, 1, 1, inside("pop" i))
  }
' 'for (i = 0; i < 3; i++) scroll(i, 0)'
run_within 20 --group
expect_line '^  covered by part0 +25.0% +100,000,000 +1,000 ms +100,000 px$'
expect_count 100000 '^  covered by pop.* 2,000 +1,000 ms +2 px$'

# 100,000 wrappers, one inside another, each with a pixel that rises out of them all.
replay 200000 1000 '
  element("box0", 0, 0, 0, 0, "")
  for (i = 1; i <= 100000; i++) {
    element("box" i, 0, 0, 0, 0, inside("box" (i - 1)))
    element("dot" i, i, 0, 1, 1, ", \"z\": 1" inside("box" i))
  }
  element("ad", 0, 0, 200000, 1, banner)
' ''
expect_line '^  visible +50.0% +100,000,000$'

# A lattice of 600 bars, which cuts what is left of the banner into 90,000 pieces.
replay 3000 1000 '
  element("ad", 0, 0, 3000, 3000, banner)
  for (i = 0; i < 300; i++) {
    element("row" i, 0, i * 10, 3000, 1, "")
    element("column" i, i * 10, 0, 1, 3000, "")
  }
' ''
expect_line '^  visible +81.0% +7,290,000,000$'

# A lattice of 5,000 bars, which leaves over six million pieces.
replay 25000 1000 '
  element("ad", 0, 0, 25000, 25000, banner)
  for (i = 0; i < 2500; i++) {
    element("row" i, 0, i * 10, 25000, 1, "")
    element("column" i, i * 10, 0, 1, 25000, "")
  }
' ''
expect_line '^  visible +81.0% +506,250,000,000$'
expect_line '^  covered by column2499 +<0.1% +25,000,000 '
expect_line '^  covered by row0 +<0.1% +22,500,000 '

# The largest banner for the longest time, with one pixel covered.
replay 1000000000 1000000000000 '
  element("ad", 0, 0, 1000000000, 1000000000, banner)
  element("speck", 999999999, 999999999, 1000000000, 1000000000, "")
' ''
expect_line '^  visible +>99.9% +999,999,999,999,999,999,000,000,000,000$'
expect_line '^  covered by speck +<0.1% +1,000,000,000,000 '
run_within 20 --without speck
expect_line '^  ad: 100.0% visible \(was >99.9%\), 1,000,000,000,000 ms qualifying '

# The same banner, wholly under the two halves of a pop-up.
replay 1000000000 1000000000000 '
  element("ad", 0, 0, 1000000000, 1000000000, banner)
  element("pop", 0, 0, 500000000, 1000000000, ", \"fixed\": true")
  element("half", 500000000, 0, 500000000, 1000000000, inside("pop"))
' ''
run_within 20 --group
expect_line '^  covered by pop +100.0% +1(,000){10} +1(,000){4} ms +1(,000){6} px$'

# 1,000 such banners, under two covers of nearly half each. The later is a column wider, so it's ranked first.
replay 1000000000 1000000000000 '
  element("ad0", 0, 0, 1000000000, 1000000000, banner)
  for (i = 1; i < 1000; i++) element("ad" i, 0, 0, 1000000000, 1000000000, banner inside("ad" (i - 1)))
  element("left", 0, 0, 499999998, 1000000000, ", \"fixed\": true")
  element("right", 500000001, 0, 499999999, 1000000000, ", \"fixed\": true")
' ''
run_within 20 --suspects
[ "$(grep '^Without' out | cut -d: -f1 | tr '\n' ,)" = 'Without right,Without left,Without all of these,' ] ||
  fail "the sections are out of order"
expect_line '^Without left: 1,000 banners rescued, 1,000,000,000,000,000 ms gained$'

# 200,000 showings, which all stay as they were. Looking for each among the others would take minutes.
replay 1000 400000000 '
  element("ad", 0, 0, 100, 100, banner)
  element("speck", 0, 0, 1, 1, "")
' 'for (i = 0; i < 400000; i++) scroll(i * 1000, i % 2 * 100)'
run_within 20 --without speck
[ "$(tail -n 1 out)" = '  ad: 50.0% visible (was 50.0%), 200,000,000 ms qualifying (was 200,000,000 ms)' ] ||
  fail "the section ends with: $(tail -n 1 out)"
