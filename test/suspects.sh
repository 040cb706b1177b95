#!/bin/sh
# Hundreds of suspects that each hide a little cost a few replays between them, whatever their kind
# and however they're chosen. Runs generated scenes through the built program, $PROGRAM.
set -eu

# Prints a feed of 400 sections and 5,000 moments. Each section has a banner, and a cover in two parts.
scene() {
  awk -v seed="$1" '
    function below(n) { state = state * 16807 % 2147483647; return int(state / 2147483647 * n) }
    function element(name, parent, x, y, width, height, more) {
      printf "%s{\"name\": \"%s\", \"parent\": \"%s\", \"x\": %d, \"y\": %d, \"width\": %d, \"height\": %d%s}\n",
        (elements++ ? "," : ""), name, parent, x, y, width, height, more
    }
    BEGIN {
      state = seed * 7654321 % 2147483647
      printf "{\"viewport\": {\"width\": 1000, \"height\": 600}, \"end_ms\": 80000,"
      printf "\"rule\": {\"above_percent\": 50, \"for_ms\": 100}, \"elements\": ["
      for (i = 0; i < 400; i++) {
        section = "section" i
        element(section, "viewport", 0, i * 300, 1000, 300, "")
        for (j = 0; j < 10; j++) element("tile" i "-" j, section, j * 100, 200, 100, 100, "")

        # A sticky title, a widget that all the banners pass under, or a badge on a fixed banner.
        kind = below(20)
        if (kind < 16) {
          element("ad" i, section, 0, 0, 900, 200, ", \"banner\": true")
          element("cover" i, section, 0, 0, 900, 10 + below(150), ", \"sticky_top\": 0")
        } else if (kind < 17) {
          element("ad" i, section, 0, 0, 900, 200, ", \"banner\": true")
          element("cover" i, section, below(900), below(600), 20, 20, ", \"fixed\": true")
        } else {
          element("ad" i, section, 900 + i % 10 * 10, int(i / 10) * 15, 10, 15, ", \"banner\": true, \"fixed\": true")
          element("cover" i, section, 900 + i % 10 * 10, int(i / 10) * 15, 10, 1 + below(10), ", \"fixed\": true")
        }
        element("part" i, "cover" i, 0, 0, 5, 12, "")
      }
      printf "], \"events\": ["
      for (i = 0; i < 5000; i++) {
        printf "%s{\"at_ms\": %d, \"do\": \"scroll\", \"y\": %d}\n", (i ? "," : ""), i * 16, i * 24 + below(24)
      }
      print "]}"
    }'
}

# Prints the section on a suspect, from the report on standard input.
section() {
  awk -v RS= -v heading="Without $1:" 'index($0, heading) == 1'
}

covers=$(seq -f '--without cover%g' 0 399)
parts=$(seq -f '--without part%g' 0 399)
seed=0
for options in --suspects "--suspects --group $parts" "$covers"; do
  seed=$((seed + 1))
  scene "$seed" > scene.json
  (ulimit -t 20; "$PROGRAM" $options scene.json > out) ||
    { echo "seed $seed failed or took over 20 s of CPU time"; exit 1; }

  # Its section is the same as if it were the only suspect.
  suspect=cover$((seed * 100))
  "$PROGRAM" --without "$suspect" scene.json | section "$suspect" > expected
  grep -q ' visible (was ' expected || { echo "$suspect hid nothing"; exit 1; }
  section "$suspect" < out | cmp - expected
done
