# What the scripts share. Each runs in an empty folder, and tries the built program, $PROGRAM.

fail() {
  echo "$*"
  exit 1
}

# generate CODE [SEED]. Writes scene.json by awk code that uses the functions in scene.awk.
generate() {
  awk -v seed="${2-}" "$(cat "$(dirname "$0")/scene.awk")
    $1" > scene.json
}

# run_within SECONDS [OPTION]... Replays scene.json, and saves the report in the file out.
run_within() {
  seconds=$1
  shift
  (ulimit -t "$seconds"; "$PROGRAM" "$@" scene.json > out) ||
    fail "the replay${seed:+ of seed $seed} failed or took over $seconds s of CPU time"
}

# replay SIDE END_MS ELEMENTS EVENTS. Writes a scene with a square screen, and replays it with no
# options. The last two are awk code.
replay() {
  generate "BEGIN { begin_scene($1, $1, 1000, $2); $3; $4; end_scene() }"
  run_within 20
}

expect_line() {
  grep -qE -- "$1" out || fail "expected '$1', but got: $(head -n 40 out)"
}

# expect_count NUMBER PATTERN
expect_count() {
  count=$(grep -cE -- "$2" out) || true
  [ "$count" = "$1" ] || fail "expected $1 lines with '$2', but got $count"
}
