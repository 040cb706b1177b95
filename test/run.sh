#!/bin/sh
# Tests the output and exit codes of the built program.
set -eu
. "$(dirname "$0")/helpers.sh"

# Runs a command, saves what it prints in the files out and err, and checks its exit code.
expect_exit() {
  expected_code=$1
  shift
  code=0
  "$@" > out 2> err || code=$?
  [ "$code" = "$expected_code" ] ||
    fail "$*: expected exit code $expected_code, but got $code: $(cat err)"
}

expect_text() {
  grep -qF -- "$2" "$1" || fail "expected '$2' in $1, but got: $(cat "$1")"
}

# Prints the indented block that follows a line of README.md.
readme_block() {
  awk -v after="$1" '
    found && /^[^ ]/ { exit }
    found && /^    / { printf "%s%s\n", gap, substr($0, 5); gap = ""; started = 1 }
    started && /^$/ { gap = "\n" }
    index($0, after) { found = 1 }' "$(dirname "$0")/../README.md"
}

# The README's first scene and its report are just as it shows them.
examples=$(dirname "$0")/../examples
readme_block 'for a whole second.' | diff "$examples/sale.json" -
expect_exit 0 "$PROGRAM" "$examples/sale.json"
readme_block 'It prints this report:' | diff - out

expect_exit 0 "$PROGRAM" "$examples/shop.json"
diff "$examples/shop.txt" out

expect_exit 0 "$PROGRAM" --suspects --without carousel "$examples/shop.json"
expect_text out 'Without newsletter: 0 banners rescued, 2,600 ms gained'
expect_text out 'Without carousel: no change'

expect_exit 0 "$PROGRAM" --group "$examples/header.json"
expect_text out 'covered by header   24.2%  145,000,000  1,500 ms  120,000 px'

echo '{}' > empty.json
expect_exit 1 "$PROGRAM" empty.json
expect_text err 'viewport: is needed'

if [ -e /dev/full ]; then
  expect_exit 3 sh -c '"$0" "$1" > /dev/full' "$PROGRAM" "$examples/shop.json"
  expect_text err 'the report is incomplete'
fi

expect_exit 2 "$PROGRAM" missing
expect_text err 'no such file or folder'

expect_exit 0 "$PROGRAM" --help
expect_text out usage
expect_text out --group
expect_text out 'bannertime --suspects --without carousel shop.json'
