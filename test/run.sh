#!/bin/sh
# Tests the output and exit codes of the built program, $PROGRAM. It runs in an empty folder.
set -eu

# Runs a command, saves what it prints in the files out and err, and checks its exit code.
expect_exit() {
  expected_code=$1
  shift
  code=0
  "$@" > out 2> err || code=$?
  if [ "$code" != "$expected_code" ]; then
    echo "$*: expected exit code $expected_code, but got $code: $(cat err)"
    exit 1
  fi
}

expect_text() {
  grep -qF -- "$2" "$1" || { echo "expected '$2' in $1, but got: $(cat "$1")"; exit 1; }
}

expect_exit 0 "$PROGRAM" --hub 36 --rim 24 --min-angle 40 --max-angle 80
expect_text out 'Pattern 1: 24 spokes'

expect_exit 1 "$PROGRAM" --hub 18 --rim 32 --min-angle 40 --max-angle 80
expect_text err 'no common divisor'

expect_exit 2 "$PROGRAM" --hub 35 --rim 24 --min-angle 40 --max-angle 80
expect_text err 'even number'

# A table that was cut short mustn't pass for a whole one.
to_full_disk() { "$@" > /dev/full; }
expect_exit 3 to_full_disk "$PROGRAM" --hub 36 --rim 24 --min-angle 40 --max-angle 80
expect_text err 'the output is incomplete'

# No lacing fills this wheel, so the search only ends when its effort runs out.
expect_exit 0 timeout 60 "$PROGRAM" --hub 360 --rim 360 --offset 0.5deg --min-angle 0 --max-angle 179
expect_text out 'The search stopped early'

# The effort is counted in steps, so a search always stops at the same place, with the same lacing.
expect_exit 0 "$PROGRAM" --hub 48 --rim 40 --min-angle 0 --max-angle 120 --patterns 1
diff "$(dirname "$0")/expected/early-stop-hub-48-rim-40.txt" out

# The first shifts have room for 32 spokes and no way to lace them, and could take all the effort.
expect_exit 0 "$PROGRAM" --hub 48 --rim 36 --min-angle 30 --max-angle 60 --broken 2,34
expect_text out 'Pattern 1: 32 spokes'

# This search stops before it finds the 40 spokes that fit, and its advice leads to them.
lace_48() { "$PROGRAM" --hub 48 --rim 48 --offset 1/32 --broken 25,33,37 "$@"; }
expect_exit 0 lace_48 --min-angle 25 --max-angle 60
expect_text out 'a pattern with more spokes. Narrower angle limits may find more.'
expect_exit 0 lace_48 --min-angle 30 --max-angle 45
expect_text out 'Pattern 1: 40 spokes'

expect_exit 0 "$PROGRAM" --help
expect_text out '--broken LIST'
expect_text out usage
expect_text out 22.5deg

for option in --help -h; do
  expect_exit 3 to_full_disk "$PROGRAM" $option
  expect_text err 'the output is incomplete'
done
