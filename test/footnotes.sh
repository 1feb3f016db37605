#!/bin/sh
# Runs large inputs that have footnote marks. Work that grew with the square of their number would
# take minutes here.
set -eu
. "$(dirname "$0")/helpers.sh"

# Checks that the files `marked` and `plain` get the same timelines and the same rows.
compare() {
  for command in parse 'custody 1933 1945'; do
    timeout 30 "$PROGRAM" $command < marked > found
    timeout 30 "$PROGRAM" $command < plain > expected
    cmp found expected
  done
}

repeat 50000 'Ann Lee[1], 1901;[2]\nBob Ray (see [3]), 1938. [4]\n\n' > marked
repeat 50000 'Ann Lee, 1901;\nBob Ray (see [3]), 1938.\n\n' > plain
compare

{ repeat 100000 'Ann Lee [1], 1938 (a)[2].[3][4] '; echo 'Cy Dow.'; } > marked
{ repeat 100000 'Ann Lee, 1938 (a). '; echo 'Cy Dow.'; } > plain
compare

{ printf 'Ann Lee'; repeat 500000 ' '; repeat 500000 ' [99]'; echo .; } > marked
echo 'Ann Lee.' > plain
compare

{ printf 'Ann Lee, 1901 (probably'; repeat 500000 ' [99]'; echo ').'; } > note
timeout 30 "$PROGRAM" custody 1933 1945 note > rows
test "$(tail -n 1 rows | tr '\t' '|')" = 'note:1|doubt|||Ann Lee|'

# The mistake is the first of many parentheses that are never closed, and comes after many marks.
{ printf 'Ann Lee'; repeat 500000 '[1]'; repeat 500000 '('; echo .; } > mistake
code=0
timeout 30 "$PROGRAM" parse mistake > out 2> err || code=$?
test "$code" = 1
grep -q '^mistake:1:1500008: this parenthesis is never closed' err
