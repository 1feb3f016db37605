#!/bin/sh
# Checks that large inputs come back the same through `parse` and `write`, that each of many mistakes
# is reported, and that output that can't be written is noticed.
set -eu
. "$(dirname "$0")/helpers.sh"

# Checks that a file of prose in the standard form comes back byte for byte.
round_trip() {
  "$PROGRAM" parse "$1" > timelines.json
  "$PROGRAM" write < timelines.json > again
  cmp "$1" again
}

entries='Mrs. A. B. Lee, Paris, France, c. 1901–1910? (lot 4; p. 12); "Ray & Co.". '

{ repeat 20000 "${entries}Cy Dow.\n\n"; echo 'Bob.'; } > many_records
round_trip many_records

{ repeat 20000 "$entries"; echo 'Cy Dow.'; } > one_long_record
round_trip one_long_record

{ repeat 200000 'A. '; printf 'Lee '; repeat 200000 '('; printf x; repeat 200000 ')'; echo .; } > deep
round_trip deep

repeat 20000 'Charles I. Ann Lee.\n\n' > many_mistakes
code=0
"$PROGRAM" parse many_mistakes > out 2> err || code=$?
test "$code" = 1
test ! -s out
test "$(grep -c '^many_mistakes:[0-9]*:10: ' err)" = 20000

if [ -w /dev/full ]; then
  code=0
  "$PROGRAM" parse deep > /dev/full 2> err || code=$?
  test "$code" = 3
fi
