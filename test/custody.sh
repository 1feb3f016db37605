#!/bin/sh
# Runs `custody` on large inputs. Work that grew with the square of a record would take minutes here.
set -eu
. "$(dirname "$0")/helpers.sh"

# Checks the number of rows that a file gets, and the last of them, with bars for its tabs.
check() {
  timeout 30 "$PROGRAM" custody 1933 1945 "$1" > rows
  test "$(wc -l < rows)" -eq $(($2 + 1))
  test "$(tail -n 1 rows | tr '\t' '|')" = "$3"
}

repeat 200000 'Ann Lee, 1901; Bob Ray, 1938.\n\n' > many_records
check many_records 200000 'many_records:399999|transfer|1938|1938|Ann Lee|Bob Ray'

# Every finding takes its years from the two ends of the record.
{ printf 'Ann Lee, 1901; '; repeat 200000 'Bob Ray?. '; echo 'Cy Dow, 1950.'; } > undated
check undated 400001 'undated:1|gap|1901|1950|Bob Ray?|Cy Dow'

{ repeat 200000 'Ann Lee, 1901; '; printf 'Bob Ray, 1901; '; repeat 200000 'Cy Dow, 1950; '; echo 'Di Fox.'; } > clear
check clear 1 'clear:1|clear|||Bob Ray|'

# The last owner has many notes, and is at odds with only the first.
{ printf 'Ann Lee, 1990; '; repeat 200000 'Bob Ray; '; printf 'Cy Dow, 1950'; repeat 200000 ' (a)'; echo .; } > conflict
check conflict 1 'conflict:1|conflict|||Ann Lee|Cy Dow'
