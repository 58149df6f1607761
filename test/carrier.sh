#!/bin/sh
# Runs a carrier's whole table through the built program, $PROGRAM, and compares all that it prints
# with the checksums of the reports that the first, plain version printed.
set -eu

expect_checksum() {
  test "$(cksum < "$1")" = "$2" || { echo "$1 has changed, and ends with: $(tail -n 1 "$1")"; exit 1; }
}

python3 "$(dirname "$0")/carrier_table.py" > carrier.csv
expect_checksum carrier.csv '2483070878 81019932'

code=0
"$PROGRAM" check carrier.csv > check.txt || code=$?
test "$code" = 1
expect_checksum check.txt '1372696365 80910328'

"$PROGRAM" cover carrier.csv > cover.txt
expect_checksum cover.txt '1997242542 121876488'
