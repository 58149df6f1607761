#!/bin/sh
# Runs a carrier's whole table through the built program, $PROGRAM, and compares all that it prints
# with the checksums of the reports that the first, plain version printed.
set -eu

expect_checksum() {
  test "$(cksum < "$1")" = "$2" || { echo "$1 has changed, and ends with: $(tail -n 1 "$1")"; exit 1; }
}

python3 "$(dirname "$0")/carrier_table.py" > carrier.csv
expect_checksum carrier.csv '2483070878 81019932'

code=0
"$PROGRAM" check carrier.csv > check.txt || code=$?
test "$code" = 1
expect_checksum check.txt '1372696365 80910328'

"$PROGRAM" cover carrier.csv > cover.txt
expect_checksum cover.txt '1997242542 121876488'

# A pipe is read and written in order, and a redirected file is read like any other.
cat carrier.csv | "$PROGRAM" cover - | { sleep 1; cmp - cover.txt; }
"$PROGRAM" cover - < carrier.csv | cmp - cover.txt

if [ -w /dev/full ]; then
  for command in check cover; do
    code=0
    "$PROGRAM" "$command" carrier.csv > /dev/full 2> err || code=$?
    test "$code" = 3
    grep -qxF 'shipcheck: the output is incomplete: "standard output": the disk is full' err
  done
fi
