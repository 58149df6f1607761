#!/bin/sh
# Runs a carrier's whole table through the built program, $PROGRAM, and compares all that it prints
# with the checksums of the reports that the first, plain version printed.
set -eu

expect_checksum() {
  test "$(cksum < "$1")" = "$2" || { echo "$1 has changed, and ends with: $(tail -n 1 "$1")"; exit 1; }
}

python3 "$(dirname "$0")/carrier_table.py" > carrier.csv
expect_checksum carrier.csv '2483070878 81019932'

code=0
"$PROGRAM" check carrier.csv > check.txt || code=$?
test "$code" = 1
expect_checksum check.txt '1372696365 80910328'

"$PROGRAM" cover carrier.csv > cover.txt
expect_checksum cover.txt '1997242542 121876488'

# A pipe is read and written in order, and a redirected file is read like any other.
cat carrier.csv | "$PROGRAM" cover - | { sleep 1; cmp - cover.txt; }
"$PROGRAM" cover - < carrier.csv | cmp - cover.txt

# Deleting all that's called removable moves nothing.
sed -n 's/^removable: line \([0-9]*\) .*/\1/p' check.txt > removable.txt
awk 'NR == FNR { gone[$1]; next } !(FNR in gone)' removable.txt carrier.csv > trimmed.csv
test "$(wc -l < trimmed.csv)" = 196362
"$PROGRAM" diff carrier.csv trimmed.csv > diff.txt
test "$(cat diff.txt)" = '0 changed, 0 lost, 0 gained'

# Undoing a few hundred edits has the same findings, the other way round.
python3 "$(dirname "$0")/edit_table.py" < carrier.csv > edited.csv
"$PROGRAM" diff carrier.csv edited.csv > diff.txt || test $? = 1
cat edited.csv | "$PROGRAM" diff - carrier.csv > undone.txt || test $? = 1
grep '^[a-z]' undone.txt | sed -e 's/^changed: old \(.*\), new \(.*\)/changed: old \2, new \1/' \
  -e 's/^lost: old/gained: new/' -e t -e 's/^gained: new/lost: old/' | sort > mirrored.txt
test "$(wc -l < mirrored.txt)" -gt 1000
grep '^[a-z]' diff.txt | sort | cmp - mirrored.txt

# With --short, only the samples differ.
for command in 'check carrier.csv' 'diff carrier.csv edited.csv'; do
  "$PROGRAM" $command --short > short.txt || test $? = 1
  sed 's/^  sample: --weight .*/sample/' "${command%% *}.txt" > expected.txt
  sed 's/^  sample: --weight .*/sample/' short.txt | cmp - expected.txt
done

if [ -w /dev/full ]; then
  for command in check cover 'diff edited.csv'; do
    code=0
    "$PROGRAM" $command carrier.csv > /dev/full 2> err || code=$?
    test "$code" = 3
    grep -qxF 'shipcheck: the output is incomplete: "standard output": the disk is full' err
  done
fi
