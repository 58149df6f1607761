#!/bin/sh
# Runs large tables through the built program, $PROGRAM, and checks that the faults planted in them
# are found.
set -eu

# Runs the program, which should find a problem, and compares its last line.
expect_summary() {
  summary=$1
  shift
  code=0
  "$PROGRAM" "$@" > out || code=$?
  test "$code" = 1
  test "$(tail -n 1 out)" = "$summary" || { tail out; exit 1; }
}

expect_line() {
  grep -qxF -- "$1" out || { echo "expected: $1"; exit 1; }
}

# A rate card of 50 by 50 zones and 40 weights. One band ends a gram early and one a gram late, and
# the last rule comes too late to win.
awk 'BEGIN {
  print "weight,from,to,outcome"
  for (from = 0; from < 50; from++) for (to = 0; to < 50; to++) for (band = 0; band < 40; band++) {
    high = band * 500 + 500
    if (from == 7 && to == 9 && band == 3) high -= 1
    if (from == 40 && to == 2 && band == 5) high += 1
    printf "(%dg..%dg],Z%d,Z%d,rate-%d-%d-%d\n", band * 500, high, from, to, from, to, band
  }
  print "1g..1kg,Z0,Z0,rate-0-0-0"
}' > rates.csv
zones=$(awk 'BEGIN { for (zone = 0; zone < 50; zone++) printf "%sZ%d", zone ? "," : "", zone }')

expect_summary \
  '100,001 rules: 2 contradictions, 1 dead rule, 1 gap, 1 removable, 0 merges, 0 exceptions' \
  check rates.csv --weight 1g..20kg --from "$zones" --to "$zones"
expect_line 'gap: no rule matches weight 2kg, from Z7, to Z9'
expect_line '  sample: --weight 3.001kg --size 1mm --value 0.01 --from Z40 --to Z2'
expect_line 'dead: line 100002 -> rate-0-0-0 is hidden by line 2, line 3'

"$PROGRAM" cover rates.csv > out
expect_line '  wins weight 3.002kg..3.500kg, from Z40, to Z2'
"$PROGRAM" route rates.csv --weight 20kg --size 1m --value 1 --from Z49 --to Z49 > out
expect_line 'line 100001 -> rate-49-49-39'

# A band of 500g that's typed with one digit too many takes the next nine.
sed -e '70002s/500g]/5000g]/' rates.csv > mistyped.csv
expect_summary '9 changed, 0 lost, 0 gained' diff rates.csv mistyped.csv
expect_line 'changed: old line 70011 -> rate-35-0-9, new line 70002 -> rate-35-0-0'
expect_line '  for weight 4.501kg..5kg, from Z35, to Z0'

# A rule for each of 10,000 postal codes.
awk 'BEGIN {
  print "to,outcome"
  for (code = 0; code < 10000; code++) printf "%05d,depot-%d\n", code, code % 5
}' > codes.csv
expect_summary \
  '10,000 rules: 0 contradictions, 0 dead rules, 1 gap, 0 removable, 5 merges, 0 exceptions' \
  check codes.csv

# Notes with line breaks in them, which look like rules to a reader that starts in the middle.
awk 'BEGIN {
  print "weight,outcome,note"
  for (band = 0; band < 20000; band++) {
    printf "%dg,rate-%d,\"was\n0g,air,\n1g,sea,\n2g,rail,\n3g,road,\"\n", band, band
  }
}' > notes.csv
expect_summary \
  '20,000 rules: 0 contradictions, 0 dead rules, 1 gap, 0 removable, 0 merges, 0 exceptions' \
  check notes.csv
expect_line 'gap: no rule matches weight >=20kg'
"$PROGRAM" cover notes.csv > out
expect_line 'line 99997 -> rate-19999'
echo outcome > empty.csv
expect_summary '0 changed, 0 lost, 20,000 gained' diff empty.csv notes.csv
expect_line 'gained: new line 99997 -> rate-19999'

# Each command has to refuse the table, from a file and from a pipe.
expect_refusal() {
  for command in check cover 'route --weight 1g --size 1m --value 1 --from A --to B'; do
    for source in file pipe; do
      code=0
      case $source in
        file) "$PROGRAM" $command "$1" > out 2> err || code=$? ;;
        pipe) cat "$1" | "$PROGRAM" $command - > out 2> err || code=$? ;;
      esac
      test "$code" = 2
      test ! -s out
      test "$(cat err)" = "shipcheck: $2" || { cat err; exit 1; }
    done
  done

  code=0
  "$PROGRAM" diff rates.csv "$1" > out 2> err || code=$?
  test "$code" = 2
  test ! -s out
  test "$(cat err)" = "shipcheck: \"$1\": $2" || { cat err; exit 1; }
}

# Of two mistakes that different cores come to, the first is named. Bad UTF-8 comes before either.
sed -e '60000s/^[^,]*/0.5g/' -e '90000s/^[^,]*/5/' rates.csv > bad.csv
expect_refusal bad.csv "line 60000: weight \"0.5g\": that isn't a whole number of grams"
printf '1g,Z0,Z0,caf\351\n' >> bad.csv
expect_refusal bad.csv "the table isn't UTF-8"

# With no range column, only the test for a header can refuse one. Zones and services with the names
# of columns come first, so that each of the header's cells has been seen in a rule.
awk 'BEGIN {
  print "from,to,outcome"
  for (code = 0; code < 100000; code++) printf "to,%d,from\n%d,outcome,air\n", code, code
}' > routes.csv
header='to,outcome,from'
hidden=$(printf 'A,B,air\342\200\213')
is_header='this row is a second header, and a table can only have one'
is_hidden="the outcome has U+200B, which can't be seen or passes for a plain space"

sed -e "190000s/.*/$header/" routes.csv > bad.csv
expect_refusal bad.csv "line 190000: $is_header"
sed -e "120000s/.*/$hidden/" -e "190000s/.*/$header/" routes.csv > bad.csv
expect_refusal bad.csv "line 120000: $is_hidden"
sed -e "120000s/.*/$header/" -e "190000s/.*/$hidden/" routes.csv > bad.csv
printf 'A,B,caf\351\n' >> bad.csv
expect_refusal bad.csv "line 120000: $is_header"
