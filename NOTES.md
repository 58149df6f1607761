# Notes

## Open questions
None.

## Rules that must always hold
1. The first rule that matches a parcel decides its outcome.
2. Every sample parcel shows the problem that it's printed for, when I run it through the table.
3. A range ends exactly where I wrote it, to the gram, millimeter and cent. Nothing is rounded.
4. If I delete a rule that's called removable, no parcel's outcome changes.
5. If I make a merge that's called safe, no parcel's outcome changes.
6. I can follow all of a report's advice, or any part of it, and still no outcome changes.
7. No contradiction, dead rule or gap goes unreported by `check`.
8. A header is never taken for a rule, wherever it is in the file.
9. No outcome in a report has an invisible character or a space that passes for a plain one, as
   README.md lists them.
10. Among the parcels that I ask `diff` about, each one whose outcome differs is in exactly one
    listed piece, and no other parcel is in any.
11. Every parcel and sample that `diff` lists, run through both tables, goes just where its finding
    says.
12. `--short` changes nothing but the sample lines. Rules 2 and 11 hold for short samples too.
13. Leaving an option out of `route` picks the same rules as giving the value that it assumed.
14. No amount is accepted with exactly three digits after its point, unless it's in `kg` or `m`.
15. No zone is accepted with two dots in a row in its name.
16. With local deliveries or a few bands for each postal code, twice the codes take about twice the
    memory. With the bands, `check` takes about twice the time.

## Other rules
- Amounts run from 0 to 2^63 - 1. So a table that starts at 1g has a gap at 0g, unless `--weight`
  leaves it out.
- An amount such as `2.500g` is refused for not being whole, and not for its three digits.
- There are always zones that the table doesn't name. `*` and `not` match them, and a sample calls
  one `other`, or `other2` and so on if that name is taken.
- `check`'s options narrow only the gaps. Everything else is judged on all parcels.
- An option that's given twice is refused, but `--short` and `--exceptions` may be. Several zones go
  in one, as in `--to US,CA`.
- A zone's name is one word of letters, digits, dashes, dots and underscores. It can't start with a
  dash, have two dots in a row, or be `any` or `not`. Zones and outcomes are compared exactly, so
  `us` isn't `US`.
- An unknown column, a blank outcome, an empty range, or a control character in a name or an outcome
  is refused. Reading stops at the first mistake. Blank rows are skipped, even above the header.
- A table that isn't UTF-8 is refused for that, whatever else is wrong with it. But if there's a second
  header or an outcome with a hidden character above its first bad byte, the earliest mistake is named.
- A row with nothing but white space and zero-width characters (U+200B to U+200D, U+2060, U+FEFF) is
  blank. So it's skipped, and not refused for its outcome.
- A file that's saved while it's being read is read again. A save is noticed by the file's size and
  time, so a file that its writer has only half written is taken as it stands.
- Two rules are in conflict only if the earlier one really wins a parcel that both match.
- A sample is the smallest parcel of some piece of the problem, with 1 in place of 0 if it can.
- A short sample that wouldn't show its finding gets back the fewest options that make it do so. If
  there's a choice, they're the earliest of `--size`, `--value`, `--from` and `--to`.
- `route` names the zones that it assumes column by column, from the table alone. So `--from other`
  doesn't make it assume `--to other2`.
- A rule that could go by itself isn't called removable if that's unsafe together with another
  removal. Of two equal rules, only the later is listed. After edits, a new check may find more.
- Rules merge if they have one outcome and differ in one column, and merged groups can merge again.
  A merge that would only be safe further down the table isn't offered.
- Gaps don't overlap. Neighbors are joined, but not always into the fewest possible.
- The same goes for the pieces of one of `diff`'s findings.
- `diff` lists zones in order of first use: in OLD, then NEW, then the options. Its samples don't call
  an unnamed zone `other` if any of the three uses that name in that column.
- `diff` names one mistake. It looks for `-` given twice, then in OLD, in NEW and in the options.
- `diff`'s totals have commas in thousands, as `check`'s do.
