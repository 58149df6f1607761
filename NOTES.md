# Notes

## Rules that must always hold
1. The first rule that matches a parcel decides its outcome.
2. Every sample parcel, short or whole, shows the finding that it's printed for, when I run it through
   the table, or through both of `diff`'s. `--short` changes nothing but the sample lines.
3. A range ends exactly where I wrote it, to the gram, millimeter and cent. Nothing is rounded.
4. I can make all of a report's removals and merges, or any part of them, and no parcel's outcome
   changes.
5. No contradiction, dead rule or gap goes unreported by `check`.
6. Among the parcels that I ask `diff` about, each one whose outcome differs is in exactly one listed
   piece, and goes just where that piece's finding says. No other parcel is in any.
7. Leaving an option out of `route` picks the same rules as giving the value that it assumed.
8. A header is never taken for a rule, wherever it is in the file.
9. No outcome in a report has an invisible character or a space that passes for a plain one, as
   README.md lists them.
10. No amount is accepted with exactly three digits after its point, unless it's in `kg` or `m`.
11. No zone is accepted with two dots in a row in its name.
12. With local deliveries or a few bands for each postal code, twice the codes take about twice the
    memory. With the bands, `check` takes about twice the time.

## Other rules

### Tables and options
- Amounts run from 0 to 2^63 - 1. So a table that starts at 1g has a gap at 0g, unless `--weight`
  leaves it out.
- A zone's name is one word of letters, digits, dashes, dots and underscores. It can't start with a
  dash, or be `any` or `not`. Names are compared exactly, so `us` isn't `US`.
- An unknown column, a blank outcome, an empty range, or a control character in a name or an outcome
  is refused.
- Blank rows are skipped, even above the header. A row with nothing but white space and zero-width
  characters (U+200B to U+200D, U+2060, U+FEFF) is blank, so it isn't refused for its outcome.
- An option that's given twice is refused, but `--short` and `--exceptions` may be. Several zones go
  in one, as in `--to US,CA`.
- A file that's saved while it's being read is read again. A save is noticed by the file's size and
  time, so a file that its writer has only half written is taken as it stands.

### Which mistake is named
- Only a table's earliest mistake is named. One that isn't UTF-8 is refused for that instead, unless
  there's a second header or an outcome with a hidden character above its first bad byte.
- An amount such as `2.500g` is refused for not being whole, and not for its three digits.
- `diff` looks for `-` given twice, and then in OLD, in NEW and in the options.

### Zones that a table doesn't name
- There are always such zones. `*` and `not` match them, and a sample calls one `other`, or `other2`
  and so on if that name is taken in its column. For `diff`, OLD, NEW or the options can take it.
- `route` names the zones that it assumes column by column, from the table alone. So `--from other`
  doesn't make it assume `--to other2`.

### Reports
- Two rules are in conflict only if the earlier one really wins a parcel that both match.
- A sample is the smallest parcel of some piece of the finding, with 1 in place of 0 if it can.
- A short sample that wouldn't show its finding gets back the fewest options that make it do so. If
  there's a choice, they're the earliest of `--size`, `--value`, `--from` and `--to`.
- A rule that could go by itself isn't called removable if that's unsafe together with another
  removal. Of two equal rules, only the later is listed. After edits, a new check may find more.
- Rules merge if they have one outcome and differ in one column, and merged groups can merge again.
  A merge that would only be safe further down the table isn't offered.
- Gaps don't overlap, and nor do the pieces of one of `diff`'s findings. Neighbors are joined, but not
  always into the fewest possible.
- `diff` lists zones in order of first use: in OLD, then NEW, then the options.
- Totals have commas in thousands.
