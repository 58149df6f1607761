# Reviews

## 2027-01-09, at 23efd94
One bug, of speed. No wrong answer and no panic was found.

### Bug: `check` takes minutes on two "up to" bands for each postal code
Each code has a rule for up to 2kg and then one for up to 30kg, and all codes use the same two
services. That's the usual way to write a first-match table.

    awk 'BEGIN { print "weight,to,outcome"; for (c = 0; c < 400000; c++) {
      print "<=2kg,P" c ",post"; print "<=30kg,P" c ",ground" } }' > codes.csv
    time tmp/main check codes.csv > report.txt

**The right answer** is the same report in a few seconds. The file is 16 MB, and each rule overlaps
just one other. README.md sets no limit on rules or zones, gives 0.5 s to 8 s for a million rules, and
says that time grows with the pairs that overlap. Canada has about twice this many codes.

**What it did:** it took two and a half minutes, on one core. Twice the codes take four times as long.

| Run | Time |
|-|-|
| `check`, with 50,000, 100,000 and 200,000 codes | 2 s, 8 s and 39 s |
| `check`, with 400,000 codes | 149 s |
| The same rows, with all the `post` ones first | 3.2 s |
| The same order, with `(2kg..30kg]` for `<=30kg` | 1.7 s |
| `cover` on the slow table | 0.9 s |

These are from `stet build`, on four cores that check the carrier's table in 0.13 s.

### For the owner to decide
README.md or NOTES.md allows each of these, but each could hurt a user.
1. **A range of postal codes is taken for one zone's name.** With the rules `10000..19999,air` and
   `*,sea` under `to,outcome`, `route --weight 1kg --to 15000` says `sea`, and `check` exits with 0.
   The other columns write ranges just that way. Should a name with `..` be refused?
2. **A zone in the wrong case goes to the catch-all.** With `US,air` and `*,sea`,
   `route --weight 1kg --to us` says `sea`, with no hint that the table doesn't name `us`.
3. **A half-written file is judged as if it were whole.** `US,air` and then `CA,expr`, cut short of
   `express`, passes `check --to US,CA`. While a file was being overwritten in place with another of
   the same size, 2 of 300 runs of `cover` printed outcomes from both, and exited with 0. Saving by a
   rename never did that.
4. **Outcomes that look alike still differ.** If `É` is one character in OLD, and `E` with a combining
   accent in NEW, `diff` prints `changed: old line 2 -> Éco, new line 2 -> Éco`. An outcome that's only
   U+200D is accepted, and prints as nothing.
5. **A second header that's slightly off is read as a rule.** Under `rule,to,outcome`, that happens to
   `,to,outcome`, and to `rule,to,outcome` with a no-break space after it. Rows below it are then read
   by the first header's columns.
6. **A report can be too large to read.** With 100,000 random routes between 40,000 codes, each with its
   own weight limit, and a catch-all up to 70kg, `check` wrote 630 MB. `cover` wrote 2.8 GB, and took
   2.9 GB of memory.

The open question in NOTES.md stands: in its example the sample keeps `--size 101mm`, and without that
it would go to another rule. `--short --short` is accepted, though NOTES.md says that an option given
twice is refused. That does no harm.

### What was tried
- 130,000 small files with stray quotes, CRs, byte-order marks, odd spaces, bad UTF-8 and cut-off ends.
  `cover` and `route` always agreed on the refusal, or on the lines, names and outcomes.
- 1,800 pairs of small tables against a new brute-force evaluator, with ends at 0 and 1, zones named
  `other`, and random options. It checked conflicts, dead rules, gaps, selections of the advice and
  `diff`'s pieces. Their 33,000 samples, short and long, were run through `route`, and again with what
  it assumed.
- Amounts at 2^63 - 1, empty tables, and large files whose quoted notes look like rows.
- Links, pipes, a partly read standard input, a full disk, a report piped back in, and a file that's
  saved during the run.
- About 25 kinds of large table, of up to a million rules: grids, tiers, matrices of routes, postal
  codes, repeated rows and `not` sets.
