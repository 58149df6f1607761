# Reviews

## 2027-01-09, at 23efd94
One bug, of speed. No wrong answer and no panic was found.

### Bug: `check` takes minutes on two "up to" bands for each postal code
Each code has a rule for up to 2kg and then one for up to 30kg, and all codes use the same two
services. That's the usual way to write a first-match table.

    awk 'BEGIN { print "weight,to,outcome"; for (c = 0; c < 400000; c++) {
      print "<=2kg,P" c ",post"; print "<=30kg,P" c ",ground" } }' > codes.csv
    time tmp/main check codes.csv > report.txt

**The right answer** is the same report in a few seconds. The file is 16 MB, and each rule overlaps
just one other. README.md sets no limit on rules or zones, gives 0.5 s to 8 s for a million rules, and
says that time grows with the pairs that overlap. Canada has about twice this many codes.

**What it did:** it took two and a half minutes, on one core. Twice the codes take four times as long.

| Run | Time |
|-|-|
| `check`, with 50,000, 100,000 and 200,000 codes | 2 s, 8 s and 39 s |
| `check`, with 400,000 codes | 149 s |
| The same rows, with all the `post` ones first | 3.2 s |
| The same order, with `(2kg..30kg]` for `<=30kg` | 1.7 s |
| `cover` on the slow table | 0.9 s |

These are from `stet build`, on four cores that check the carrier's table in 0.13 s.

### For the owner to decide
README.md or NOTES.md allows each of these, but each could hurt a user.
1. **A range of postal codes is taken for one zone's name.** With the rules `10000..19999,air` and
   `*,sea` under `to,outcome`, `route --weight 1kg --to 15000` says `sea`, and `check` exits with 0.
   The other columns write ranges just that way. Should a name with `..` be refused?
2. **A zone in the wrong case goes to the catch-all.** With `US,air` and `*,sea`,
   `route --weight 1kg --to us` says `sea`, with no hint that the table doesn't name `us`.
3. **A half-written file is judged as if it were whole.** `US,air` and then `CA,expr`, cut short of
   `express`, passes `check --to US,CA`. While a file was being overwritten in place with another of
   the same size, 2 of 300 runs of `cover` printed outcomes from both, and exited with 0. Saving by a
   rename never did that.
4. **Outcomes that look alike still differ.** If `É` is one character in OLD, and `E` with a combining
   accent in NEW, `diff` prints `changed: old line 2 -> Éco, new line 2 -> Éco`. An outcome that's only
   U+200D is accepted, and prints as nothing.
5. **A second header that's slightly off is read as a rule.** Under `rule,to,outcome`, that happens to
   `,to,outcome`, and to `rule,to,outcome` with a no-break space after it. Rows below it are then read
   by the first header's columns.
6. **A report can be too large to read.** With 100,000 random routes between 40,000 codes, each with its
   own weight limit, and a catch-all up to 70kg, `check` wrote 630 MB. `cover` wrote 2.8 GB, and took
   2.9 GB of memory.

The open question in NOTES.md stands: in its example the sample keeps `--size 101mm`, and without that
it would go to another rule. `--short --short` is accepted, though NOTES.md says that an option given
twice is refused. That does no harm.

### What was tried
- 130,000 small files with stray quotes, CRs, byte-order marks, odd spaces, bad UTF-8 and cut-off ends.
  `cover` and `route` always agreed on the refusal, or on the lines, names and outcomes.
- 1,800 pairs of small tables against a new brute-force evaluator, with ends at 0 and 1, zones named
  `other`, and random options. It checked conflicts, dead rules, gaps, selections of the advice and
  `diff`'s pieces. Their 33,000 samples, short and long, were run through `route`, and again with what
  it assumed.
- Amounts at 2^63 - 1, empty tables, and large files whose quoted notes look like rows.
- Links, pipes, a partly read standard input, a full disk, a report piped back in, and a file that's
  saved during the run.
- About 25 kinds of large table, of up to a million rules: grids, tiers, matrices of routes, postal
  codes, repeated rows and `not` sets.

## 2027-01-09, a second review, at 6cdb58b
Two more bugs, one of memory and one of speed. No wrong answer and no panic was found. The code
hasn't changed since the first review, so its bug and its questions still stand. The figures are from
`stet build` on four cores, and a release was about the same on each bug's largest table.

### Bug 1: a 4 MB table of local deliveries takes 7 to 14 GB of memory
There's a rule for delivery within each postal code, and one for everything else.

    awk 'BEGIN { print "from,to,outcome"; for (c = 0; c < 200000; c++) print "P" c ",P" c ",local"
      print "*,*,post" }' > local.csv
    tmp/main diff local.csv local.csv
    tmp/main cover local.csv > report.txt

**The right answer** is the same output in a few hundred MB, as `check` manages on this table. Each
cell names one zone at most, `diff` prints one line, and `cover` prints 19 MB. README.md sets no limit
on zones, and gives 170 to 280 MB for a million rules. It says that memory grows with the rules, the
distinct sets of zones and the longest text for one rule, and none of those is large here.

**What it did:** twice the codes take four times the memory.

| Peak memory | 50,000 codes | 100,000 | 200,000 |
|-|-|-|-|
| `diff` of the table with itself | 0.9 GB | 3.4 GB | 14 GB (11 GB in a release) |
| `cover` | 0.5 GB | 1.9 GB | 7.4 GB |
| `check` | 0.06 GB | 0.1 GB | 0.2 GB |
| `check`, without the last rule | not run | 1.9 GB | 7.4 GB |
| `check`, with `P7,*,out` after `P7,P7,local`, and so on for each code | 0.4 GB | 1.5 GB | 5.1 GB |

The last row's report is one line. At this rate, Canada's 800,000 codes would need over 100 GB for
`cover` or `diff`. I didn't run that.

### Bug 2: `diff` takes over a minute on a grid whose rows aren't in order
It's a grid of 700 weights by 300 sizes with no zones, as an unsorted export would give it.

    awk 'BEGIN { print "weight,size,outcome"; for (i = 0; i < 210000; i++) {
      n = i * 7919 % 210000; w = n % 700 * 100; s = int(n / 700)
      print "(" w "g.." w+100 "g],(" s "cm.." s+1 "cm],rate-" n } }' > grid.csv
    time tmp/main diff grid.csv grid.csv

**The right answer** is `0 changed, 0 lost, 0 gained` in a few seconds. The file is 9 MB, and no two of
its rules overlap. README.md says that time grows with the pairs that overlap. It gives 8 s to check a
million shuffled rules, and has `diff` at one and a half times the cost of checking both tables.

**What it did:** it took 79 s, with all four cores busy. Twice the rules take five times as long.
`check` slows in the same way, but less.

| Rows | `diff` with itself | `check` |
|-|-|-|
| 210,000 in order (1 in place of 7919) | 0.3 s | 0.2 s |
| 105,000 out of order | 15 s | 1 s |
| 210,000 out of order | 79 s | 6 s |

Comparing the sorted table with the unsorted one takes 37 s. A grid of weight, size and value is as slow.

### For the owner to decide
README.md allows each of these, but each could hurt a user.
1. **A point between thousands is read as a decimal point.** In much of Europe, `2.000g` is 2kg. With
   `<=2.000g,post` and `*,freight` under `weight,outcome`, `route --weight 500g` says `freight`, and
   `check` exits with 0. A value of `<=1.000` is likewise 1.00. `2.500g` is refused, so only round
   thousands slip by. Should more decimals than a unit has be refused, even if they're zeros?
2. **Two ditto marks swallow a rule.** Under `to,outcome,note`, take the hand-typed rows `CA,air,"`,
   `MX,road,"` and `*,sea,`. That's valid CSV, in which the rule for `MX` is part of a note. So
   `route --weight 1kg --to MX` says `sea`, and `check` exits with 0.
3. **Wide rules that cross below many postal codes are slow.** Take 100,000 codes up to 30kg, then 49
   tiers of value and 70 bands of weight for all zones. `check` took 67 s. It isn't counted as a bug,
   since there are 7.9 million contradictions to report, in 1 GB.

### What was tried
- About 15 more kinds of large table, nearly all through `diff` and `cover` as well as `check`, with
  their peak memory.
- 1,400 pairs of tables of up to 1,200 rules, through a release and test/oracle.py. They had 62 to 65,
  127 or 128, 510 to 513 or 1,023 to 1,025 zones, or just 2. Sets held one zone, half, or nearly all,
  and the options named up to 520 zones that the table didn't.
- One, two and three cores, a release against a build, slow readers, and non-blocking pipes and sockets.
  Reports of up to 38 MB were the same to the byte.
- Closed standard streams, a named pipe, `/dev/stdin` beside `-`, and empty or malformed options.
- Exports with bare CRs, semicolons or empty last columns, which are all refused with a message.
