// The diff command, which lists the parcels whose outcome differs between two versions of a table.
import ./batches { Batch, in_batches }
import ./changes { Comparison, Winners, differs, getters, reported_under }
import ./parcels { Parcels, Point, holders }
import ./phrases { Phrasebook, Vocabulary, Writer }
import ./shapes { Shape, are_proper }
import ./shortening { ShortSample, Shortener }
import ./stakes { Stakes }
import ./versions { Versions }

data Totals { changed: Int = 0, lost: Int = 0, gained: Int = 0 }

// `pieces` has the parcels of each `for` line that's been written.
type Findings { totals: Totals = Totals {}, pieces: ProofOnly<List<Parcels>> = proof_only([]) }

// Returns false if there's any finding.
pub fn report<E>(compared: Versions, is_short: Bool, print: nonblocking fn([u8]) fails E) -> Bool {
  stakes = Stakes.of(compared)
  words = Vocabulary.of(compared.source, compared.source.zones)
  book = Phrasebook.new(compared.source, words)
  var totals = Totals {}
  in_batches(
    stakes.batch_starts,
    Totals {},
    (start, end, take text) => {
      var writer = Writer.new(book, text)
      findings = write_rules(stakes, start, end, is_short, edit writer)
      Batch { text: take writer.out, findings: findings.totals }
    },
    batch => {
      print(batch.text.text())
      totals.changed += batch.findings.changed
      totals.lost += batch.findings.lost
      totals.gained += batch.findings.gained
    },
  )

  print(summary(totals))
  totals == Totals {}
}

simd fn write_rules(
  stakes: Stakes,
  start: Size,
  end: Size,
  is_short: Bool,
  edit writer: Writer,
) -> Findings {
  spec compared = stakes.compared

  // Each parcel whose outcome differs is in just one piece, and no other parcel is in any.
  claim every point: Point {
    holders(result.pieces, point)
      == Int(differs(compared, point) and start <= reported_under(compared, point) < end)
  }

  var comparison = Comparison.new(stakes), suspects = List<Winners>(), findings = Findings {}
  for rule in start..end {
    // The pieces so far hold just the changes that are reported under the rules before this one.
    invariant identical(comparison.stakes, stakes) and every point: Point {
      holders(findings.pieces, point)
        == Int(differs(compared, point) and start <= reported_under(compared, point) < rule)
    }

    comparison.find_suspects(rule, edit suspects)
    spec earlier = findings.pieces
    for at, winners in suspects {
      invariant identical(comparison.stakes, stakes) and every point: Point {
        holders(findings.pieces, point)
          == holders(earlier, point) + getters(suspects[..at], compared, point)
      }

      comparison.find_pieces(winners)
      if comparison.solver.pieces.is_empty() { continue }
      write_finding(comparison, winners, is_short, edit writer, edit findings)
    }
  }

  findings
}

// Only pieces whose parcels all go where the title says can be written.
inline fn write_finding(
  comparison: Comparison,
  winners: Winners,
  is_short: Bool,
  edit writer: Writer,
  edit findings: Findings,
) {
  spec compared = comparison.stakes.compared
  spec found = comparison.solver.found()
  proved require are_proper(comparison.solver.pieces, comparison.solver.sets())
  proved require every point: Point { holders(found, point) == Int(winners.get(compared, point)) }
  claim findings.pieces == old findings.pieces + found

  write_title(winners, edit writer, edit findings.totals)
  (pieces, pools) = (comparison.solver.pieces[..], comparison.solver.pools)
  for piece in pieces {
    writer.add("  for ")
    writer.add_conditions(piece, pools)
    writer.add("\n")
  }

  findings.pieces = proof_only(findings.pieces + found)
  first = pieces[0]
  (from, to) = (pools[0].lowest(first.zones(0)), pools[1].lowest(first.zones(1)))

  // Whichever parcel is picked from the sample's ranges, it goes there too.
  prove first.extent().is_proper() and every point: Point {
    if first.extent().has(point) and point.zones == [from, to] {
      found[0].has(point) and holders(found, point) > 0 and winners.get(compared, point)
    }
  }

  if is_short {
    writer.add_short_sample(shortened(comparison, winners, first, from, to))
  } else {
    writer.add_sample(first, from, to)
  }
}

// The solver has the finding's pieces, and the sample has to stay in one of them.
simd fn shortened(
  comparison: Comparison,
  winners: Winners,
  ranges: Shape,
  from: Int,
  to: Int,
) -> ShortSample {
  spec both = comparison.stakes.compared
  proved require every point: Point {
    holders(comparison.solver.found(), point) == Int(winners.get(both, point))
  }

  proved require ranges.extent().is_proper() and every point: Point {
    if ranges.extent().has(point) and point.zones == [from, to] { winners.get(both, point) }
  }

  claim winners.get(both, result.parcel)

  (compared, solver) = (comparison.stakes.compared, comparison.solver)
  source = compared.source
  shortener = Shortener { scales: source.scales, zones: source.zones }
  var about = shortener.limited(compared.scope, solver.pools)
  for winner in [winners.old_rule, winners.new_rule] {
    if winner is some(rule) {
      about |= shortener.limited(source.shapes[rule], solver.pools)
    }
  }

  shortener.shorten(ranges, from, to, about, parcel => {
    solver.pieces.any(piece => solver.has(piece, parcel))
  })
}

inline fn write_title(winners: Winners, edit writer: Writer, edit totals: Totals) {
  match (winners.old_rule, winners.new_rule) {
    (some(old_rule), some(new_rule)) => {
      totals.changed += 1
      writer.add("changed: old ")
      writer.add_rule(old_rule)
      writer.add(", new ")
      writer.add_rule(new_rule)
    }
    (some(old_rule), none) => {
      totals.lost += 1
      writer.add("lost: old ")
      writer.add_rule(old_rule)
    }
    (none, some(new_rule)) => {
      totals.gained += 1
      writer.add("gained: new ")
      writer.add_rule(new_rule)
    }
    (none, none) => panic("a parcel that neither version matches hasn't changed")
  }

  writer.add("\n")
}

fn summary(totals: Totals) -> Text {
  Totals { changed, lost, gained } = totals
  "{changed.with_commas()} changed, {lost.with_commas()} lost, {gained.with_commas()} gained\n"
}
