// The diff command, which lists the parcels whose outcome differs between two versions of a table.
import ./batches { Batch, in_batches }
import ./changes { Comparison, Winners, differs, getters, reported_under }
import ./parcels { Parcels, Point, holders }
import ./phrases { Phrasebook, Vocabulary, Writer }
import ./samples { Sample, Sampler, smallest_in }
import ./shapes { are_proper }
import ./stakes { Stakes }
import ./versions { Versions }

data Totals { changed: Int = 0, lost: Int = 0, gained: Int = 0 }

// `pieces` has the parcels of each `for` line that's been written.
type Findings { totals: Totals = Totals {}, pieces: ProofOnly<List<Parcels>> = proof_only([]) }

// Returns false if there's any finding.
pub fn report<E>(compared: Versions, is_short: Bool, print: nonblocking fn([u8]) fails E) -> Bool {
  stakes = Stakes.of(compared)
  words = Vocabulary.of(compared.source, compared.source.zones)
  book = Phrasebook.new(compared.source, words)
  sampler = Sampler.new(compared.source, compared.source.zones, is_short)
  var totals = Totals {}
  in_batches(
    stakes.batch_starts,
    Totals {},
    (start, end, take text) => {
      var writer = Writer.new(book, text)
      findings = write_rules(stakes, start, end, sampler, edit writer)
      Batch { text: take writer.out, findings: findings.totals }
    },
    batch => {
      print(batch.text.text())
      totals.changed += batch.findings.changed
      totals.lost += batch.findings.lost
      totals.gained += batch.findings.gained
    },
  )

  print(summary(totals))
  totals == Totals {}
}

simd fn write_rules(
  stakes: Stakes,
  start: Size,
  end: Size,
  sampler: Sampler,
  edit writer: Writer,
) -> Findings {
  spec compared = stakes.compared

  // Each parcel whose outcome differs is in just one piece, and no other parcel is in any.
  claim every point: Point {
    holders(result.pieces, point)
      == Int(differs(compared, point) and start <= reported_under(compared, point) < end)
  }

  var comparison = Comparison.new(stakes), suspects = List<Winners>(), findings = Findings {}
  for rule in start..end {
    // The pieces so far hold just the changes that are reported under the rules before this one.
    invariant identical(comparison.stakes, stakes) and every point: Point {
      holders(findings.pieces, point)
        == Int(differs(compared, point) and start <= reported_under(compared, point) < rule)
    }

    comparison.find_suspects(rule, edit suspects)
    spec earlier = findings.pieces
    for at, winners in suspects {
      invariant identical(comparison.stakes, stakes) and every point: Point {
        holders(findings.pieces, point)
          == holders(earlier, point) + getters(suspects[..at], compared, point)
      }

      comparison.find_pieces(winners)
      if comparison.solver.pieces.is_empty() { continue }
      write_finding(comparison, winners, sampler, edit writer, edit findings)
    }
  }

  findings
}

// Only pieces whose parcels all go where the title says can be written.
inline fn write_finding(
  comparison: Comparison,
  winners: Winners,
  sampler: Sampler,
  edit writer: Writer,
  edit findings: Findings,
) {
  spec compared = comparison.stakes.compared
  spec found = comparison.solver.found()
  proved require are_proper(comparison.solver.pieces, comparison.solver.sets())
  proved require every point: Point { holders(found, point) == Int(winners.get(compared, point)) }
  claim findings.pieces == old findings.pieces + found

  write_title(winners, edit writer, edit findings.totals)
  (pieces, pools) = (comparison.solver.pieces[..], comparison.solver.pools)
  for piece in pieces {
    writer.add("  for ")
    writer.add_conditions(piece, pools)
    writer.add("\n")
  }

  findings.pieces = proof_only(findings.pieces + found)
  writer.add_sample(sample_of(comparison, winners, sampler))
}

// The solver has the finding's pieces. The sample starts in the first, and has to stay in one.
inline fn sample_of(comparison: Comparison, winners: Winners, sampler: Sampler) -> Sample {
  spec both = comparison.stakes.compared
  proved require are_proper(comparison.solver.pieces, comparison.solver.sets())
  proved require every point: Point {
    holders(comparison.solver.found(), point) == Int(winners.get(both, point))
  }

  claim winners.get(both, result.parcel)

  (compared, solver) = (comparison.stakes.compared, comparison.solver)
  var about = sampler.columns_for(compared.scope, solver.pools)
  for winner in [winners.old_rule, winners.new_rule] {
    if winner is some(rule) {
      about |= sampler.columns_for(compared.source.shapes[rule], solver.pools)
    }
  }

  whole = smallest_in(solver.pieces[0], solver.pools)
  prove solver.found()[0].has(whole) and holders(solver.found(), whole) > 0
  sampler.sample(whole, about, parcel => solver.pieces.any(piece => solver.has(piece, parcel)))
}

inline fn write_title(winners: Winners, edit writer: Writer, edit totals: Totals) {
  match (winners.old_rule, winners.new_rule) {
    (some(old_rule), some(new_rule)) => {
      totals.changed += 1
      writer.add("changed: old ")
      writer.add_rule(old_rule)
      writer.add(", new ")
      writer.add_rule(new_rule)
    }
    (some(old_rule), none) => {
      totals.lost += 1
      writer.add("lost: old ")
      writer.add_rule(old_rule)
    }
    (none, some(new_rule)) => {
      totals.gained += 1
      writer.add("gained: new ")
      writer.add_rule(new_rule)
    }
    (none, none) => panic("a parcel that neither version matches hasn't changed")
  }

  writer.add("\n")
}

fn summary(totals: Totals) -> Text {
  Totals { changed, lost, gained } = totals
  "{changed.with_commas()} changed, {lost.with_commas()} lost, {gained.with_commas()} gained\n"
}
