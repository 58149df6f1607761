// The diff command, which lists the parcels whose outcome differs between two versions of a table.
import ./batches { Batch, in_batches }
import ./changes { Comparison, Winners }
import ./phrases { Phrasebook, Vocabulary, Writer }
import ./stakes { Stakes }
import ./versions { Versions }

data Totals { changed: Int = 0, lost: Int = 0, gained: Int = 0 }

// Returns false if there's any finding.
pub fn report<E>(compared: Versions, print: nonblocking fn([u8]) fails E) -> Bool {
  stakes = Stakes.of(compared)
  words = Vocabulary.of(compared.source, compared.source.zones)
  book = Phrasebook.new(compared.source, words)
  var totals = Totals {}
  in_batches(
    stakes.batch_starts,
    Totals {},
    (start, end, take text) => {
      var writer = Writer.new(book, text)
      findings = write_rules(stakes, start, end, edit writer)
      Batch { text: take writer.out, findings }
    },
    batch => {
      print(batch.text.text())
      totals.changed += batch.findings.changed
      totals.lost += batch.findings.lost
      totals.gained += batch.findings.gained
    },
  )

  print(summary(totals))
  totals == Totals {}
}

simd fn write_rules(stakes: Stakes, start: Size, end: Size, edit writer: Writer) -> Totals {
  var comparison = Comparison.new(stakes), suspects = List<Winners>(), totals = Totals {}
  for rule in start..end {
    comparison.find_suspects(rule, edit suspects)
    for winners in suspects {
      comparison.find_pieces(winners)
      if comparison.solver.pieces.is_empty() { continue }
      write_title(winners, edit writer, edit totals)
      write_pieces(comparison, edit writer)
    }
  }

  totals
}

inline fn write_title(winners: Winners, edit writer: Writer, edit totals: Totals) {
  match (winners.old_rule, winners.new_rule) {
    (some(old_rule), some(new_rule)) => {
      totals.changed += 1
      writer.add("changed: old ")
      writer.add_rule(old_rule)
      writer.add(", new ")
      writer.add_rule(new_rule)
    }
    (some(old_rule), none) => {
      totals.lost += 1
      writer.add("lost: old ")
      writer.add_rule(old_rule)
    }
    (none, some(new_rule)) => {
      totals.gained += 1
      writer.add("gained: new ")
      writer.add_rule(new_rule)
    }
    (none, none) => panic("a parcel that neither version matches hasn't changed")
  }

  writer.add("\n")
}

inline fn write_pieces(comparison: Comparison, edit writer: Writer) {
  (pieces, pools) = (comparison.solver.pieces[..], comparison.solver.pools)
  for piece in pieces {
    writer.add("  for ")
    writer.add_conditions(piece, pools)
    writer.add("\n")
  }

  first = pieces[0]
  writer.add_sample(first, pools[0].lowest(first.zones(0)), pools[1].lowest(first.zones(1)))
}

fn summary(totals: Totals) -> Text {
  Totals { changed, lost, gained } = totals
  "{changed.with_commas()} changed, {lost.with_commas()} lost, {gained.with_commas()} gained\n"
}
