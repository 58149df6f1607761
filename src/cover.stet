// The cover command, which lists the parcels that each rule really wins.
import ./batches { Batch, in_batches }
import ./coverage { Coverage, Inquiry }
import ./joining { Joiner }
import ./phrases { Phrasebook, Vocabulary, Writer }
import ./tables { Table }

pub fn report<E>(source: Table, print: nonblocking fn([u8]) fails E) {
  coverage = Coverage.of(source)
  words = Vocabulary.of(source, source.zones)
  book = Phrasebook.new(source, words)
  unused = Inquiry.new(source, coverage)
  in_batches(
    coverage.batch_starts,
    (),
    (start, end, take text) => {
      var inquiry = copy unused, writer = Writer.new(book, text)
      write_rules(start, end, edit inquiry, edit writer)
      Batch { text: take writer.out, findings: () }
    },
    batch => print(batch.text.text()),
  )
}

simd fn write_rules(start: Size, end: Size, edit inquiry: Inquiry, edit writer: Writer) {
  var joiner = Joiner.new()
  for rule in start..end {
    writer.add_rule(rule)
    writer.add("\n")
    if inquiry.coverage.is_dead[rule] {
      writer.add("  wins nothing\n")
      continue
    }

    inquiry.find_winnings(rule, edit joiner)
    for piece in inquiry.solver.pieces {
      writer.add("  wins ")
      writer.add_conditions(piece, inquiry.solver.pools)
      writer.add("\n")
    }
  }
}
