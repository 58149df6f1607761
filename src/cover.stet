// The cover command, which lists the parcels that each rule really wins.
import ./coverage { Coverage }
import ./phrases { Vocabulary }
import ./tables { Table }
import ./workers { Crew, Worker }

pub fn report<E>(source: Table, print: nonblocking fn([u8]) fails E) {
  coverage = Coverage.of(source)
  words = Vocabulary.of(source.scales, source.zones)
  Crew.new(source, coverage, words).print_batches(
    coverage.batch_starts,
    (edit worker, start, end) => write_rules(edit worker, start, end),
    worker => print(worker.writer.out.text()),
  )
}

simd fn write_rules(edit worker: Worker, start: Size, end: Size) {
  edit inquiry = worker.inquiry
  edit writer = worker.writer
  for rule in start..end {
    writer.add_rule(rule)
    writer.add("\n")
    if inquiry.coverage.is_dead[rule] {
      writer.add("  wins nothing\n")
      continue
    }

    inquiry.find_live_above(rule)
    inquiry.solver.find_remainder(inquiry.source.shapes[rule], edit inquiry.above)
    worker.joiner.tidy(edit inquiry.solver.pieces, edit inquiry.solver.pools)
    for piece in inquiry.solver.pieces {
      writer.add("  wins ")
      writer.add_conditions(piece, inquiry.solver.pools)
      writer.add("\n")
    }
  }
}
