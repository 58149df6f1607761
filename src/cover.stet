// The cover command, which lists the parcels that each rule really wins.
import ./coverage { Coverage }
import ./phrases { Vocabulary }
import ./tables { Table }
import ./workers { Crew, Worker }

pub fn report<E>(source: Table, print: nonblocking fn([u8]) fails E) {
  coverage = Coverage.of(source)
  words = Vocabulary.of(source.scales, source.zones)
  var crew = Crew.new(source, coverage, words)
  crew.print_batches(
    coverage.batch_starts,
    (edit worker, start, end) => write_rules(edit worker, start, end),
    print,
  )
}

simd fn write_rules(edit worker: Worker, start: Size, end: Size) {
  for rule in start..end {
    worker.writer.add_rule(rule)
    worker.writer.add("\n")
    if worker.coverage.is_dead[rule] {
      worker.writer.add("  wins nothing\n")
      continue
    }

    worker.find_live_above(rule)
    worker.solver.find_remainder(worker.source.shapes[rule], edit worker.above)
    worker.joiner.tidy(edit worker.solver.pieces, edit worker.solver.pools)
    for piece in worker.solver.pieces {
      worker.writer.add("  wins ")
      worker.writer.add_conditions(piece, worker.solver.pools)
      worker.writer.add("\n")
    }
  }
}
