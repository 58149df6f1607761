// Writes a long report on all cores, and prints it in order as it goes.
import ./coverage { Coverage, Inquiry }
import ./joining { Joiner }
import ./phrases { Vocabulary, Writer }
import ./tables { Table }

// What check has found in a batch, besides its text. There's a highest place for each rule, which
// is the highest position that it can move up to without changing an outcome.
pub data Findings { contradictions: Int = 0, exceptions: Int = 0, highest_places: List<u32> = [] }

// All that one thread needs to work on a batch.
pub data Worker {
  inquiry: Inquiry,
  joiner: Joiner = Joiner.new(),
  writer: Writer,
  findings: Findings = Findings {},
}

// What every worker reads.
pub type Crew { source: read Table, coverage: read Coverage, words: read Vocabulary }

pub fn Crew.new(source: Table, coverage: Coverage, words: Vocabulary) -> Crew {
  Crew { source, coverage, words }
}

fn Crew.worker(self) -> Worker {
  Worker { inquiry: Inquiry.new(@source, @coverage), writer: Writer.new(@source, @words) }
}

const max_team_size = 8

// Batch b is the numbers from `starts[b]` up to the next. `write` does one, and then `deliver` gets
// its worker, in order. One team of workers writes while the other's batches are delivered.
pub fn Crew.print_batches<E>(
  self,
  starts: [Size],
  write: pure fn(edit Worker, Size, Size),
  deliver: nonblocking fn(Worker) fails E,
) {
  batches = starts.size - 1
  team_size = batches.clamp(1, max_team_size)
  var teams = List.filled_by(
    if batches > team_size { 2 } else { 1 },
    _ => List.filled_by(team_size, _ => @worker()),
  )
  _ = teams.pipeline(
    batches.ceil_div(team_size),
    (round, edit team) => {
      team.parallel_each((member, edit worker) => {
        worker.writer.out.clear()
        worker.findings = Findings {}
        batch = round * team_size + member
        if batch < batches { write(edit worker, starts[batch], starts[batch + 1]) }
      })

      true
    },
    (_, edit team) => {
      for worker in team { deliver(worker) }
    },
  )
}
