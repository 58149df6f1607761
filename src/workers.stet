// Writes a long report on all cores, and prints it in order as it goes.
import ./coverage { Coverage, Inquiry }
import ./joining { Joiner }
import ./phrases { Vocabulary, Writer }
import ./tables { Table }

// All that one thread needs to work on a batch.
pub data Worker { inquiry: Inquiry, joiner: Joiner = Joiner.new(), writer: Writer }

fn Worker.new(source: Table, coverage: Coverage, words: Vocabulary) -> Worker {
  Worker { inquiry: Inquiry.new(source, coverage), writer: Writer.new(source, words) }
}

// One team writes its batches while the other's are printed.
pub type Crew { teams: List<List<Worker>> }

const max_team_size = 8

pub fn Crew.new(source: Table, coverage: Coverage, words: Vocabulary) -> Crew {
  batches = coverage.batch_starts.size - 1
  team_size = batches.clamp(1, max_team_size)
  team_count = if batches > team_size { 2 } else { 1 }
  Crew {
    teams: List.filled_by(
      team_count,
      _ => List.filled_by(team_size, _ => Worker.new(source, coverage, words)),
    ),
  }
}

// Batch b is the numbers from `starts[b]` up to the next. `write` adds its text to a worker's
// writer.
pub fn Crew.print_batches<E>(
  edit self,
  starts: [Size],
  write: pure fn(edit Worker, Size, Size),
  print: nonblocking fn([u8]) fails E,
) {
  team_size = @teams[0].size
  _ = @teams.pipeline(
    (starts.size - 1).ceil_div(team_size),
    (round, edit team) => {
      team.parallel_each((member, edit worker) => {
        worker.writer.out.clear()
        batch = round * team_size + member
        if batch + 1 < starts.size { write(edit worker, starts[batch], starts[batch + 1]) }
      })

      true
    },
    (_, edit team) => {
      for worker in team { print(worker.writer.out.text()) }
    },
  )
}
