// Writes a long report on all cores, and prints it in order as it goes.
import ./strings { Buffer }

// A batch's text, and whatever else its writer has to pass on.
pub data Batch<T> { text: Buffer, findings: T }

const max_team_size = 8

// Batch b is the numbers from `starts[b]` up to the next. `write` does one, in an empty buffer, and
// then `deliver` gets it, in order. One team of batches is written while the other is delivered.
//
// Only the buffers are used again. Scratch space that's kept with them moves from core to core, and
// that's slower than making it afresh.
pub fn in_batches<T: Copy + Owned, E>(
  starts: [Size],
  no_findings: T,
  write: pure fn(Size, Size, take Buffer) -> Batch<T>,
  deliver: nonblocking fn(Batch<T>) fails E,
) {
  count = starts.size - 1
  team_size = count.clamp(1, max_team_size)
  team = List.filled(team_size, Batch { text: Buffer.new(), findings: no_findings })
  var teams = List.filled(if count > team_size { 2 } else { 1 }, team)
  _ = teams.pipeline(
    count.ceil_div(team_size),
    (round, edit batches) => {
      first = round * team_size
      batches.truncate(count - first)
      batches.parallel_each((at, edit batch) => {
        batch.text.clear()
        batch =
          write(starts[first + at], starts[first + at + 1], replace(edit batch.text, Buffer.new()))
      })

      true
    },
    (_, edit batches) => {
      for batch in batches { deliver(batch) }
    },
  )
}
