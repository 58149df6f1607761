// Shares work on a table's rules among all cores. A first look weighs the rules into batches, and
// then a long report is written a batch at a time, and printed in order as it goes.
import parallel
import ./strings { Buffer }

// A job for all cores is cut into parts of 2^part_bits rules. So there are enough to go round, and
// none is too small to be worth a thread.
pub fn part_bits(count: Size) -> Int { max(count / 100, 64).bit_width() }

// One rule's part of a report can be as long as the table. So the rules are reported in batches,
// each with about this many rules and overlaps.
pub const batch_weight = 2048

// Cuts numbered items into batches, as it's told how much each could add to a report.
pub type Weigher { limit: Int, next: Size, weight: Int = 0, starts: List<Size> }

pub fn Weigher.new(first: Size, limit: Int = batch_weight) -> Weigher {
  Weigher { limit, next: first, starts: [first] }
}

// Adds the next item.
pub inline fn Weigher.add(edit self, weight: Int) {
  (@next, @weight) = (@next + 1, @weight + weight)
  if @weight >= @limit {
    @starts.push(@next)
    @weight = 0
  }
}

// Returns where each batch starts, and then where the last one ends.
pub fn Weigher.finish(take self) -> List<Size> {
  var starts = take @starts
  if starts.last() != @next { starts.push(@next) }
  starts
}

// Has `survey` fill in an item for each rule, a part at a time. It's given the part's first rule,
// and has to weigh each of them. Returns each part's result, and the starts of all the batches.
pub inline fn survey_in_parts<T: Owned, R: Owned>(
  edit by_rule: [T],
  survey: pure fn(Size, edit [T], edit Weigher) -> R,
) -> (List<R>, List<Size>) {
  count = by_rule.size
  bits = part_bits(count)
  bounds = List.filled_by(count.ceil_div(1 << bits) + 1, part => min(part << bits, count))
  surveyed = parallel.map_parts(edit by_rule, bounds, (part, edit own) => {
    var weigher = Weigher.new(bounds[part])
    (survey(bounds[part], edit own, edit weigher), weigher.finish())
  })

  var results = List<R>(), batch_starts: List<Size> = [0]
  for (found, starts) in take surveyed {
    results.push(found)
    batch_starts.extend(starts[1..])
  }

  (results, batch_starts)
}

// A batch's text, and whatever else its writer has to pass on.
pub data Batch<T> { text: Buffer, findings: T }

const max_team_size = 8

// Batch b is the numbers from `starts[b]` up to the next. `write` does one, in an empty buffer, and
// then `deliver` gets it, in order. One team of batches is written while the other is delivered.
//
// Only the buffers are used again. Scratch space that's kept with them moves from core to core, and
// that's slower than making it afresh.
pub fn in_batches<T: Copy + Owned, E>(
  starts: [Size],
  no_findings: T,
  write: pure fn(Size, Size, take Buffer) -> Batch<T>,
  deliver: nonblocking fn(Batch<T>) fails E,
) {
  count = starts.size - 1
  team_size = count.clamp(1, max_team_size)
  team = List.filled(team_size, Batch { text: Buffer.new(), findings: no_findings })
  var teams = List.filled(if count > team_size { 2 } else { 1 }, team)
  _ = teams.pipeline(
    count.ceil_div(team_size),
    (round, edit batches) => {
      first = round * team_size
      batches.truncate(count - first)
      batches.parallel_each((at, edit batch) => {
        batch.text.clear()
        batch =
          write(starts[first + at], starts[first + at + 1], replace(edit batch.text, Buffer.new()))
      })

      true
    },
    (_, edit batches) => {
      for batch in batches { deliver(batch) }
    },
  )
}
