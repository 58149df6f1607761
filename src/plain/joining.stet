// Joins regions that differ in just one column, and so make up a larger region between them.
import ./regions { Region }

// The tag is the caller's own record of what went into the region.
pub data Part<T> { region: Region, tag: T }

// Columns 0 to 2 are a region's ranges, and the rest are its zones.
const range_columns = 3
const columns = 5

// Joins parts until no two are left that fit together and that `may_join` allows.
pub fn join_all<T: Owned>(
  take parts: List<Part<T>>,
  may_join: fn(T, T) -> Bool,
  join_tags: fn(edit T, take T),
) -> List<Part<T>> {
  var column = 0, quiet_passes = 0
  while quiet_passes < columns and parts.size > 1 {
    before = parts.size
    var lines = Map<List<u64>, List<Part<T>>>()
    for part in take parts {
      lines.get_or_insert(key_without(part.region, column), []).push(part)
    }

    parts = []
    for _, line in take lines { join_line(line, column, edit parts, may_join, join_tags) }
    quiet_passes = if parts.size == before { quiet_passes + 1 } else { 0 }
    column = (column + 1) % columns
  }

  parts
}

// Two regions have the same key exactly when they're the same in every other column.
fn key_without(region: Region, column: Int) -> List<u64> {
  var key = List<u64>()
  for k, range in region.ranges {
    if k != column { key.extend([u64(range.low), u64(range.high)]) }
  }

  for k, zones in region.zones {
    if range_columns + k == column { continue }
    key.push(u64(zones.key().size))
    key.extend(zones.key())
  }

  key
}

// Joins parts that are the same except in this column, and adds the results to `done`.
fn join_line<T: Owned>(
  take line: List<Part<T>>,
  column: Int,
  edit done: List<Part<T>>,
  may_join: fn(T, T) -> Bool,
  join_tags: fn(edit T, take T),
) {
  if column < range_columns { line.sort_by_int(part => part.region.ranges[column].low) }

  var open = List<Part<T>>()
  for part in take line {
    // In this order, a range that doesn't reach this part won't reach a later one.
    for at in reverse 0..open.size {
      if not reaches(open[at].region, part.region, column) { done.push(open.remove(at)) }
    }

    if open.find_last_where(other => may_join(other.tag, part.tag)) is some(at) {
      widen(edit open[at].region, part.region, column)
      join_tags(edit open[at].tag, take part.tag)
    } else {
      open.push(part)
    }
  }

  done.append(open)
}

// Says whether no whole amount lies between the two, where `later` doesn't start first. Any two
// sets of zones make a set.
fn reaches(earlier: Region, later: Region, column: Int) -> Bool {
  column >= range_columns or later.ranges[column].low - 1 <= earlier.ranges[column].high
}

fn widen(edit earlier: Region, later: Region, column: Int) {
  if column < range_columns {
    earlier.ranges[column].high = max(earlier.ranges[column].high, later.ranges[column].high)
  } else {
    earlier.zones[column - range_columns].add_all(later.zones[column - range_columns])
  }
}

// Returns the same parcels in fewer pieces, in order of their zones and then their amounts.
pub fn tidy(take pieces: List<Region>) -> List<Region> {
  var parts = List<Part<()>>()
  for region in take pieces { parts.push(Part { region, tag: () }) }

  var joined = List<Region>()
  for part in take join_all(parts, (_, _) => true, (edit _, take _) => {}) {
    joined.push(take part.region)
  }

  joined.sort_by(region => {
    corner = region.sample()
    (
      corner.zones[0],
      corner.zones[1],
      region.ranges[0].low,
      region.ranges[1].low,
      region.ranges[2].low,
    )
  })

  joined
}
