import bitset { BitSet }
import random { Rng }
import ../ranges { Range }

fn plain_neighbors(regions: [Region], rule: Size, start: Size, end: Size) -> List<Neighbor> {
  var found = List<Neighbor>()
  for other in start..end {
    if not regions[other].overlaps(regions[rule]) { continue }
    found.push(Neighbor {
      rule: other,
      is_around: regions[other].contains(regions[rule]),
      is_inside: regions[rule].contains(regions[other]),
    })
  }

  found
}

// These would be confused if they were cut to 32 bits, or made floats.
const ends = [0, 1, 1 << 31, 1 << 32, (1 << 32) + 1, Int.max_value() - 1, Int.max_value()]

// These are on each side of the edges of words.
const zone_numbers: [Size; 6] = [0, 31, 32, 63, 64, 200]

fn draw_range(edit rng: Rng) -> Range {
  a = ends[rng.below(ends.size)]
  b = ends[rng.below(ends.size)]
  if rng.chance(0.3) { ranges.everything } else { Range { low: min(a, b), high: max(a, b) } }
}

fn draw_zones(edit rng: Rng) -> BitSet {
  BitSet.of(rng.sample(zone_numbers, 1 + rng.below(zone_numbers.size)))
}

fn draw_region(edit rng: Rng) -> Region {
  Region {
    ranges: [draw_range(edit rng), draw_range(edit rng), draw_range(edit rng)],
    zones: [draw_zones(edit rng), draw_zones(edit rng)],
  }
}

test "the vector code finds what a plain loop does" (seed: u64) {
  var rng = random.new(seed)
  count = each(1, 63, 64, 65, 150)
  regions = List.filled_by(count, _ => draw_region(edit rng))
  index = Index.of(regions)
  for _ in 0..10 {
    rule = rng.below(count)
    for (start, end) in [(0, count), (0, rule), (rule + 1, count)] {
      expect index.neighbors(rule, start, end) == plain_neighbors(regions, rule, start, end)
    }
  }
}

test "skipping blocks of an ordered table loses no neighbor" (seed: u64) {
  set_time_limit(120s)
  var rng = random.new(seed)
  count = 4200  // This needs a second block of hulls.
  axis = rng.below(5)
  regions = List.filled_by(count, rule => {
    var region = draw_region(edit rng)
    if axis < 3 {
      region.ranges[axis] = Range { low: rule, high: rule + rng.below(100) }
    } else {
      region.zones[axis - 3] = BitSet.of([Size(rule / 50 + rng.below(3))])
    }

    region
  })

  index = Index.of(regions)
  for rule in [0, 4095, 4096, count - 1, rng.below(count)] {
    for (start, end) in [(0, rule), (rule + 1, count)] {
      expect index.neighbors(rule, start, end) == plain_neighbors(regions, rule, start, end)
    }
  }
}
