// Numbers a table's zones, to convert between what people read and the plain version's regions.
import bitset { BitSet }
import ../evaluator { Conditions, Parcel }
import ./regions { Point, Region }
import ../zones { ZoneSet }

// The zones of one column. No rule can tell apart the zones that none of them names, so those share
// the last number. Its name here is one that the column doesn't use.
type Numbering { names: List<Text>, numbers: Map<Text, Size> }

fn Numbering.of(all: [Conditions], column: fn(Conditions) -> read ZoneSet) -> Numbering {
  var numbers = Map<Text, Size>()
  for conditions in all {
    (:only(named) | :except(named)) = column(conditions)
    for name in named { _ = numbers.get_or_insert(name, numbers.size) }
  }

  var unnamed = "other", attempt = 1
  while numbers.has(unnamed) {
    attempt += 1
    unnamed = "other{attempt}"
  }

  Numbering { names: numbers.keys() + [unnamed], numbers }
}

fn Numbering.bits(self, set: ZoneSet) -> BitSet {
  (:only(named) | :except(named)) = set
  var bits = BitSet.new()
  for name in named {
    bits.add(@numbers.get(name) else panic("every named zone has a number"))
  }

  if set is :except(_) { bits.complement(@names.size) } else { bits }
}

fn Numbering.zone_set(self, bits: BitSet) -> ZoneSet {
  has_unnamed = bits.has(@names.size - 1)
  if has_unnamed { :except(@named(bits.complement(@names.size))) } else { :only(@named(bits)) }
}

fn Numbering.named(self, bits: BitSet) -> Set<Text> { Set.of(bits.list().map(n => @names[n])) }

pub type Space { from: Numbering, to: Numbering }

// Only the conditions that are given here can be converted.
pub fn Space.of(all: [Conditions]) -> Space {
  Space { from: Numbering.of(all, each => each.from), to: Numbering.of(all, each => each.to) }
}

pub fn Space.region(self, conditions: Conditions) -> Region {
  Region {
    ranges: [conditions.weight, conditions.size, conditions.value],
    zones: [@from.bits(conditions.from), @to.bits(conditions.to)],
  }
}

pub fn Space.conditions(self, region: Region) -> Conditions {
  Conditions {
    weight: region.ranges[0],
    size: region.ranges[1],
    value: region.ranges[2],
    from: @from.zone_set(region.zones[0]),
    to: @to.zone_set(region.zones[1]),
  }
}

pub fn Space.parcel(self, point: Point) -> Parcel {
  Parcel {
    weight: point.amounts[0],
    size: point.amounts[1],
    value: point.amounts[2],
    from: @from.names[point.zones[0]],
    to: @to.names[point.zones[1]],
  }
}
