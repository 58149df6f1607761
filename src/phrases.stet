// Writes a numbered table's rules and shapes for a report, in the same words as `wording`.
import hint
import ./amounts { Amount, Measure, max_amount }
import ./shapes { Shape }
import ./strings { Buffer, Short, Span, Strings }
import ./tables { Scale, Table, Zones }
import ./zone_pool { Pool }
import ./zone_sets { Draft, SetId }

// The lowest and highest amount of each rank. `lows` has one more item, which is the amount 1.
type Amounts { lows: List<Short>, highs: List<Short> }

fn Amounts.of(measure: Measure, scale: Scale) -> Amounts {
  count = scale.ranks.size
  Amounts {
    lows: List.filled_by(
      count + 1,
      rank => short_amount(measure, if rank < count { scale.ranks[rank].low } else { 1 }),
    ),
    highs: scale.ranks.map(range => short_amount(measure, range.high)),
  }
}

// The longest has 19 digits, a point and "kg".
fn short_amount(measure: Measure, amount: Amount) -> Short {
  Short.of(amounts.format(measure, amount))
}

// The last is a name for the zones that the column doesn't mention.
fn zone_names(named: Set<Text>) -> Strings {
  var unnamed = "other", attempt = 1
  while named.has(unnamed) {
    attempt += 1
    unnamed = "other{attempt}"
  }

  var names = Strings.new()
  for name in named { names.push(name) }
  names.push(unnamed)
  names
}

// The words that reports repeat, written out once.
pub type Vocabulary { amounts: [Amounts; 3], zones: [Strings; 2] }

pub fn Vocabulary.of(scales: [Scale], zones: [Zones]) -> Vocabulary {
  Vocabulary {
    amounts: [
      Amounts.of(:weight, scales[0]),
      Amounts.of(:size, scales[1]),
      Amounts.of(:value, scales[2]),
    ],
    zones: [zone_names(zones[0].names), zone_names(zones[1].names)],
  }
}

// Where a set's condition is in its column's `texts`.
type Written { set: SetId, text: Span }

const nothing_written = [Written { set: -1, text: Span {} }; 256]
const max_text_bytes = 1 << 15

// The conditions on one column's zones that were written lately, in this `era` of their pool.
type RecentSets {
  written: [Written; 256] = nothing_written,
  texts: Buffer = Buffer.new(),
  era: Int = 0,
}

// One thread's part of a report.
pub type Writer {
  source: read Table,
  words: read Vocabulary,
  pub out: Buffer,
  recent: [RecentSets; 2] = [RecentSets {}; 2],
}

pub fn Writer.new(source: Table, words: Vocabulary, take out: Buffer = Buffer.new()) -> Writer {
  Writer { source, words, out }
}

pub inline fn Writer.add(edit self, text: Str) { @out.add(text) }

// As in `line 4 (heavy)`.
inline fn Writer.add_name(edit self, rule: Int) {
  label = @source.labels.of_rule(rule)
  @add("line ")
  @out.add_number(label.line)
  if label.names.at(label.row).is_empty() { return }
  @add(" (")
  @out.add_item(label.names, label.row)
  @add(")")
}

// There's at least one.
pub simd fn Writer.add_names(edit self, rules: [u32]) {
  for rule in rules {
    @add_name(rule)
    @add(", ")
  }

  @out.drop_last(", ".size)
}

pub inline fn Writer.add_outcome(edit self, rule: Int) {
  @add(" -> ")
  @out.add_item(@source.outcome_names, @source.outcomes[rule])
}

// As in `line 4 (heavy) -> freight`.
pub simd fn Writer.add_rule(edit self, rule: Int) {
  @add_name(rule)
  @add_outcome(rule)
}

// Each column that has a condition, with the cell that a table would have there.
pub simd fn Writer.add_conditions(edit self, shape: Shape, pools: [Pool; 2]) {
  start = @out.size
  @add_range("weight ", 0, shape)
  @add_range("size ", 1, shape)
  @add_range("value ", 2, shape)
  @add_zones("from ", 0, shape.zones(0), pools[0])
  @add_zones("to ", 1, shape.zones(1), pools[1])
  if @out.size == start { @add("any parcel") } else { @out.drop_last(", ".size) }
}

inline fn Writer.add_range(edit self, column: Str, axis: Int, shape: Shape) {
  (ranks, texts) = (@source.scales[axis].ranks[..], @words.amounts[axis])
  (low, high) = (ranks[shape.low(axis)].low, ranks[shape.high(axis)].high)
  if low == 0 and high == max_amount { return }

  @add(column)
  if low == high {
    @out.add_short(texts.lows[shape.low(axis)])
  } else if low == 0 {
    @add("<=")
    @out.add_short(texts.highs[shape.high(axis)])
  } else if high == max_amount {
    @add(">=")
    @out.add_short(texts.lows[shape.low(axis)])
  } else {
    @out.add_short(texts.lows[shape.low(axis)])
    @add("..")
    @out.add_short(texts.highs[shape.high(axis)])
  }

  @add(", ")
}

inline fn Writer.add_zones(edit self, column: Str, axis: Int, set: SetId, pool: Pool) {
  edit recent = @recent[axis]
  if recent.written[set & 255].set != set or recent.era != pool.era {
    recent.write(column, set, pool, @words.zones[axis])
  }

  @out.add_span(recent.texts, recent.written[set & 255].text)
}

simd fn RecentSets.write(edit self, column: Str, set: SetId, pool: Pool, names: Strings) {
  hint.no_inline()
  if @era != pool.era or @texts.size > max_text_bytes {
    (@written, @era) = (nothing_written, pool.era)
    @texts.clear()
  }

  start = @texts.size
  bits = pool.bits(set)
  if not bits.has(names.size() - 1) {
    @texts.add(column)
    @list(bits, names)
  } else if pool.count(set) < names.size() {
    var others = Draft.new()
    others.add_all(bits)
    others.complement(names.size())
    @texts.add(column)
    @texts.add("not ")
    @list(others.bits(), names)
  }

  @written[set & 255] = Written { set, text: Span { start, end: @texts.size } }
}

inline fn RecentSets.list(edit self, zones: zone_sets.Bits, names: Strings) {
  zones.each(zone => {
    @texts.add_item(names, zone)
    @texts.add("|")
  })

  @texts.drop_last("|".size)
  @texts.add(", ")
}

// The line for a shape's smallest parcel, which is in these two zones.
pub simd fn Writer.add_sample(edit self, shape: Shape, from: Int, to: Int) {
  @add_sample_amounts(shape)
  @add_sample_zones(from, to)
}

pub inline fn Writer.add_sample_amounts(edit self, shape: Shape) {
  @add("  sample: --weight ")
  @add_sample_amount(0, shape)
  @add(" --size ")
  @add_sample_amount(1, shape)
  @add(" --value ")
  @add_sample_amount(2, shape)
}

pub simd fn Writer.add_sample_zones(edit self, from: Int, to: Int) {
  @add(" --from ")
  @out.add_item(@words.zones[0], from)
  @add(" --to ")
  @out.add_item(@words.zones[1], to)
  @add("\n")
}

// It isn't zero if there's a choice, since nobody ships those.
inline fn Writer.add_sample_amount(edit self, axis: Int, shape: Shape) {
  ranks = @source.scales[axis].ranks[..]
  takes_one = (shape.low(axis) == 0) & (ranks[shape.high(axis)].high > 0)
  @out.add_short(@words.amounts[axis].lows[if takes_one { ranks.size } else { shape.low(axis) }])
}
