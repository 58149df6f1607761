// Writes a numbered table's rules and shapes for a report, in the same words as `wording`.
import ./amounts { Amount, Measure, is_word, max_amount, spells }
import ./ranges { Range, forms_mean, means }
import ./samples { Columns, Sample, from_column, size_column, to_column, value_column }
import ./shapes { Shape }
import ./strings { Buffer, Short, Span, Strings, Tiny }
import ./tables { Scale, Table, Zones }
import ./zone_drafts { Draft }
import ./zone_pool { Pool }
import ./zone_sets { Bits }
import ./zone_store { SetId }
import ./zones { unnamed }

// The lowest and highest amount of each rank.
type Amounts { lows: List<Short>, highs: List<Short> }

spec fn Amounts.are_for(self, measure: Measure, scale: Scale) -> Bool {
  count = scale.ranks.size
  @lows.size == count and @highs.size == count and every rank, range in scale.ranks {
    spells(measure, @lows[rank].text(), range.low)
      and spells(measure, @highs[rank].text(), range.high)
      and is_word(@lows[rank].text())
      and is_word(@highs[rank].text())
  }
}

fn Amounts.of(measure: Measure, scale: Scale) -> Amounts {
  claim result.are_for(measure, scale)

  Amounts {
    lows: scale.ranks.map(range => short_amount(measure, range.low)),
    highs: scale.ranks.map(range => short_amount(measure, range.high)),
  }
}

// The longest has 19 digits, a point and "kg".
fn short_amount(measure: Measure, amount: Amount) -> Short {
  claim spells(measure, result.text(), amount) and is_word(result.text())

  Short.of(amounts.format(measure, amount))
}

// The last is a name for the zones that the column doesn't mention. If they're all short, as postal
// codes are, `listed` has each with a bar after it.
type ZoneNames { all: Strings, listed: List<Tiny> }

fn ZoneNames.of(named: Set<Text>) -> ZoneNames {
  var all = Strings.new()
  for name in named { all.push(name) }
  all.push(unnamed(named))
  listed = named.filter_map(name => Tiny.of("{name}|"))
  ZoneNames { all, listed: if listed.size == named.size { listed } else { [] } }
}

// The words that reports repeat, written out once.
pub type Vocabulary { amounts: [Amounts; 3], zones: [ZoneNames; 2] }

pub spec fn Vocabulary.is_for(self, source: Table) -> Bool {
  every axis in 0..3 {
    @amounts[axis].are_for(measure_of(axis), source.scales[axis])
  }
}

// The zones are the table's, widened if need be.
pub fn Vocabulary.of(source: Table, zones: [Zones]) -> Vocabulary {
  claim result.is_for(source)

  scales = source.scales[..]
  Vocabulary {
    amounts: [
      Amounts.of(:weight, scales[0]),
      Amounts.of(:size, scales[1]),
      Amounts.of(:value, scales[2]),
    ],
    zones: [ZoneNames.of(zones[0].names), ZoneNames.of(zones[1].names)],
  }
}

// Where the text is for a column's condition. The key is a range's two lanes, or a set's id and 0.
type Cell { key: (i32, i32), text: Span }

const no_cells = [[Cell { key: (-1, -1), text: Span {} }; 256]; 5]
const max_text_bytes = 1 << 16

// The conditions that were written lately, for each column, in these eras of the pools.
type RecentCells {
  cells: [[Cell; 256]; 5] = no_cells,
  texts: Buffer = Buffer.new(),
  eras: (Int, Int) = (0, 0),
}

// A table with its own words, which all of a report's writers share.
pub type Phrasebook { pub readonly source: read Table, words: read Vocabulary }
  claim @words.is_for(@source)

pub fn Phrasebook.new(source: Table, words: Vocabulary) -> Phrasebook {
  proved require words.is_for(source)
  claim identical(result.source, source)

  Phrasebook { source, words }
}

// One thread's part of a report.
pub type Writer {
  pub readonly book: Phrasebook,
  pub out: Buffer,
  recent: RecentCells = RecentCells {},
}

pub fn Writer.new(book: Phrasebook, take out: Buffer = Buffer.new()) -> Writer {
  claim identical(result.book, book)

  Writer { book, out }
}

// The text has been added, and that's all.
pub spec fn Writer.has_added(self, earlier: Writer, text: [u8]) -> Bool {
  @out.text() == earlier.out.text() + text
}

pub inline fn Writer.add(edit self, text: Str) { @out.add(text) }

// As in `line 4 (heavy)`.
inline fn Writer.add_name(edit self, rule: Int) {
  label = @book.source.labels.of_rule(rule)
  @add("line ")
  @out.add_number(label.line)
  if label.names.at(label.row).is_empty() { return }
  @add(" (")
  @out.add_item(label.names, label.row)
  @add(")")
}

// There's at least one.
pub simd fn Writer.add_names(edit self, rules: [u32]) {
  for rule in rules {
    @add_name(rule)
    @add(", ")
  }

  @out.drop_last(", ".size)
}

pub inline fn Writer.add_outcome(edit self, rule: Int) {
  @add(" -> ")
  @out.add_item(@book.source.outcome_names, @book.source.outcomes[rule])
}

// As in `line 4 (heavy) -> freight`.
pub simd fn Writer.add_rule(edit self, rule: Int) {
  @add_name(rule)
  @add_outcome(rule)
}

// Each column that has a condition, with the cell that a table would have there.
pub inline fn Writer.add_conditions(edit self, shape: Shape, pools: [Pool; 2]) {
  eras = (pools[0].era, pools[1].era)
  if @recent.eras != eras or @recent.texts.size > max_text_bytes { @recent.forget(eras) }

  start = @out.size
  @add_cell(0, (shape.lanes[0], shape.lanes[3]), shape, pools)
  @add_cell(1, (shape.lanes[1], shape.lanes[4]), shape, pools)
  @add_cell(2, (shape.lanes[2], shape.lanes[5]), shape, pools)
  @add_cell(3, (shape.zones(0), 0), shape, pools)
  @add_cell(4, (shape.zones(1), 0), shape, pools)
  if @out.size == start { @add("any parcel") } else { @out.drop_last(", ".size) }
}

fn RecentCells.forget(edit self, eras: (Int, Int)) {
  (@cells, @eras) = (no_cells, eras)
  @texts.clear()
}

inline fn Writer.add_cell(edit self, column: Int, key: (i32, i32), shape: Shape, pools: [Pool; 2]) {
  at = Int((key.0 +% key.1 *% 23) & 255)
  if @recent.cells[column][at].key != key {
    text = @write_cell(column, shape, pools)
    @recent.cells[column][at] = Cell { key, text }
  }

  @out.add_span(@recent.texts, @recent.cells[column][at].text)
}

const headings: List<Text> = ["weight ", "size ", "value ", "from ", "to "]

// It ends with a comma and a space, unless there's no condition, and then it's empty.
simd fn Writer.write_cell(edit self, column: Int, shape: Shape, pools: [Pool; 2]) -> Span {
  start = @out.size
  if column < 3 {
    @add_range(headings[column], column, shape)
  } else {
    words = @book.words
    @add_zones(
      headings[column],
      words.zones[column - 3],
      shape.zones(column - 3),
      pools[column - 3],
    )
  }

  @out.move_to(start, edit @recent.texts)
}

// It writes a cell that means just the amounts of the shape's ranks, unless those are all there
// are.
inline fn Writer.add_range(edit self, column: Str, axis: Int, shape: Shape) {
  spec own = shape.extent().along(axis)
  require 0 <= axis < 3
  claim every range: Range {
    if @book.source.scales[axis].spans(own.low, own.high, range) {
      if range == ranges.everything {
        @has_added(old self, [])
      } else {
        any cell: List<u8> {
          @has_added(old self, column.bytes + cell + ", ".bytes)
            and means(measure_of(axis), cell, range)
        }
      }
    }
  }

  (ranks, texts) = (@book.source.scales[axis].ranks[..], @book.words.amounts[axis])
  (low, high) = (ranks[shape.low(axis)].low, ranks[shape.high(axis)].high)
  if low == 0 and high == max_amount { return }

  proof if low <= high {
    forms_mean(measure_of(axis), texts.lows[own.low].text(), texts.highs[own.high].text(), Range {
      low,
      high,
    })
  }

  @add(column)
  if low == high {
    @out.add_short(texts.lows[shape.low(axis)])
  } else if low == 0 {
    @add("<=")
    @out.add_short(texts.highs[shape.high(axis)])
  } else if high == max_amount {
    @add(">=")
    @out.add_short(texts.lows[shape.low(axis)])
  } else {
    @out.add_short(texts.lows[shape.low(axis)])
    @add("..")
    @out.add_short(texts.highs[shape.high(axis)])
  }

  @add(", ")
}

inline fn Writer.add_zones(edit self, column: Str, names: ZoneNames, set: SetId, pool: Pool) {
  (bits, count, all) = (pool.bits(set), pool.count(set), names.all.size())
  if count == all { return }

  @add(column)
  if bits.has(all - 1) {
    var others = Draft.new()
    others.add_all(bits)
    others.complement(all)
    @add("not ")
    others.with_bits(barred => @add_listed(names, barred, all - count))
  } else {
    @add_listed(names, bits, count)
  }

  @out.drop_last("|".size)
  @add(", ")
}

inline fn Writer.add_listed(edit self, names: ZoneNames, zones: Bits, count: Size) {
  listed = names.listed[..]
  if not listed.is_empty() {
    @out.add_tinies(count, add => zones.each(zone => add(listed[zone])))
    return
  }

  zones.each(zone => {
    @out.add_item(names.all, zone)
    @add("|")
  })
}

pub spec fn measure_of(axis: Int) -> Measure {
  if axis == 0 { :weight } else if axis == 1 { :size } else { :value }
}

// The text for one of a sample's amounts, which spells the lowest of its rank.
spec fn Phrasebook.sample_amount(self, axis: Int, rank: Int) -> [u8] {
  require 0 <= axis < 3
  claim if @source.scales[axis].ranks.get(rank) is some(range) {
    spells(measure_of(axis), result, range.low)
  }

  if @words.amounts[axis].lows.get(rank) is some(short) { short.text() } else { [] }
}

pub spec fn Phrasebook.sample_amounts(self, sample: Sample) -> [u8] {
  Sample { parcel, kept } = sample
  "  sample: --weight ".bytes
    + @sample_amount(0, parcel.ranks[0])
    + option_if((kept & size_column) != 0, " --size ", @sample_amount(1, parcel.ranks[1]))
    + option_if((kept & value_column) != 0, " --value ", @sample_amount(2, parcel.ranks[2]))
}

pub spec fn Phrasebook.sample_zones(self, zones: [Int; 2], kept: Columns) -> [u8] {
  option_if((kept & from_column) != 0, " --from ", @words.zones[0].all.item(zones[0]))
    + option_if((kept & to_column) != 0, " --to ", @words.zones[1].all.item(zones[1]))
    + "\n".bytes
}

pub spec fn Phrasebook.sample_line(self, sample: Sample) -> [u8] {
  @sample_amounts(sample) + @sample_zones(sample.parcel.zones, sample.kept)
}

spec fn option_if(is_kept: Bool, name: Str, value: [u8]) -> [u8] {
  if is_kept { name.bytes + value } else { [] }
}

pub simd fn Writer.add_sample(edit self, sample: Sample) {
  claim @has_added(old self, @book.sample_line(sample))

  @add_sample_amounts(sample)
  @add_sample_zones(sample.parcel.zones, sample.kept)
}

// The start of a sample's line.
pub inline fn Writer.add_sample_amounts(edit self, sample: Sample) {
  claim @has_added(old self, @book.sample_amounts(sample))

  Sample { parcel, kept } = sample
  @add("  sample: --weight ")
  @add_sample_amount(0, parcel.ranks[0])
  if (kept & size_column) != 0 {
    @add(" --size ")
    @add_sample_amount(1, parcel.ranks[1])
  }

  if (kept & value_column) != 0 {
    @add(" --value ")
    @add_sample_amount(2, parcel.ranks[2])
  }
}

// The rest of it.
pub inline fn Writer.add_sample_zones(edit self, zones: [Int; 2], kept: Columns) {
  claim @has_added(old self, @book.sample_zones(zones, kept))

  if (kept & from_column) != 0 {
    @add(" --from ")
    @out.add_item(@book.words.zones[0].all, zones[0])
  }

  if (kept & to_column) != 0 {
    @add(" --to ")
    @out.add_item(@book.words.zones[1].all, zones[1])
  }

  @add("\n")
}

inline fn Writer.add_sample_amount(edit self, axis: Int, rank: Int) {
  require 0 <= axis < 3
  claim 0 <= rank < @book.source.scales[axis].ranks.size
  claim @has_added(old self, @book.sample_amount(axis, rank))

  @out.add_short(@book.words.amounts[axis].lows[rank])
}
