// Tables for comparing the quick analysis with the plain one, in src/plain.
import bitset { BitSet }
import random { Rng }
import ./amounts { max_amount }
import ./evaluator { Conditions, Rule, any_parcel }
import ./plain/regions { Region }
import ./ranges { Range }
import ./shapes { Shape }
import ./sheets
import ./small_world
import ./table_file
import ./tables { Scale, Table }
import ./versions { Versions }
import ./zone_pool { Pool }
import ./zones { ZoneSet }

// One table in both forms.
pub data TestTable { rules: List<Rule>, quick: Table }

pub fn TestTable.of(text: Str, scope: Conditions = any_parcel()) -> TestTable {
  TestTable {
    rules: table_file.parse(text),
    quick: Table.of(sheets.read_text(text, 1000, 256), scope),
  }
}

// Two versions of a table in both forms.
pub data TestVersions { old_rules: List<Rule>, new_rules: List<Rule>, quick: Versions }

pub fn TestVersions.of(
  old_text: Str,
  new_text: Str,
  scope: Conditions = any_parcel(),
) -> TestVersions {
  TestVersions {
    old_rules: table_file.parse(old_text),
    new_rules: table_file.parse(new_text),
    quick: Versions.of(
      sheets.read_text(old_text, 1000, 256),
      sheets.read_text(new_text, 1000, 256),
      scope,
    ),
  }
}

// A shape in the plain form. Its zones are known to the pools.
pub fn region_in(shape: Shape, scales: [Scale], pools: [Pool; 2]) -> Region {
  var region = Region { ranges: [ranges.everything; 3], zones: [BitSet.new(); 2] }
  for axis, scale in scales {
    (low, high) = (scale.ranks[shape.low(axis)].low, scale.ranks[shape.high(axis)].high)
    region.ranges[axis] = Range { low, high }
  }

  for axis, pool in pools {
    pool.bits(shape.zones(axis)).each(zone => { region.zones[axis].add(zone) })
  }

  region
}

// The same, for a shape whose zones are the table's own.
pub fn region_of(shape: Shape, source: Table) -> Region {
  region_in(shape, source.scales, [
    Pool.over(source.zones[0].sets),
    Pool.over(source.zones[1].sets),
  ])
}

// Every third rule has a name, and every seventh has a blank line above it.
pub fn csv_of(rules: [Rule]) -> Text {
  var text = "rule,weight,size,value,from,to,outcome\n"
  for at, rule in rules {
    limits = rule.conditions
    cells = [
      if at % 3 == 0 { "rule {"x".repeat(at % 40)}" } else { "" },
      ranges.format(:weight, limits.weight),
      ranges.format(:size, limits.size),
      ranges.format(:value, limits.value),
      zones.format(limits.from),
      zones.format(limits.to),
      rule.outcome,
    ]

    text.add("{if at % 7 == 6 { "\n" } else { "" }}{cells.join(",")}\n")
  }

  text
}

pub type Style =
  | small   // So few ends and zones that every odd case comes up.
  | narrow  // Many merges.
  | wide    // Huge amounts, and more zones than fit in a word.
  | cards   // Ordered rate cards, with a few slips and special rules.
  | codes   // A rule for each postal code.

pub fn draw_table(edit rng: Rng, style: Style) -> Text {
  csv_of(match style {
    :small => small_world.draw_rules(edit rng, rng.below(40))
    :narrow => small_world.draw_narrow_rules(edit rng, rng.below(40))
    :wide => List.filled_by(rng.below(25), _ => with_outcome(edit rng, draw_wide(edit rng)))
    :cards => draw_cards(edit rng, 2, 18, 20)
    :codes => draw_codes(edit rng)
  })
}

// These are past the sizes at which the quick analysis changes its ways. Each has more batches than
// a team, more holes than a patch and more ends than a patch can rank. In the second, the rules
// also overlap too many others for those to be kept.
pub fn large_tables() -> List<Text> {
  var rng = random.new(1)
  cards = draw_cards(edit rng, 3, 300, 400)
  crowd = draw_crowd(edit rng, 1200)
  [csv_of(cards), csv_of(crowd)]
}

fn with_outcome(edit rng: Rng, conditions: Conditions) -> Rule {
  Rule { name: "", line: 0, conditions, outcome: "service {rng.below(3)}" }
}

// These would be confused if they were cut to 32 bits, or made floats.
const ends = [0, 1, 999, 1000, 1 << 31, 1 << 32, (1 << 32) + 1, max_amount - 1, max_amount]

fn draw_range(edit rng: Rng) -> Range {
  (a, b) = (ends[rng.below(ends.size)], ends[rng.below(ends.size)])
  if rng.chance(0.3) { ranges.everything } else { Range { low: min(a, b), high: max(a, b) } }
}

// Some names are too long to copy in one piece.
fn zone_name(number: Int) -> Text {
  "Z{number}{"_".repeat(if number % 9 == 0 { number / 3 } else { 0 })}"
}

fn draw_zones(edit rng: Rng, most: Int, among: Int) -> Set<Text> {
  Set.of(List.filled_by(1 + rng.below(most), _ => zone_name(rng.below(among))))
}

pub fn draw_wide(edit rng: Rng) -> Conditions {
  sets: List<ZoneSet> = [4, 150].map(among => {
    names = draw_zones(edit rng, among / 2, among)
    if rng.chance(0.2) { :except(names) } else { :only(names) }
  })

  Conditions {
    weight: draw_range(edit rng),
    size: draw_range(edit rng),
    value: draw_range(edit rng),
    from: sets[0],
    to: sets[1],
  }
}

fn draw_cards(edit rng: Rng, depots: Int, min_bands: Int, specials: Int) -> List<Rule> {
  var rules = List<Rule>()
  for depot in 0..depots {
    var dealt = List.filled_by(70, number => zone_name(number))
    rng.shuffle(edit dealt)
    for destinations in dealt.chunks(35) {
      for band in 0..min_bands + rng.below(20) {
        slip = if rng.chance(0.1) { rng.below(3) - 1 } else { 0 }
        for class, size in [Range { low: 0, high: 600 }, Range { low: 601, high: max_amount }] {
          conditions = Conditions {
            ..any_parcel(),
            weight: Range { low: band * 10, high: band * 10 + 9 + slip },
            size,
            from: :only(Set.of([zone_name(depot)])),
            to: :only(Set.of(destinations)),
          }

          rules.push(Rule { name: "", line: 0, conditions, outcome: "rate {class} {band / 12}" })
        }
      }
    }
  }

  for _ in 0..specials {
    low = rng.below(10 * min_bands + 120)
    special = Conditions {
      ..any_parcel(),
      weight: Range { low, high: low + rng.below(40) },
      value: draw_range(edit rng),
      from: :only(draw_zones(edit rng, 2, depots)),
      to: :only(draw_zones(edit rng, 8, 70)),
    }

    added = if rng.chance(0.2) {
      rules[rng.below(rules.size)]
    } else {
      with_outcome(edit rng, special)
    }

    rules.insert(if rng.chance(0.6) { 0 } else { rng.below(rules.size) }, added)
  }

  rules
}

fn draw_codes(edit rng: Rng) -> List<Rule> {
  var rules = List<Rule>()
  for code in 0..70 + rng.below(100) {
    zone = ZoneSet.only(Set.of([zone_name(code)]))
    weight = Range { low: 0, high: 5 + rng.below(2) }
    conditions = if code % 20 == 0 {
      Conditions { ..any_parcel(), weight, from: zone, to: zone }
    } else {
      Conditions { ..any_parcel(), weight, to: zone }
    }

    rules.push(with_outcome(edit rng, conditions))
  }

  rules.push(with_outcome(edit rng, Conditions { ..any_parcel(), size: draw_range(edit rng) }))
  rules
}

// Rules that cross at random.
fn draw_crowd(edit rng: Rng, count: Int) -> List<Rule> {
  List.filled_by(count, _ => {
    (weight, size) = (rng.below(5000), rng.below(1000))
    conditions = Conditions {
      ..any_parcel(),
      weight: Range { low: weight, high: weight + rng.below(800) },
      size: Range { low: size, high: size + rng.below(400) },
      to: :only(draw_zones(edit rng, 3, 4)),
    }

    with_outcome(edit rng, conditions)
  })
}
