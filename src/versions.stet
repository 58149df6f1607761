// Two versions of a table as one, so that they share their ranks and the numbers of their zones and
// outcomes.
import bitset { BitSet }
import ./evaluator { Conditions }
import ./first_match { matches }
import ./parcels { Parcels, Point }
import ./sheet { LineStep, ListedZones, Sheet }
import ./sheets { Sheets }
import ./strings { Strings }
import ./tables { Table }
import ./zone_drafts { Draft }
import ./zone_store { Store }
import ./zones { ZoneSet }

// `source` has the old rules, and then the new ones from `first_new` on. Its last rule is in
// neither version. That's the scope, which matches the parcels that are asked about.
pub type Versions { pub readonly source: Table, pub readonly first_new: Size }
  where first_new < source.shapes.size

pub fn Versions.of(
  take old_sheets: Sheets,
  take new_sheets: Sheets,
  scope: Conditions,
) -> Versions {
  first_new = old_sheets.all.sum(each => each.rows.size)
  var sheets = old_sheets
  sheets.append(new_sheets)
  sheets.append(Sheets { all: [sheet_of(scope)], first_lines: [0] })
  Versions { source: Table.of(sheets, scope), first_new }
}

pub inline fn Versions.scope(self) -> Size { @source.shapes.size - 1 }

// The rules from `start` up to `end`.
pub data Version { start: Size, end: Size }

pub inline fn Versions.old_rules(self) -> Version { Version { start: 0, end: @first_new } }
pub inline fn Versions.new_rules(self) -> Version { Version { start: @first_new, end: @scope() } }

pub inline fn Versions.own_version(self, rule: Size) -> Version {
  if rule < @first_new { @old_rules() } else { @new_rules() }
}

pub inline fn Versions.other_version(self, rule: Size) -> Version {
  if rule < @first_new { @new_rules() } else { @old_rules() }
}

pub spec fn Versions.is_asked(self, point: Point) -> Bool {
  matches(@source.rules(), @source.shapes.size - 1, point)
}

// The first of the rules in `start..end` that matches the parcel, or else `end`.
pub spec fn first_in(rules: [Parcels], start: Int, end: Int, point: Point) -> Int {
  decreases end - start
  claim min(start, end) <= result <= end and (result == end or matches(rules, result, point))
  claim every rule in start..result { not matches(rules, rule, point) }

  if start >= end { return end }
  if matches(rules, start, point) { start } else { first_in(rules, start + 1, end, point) }
}

// The rule that wins the parcel in a version, or else that version's end.
pub spec fn Versions.winner(self, version: Version, point: Point) -> Int {
  first_in(@source.rules(), version.start, version.end, point)
}

// The parcel is asked about, and the rule wins it in its own version.
pub spec fn Versions.wins(self, rule: Size, point: Point) -> Bool {
  rule < @scope() and @is_asked(point) and @winner(@own_version(rule), point) == rule
}

// A sheet with just one rule, whose name, line and outcome are never shown.
fn sheet_of(scope: Conditions) -> Sheet {
  ((from, from_number), (to, to_number)) = (listed(scope.from), listed(scope.to))
  var names = Strings.new()
  names.push("")
  Sheet {
    rows: [[0, 0, 0, from_number, to_number, 0]],
    names,
    line_steps: [LineStep { rule: 0, line: 0 }],
    ranges: [[scope.weight], [scope.size], [scope.value]],
    zones: [from, to],
    outcomes: ["scope"],
  }
}

// Also returns the number that a row has for the set.
fn listed(set: ZoneSet) -> (ListedZones, i32) {
  (:only(names) | :except(names)) = set
  var sets = Store.new(), draft = Draft.new()
  for zone in 0..names.size { draft.add(zone) }
  number = draft.with_bits(bits => sets.add(bits)) * 2 + i32(set is :except(_))
  (ListedZones { names, sets, in_rows: BitSet.of([Size(number)]) }, number)
}
