// Two versions of a table as one, so that they share their ranks and the numbers of their zones and
// outcomes.
import bitset { BitSet }
import ./evaluator { Conditions }
import ./sheet { LineStep, ListedZones, Sheet }
import ./sheets { Sheets }
import ./strings { Strings }
import ./tables { Table }
import ./zone_sets { Draft, Store }
import ./zones { ZoneSet }

// `source` has the old rules, and then the new ones from `first_new` on. Its last rule is in
// neither version. That's the scope, which matches the parcels that are asked about.
pub type Versions { pub readonly source: Table, pub readonly first_new: Size }
  where first_new < source.shapes.size

pub fn Versions.of(
  take old_sheets: Sheets,
  take new_sheets: Sheets,
  scope: Conditions,
) -> Versions {
  first_new = old_sheets.all.sum(each => each.rows.size)
  var sheets = old_sheets
  sheets.append(new_sheets)
  sheets.append(Sheets { all: [sheet_of(scope)], first_lines: [0] })
  Versions { source: Table.of(sheets, scope), first_new }
}

pub inline fn Versions.scope(self) -> Size { @source.shapes.size - 1 }

// The rules from `start` up to `end`.
pub data Version { start: Size, end: Size }

pub inline fn Versions.old_rules(self) -> Version { Version { start: 0, end: @first_new } }
pub inline fn Versions.new_rules(self) -> Version { Version { start: @first_new, end: @scope() } }

pub inline fn Versions.own_version(self, rule: Size) -> Version {
  if rule < @first_new { @old_rules() } else { @new_rules() }
}

pub inline fn Versions.other_version(self, rule: Size) -> Version {
  if rule < @first_new { @new_rules() } else { @old_rules() }
}

// A sheet with just one rule, whose name, line and outcome are never shown.
fn sheet_of(scope: Conditions) -> Sheet {
  ((from, from_number), (to, to_number)) = (listed(scope.from), listed(scope.to))
  var names = Strings.new()
  names.push("")
  Sheet {
    rows: [[0, 0, 0, from_number, to_number, 0]],
    names,
    line_steps: [LineStep { rule: 0, line: 0 }],
    ranges: [[scope.weight], [scope.size], [scope.value]],
    zones: [from, to],
    outcomes: ["scope"],
  }
}

// Also returns the number that a row has for the set.
fn listed(set: ZoneSet) -> (ListedZones, i32) {
  (:only(names) | :except(names)) = set
  var sets = Store.new(), draft = Draft.new()
  for zone in 0..names.size { draft.add(zone) }
  number = sets.add(draft.bits()) * 2 + i32(set is :except(_))
  (ListedZones { names, sets, in_rows: BitSet.of([Size(number)]) }, number)
}
