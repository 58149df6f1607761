// Two versions of a table as one, so that they share their ranks and the numbers of their zones and
// outcomes.
import ./evaluator { Conditions }
import ./first_match { matches }
import ./parcels { Parcels, Point }
import ./shapes { Shape }
import ./sheets { Sheets }
import ./tables { Table }

// `source` has the old rules, and then the new ones from `first_new` on. `scope` has the parcels
// that are asked about.
pub type Versions {
  pub readonly source: Table,
  pub readonly first_new: Size,
  pub readonly scope: Shape,
} where first_new <= source.shapes.size
  claim @scope.is_proper(@source.sets())

pub fn Versions.of(
  take old_sheets: Sheets,
  take new_sheets: Sheets,
  asked: Conditions,
) -> Versions {
  claim result.source.has_ranges(result.scope.extent(), asked)

  first_new = old_sheets.all.sum(each => each.rows.size)
  var sheets = old_sheets
  sheets.append(new_sheets)
  var source = Table.of(sheets, asked, [asked.from.listed(), asked.to.listed()])
  scope = source.add_scope(asked)
  Versions { source, first_new, scope }
}

// How many rules there are in both versions.
pub inline fn Versions.rule_count(self) -> Size { @source.shapes.size }

// The rules from `start` up to `end`. As a parcel's winner, `end` means that none of them matches.
pub data Version { start: Size, end: Size }

pub inline fn Versions.old_rules(self) -> Version { Version { start: 0, end: @first_new } }

pub inline fn Versions.new_rules(self) -> Version {
  Version { start: @first_new, end: @rule_count() }
}

pub inline fn Versions.own_version(self, rule: Size) -> Version {
  if rule < @first_new { @old_rules() } else { @new_rules() }
}

pub inline fn Versions.other_version(self, rule: Size) -> Version {
  if rule < @first_new { @new_rules() } else { @old_rules() }
}

pub spec fn Versions.is_asked(self, point: Point) -> Bool {
  @scope.parcels(@source.sets()).has(point)
}

// The first of the rules in `start..end` that matches the parcel, or else `end`.
pub spec fn first_in(rules: [Parcels], start: Int, end: Int, point: Point) -> Int {
  decreases end - start
  claim min(start, end) <= result <= end and (result == end or matches(rules, result, point))
  claim every rule in start..result { not matches(rules, rule, point) }

  if start >= end { return end }
  if matches(rules, start, point) { start } else { first_in(rules, start + 1, end, point) }
}

// The rule that wins the parcel in a version, or else that version's end.
pub spec fn Versions.winner(self, version: Version, point: Point) -> Int {
  first_in(@source.rules(), version.start, version.end, point)
}

// The parcel is asked about, and the rule wins it in its own version.
pub spec fn Versions.wins(self, rule: Size, point: Point) -> Bool {
  rule < @rule_count() and @is_asked(point) and @winner(@own_version(rule), point) == rule
}
