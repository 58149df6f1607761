// Finds the parcels whose outcome differs between two versions of a table, by trying every pair of
// an old rule and a new one.
import ../evaluator { Conditions, Parcel, Rule }
import ./joining
import ./regions { Region }
import ./space { Space }
import ./subtraction

// Each rule is a position in its own table, or none if that table doesn't match these parcels.
pub data Change { old_rule: Size?, new_rule: Size?, pieces: List<Conditions>, sample: Parcel }

// Passes `visit` the changes among the parcels that meet `scope`, in the order of a report.
pub fn each_change<E>(
  old_rules: [Rule],
  new_rules: [Rule],
  scope: Conditions,
  visit: fn(Change) fails E,
) {
  all = old_rules.map(rule => rule.conditions) + new_rules.map(rule => rule.conditions)
  space = Space.of(all + [scope])
  (regions, asked) = (all.map(conditions => space.region(conditions)), space.region(scope))
  old_endings = endings(regions, 0, old_rules.size, asked)
  new_endings = endings(regions, old_rules.size, regions.size, asked)

  for was in old_endings {
    for now in new_endings {
      old_outcome = was.rule.map(rule => old_rules[rule].outcome[..])
      new_outcome = now.rule.map(rule => new_rules[rule].outcome[..])
      if old_outcome == new_outcome or not was.region.overlaps(now.region) { continue }

      both = was.region.intersection(now.region)
      holes = overlapping(was.holes, regions, both) + overlapping(now.holes, regions, both)
      pieces = joining.tidy(subtraction.remainder(both, regions, holes))
      first = pieces.first() else continue
      visit(Change {
        old_rule: was.rule,
        new_rule: now.rule,
        pieces: pieces.map(piece => space.conditions(piece)),
        sample: space.parcel(first.sample()),
      })
    }
  }
}

// The parcels of `region` that none of the `holes` takes end up with this rule, or with none.
type Ending { rule: Size?, region: Region, holes: List<Size> }

// One for each rule in `start..end` that wins some of the parcels asked about, and then one for the
// parcels that none matches.
fn endings(regions: [Region], start: Size, end: Size, asked: Region) -> List<Ending> {
  var found = List<Ending>(), live = List<Size>()
  for rule in start..end {
    if not regions[rule].overlaps(asked) { continue }
    region = regions[rule].intersection(asked)
    holes = overlapping(live, regions, region)
    if subtraction.any_piece(region, regions, holes) is none { continue }
    found.push(Ending { rule: rule - start, region, holes })
    live.push(rule)
  }

  found.push(Ending { rule: none, region: asked, holes: live })
  found
}

fn overlapping(rules: [Size], regions: [Region], region: Region) -> List<Size> {
  rules.filter(rule => regions[rule].overlaps(region))
}
