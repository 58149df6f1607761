// What each rule really covers, once the rules above it have taken their parcels.
import parallel
import ../evaluator { Conditions, Rule }
import ./joining
import ./pairs { Index, Neighbor }
import ./regions { Region }
import ./space { Space }
import ./subtraction

// A table that's ready for questions. Rules are known by their positions.
pub type Coverage {
  pub readonly space: Space,
  pub readonly regions: List<Region>,
  pub readonly outcomes: List<Size>,  // Rules with the same outcome have the same number.
  index: Index,
  footholds: List<Region?>,  // Some of the parcels that each rule wins, or none if it's dead.
}

pub fn Coverage.of(rules: [Rule]) -> Coverage {
  space = Space.of(rules.map(rule => rule.conditions))
  regions = rules.map(rule => space.region(rule.conditions))
  index = Index.of(regions)

  var numbers = Map<Text, Size>()
  outcomes = rules.map(rule => numbers.get_or_insert(rule.outcome, numbers.size))
  footholds = parallel.filled_by(rules.size, rule => {
    above = index.neighbors(rule, 0, rule)
    if above.any(other => other.is_around) { return none }
    subtraction.any_piece(regions[rule], regions, above.map(other => other.rule))
  })

  Coverage { space, regions, outcomes, index, footholds }
}

// A dead rule wins no parcel.
pub fn Coverage.is_dead(self, rule: Size) -> Bool { @footholds[rule] is none }

// The overlapping rules above this one. Dead rules are left out, since others take all that they
// match.
pub fn Coverage.live_above(self, rule: Size) -> List<Neighbor> {
  var above = @index.neighbors(rule, 0, rule)
  above.retain(other => not @is_dead(other.rule))
  above
}

// The overlapping rules below this one, dead or not.
pub fn Coverage.below(self, rule: Size) -> List<Neighbor> {
  @index.neighbors(rule, rule + 1, @regions.size)
}

// Returns all the parcels that the rule wins, as disjoint pieces.
pub fn Coverage.pieces(self, rule: Size) -> List<Region> {
  if @is_dead(rule) { return [] }
  holes = @live_above(rule).map(other => other.rule)
  joining.tidy(subtraction.remainder(@regions[rule], @regions, holes))
}

// Returns some parcels that both rules match and that none of the `holes` does, if there are any.
pub fn Coverage.shared_piece(self, a: Size, b: Size, holes: [Size]) -> Region? {
  subtraction.any_piece(@regions[a].intersection(@regions[b]), @regions, copy holes)
}

// Returns some of the loser's parcels that the winner really wins, if there are any. `above` has
// the live rules above the winner that overlap the loser.
pub fn Coverage.taken_piece(self, winner: Size, loser: Size, above: [Size]) -> Region? {
  foothold = try @footholds[winner]
  if foothold.overlaps(@regions[loser]) { return foothold.intersection(@regions[loser]) }
  @shared_piece(winner, loser, above)
}
