// Regions are tested here, through a Space, against what the plain evaluator says of each parcel.
import random
import ../small_world

test "regions overlap, contain and subtract as their parcels do" (seed: u64) {
  var rng = random.new(seed)
  [a, b] = small_world.draw_rules(edit rng, 2).map(rule => rule.conditions) else panic("two rules")
  space = Space.of([a, b])
  (first, second) = (space.region(a), space.region(b))
  parcels = small_world.parcels()

  expect space.conditions(first) == a
  expect a.matches(space.parcel(first.sample()))
  expect first.overlaps(second) == parcels.any(parcel => a.matches(parcel) and b.matches(parcel))
  expect first.contains(second) == parcels.all(parcel => a.matches(parcel) or not b.matches(parcel))
  if not first.overlaps(second) { return }

  common = space.conditions(first.intersection(second))
  pieces = first.without(second).map(piece => space.conditions(piece))
  for parcel in parcels {
    expect common.matches(parcel) == (a.matches(parcel) and b.matches(parcel))
    expect pieces.count(piece => piece.matches(parcel))
      == Int(a.matches(parcel) and not b.matches(parcel))
  }
}
