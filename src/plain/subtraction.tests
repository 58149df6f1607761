import random
import ../small_world
import ./space { Space }

test "each parcel that no hole takes is in exactly one piece" (seed: u64) {
  var rng = random.new(seed)
  all = List.filled_by(each(1, 3, 8, 40), _ => small_world.draw_conditions(edit rng))
  space = Space.of(all)
  rules = all.map(conditions => space.region(conditions))
  holes = List.filled_by(all.size - 1, at => Size(at + 1))

  pieces = remainder(rules[0], rules, holes)
  left = pieces.map(piece => space.conditions(piece))
  for parcel in small_world.parcels() {
    is_left = all[0].matches(parcel) and not all[1..].any(hole => hole.matches(parcel))
    expect left.count(piece => piece.matches(parcel)) == Int(is_left)
  }

  expect any_piece(rules[0], rules, holes) == pieces.first()
}
