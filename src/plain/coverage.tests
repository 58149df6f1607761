import random
import ../small_world

test "a rule is dead exactly when it wins no parcel" (seed: u64) {
  var rng = random.new(seed)
  rules = small_world.draw_rules(edit rng, each(0, 3, 8, 70))
  coverage = Coverage.of(rules)
  winners = Set.of(small_world.parcels().filter_map(parcel => evaluator.winner(rules, parcel)))
  for rule in 0..rules.size { expect coverage.is_dead(rule) == not winners.has(rule) }
}

test "a rule's pieces hold each parcel that it wins, once" (seed: u64) {
  var rng = random.new(seed)
  rules = small_world.draw_rules(edit rng, 10)
  coverage = Coverage.of(rules)
  for rule in 0..rules.size {
    pieces = coverage.pieces(rule).map(piece => coverage.space.conditions(piece))
    for parcel in small_world.parcels() {
      wins = evaluator.winner(rules, parcel) == rule
      expect pieces.count(piece => piece.matches(parcel)) == Int(wins)
    }
  }
}
