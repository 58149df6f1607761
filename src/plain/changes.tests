import random
import ../evaluator { any_parcel }
import ../small_world

fn outcome(rules: [Rule], parcel: Parcel) -> Text? {
  rules[try evaluator.winner(rules, parcel)].outcome
}

test "each parcel whose outcome differs is in one piece, and goes where its change says" (
  seed: u64,
) {
  var rng = random.new(seed)
  old_rules = small_world.draw_rules(edit rng, each(0, 3, 12))
  new_rules = small_world.draw_rules(edit rng, each(0, 3, 12))
  scope = if rng.chance(0.5) { any_parcel() } else { small_world.draw_conditions(edit rng) }
  var changes = List<Change>()
  each_change(old_rules, new_rules, scope, change => changes.push(change))

  for parcel in small_world.parcels() {
    differs = scope.matches(parcel) and outcome(old_rules, parcel) != outcome(new_rules, parcel)
    expect changes.sum(change => change.pieces.count(piece => piece.matches(parcel)))
      == Int(differs)
  }

  for change in changes {
    expect change.pieces[0].matches(change.sample)
    for parcel in small_world.parcels() + [change.sample] {
      if not change.pieces.any(piece => piece.matches(parcel)) { continue }
      expect evaluator.winner(old_rules, parcel) == change.old_rule
      expect evaluator.winner(new_rules, parcel) == change.new_rule
    }
  }
}
