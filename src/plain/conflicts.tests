import random
import ../evaluator { Parcel, Rule }
import ../small_world

// Works out the loser's losses by trying every parcel.
fn plain_losses(rules: [Rule], loser: Size, parcels: [Parcel]) -> List<(Int, Kind)> {
  own = parcels.filter(parcel => rules[loser].conditions.matches(parcel))
  winners = own.filter_map(parcel => evaluator.winner(rules, parcel))
  is_dead = not winners.has(loser)

  var found = List<(Int, Kind)>()
  for winner in 0..loser {
    if not winners.has(winner) { continue }
    if rules[winner].outcome == rules[loser].outcome {
      if is_dead { found.push((winner, :agreement)) }
      continue
    }

    is_inside =
      parcels.all(parcel => own.has(parcel) or not rules[winner].conditions.matches(parcel))
    found.push((winner, if is_inside and not is_dead { :exception } else { :contradiction }))
  }

  found
}

test "every conflict is found, and its sample shows it" (seed: u64) {
  var rng = random.new(seed)
  rules = small_world.draw_rules(edit rng, each(4, 12))
  coverage = Coverage.of(rules)
  parcels = small_world.parcels()
  for loser in 0..rules.size {
    found = losses(coverage, loser)
    expect found.map(loss => (Int(loss.winner), loss.kind)) == plain_losses(rules, loser, parcels)
    for loss in found {
      sample = coverage.space.parcel(loss.sample)
      expect evaluator.winner(rules, sample) == loss.winner
      expect rules[loser].conditions.matches(sample)
    }
  }
}
