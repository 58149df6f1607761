// Finds the earlier rules that take a rule's parcels.
import ./coverage { Coverage }
import ./regions { Point }

pub type Kind =
  | contradiction  // The outcomes differ.
  | exception      // They differ, but the winner lies inside a wider rule that still wins others.
  | agreement      // They're the same. This is only of interest if the loser is dead.

// The winner decides the sample's outcome, though the loser matches it too.
pub data Loss { winner: Size, kind: Kind, sample: Point }

// Returns a loss for each rule that takes some of the loser's parcels, in order. Two rules whose
// whole overlap goes to others aren't in conflict, since no parcel could show it.
pub fn losses(coverage: Coverage, loser: Size) -> List<Loss> {
  is_dead = coverage.is_dead(loser)
  var found = List<Loss>(), passed = List<Size>()
  for other in coverage.live_above(loser) {
    agrees = coverage.outcomes[other.rule] == coverage.outcomes[loser]
    if (is_dead or not agrees) and coverage.taken_piece(other.rule, loser, passed) is some(piece) {
      kind = classify(agrees, other.is_inside, is_dead)
      found.push(Loss { winner: other.rule, kind, sample: piece.sample() })
    }

    if other.is_around { break }  // It leaves nothing for the rules below it to take.
    passed.push(other.rule)
  }

  found
}

table classify(outcomes_agree: Bool, winner_is_inside: Bool, loser_is_dead: Bool) -> Kind {
  true  | _    | _     => :agreement
  false | true | false => :exception
  false | _    | _     => :contradiction
}
