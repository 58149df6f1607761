// The terms and lemmas of the proof that each conflict is found, with a sample that shows it.
part of conflicts

// Footholds

spec fn Numbering.has(self, rule: Int) -> Bool {
  rule >= 0 and has_bit(@words.get(rule / 64) else 0, rule % 64)
}

spec fn bits_below(word: u64, bit: Int) -> Int {
  if 0 <= bit < 64 { (word & ((u64(1) <<% bit) -% 1)).count_ones() } else { 0 }
}

spec fn Numbering.number(self, rule: Int) -> Int {
  (@counts.get(rule / 64) else 0) + bits_below(@words.get(rule / 64) else 0, rule % 64)
}

// Each rule that it has is among the first `count`, at its number.
spec fn Numbering.numbers(self, rules: [Size], count: Int) -> Bool {
  count <= rules.size and every rule in 0..64 * @words.size {
    if @has(rule) { 0 <= @number(rule) < count and rules[@number(rule)] == rule }
  }
}

proof fn highest_bit(word: u64, bit: Int) {
  spec more = word | (u64(1) <<% bit)

  require 0 <= bit < 64, every higher in bit..64 { not has_bit(word, higher) }

  claim more.count_ones() == word.count_ones() + 1 and bits_below(more, bit) == word.count_ones()
  claim every lower in 0..bit { bits_below(more, lower) == bits_below(word, lower) }

  prove word >> bit == 0
  prove more & ((u64(1) <<% bit) -% 1) == word
  prove every lower in 0..bit {
    more & ((u64(1) <<% lower) -% 1) == word & ((u64(1) <<% lower) -% 1)
  }
}

spec fn FootholdPart.all_sets(self, source: Table) -> Sets {
  Sets { from: source.sets().from + @sets[0].sets, to: source.sets().to + @sets[1].sets }
}

// The rule wins all of the shape at this position.
spec fn FootholdPart.holds(self, source: Table, at: Int, rule: Int) -> Bool {
  @shapes.get(at) is some(shape) and shape.is_proper(@all_sets(source)) and every point: Point {
    if shape.parcels(@all_sets(source)).has(point) { wins(source.rules(), rule, point) }
  }
}

spec fn Meeting.is_right(self, source: Table) -> Bool {
  zones = @zones else return true
  @foothold.extent().is_proper()
    and @foothold.parcels(source.sets()).from.has(zones[0])
    and @foothold.parcels(source.sets()).to.has(zones[1])
    and every point: Point {
      if @foothold.extent().has(point) and point.zones == zones {
        wins(source.rules(), @winner, point)
      }
    }
}

spec fn Meetings.are_right(self, source: Table) -> Bool {
  every meeting in @recent { meeting.is_right(source) }
}

spec fn Meetings.has_met(self, winner: Size, loser: Shape) -> Bool {
  @recent[winner % 256].winner == winner and @recent[winner % 256].foothold.has_zones_of(loser)
}

// Losses

spec fn is_conflict(source: Table, winner: Int, loser: Int) -> Bool {
  takes_from(source.rules(), winner, loser)
    and source.outcomes.get(winner) != source.outcomes.get(loser)
}

spec fn is_exception(source: Table, winner: Int, loser: Int) -> Bool {
  rules = source.rules()
  not wins_nothing(rules, loser)
    and 0 <= winner < loser < rules.size
    and rules[loser].contains(rules[winner])
}

// How many of the first `count` rules make an exception with the loser, or else a contradiction.
spec fn count_losses(source: Table, loser: Int, count: Int, are_exceptions: Bool) -> Int {
  decreases count

  if count <= 0 { return 0 }
  count_losses(source, loser, count - 1, are_exceptions) + Int(
    is_conflict(source, count - 1, loser)
      and is_exception(source, count - 1, loser) == are_exceptions
  )
}

// The loser's conflicts with the first `count` rules have been added, and that's all.
spec fn Findings.have_counted(
  self,
  earlier: Findings,
  source: Table,
  loser: Int,
  count: Int,
) -> Bool {
  @contradictions == earlier.contradictions + count_losses(source, loser, count, false)
    and @exceptions == earlier.exceptions + count_losses(source, loser, count, true)
}

proof fn no_losses(source: Table, loser: Int, start: Int, end: Int) {
  require start <= end, every other in start..end { not takes_from(source.rules(), other, loser) }
  decreases end - start
  claim count_losses(source, loser, end, false) == count_losses(source, loser, start, false)
  claim count_losses(source, loser, end, true) == count_losses(source, loser, start, true)

  if start < end { no_losses(source, loser, start, end - 1) }
}

// Of the first `count` rules, just these take parcels from the dead one.
spec fn are_hiders(hiders: [u32], rules: [Parcels], dead: Int, count: Int) -> Bool {
  (every hider in hiders { hider < count and takes_from(rules, hider, dead) })
    and every other in 0..count {
      if takes_from(rules, other, dead) { lists(hiders, other) }
    }
}

spec fn Hiders.are_right(self, rules: [Parcels], dead: Int, count: Int) -> Bool {
  are_hiders(@rules, rules, dead, count) and match @parcel {
    some(parcel) => @rules.size > 0 and shows_loss(rules, @rules[0], dead, parcel)
    none => @rules.is_empty()
  }
}

// If no live rule above is removable, a rule can rise as far as its last conflict.
proof fn rises_past_agreement(
  source: Table,
  above: [u32],
  is_dead: [Bool],
  is_removable: [Bool],
  rule: Int,
  place: Int,
) {
  spec rules = source.rules()

  require are_dead(is_dead, rules),
    are_live_above(above, rules, is_dead, rule),
    is_removable.size == rules.size
  require every other in place..rule { not is_conflict(source, other, rule) }

  claim if every other in above { not is_removable[other] } {
    can_rise(rules, source.outcomes, is_removable, rule, place)
  }

  if every other in above { not is_removable[other] } {
    prove every other in 0..rule {
      every point: Point {
        if rules[other].has(point) and rules[rule].has(point) {
          winner = winner_among(rules, other + 1, point)
          shows_loss(rules, winner, rule, point) and winner <= other and lists(above, winner)
        }
      }
    }
  }
}

spec fn Meetings.has_route(self, meeting: Meeting, book: Phrasebook) -> Bool {
  if meeting.zones is some(zones) {
    @texts.holds(meeting.route)
      and @texts.text_at(meeting.route) == book.sample_zones(zones, every_column)
  } else {
    true
  }
}

spec fn Meetings.have_routes(self, book: Phrasebook) -> Bool {
  every at in 0..256 { @has_route(@recent[at], book) }
}
