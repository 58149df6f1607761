// Finds and reports the earlier rules that take a rule's parcels.
part proofs/conflicts

import parallel
import cpu/simd512
import ./batches { part_bits }
import ./coverage { Coverage, Inquiry }
import ./first_match {
  are_dead, are_live_above, can_rise, is_among, live_are_enough, overlaps_are_enough, shows_loss,
  takes_from, winner_among, wins, wins_nothing,
}
import ./merges
import ./parcels { Parcels, Point, Sets, lists }
import ./phrases { Phrasebook, Writer }
import ./samples { Sample, Sampler, every_column, smallest_in, smallest_parcel }
import ./shapes { Reach, Shape }
import ./strings { Buffer, Span }
import ./tables { Table }
import ./zone_pool { Pool, given_to, sets_of }
import ./zone_store { SetId, Store }

// Numbers some rules in order. `words` has a bit for each, and `counts` has how many are in the
// words before each.
type Numbering { words: List<u64>, counts: List<Int> }

fn Numbering.of(rules: [Size], rule_count: Size) -> Numbering {
  proved require every later in 0..rules.size {
    every at in 0..later { rules[at] < rules[later] }
  }

  claim result.numbers(rules, rules.size)

  size = rule_count.ceil_div(64)
  var found = Numbering { words: List.filled(size, u64(0)), counts: List.filled(size, 0) }
  for at, rule in rules {
    // The rules so far have their numbers, and no later one has a bit.
    invariant found.numbers(rules, at)
    invariant every word in 0..size {
      found.words[word] == 0 or (at > 0 and word <= rules[at - 1] / 64)
    }

    invariant at == 0
      or (rules[at - 1] / 64 < size
        and found.words[rules[at - 1] / 64] != 0
        and found.counts[rules[at - 1] / 64] + found.words[rules[at - 1] / 64].count_ones() == at)

    spec before = found
    prove every bit in rule % 64..64 { not before.has(rule / 64 * 64 + bit) }
    if found.words[rule / 64] == 0 { found.counts[rule / 64] = at }
    proof highest_bit(found.words[rule / 64], rule % 64)
    found.words[rule / 64] |= u64(1) << (rule % 64)
    prove found.number(rule) == at
    prove every other in 0..64 * size { other == rule or found.has(other) == before.has(other) }
    prove every other in 0..64 * size {
      if before.has(other) { other < rule and found.number(other) == before.number(other) }
    }
  }

  found
}

inline fn Numbering.of_rule(self, rule: Size) -> Int {
  claim @has(rule) and result == @number(rule)

  word = @words[rule / 64]
  if ((word >> (rule % 64)) & 1) == 0 { panic("a rule that takes a parcel is a live rival") }
  @counts[rule / 64] + (word & ((u64(1) << (rule % 64)) - 1)).count_ones()
}

// Some of the parcels that each live rival wins, in order, counting through the parts.
type Footholds { rivals: Numbering, parts: List<FootholdPart>, part_bits: Int }

spec fn Footholds.is_of(self, source: Table) -> Bool {
  opaque
  0 <= @part_bits < 62 and every rule in 0..64 * @rivals.words.size {
    number = @rivals.number(rule)
    not @rivals.has(rule)
      or (number >= 0
        and @parts.get(number / (1 << @part_bits)) is some(part)
        and part.holds(source, number % (1 << @part_bits), rule))
  }
}

// The shapes' sets are the table's, or those of `sets`, which follow.
type FootholdPart { shapes: List<Shape> = [], sets: [Store; 2] = [Store.new(); 2] }

fn Footholds.of(source: Table, coverage: Coverage) -> Footholds {
  proved require coverage.is_of(source)
  claim result.is_of(source)

  rivals = coverage.rivals.list().filter(rule => not coverage.is_dead[rule])
  bits = part_bits(rivals.size)
  size = 1 << bits
  parts = parallel.filled_by(
    rivals.size.ceil_div(size),
    part => FootholdPart.of(source, coverage, rivals[part * size..].first_items(size)),
  )

  prove every number, rule in rivals {
    number / size < parts.size and parts[number / size].holds(source, number % size, rule)
  }

  Footholds { rivals: Numbering.of(rivals, source.shapes.size), parts, part_bits: bits }
}

fn FootholdPart.of(source: Table, coverage: Coverage, rules: [Size]) -> FootholdPart {
  proved require coverage.is_of(source)
  claim every at, rule in rules { result.holds(source, at, rule) }

  var inquiry = Inquiry.new(source, coverage), part = FootholdPart {}
  for at, rule in rules {
    invariant identical(inquiry.source, source) and part.shapes.size == at
    invariant every done in 0..at { part.holds(source, done, rules[done]) }

    inquiry.find_above(rule)
    proof overlaps_are_enough(inquiry.above, source.rules(), rule)
    piece = inquiry.piece_left(rule) else panic("the rule is live")
    part.add(source, piece, inquiry.solver.pools)
  }

  part
}

inline fn FootholdPart.add(edit self, source: Table, piece: Shape, pools: [Pool; 2]) {
  proved require given_to(pools) == source.sets(), piece.is_known(sets_of(pools))
  claim @shapes.size == old @shapes.size + 1
    and (old @shapes).is_prefix_of(@shapes)
    and @all_sets(source).extends((old self).all_sets(source))
  claim @shapes[old @shapes.size].is_known(@all_sets(source))
    and @shapes[old @shapes.size].parcels(@all_sets(source)) == piece.parcels(sets_of(pools))

  from = keep_set(source.zones[0].sets, edit @sets[0], pools[0], piece.zones(0))
  to = keep_set(source.zones[1].sets, edit @sets[1], pools[1], piece.zones(1))
  @shapes.push(piece.with_zones(0, from).with_zones(1, to))
}

inline fn keep_set(given: Store, edit kept: Store, pool: Pool, id: SetId) -> SetId {
  proved require pool.given_sets() == given.sets, pool.knows(id)
  claim (old kept).sets.is_prefix_of(kept.sets)
    and (given.sets + kept.sets).get(result) == pool.sets()[id]

  if id < given.size() { id } else { kept.add_after(given, pool.bits(id)) }
}

// A winner meets the same zones on row after row of a rate card, so this much is worked out once.
// `foothold` has those zones in place of its own, and `zones` are the first two that are in
// both. The texts are the winner's, and the end of a sample's line.
type Meeting { foothold: Shape, winner: Int, zones: [Int; 2]?, title: Span, route: Span }

const no_meeting = Meeting {
  foothold: Shape { lanes: [0; 8] },
  winner: -1,
  zones: none,
  title: Span {},
  route: Span {},
}

// A batch's recent meetings, by their winners' low bits, and the texts that it repeats.
type Meetings { recent: [Meeting; 256] = [no_meeting; 256], texts: Buffer = Buffer.new() }

// Has `recent` hold the meeting of this winner with the loser's zones.
inline fn Meetings.meet(
  edit self,
  source: Table,
  footholds: Footholds,
  winner: Size,
  loser: Shape,
  edit writer: Writer,
) {
  proved require footholds.is_of(source), @are_right(source), @have_routes(writer.book)
  claim @have_routes(writer.book) and @are_right(source) and @has_met(winner, loser)

  if @recent[winner % 256].winner != winner
      or not @recent[winner % 256].foothold.has_same_zones(loser) {
    @add(source, footholds, winner, loser, edit writer)
  }
}

simd fn Meetings.add(
  edit self,
  source: Table,
  footholds: Footholds,
  winner: Size,
  loser: Shape,
  edit writer: Writer,
) {
  proved require footholds.is_of(source), @are_right(source), @have_routes(writer.book)
  claim @have_routes(writer.book) and @are_right(source) and @has_met(winner, loser)

  proof unfold footholds.is_of(source)
  number = footholds.rivals.of_rule(winner)
  part = footholds.parts[number >> footholds.part_bits]
  foothold = part.shapes[number & ((1 << footholds.part_bits) - 1)]
  prove part.holds(source, number % (1 << footholds.part_bits), winner)
    and foothold == part.shapes[number % (1 << footholds.part_bits)]
  from = part.first_shared(source, 0, foothold, loser)
  to = part.first_shared(source, 1, foothold, loser)

  edit meeting = @recent[winner % 256]
  meeting.foothold.store(foothold.with_zones(0, loser.zones(0)).with_zones(1, loser.zones(1)))
  meeting.winner = winner
  start = writer.out.size
  writer.add_rule(winner)
  writer.add(" beats ")
  meeting.title = writer.out.move_to(start, edit @texts)
  if (from, to) is (some(origin), some(destination)) {
    // The last meeting in this place often had the same zones, and then its text will do.
    if meeting.zones == [origin, destination] { return }
    meeting.zones = [origin, destination]
    writer.add_sample_zones([origin, destination], every_column)
    meeting.route = writer.out.move_to(start, edit @texts)
  } else {
    meeting.zones = none
  }
}

inline fn FootholdPart.first_shared(
  self,
  source: Table,
  axis: Int,
  foothold: Shape,
  loser: Shape,
) -> Int? {
  require 0 <= axis < 2
  claim if result is some(zone) {
    foothold.parcels(@all_sets(source)).zones(axis).has(zone)
      and loser.parcels(source.sets()).zones(axis).has(zone)
  }

  given = source.zones[axis].sets
  @sets[axis].bits_after(given, foothold.zones(axis)).first_shared(given.bits(loser.zones(axis)))
}

// Returns a parcel of the loser's in the winner's foothold, if there is one. There usually is, and
// that saves a search.
inline fn Meeting.parcel_in(self, loser: Shape, reach: Reach) -> Point? {
  zones = try @zones
  if not reach.overlaps(@foothold) { return none }
  smallest_parcel(@foothold.within_ranges(loser), zones)
}

// Returns a parcel of the loser's that `inquiry.above[at]` really wins, if there is one.
simd fn find_lost_parcel(edit inquiry: Inquiry, at: Size, loser: Size) -> Point? {
  spec rules = (old inquiry.source).rules()
  proved require are_live_above(inquiry.above, rules, inquiry.coverage.is_dead, loser),
    at < inquiry.above.size
  claim match result {
    some(parcel) => shows_loss(rules, inquiry.above[at], loser, parcel)
    none => not takes_from(rules, inquiry.above[at], loser)
  }

  proof live_are_enough(inquiry.above, rules, inquiry.coverage.is_dead, loser, at)
  piece = try inquiry.shared_piece(inquiry.above[at], loser, at)
  smallest_in(piece, inquiry.solver.pools)
}

type Kind = contradiction | exception

// In an exception, the winner lies inside a wider rule that still wins other parcels.
inline fn kind_of(winner: Size, loser: Size, is_dead: Bool, edit inquiry: Inquiry) -> Kind {
  spec table = old inquiry.source
  proved require winner < loser, is_dead == wins_nothing(table.rules(), loser)
  claim (result is :exception) == is_exception(table, winner, loser)

  if not is_dead and inquiry.contains(loser, winner) { :exception } else { :contradiction }
}

// The rules that take a dead rule's parcels, and a parcel that the first of them takes.
type Hiders { rules: List<u32> = [], parcel: Point? = none }

inline fn Hiders.add(edit self, rule: u32, parcel: Point) {
  @rules.push(rule)
  @parcel = @parcel else parcel
}

// What's known before any conflict is reported.
pub type Conflicts {
  pub readonly book: Phrasebook,
  coverage: read Coverage,
  footholds: Footholds,
  pub readonly is_removable: [Bool],
  lists_exceptions: Bool,
  sampler: Sampler,
}
  claim @coverage.is_of(@book.source) and @footholds.is_of(@book.source)
  claim is_among(@coverage.is_dead, @is_removable)
    and @is_removable.size == @book.source.shapes.size

pub fn Conflicts.new(
  book: Phrasebook,
  coverage: Coverage,
  is_removable: [Bool],
  lists_exceptions: Bool,
  sampler: Sampler,
) -> Conflicts {
  proved require coverage.is_of(book.source)
  proved require is_among(coverage.is_dead, is_removable),
    is_removable.size == book.source.shapes.size

  footholds = Footholds.of(book.source, coverage)
  Conflicts { book, coverage, footholds, is_removable, lists_exceptions, sampler }
}

// There's a highest place for each rule, which is the highest position that it can move up to
// without changing an outcome.
pub data Findings { contradictions: Int = 0, exceptions: Int = 0, highest_places: List<u32> = [] }

inline fn Findings.count(edit self, kind: Kind) {
  match kind {
    :contradiction => @contradictions += 1
    :exception => @exceptions += 1
  }
}

// Writes the conflicts that these rules lose.
pub simd fn Conflicts.write_rules(self, start: Size, end: Size, edit writer: Writer) -> Findings {
  spec source = @book.source
  require start <= end
  proved require identical(writer.book, @book)

  // Every conflict is counted, and nothing else is.
  claim result.contradictions
    == range_list(start, end).sum(rule => count_losses(source, rule, rule, false))
  claim result.exceptions
    == range_list(start, end).sum(rule => count_losses(source, rule, rule, true))
  claim result.highest_places.size == end - start and every rule in start..end {
    @is_removable.get(rule) == true
      or can_rise(
        source.rules(),
        source.outcomes,
        @is_removable,
        rule,
        result.highest_places[rule - start],
      )
  }

  // A block of zones fills a 512-bit vector, and each new meeting compares some.
  simd512.enable()

  var inquiry = Inquiry.new(@book.source, @coverage), findings = Findings {}, meetings = Meetings {}
  findings.highest_places.reserve_exact(end - start)
  for rule in start..end {
    invariant identical(inquiry.source, source) and identical(inquiry.coverage, @coverage)
    invariant meetings.are_right(source) and meetings.have_routes(@book)
    invariant findings.contradictions
      == range_list(start, rule).sum(done => count_losses(source, done, done, false))
    invariant findings.exceptions
      == range_list(start, rule).sum(done => count_losses(source, done, done, true))
    invariant findings.highest_places.size == rule - start and every done in start..rule {
      @is_removable.get(done) == true
        or can_rise(
          source.rules(),
          source.outcomes,
          @is_removable,
          done,
          findings.highest_places[done - start],
        )
    }

    inquiry.find_live_above(rule)
    var highest = @write_losses(rule, edit inquiry, edit writer, edit meetings, edit findings)

    // The last rule that takes a parcel to another outcome is what keeps this one from moving up.
    // But that's judged without the removable rules.
    proof rises_past_agreement(
      source, inquiry.above, inquiry.coverage.is_dead, @is_removable, rule, highest,
    )
    if not @is_removable[rule] and inquiry.above.any(other => @is_removable[other]) {
      highest = merges.highest_place(edit inquiry, rule, @is_removable)
    }

    findings.highest_places.push(u32(highest))
  }

  findings
}

// Goes through the live rules above the loser, and reports those that take parcels from it. Two
// rules whose whole overlap goes to others aren't in conflict, since no parcel could show it.
// Returns the position after the last winner with another outcome, or 0.
inline fn Conflicts.write_losses(
  self,
  loser: Size,
  edit inquiry: Inquiry,
  edit writer: Writer,
  edit meetings: Meetings,
  edit findings: Findings,
) -> Size {
  from constants
  spec table = old inquiry.source
  spec rules = table.rules()
  proved require @footholds.is_of(inquiry.source), meetings.are_right(inquiry.source)
  proved require are_live_above(inquiry.above, rules, inquiry.coverage.is_dead, loser)
  proved require identical(writer.book.source, inquiry.source), meetings.have_routes(writer.book)
  claim meetings.have_routes(writer.book)
  claim meetings.are_right(table)
    and every other in result..loser { not is_conflict(table, other, loser) }
  claim findings.have_counted(old findings, table, loser, loser)

  source = inquiry.source
  (shape, is_dead) = (source.shapes[loser].loaded(), inquiry.coverage.is_dead[loser])
  (reach, outcome) = (shape.reach(), source.outcomes[loser])
  var after_last: Size = 0, hiders = Hiders {}, loser_text = Span {}
  spec above = inquiry.above
  spec var next = 0
  for at in 0..inquiry.above.size {
    // The meetings stay right, and the rules before `next` have all been dealt with.
    invariant meetings.are_right(table) and meetings.have_routes(writer.book)
    invariant next == if at == 0 { 0 } else { above[at - 1] + 1 }
    invariant every other in after_last..next { not is_conflict(table, other, loser) }
    invariant findings.have_counted(old findings, table, loser, next)
    invariant not is_dead or hiders.are_right(rules, loser, next)

    // A rule that's around a dead one leaves nothing for the rules below it to take.
    if is_dead and at > 0 and inquiry.contains(inquiry.above[at - 1], loser) {
      prove every other in next..loser { not takes_from(rules, other, loser) }
      break
    }

    winner = inquiry.above[at]
    prove every other in next..winner {
      not lists(above, other) and not takes_from(rules, other, loser)
    }

    proof no_losses(table, loser, next, winner)
    spec next = winner + 1
    agrees = source.outcomes[winner] == outcome
    if agrees and not is_dead { continue }

    meetings.meet(source, @footholds, winner, shape, edit writer)
    meeting = meetings.recent[winner % 256]
    parcel =
      meeting.parcel_in(shape, reach) else find_lost_parcel(edit inquiry, at, loser) else continue
    prove shows_loss(rules, winner, loser, parcel)
    if is_dead { hiders.add(winner, parcel) }
    if agrees { continue }

    after_last = winner + 1
    kind = kind_of(winner, loser, is_dead, edit inquiry)
    findings.count(kind)
    if kind is :exception and not @lists_exceptions { continue }

    sample = @sample(parcel, [winner], loser, edit inquiry)
    meetings.write_title(kind, meeting, loser, edit loser_text, edit writer)
    meetings.write_sample(sample, meeting, edit writer, proof_only(loser))
  }

  prove every other in next..loser { not takes_from(rules, other, loser) }
  if is_dead { @write_dead(loser, hiders, edit inquiry, edit writer) }
  after_last
}

// The finding names these winners and the loser, and its sample goes to the first of them.
inline fn Conflicts.sample(
  self,
  whole: Point,
  winners: [u32],
  loser: Size,
  edit inquiry: Inquiry,
) -> Sample {
  spec rules = (old inquiry.source).rules()
  proved require winners.size > 0, shows_loss(rules, winners[0], loser, whole)
  claim shows_loss(rules, winners[0], loser, result.parcel)

  shapes = inquiry.source.shapes[..]
  var about = @sampler.columns_for(shapes[loser], inquiry.solver.pools)
  for winner in winners {
    about |= @sampler.columns_for(shapes[winner], inquiry.solver.pools)
  }

  @sampler.sample(whole, about, parcel => inquiry.is_lost(parcel, winners[0], loser))
}

// A conflict's first line. Its end is the same for all of a loser's, so `loser_text` is where that
// was first written, or is empty.
inline fn Meetings.write_title(
  self,
  kind: Kind,
  meeting: Meeting,
  loser: Size,
  edit loser_text: Span,
  edit writer: Writer,
) {
  match kind {
    :contradiction => writer.add("contradiction: ")
    :exception => writer.add("exception: ")
  }

  writer.out.add_span(@texts, meeting.title)
  if loser_text.end == 0 {
    start = writer.out.size
    writer.add_rule(loser)
    writer.add("\n")
    loser_text = Span { start, end: writer.out.size }
  } else {
    writer.out.repeat(loser_text)
  }
}

// Only a sample that shows its conflict can be written. The meeting usually has the text for its
// zones.
inline fn Meetings.write_sample(
  self,
  sample: Sample,
  meeting: Meeting,
  edit writer: Writer,
  loser: ProofOnly<Int>,
) {
  proved require shows_loss(writer.book.source.rules(), meeting.winner, loser, sample.parcel)
  proved require @has_route(meeting, writer.book)
  claim writer.has_added(old writer, writer.book.sample_line(sample))

  if sample.kept == every_column and meeting.zones == sample.parcel.zones {
    writer.add_sample_amounts(sample)
    writer.out.add_span(@texts, meeting.route)
  } else {
    writer.add_sample(sample)
  }
}

// The sample goes to the first of the rules that are listed.
simd fn Conflicts.write_dead(
  self,
  dead: Size,
  hiders: Hiders,
  edit inquiry: Inquiry,
  edit writer: Writer,
) {
  from constants
  spec rules = (old writer.book).source.rules()
  proved require identical(writer.book.source, inquiry.source)
  proved require wins_nothing(rules, dead), hiders.are_right(rules, dead, dead)

  parcel = hiders.parcel else panic("some rule wins a dead rule's parcels")
  writer.add("dead: ")
  writer.add_rule(dead)
  writer.add(" is hidden by ")
  writer.add_names(hiders.rules)
  writer.add("\n")
  writer.add_sample(@sample(parcel, hiders.rules, dead, edit inquiry))
}
