// Finds and reports the earlier rules that take a rule's parcels.
import bitset { BitSet }
import parallel
import ./coverage { Coverage, Inquiry, part_bits }
import ./merges
import ./phrases { Writer }
import ./shapes { Shape }
import ./strings { Buffer, Span }
import ./tables { Table }
import ./zone_sets { Store }

// Some of the parcels that each live rival wins, in order, counting through the parts. `rivals` has
// a bit for each of those rules, and `counts` has how many are in the words before each.
pub type Footholds {
  rivals: List<u64>,
  counts: List<Int>,
  parts: List<FootholdPart>,
  part_bits: Int,
}

// The shapes' sets are the table's, or those of `sets`, which follow.
type FootholdPart { shapes: List<Shape> = [], sets: [Store; 2] = [Store.new(); 2] }

pub fn Footholds.of(source: Table, coverage: Coverage) -> Footholds {
  proved require coverage.is_of(source)

  rivals = coverage.rivals.list().filter(rule => not coverage.is_dead[rule])
  words = copy BitSet.of(rivals).key()
  var counts: List<Int> = [0]
  for at, word in words { counts.push(counts[at] + word.count_ones()) }

  bits = part_bits(rivals.size)
  parts =
    parallel.map(rivals.chunks(1 << bits).list(), part => FootholdPart.of(source, coverage, part))
  Footholds { rivals: words, counts, parts, part_bits: bits }
}

fn FootholdPart.of(source: Table, coverage: Coverage, rules: [Size]) -> FootholdPart {
  proved require coverage.is_of(source)

  var inquiry = Inquiry.new(source, coverage), part = FootholdPart {}
  for rule in rules {
    inquiry.find_above(rule)
    var piece = inquiry.piece_left(rule) else panic("the rule is live")
    for axis, pool in inquiry.solver.pools {
      given = source.zones[axis].sets
      if piece.zones(axis) < given.size() { continue }
      piece = piece.with_zones(axis, part.sets[axis].add_after(given, pool.bits(piece.zones(axis))))
    }

    part.shapes.push(piece)
  }

  part
}

// A winner meets the same zones on row after row of a rate card, so this much is worked out once.
// `foothold` has those zones in place of its own, and `from` and `to` are the first that are in
// both. The texts are the winner's, and the end of a sample's line.
type Meeting { foothold: Shape, winner: Int, zones: (Int, Int)?, title: Span, route: Span }

const no_meeting = Meeting {
  foothold: Shape { lanes: [0; 8] },
  winner: -1,
  zones: none,
  title: Span {},
  route: Span {},
}

// A batch's recent meetings, by their winners' low bits, and the texts that it repeats.
type Meetings { recent: [Meeting; 256] = [no_meeting; 256], texts: Buffer = Buffer.new() }

simd fn Meetings.add(
  edit self,
  source: Table,
  footholds: Footholds,
  winner: Size,
  loser: Shape,
  edit writer: Writer,
) {
  earlier = footholds.rivals[winner / 64] & ((u64(1) << (winner % 64)) - 1)
  number = footholds.counts[winner / 64] + earlier.count_ones()
  part = footholds.parts[number >> footholds.part_bits]
  foothold = part.shapes[number & ((1 << footholds.part_bits) - 1)]
  from = part.first_shared(source, 0, foothold, loser)
  to = part.first_shared(source, 1, foothold, loser)

  edit meeting = @recent[winner % 256]
  meeting.foothold.store(foothold.with_zones(0, loser.zones(0)).with_zones(1, loser.zones(1)))
  (meeting.winner, meeting.zones) = (winner, none)
  start = writer.out.size
  writer.add_rule(winner)
  writer.add(" beats ")
  meeting.title = writer.out.move_to(start, edit @texts)
  if (from, to) is (some(origin), some(destination)) {
    meeting.zones = (origin, destination)
    writer.add_sample_zones(origin, destination)
    meeting.route = writer.out.move_to(start, edit @texts)
  }
}

inline fn FootholdPart.first_shared(
  self,
  source: Table,
  axis: Int,
  foothold: Shape,
  loser: Shape,
) -> Int? {
  given = source.zones[axis].sets
  @sets[axis].bits_after(given, foothold.zones(axis)).first_shared(given.bits(loser.zones(axis)))
}

// The smallest parcel in a shape's ranges and these two zones.
type Sample { ranges: Shape, from: Int, to: Int }

// Returns a parcel of the loser's that `inquiry.above[at]` really wins, if there is one.
simd fn find_sample(edit inquiry: Inquiry, at: Size, loser: Size) -> Sample? {
  piece = try inquiry.shared_piece(inquiry.above[at], loser, at)
  pools = inquiry.solver.pools
  Sample {
    ranges: piece,
    from: pools[0].lowest(piece.zones(0)),
    to: pools[1].lowest(piece.zones(1)),
  }
}

// What's known before any conflict is reported.
pub data Conflicts { footholds: Footholds, is_removable: [Bool], lists_exceptions: Bool }

// There's a highest place for each rule, which is the highest position that it can move up to
// without changing an outcome.
pub data Findings { contradictions: Int = 0, exceptions: Int = 0, highest_places: List<u32> = [] }

// Writes the conflicts that these rules lose.
pub simd fn Conflicts.write_rules(
  self,
  start: Size,
  end: Size,
  edit inquiry: Inquiry,
  edit writer: Writer,
) -> Findings {
  var findings = Findings {}, meetings = Meetings {}
  findings.highest_places.reserve_exact(end - start)
  for rule in start..end {
    inquiry.find_live_above(rule)
    var highest = @write_losses(rule, edit inquiry, edit writer, edit meetings, edit findings)

    // The last rule that takes a parcel to another outcome is what keeps this one from moving up.
    // But that's judged without the removable rules.
    if not @is_removable[rule] and inquiry.above.any(other => @is_removable[other]) {
      highest = merges.highest_place(edit inquiry, rule, @is_removable)
    }

    findings.highest_places.push(u32(highest))
  }

  findings
}

// Two rules whose whole overlap goes to others aren't in conflict, since no parcel could show it.
// Returns the position after the last winner with another outcome, or 0.
inline fn Conflicts.write_losses(
  self,
  loser: Size,
  edit inquiry: Inquiry,
  edit writer: Writer,
  edit meetings: Meetings,
  edit findings: Findings,
) -> Size {
  source = inquiry.source
  (shape, is_dead) = (source.shapes[loser].loaded(), inquiry.coverage.is_dead[loser])
  (reach, outcome) = (shape.reach(), source.outcomes[loser])
  var after_last: Size = 0, title = Span {}, hiders = List<u32>(), first_sample: Sample? = none
  for at in 0..inquiry.above.size {
    winner = inquiry.above[at]
    agrees = source.outcomes[winner] == outcome
    if agrees and not is_dead { continue }

    // A rule that's around a dead one leaves nothing for the rules below it to take.
    if is_dead and at > 0 and inquiry.contains(inquiry.above[at - 1], loser) { break }

    if meetings.recent[winner % 256].winner != winner
        or not meetings.recent[winner % 256].foothold.has_same_zones(shape) {
      meetings.add(source, @footholds, winner, shape, edit writer)
    }

    meeting = meetings.recent[winner % 256]
    is_at_foothold = meeting.zones is not none and reach.overlaps(meeting.foothold)
    sample = match meeting.zones {
      some((from, to)) if is_at_foothold => Sample {
        ranges: meeting.foothold.within_ranges(shape),
        from,
        to,
      }
      else => find_sample(edit inquiry, at, loser) else continue
    }

    if is_dead {
      hiders.push(winner)
      first_sample = first_sample else sample
    }

    if agrees { continue }
    after_last = winner + 1

    // The winner lies inside a wider rule that still wins other parcels.
    if not is_dead and inquiry.contains(loser, winner) {
      findings.exceptions += 1
      if not @lists_exceptions { continue }
      writer.add("exception: ")
    } else {
      findings.contradictions += 1
      writer.add("contradiction: ")
    }

    writer.out.add_span(meetings.texts, meeting.title)
    if title.end == 0 {
      start = writer.out.size
      writer.add_rule(loser)
      writer.add("\n")
      title = Span { start, end: writer.out.size }
    } else {
      writer.out.repeat(title)
    }

    writer.add_sample_amounts(sample.ranges)
    if is_at_foothold {
      writer.out.add_span(meetings.texts, meeting.route)
    } else {
      writer.add_sample_zones(sample.from, sample.to)
    }
  }

  if is_dead {
    sample = first_sample else panic("some rule wins a dead rule's parcels")
    write_dead(edit writer, loser, hiders, sample)
  }

  after_last
}

// The sample goes to the first of the rules that are listed.
fn write_dead(edit writer: Writer, dead: Size, hiders: [u32], sample: Sample) {
  writer.add("dead: ")
  writer.add_rule(dead)
  writer.add(" is hidden by ")
  writer.add_names(hiders)
  writer.add("\n")
  writer.add_sample(sample.ranges, sample.from, sample.to)
}
