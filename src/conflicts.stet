// Finds and reports the earlier rules that take a rule's parcels.
import parallel
import ./coverage { Coverage, Inquiry, part_bits }
import ./merges
import ./phrases { Writer }
import ./shapes { Shape }
import ./tables { Table }
import ./zone_sets { Store }

// Some of the parcels that each live rival wins. Rule r's are number `numbers[r]`, counting through
// the parts.
pub type Footholds { numbers: List<u32>, parts: List<FootholdPart>, part_bits: Int }

// The shapes' sets are the table's, or those of `sets`, which follow.
type FootholdPart { shapes: List<Shape> = [], sets: [Store; 2] = [Store.new(); 2] }

pub fn Footholds.of(source: Table, coverage: Coverage) -> Footholds {
  rivals = coverage.rivals.list().filter(rule => not coverage.is_dead[rule])
  var numbers = List.filled(source.shapes.size, u32(0))
  for number, rule in rivals { numbers[rule] = u32(number) }

  bits = part_bits(rivals.size)
  parts =
    parallel.map(rivals.chunks(1 << bits).list(), part => FootholdPart.of(source, coverage, part))
  Footholds { numbers, parts, part_bits: bits }
}

fn FootholdPart.of(source: Table, coverage: Coverage, rules: [Size]) -> FootholdPart {
  var inquiry = Inquiry.new(source, coverage), part = FootholdPart {}
  for rule in rules {
    inquiry.find_above(rule, _ => true)
    var piece = inquiry.solver.any_piece(source.shapes[rule], edit inquiry.above)
      else panic("the rule is live")
    for axis, pool in inquiry.solver.pools {
      given = source.zones[axis].sets
      if piece.zones(axis) < given.size() { continue }
      piece = piece.with_zones(axis, part.sets[axis].add_after(given, pool.bits(piece.zones(axis))))
    }

    part.shapes.push(piece)
  }

  part
}

// The smallest parcel in a shape's ranges and these two zones.
type Sample { ranges: Shape, from: Int, to: Int }

// Returns a parcel that's in the winner's foothold and that the loser matches, if there is one.
inline fn Footholds.sample(self, source: Table, winner: Size, loser: Shape) -> Sample? {
  number = Int(@numbers[winner])
  part = @parts[number >> @part_bits]
  foothold = part.shapes[number & ((1 << @part_bits) - 1)]
  if not loser.reach().overlaps(foothold) { return none }

  Sample {
    ranges: foothold.within_ranges(loser),
    from: try first_shared(source, part, 0, foothold, loser),
    to: try first_shared(source, part, 1, foothold, loser),
  }
}

inline fn first_shared(
  source: Table,
  part: FootholdPart,
  axis: Int,
  foothold: Shape,
  loser: Shape,
) -> Int? {
  given = source.zones[axis].sets
  part.sets[axis].bits_after(given, foothold.zones(axis))
    .first_shared(given.bits(loser.zones(axis)))
}

// Returns a parcel of the loser's that `inquiry.above[at]` really wins, if there is one.
inline fn taken_parcel(
  edit inquiry: Inquiry,
  footholds: Footholds,
  at: Size,
  loser: Size,
) -> Sample? {
  winner = inquiry.above[at]
  if footholds.sample(inquiry.source, winner, inquiry.source.shapes[loser]) is some(sample) {
    return sample
  }

  piece = try inquiry.shared_piece(winner, loser, at)
  pools = inquiry.solver.pools
  Sample {
    ranges: piece,
    from: pools[0].lowest(piece.zones(0)),
    to: pools[1].lowest(piece.zones(1)),
  }
}

// What's known before any conflict is reported.
pub data Conflicts { footholds: Footholds, is_removable: [Bool], lists_exceptions: Bool }

// There's a highest place for each rule, which is the highest position that it can move up to
// without changing an outcome.
pub data Findings { contradictions: Int = 0, exceptions: Int = 0, highest_places: List<u32> = [] }

// Writes the conflicts that these rules lose.
pub simd fn Conflicts.write_rules(
  self,
  start: Size,
  end: Size,
  edit inquiry: Inquiry,
  edit writer: Writer,
) -> Findings {
  var findings = Findings {}
  findings.highest_places.reserve_exact(end - start)
  for rule in start..end {
    inquiry.find_live_above(rule)
    var highest = @write_losses(rule, edit inquiry, edit writer, edit findings)

    // The last rule that takes a parcel to another outcome is what keeps this one from moving up.
    // But that's judged without the removable rules.
    if not @is_removable[rule] and inquiry.above.any(other => @is_removable[other]) {
      highest = merges.highest_place(edit inquiry, rule, @is_removable)
    }

    findings.highest_places.push(u32(highest))
  }

  findings
}

// Two rules whose whole overlap goes to others aren't in conflict, since no parcel could show it.
// Returns the position after the last winner with another outcome, or 0.
inline fn Conflicts.write_losses(
  self,
  loser: Size,
  edit inquiry: Inquiry,
  edit writer: Writer,
  edit findings: Findings,
) -> Size {
  source = inquiry.source
  (shape, is_dead) = (source.shapes[loser], inquiry.coverage.is_dead[loser])
  var after_last: Size = 0, hiders = List<u32>(), first_sample: Sample? = none
  for at in 0..inquiry.above.size {
    winner = inquiry.above[at]
    agrees = source.outcomes[winner] == source.outcomes[loser]
    if (is_dead or not agrees)
        and taken_parcel(edit inquiry, @footholds, at, loser) is some(sample) {
      if is_dead {
        hiders.push(winner)
        first_sample = first_sample else sample
      }

      if not agrees {
        after_last = winner + 1

        // The winner lies inside a wider rule that still wins other parcels.
        is_exception = not is_dead and inquiry.solver.contains(shape, source.shapes[winner])
        findings.exceptions += Int(is_exception)
        findings.contradictions += Int(not is_exception)
        if not is_exception or @lists_exceptions {
          write_conflict(edit writer, is_exception, winner, loser, sample)
        }
      }
    }

    // It leaves nothing for the rules below it to take.
    if is_dead and inquiry.solver.contains(source.shapes[winner], shape) { break }
  }

  if is_dead {
    write_dead(
      edit writer,
      loser,
      hiders,
      first_sample else panic("some rule wins a dead rule's parcels"),
    )
  }

  after_last
}

inline fn write_conflict(
  edit writer: Writer,
  is_exception: Bool,
  winner: Size,
  loser: Size,
  sample: Sample,
) {
  if is_exception { writer.add("exception: ") } else { writer.add("contradiction: ") }
  writer.add_rule(winner)
  writer.add(" beats ")
  writer.add_rule(loser)
  writer.add("\n")
  writer.add_sample(sample.ranges, sample.from, sample.to)
}

// The sample goes to the first of the rules that are listed.
fn write_dead(edit writer: Writer, dead: Size, hiders: [u32], sample: Sample) {
  writer.add("dead: ")
  writer.add_rule(dead)
  writer.add(" is hidden by ")
  writer.add_names(hiders)
  writer.add("\n")
  writer.add_sample(sample.ranges, sample.from, sample.to)
}
