import random
import ./plain/joining as plain
import ./plain/space { Space }
import ./subtraction { Solver }
import ./test_tables { TestTable }

// A part's `highest` and `first`, and the positions of the rules in it.
type Tag { highest: Int, first: Int, members: List<Int> }

// Most rules can hardly move, so a line of zones has many open parts. Those of one code join first,
// which takes the parts out of order.
test "parts that can only rise so far are joined as the plain version joins them" (seed: u64) {
  var rng = random.new(seed), text = "weight,from,to,outcome\n"
  count = 1 + rng.below(300)
  for _ in 0..count {
    text.add("{rng.below(2) * 2}g,F{rng.below(2)},P{rng.below(count)},post\n")
  }

  highests =
    List.filled_by(count, at => at - rng.below(1 + min(at, [0, 0, 2, 9, 300][rng.below(5)])))

  TestTable { rules, quick } = TestTable.of(text)
  var joiner = Joiner.new(), solver = Solver.new(quick)
  for at, shape in quick.shapes {
    joiner.parts.push(Part { shape, first: u32(at), highest: u32(highests[at]) })
  }

  joiner.join_all(edit solver.pools)

  space = Space.of(rules.map(rule => rule.conditions))
  parts = List.filled_by(count, at => plain.Part {
    region: space.region(rules[at].conditions),
    tag: Tag { highest: highests[at], first: at, members: [at] },
  })

  expected = plain.join_all(
    parts,
    (a, b) => max(a.highest, b.highest) <= min(a.first, b.first),
    (edit a, take b) => {
      (a.highest, a.first) = (max(a.highest, b.highest), min(a.first, b.first))
      a.members.extend(b.members)
    },
  )

  var members = List.filled_by(count, at => List.filled(1, at))
  for join in joiner.joins { members[join.upper].append(members[join.lower].take()) }
  expect joiner.parts.map(part => members[part.first]).map(each => each.sorted())
    == expected.map(part => part.tag.members.sorted())
}
