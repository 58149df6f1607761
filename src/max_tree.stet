// A number at each of some positions, with the largest in each aligned stretch of them. So no
// question has to go through the positions one by one.

const vacant: i32 = -1

// Node 1 is the root, node n is over nodes 2n and 2n + 1, and the second half are the positions.
pub type MaxTree { nodes: List<i32> = [] }

pub fn MaxTree.new() -> MaxTree { MaxTree {} }

inline fn MaxTree.leaves(self) -> Int { @nodes.size / 2 }

pub fn MaxTree.put(edit self, position: Size, number: Size) {
  if position >= @leaves() { @grow(1 << position.bit_width()) }
  @set(position, i32(number))
}

fn MaxTree.grow(edit self, leaves: Size) {
  var nodes = List.filled(2 * leaves, vacant)
  nodes[leaves..][..@leaves()].copy_from(@nodes[@leaves()..])
  for node in reverse 1..leaves { nodes[node] = max(nodes[2 * node], nodes[2 * node + 1]) }
  @nodes = nodes
}

// The position has a number.
pub fn MaxTree.remove(edit self, position: Size) { @set(position, vacant) }

fn MaxTree.set(edit self, position: Size, number: i32) {
  var node = @leaves() + position
  @nodes[node] = number
  while node > 1 {
    node /= 2
    @nodes[node] = max(@nodes[2 * node], @nodes[2 * node + 1])
  }
}

// The largest number at the positions in `start..end`.
pub fn MaxTree.largest(self, start: Size, end: Size) -> Int? {
  var low = @leaves() + start, high = @leaves() + min(end, @leaves()), found = vacant
  while low < high {
    if low % 2 == 1 { found = max(found, @nodes[low]) }
    if high % 2 == 1 { found = max(found, @nodes[high - 1]) }
    (low, high) = ((low + 1) / 2, high / 2)
  }

  if found == vacant { none } else { found }
}

// The number at the first position after this one that has any.
pub fn MaxTree.next_after(self, position: Size) -> Int? {
  if position >= @leaves() { return none }
  var node = @leaves() + position
  while node % 2 == 1 or @nodes[node + 1] == vacant {
    if node == 1 { return none }
    node /= 2
  }

  node += 1
  while node < @leaves() { node = 2 * node + Int(@nodes[2 * node] == vacant) }
  @nodes[node]
}
