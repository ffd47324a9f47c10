// A forest stored as balanced parentheses, in two bits a node.
//
// A 1 bit opens a node and a 0 bit closes it, lowest bit first. The *depth* at a position is the
// number of nodes that are open just before it. Moving around the forest comes down to finding the
// nearest position with a lower depth. That's done a byte at a time within a block of 64 bits, and
// between blocks by a binary tree of each block's lowest depth (a range min tree).
//
// All of that is saved, and read where it lies.

import ./bits { Bits, low_ones, ones_before, run_of, select_one, word_at }
import ./numbers { Numbers, bytes_at, bytes_end, numbers_at, numbers_end }

part proofs/parens

spec fn depth_at(blocks: [u8], position: Int) -> Int {
  2 * ones_before(blocks, position) - position
}

// How much a block's first `steps` parentheses change the depth.
spec fn change_after(block: u64, steps: Int) -> Int { 2 * low_ones(block, steps) - steps }

// Whether `steps` is the fewest that it takes for the depth to fall by `fall`.
spec fn first_falls(block: u64, fall: Int, steps: Int) -> Bool {
  change_after(block, steps) == -fall and every k in 0..steps { change_after(block, k) > -fall }
}

// What eight parentheses do to the depth: how much it changes, the most that it falls, and how many
// of them it takes to fall by 1, by 2 and so on.
data ByteDepths { change: i8, fall: u8, steps_to_fall: [u8; 8] }

const byte_depths: List<ByteDepths> = List.filled_by(256, byte => depths_of(u8(byte)))

spec fn ByteDepths.describes(self, byte: u8) -> Bool {
  @change == change_after(byte, 8)
    and @fall <= 8
    and (every k in 0..9 { change_after(byte, k) >= -@fall })
    and every at in 0..@fall {
      1 <= @steps_to_fall[at] <= 8 and first_falls(byte, at + 1, @steps_to_fall[at])
    }
}

fn depths_of(byte: u8) -> ByteDepths {
  claim result.describes(byte)
  claim never panics

  var depth = 0, fall = 0, steps_to_fall = [u8(0); 8]
  for bit in 0..8 {
    invariant depth == change_after(byte, bit) and 0 <= fall <= bit

    depth += if ((byte >> bit) & 1) == 1 { 1 } else { -1 }
    if -depth > fall {
      steps_to_fall[fall] = u8(bit + 1)
      fall += 1
    }
  }

  ByteDepths { change: i8(depth), fall: u8(fall), steps_to_fall }
}

inline fn look_up(byte: u8) -> ByteDepths {
  claim result.describes(byte)

  byte_depths[byte]
}

// Returns how many of a block's parentheses it takes for the depth to fall by `fall`.
inline fn steps_to_fall(block: u64, fall: Int) -> Size? {
  claim if fall > 0 and result is some(steps) {
    1 <= steps <= 64 and first_falls(block, fall, steps)
  }

  claim if fall > 0 and result is none {
    every k in 0..65 { change_after(block, k) > -fall }
  }

  var left = fall
  for number in 0..8 {
    invariant left == fall + change_after(block, 8 * number)
    invariant fall <= 0 or every k in 0..8 * number + 1 { change_after(block, k) > -fall }

    at = 8 * number
    byte = look_up(u8.wrap(block >> at))
    proof byte_adds_its_change(block, at)
    if left <= byte.fall { return at + byte.steps_to_fall[left - 1] }
    left += byte.change
  }

  none
}

pub data Unbalanced {}

pub fn put(edit out: List<u8>, nesting: Bits) {
  claim (old out).is_prefix_of(out)
  claim every whole: List<u8> {
    if succeeds and out.is_prefix_of(whole) {
      has_parts(whole, (old out).size)
        and parts_at(whole, (old out).size).are_of(nesting)
        and parts_end(whole, (old out).size) == out.size
    }
  }

  blocks = padded(nesting)
  spec run = run_of(blocks)
  proof bits.run_has_words(blocks)

  width = 1 << u64(blocks.size - 1).bit_width()
  proof width_is_enough(blocks.size)
  var lowest = List<Size>.filled(2 * width, 0), block_depths: List<Size> = [0], depth = 0
  for number, block in blocks {
    invariant lowest.size == 2 * width
      and block_depths.size == number + 1
      and depth == depth_at(run, 64 * number)
    invariant every done in 0..number + 1 { block_depths[done] == depth_at(run, 64 * done) }
    invariant every done in 0..number { is_lowest_depth(run, done, lowest[width + done]) }

    (change, least_change) = changes_in(block)
    proof block_goes_forward(run, number)
    lowest[width + number] = Size.of(depth + least_change) else fail Unbalanced {}
    depth += change
    block_depths.push(depth)
  }

  if depth != 64 * blocks.size - nesting.size { fail Unbalanced {} }
  for node in reverse 1..width {
    invariant every done in max(node, 1)..width {
      lowest[done] == min(lowest[2 * done], lowest[2 * done + 1])
    }

    lowest[node] = min(lowest[2 * node], lowest[2 * node + 1])
  }

  proof blocks_stay_above(run, lowest, 0, blocks.size, -1)
  put_parts(edit out, blocks, block_depths, lowest)
}

inline fn padded(nesting: Bits) -> List<u64> {
  spec size = nesting.size
  claim result.size == size / 64 + 1
  claim every position in 0..size + 1 {
    ones_before(run_of(result), position) == nesting.ones_before(position)
  } by {
    bits.same_bits_same_ones(result, nesting.words, position)
  }

  claim ones_before(run_of(result), 64 * result.size)
      == nesting.ones_before(size) + 64 * result.size - size by {
    bits.ones_add_up(result, size, 64 * result.size)
  }

  var blocks = copy nesting.words
  proof padding_is_ones(blocks[size / 64], size % 64)
  blocks[nesting.size / 64] |= u64.max_value() <<% (nesting.size % 64)
  blocks
}

// Returns how much a block changes the depth by its end, and at its lowest.
inline fn changes_in(block: u64) -> (Int, Int) {
  claim result.0 == change_after(block, 64)
  claim every k in 0..65 { change_after(block, k) >= result.1 }
  claim any k in 0..65 { change_after(block, k) == result.1 }

  var change = 0, least = 0
  spec var least_at = 0
  for number in 0..8 {
    invariant change == change_after(block, 8 * number)
    invariant every k in 0..8 * number + 1 { change_after(block, k) >= least }
    invariant 0 <= least_at <= 64 and change_after(block, least_at) == least

    byte = look_up(u8.wrap(block >> (8 * number)))
    proof byte_adds_its_change(block, 8 * number)
    spec least_at = if change - byte.fall < least {
      8 * number + byte.steps_to_fall[byte.fall - 1]
    } else {
      least_at
    }

    least = min(least, change - byte.fall)
    change += byte.change
  }

  (change, least)
}

inline fn put_parts(edit out: List<u8>, blocks: [u64], block_depths: [Size], lowest: [Size]) {
  claim (old out).is_prefix_of(out)
  claim every whole: List<u8> {
    if out.is_prefix_of(whole) {
      has_parts(whole, (old out).size)
        and parts_at(whole, (old out).size)
          == Parts { blocks: run_of(blocks), block_depths, lowest }
        and parts_end(whole, (old out).size) == out.size
    }
  }

  numbers.put_words(edit out, blocks)
  numbers.put(edit out, block_depths)
  numbers.put(edit out, lowest)
}

pub type Parens {
  // Padded to a whole number of blocks with one or more 1 bits, which lower no depth.
  blocks: [u8],
  // The depth at the start of each block, and at the end of the last.
  block_depths: Numbers,
  // Node n has the children 2n and 2n + 1. The second half has each block's lowest depth, where a
  // block includes the positions at both of its ends.
  lowest: Numbers,
}

// How many parentheses there are, without the padding.
spec fn size_of(blocks: [u8]) -> Int { 8 * blocks.size - depth_at(blocks, 8 * blocks.size) }

pub spec fn Parens.node_count(self) -> Int { size_of(@blocks) / 2 }

// Whether the parentheses are balanced, and the two tables agree with them.
pub spec fn Parens.is_well_formed(self) -> Bool {
  opaque
  @parts().are_well_formed()
}

pub spec data Parts { blocks: List<u8>, block_depths: List<Int>, lowest: List<Int> }

pub spec fn Parens.parts(self) -> Parts {
  Parts { blocks: @blocks, block_depths: @block_depths.values(), lowest: @lowest.values() }
}

pub spec fn parts_at(bytes: [u8], at: Int) -> Parts {
  opaque
  depths_at = bytes_end(bytes, at)
  Parts {
    blocks: bytes_at(bytes, at),
    block_depths: numbers_at(bytes, depths_at),
    lowest: numbers_at(bytes, numbers_end(bytes, depths_at)),
  }
}

pub spec fn has_parts(bytes: [u8], at: Int) -> Bool {
  opaque
  depths_at = bytes_end(bytes, at)
  numbers.has_bytes(bytes, at)
    and numbers.has_numbers(bytes, depths_at)
    and numbers.has_numbers(bytes, numbers_end(bytes, depths_at))
}

pub spec fn parts_end(bytes: [u8], at: Int) -> Int {
  opaque
  numbers_end(bytes, numbers_end(bytes, bytes_end(bytes, at)))
}

// Whether they're well formed, and have just these parentheses.
pub spec fn Parts.are_of(self, nesting: Bits) -> Bool {
  opaque
  @are_well_formed()
    and size_of(@blocks) == nesting.size
    and every position in 0..nesting.size + 1 {
      ones_before(@blocks, position) == nesting.ones_before(position)
    }
}

spec fn Parts.are_well_formed(self) -> Bool {
  is_balanced(@blocks)
    and are_block_depths(@blocks, @block_depths)
    and are_lowest_depths(@blocks, @lowest)
    and is_min_tree(@lowest)
}

spec fn is_balanced(blocks: [u8]) -> Bool {
  blocks.size % 8 == 0
    and max(8 * blocks.size - 64, 0) <= size_of(blocks) < 8 * blocks.size
    and depth_at(blocks, size_of(blocks)) == 0
    and every position in 0..8 * blocks.size + 1 { depth_at(blocks, position) >= 0 }
}

spec fn are_block_depths(blocks: [u8], depths: [Int]) -> Bool {
  depths.size == blocks.size / 8 + 1
    and every block in 0..depths.size { depths[block] == depth_at(blocks, 64 * block) }
}

spec fn are_lowest_depths(blocks: [u8], lowest: [Int]) -> Bool {
  blocks.size / 8 <= lowest.size / 2 and every block in 0..blocks.size / 8 {
    is_lowest_depth(blocks, block, lowest[lowest.size / 2 + block])
  }
}

spec fn is_lowest_depth(blocks: [u8], block: Int, depth: Int) -> Bool {
  (every position in 64 * block..64 * block + 65 { depth_at(blocks, position) >= depth })
    and any position in 64 * block..64 * block + 65 { depth_at(blocks, position) == depth }
}

spec fn is_min_tree(lowest: [Int]) -> Bool {
  lowest.size % 2 == 0 and is_power_of_two(lowest.size / 2) and every node in 1..lowest.size / 2 {
    lowest[node] == min(lowest[2 * node], lowest[2 * node + 1])
  }
}

spec fn is_power_of_two(n: Int) -> Bool {
  n == 1 or (n > 1 and n % 2 == 0 and is_power_of_two(n / 2))
}

pub fn Parens.read(bytes: [u8], edit at: Int) -> Parens {
  claim if has_parts(bytes, old at) { succeeds }
  claim if succeeds {
    result.parts() == parts_at(bytes, old at) and at == parts_end(bytes, old at)
  }

  blocks = numbers.read_bytes(bytes, edit at)
  block_depths = Numbers.read(bytes, edit at)
  Parens { blocks, block_depths, lowest: Numbers.read(bytes, edit at) }
}

// Nodes are numbered in the order that they open. This is node `first`, and those inside it go up
// to `end`. A root's depth is 0.
pub data Node { first: Size, end: Size, depth: Size } where first < end

// Whether it's one of the forest's nodes: its first and last parentheses match each other.
pub spec fn Parens.has_node(self, node: Node) -> Bool {
  opaque
  open = 2 * node.first - node.depth
  past_close = 2 * node.end - node.depth
  0 <= open < past_close <= size_of(@blocks)
    and depth_at(@blocks, open) == node.depth
    and depth_at(@blocks, past_close) == node.depth
    and every position in open + 1..past_close { depth_at(@blocks, position) > node.depth }
}

// Whether a forest whose nodes have these depths has this node: it takes in the deeper ones after
// it.
pub spec fn is_node_among(depths: [Int], node: Node) -> Bool {
  node.end <= depths.size
    and depths[node.first] == node.depth
    and (every inner in node.first + 1..node.end { depths[inner] > node.depth })
    and (node.end == depths.size or depths[node.end] <= node.depth)
}

// Whether there's a 1 bit for each of these depths, which opens a node at that depth.
pub spec fn has_depths(nesting: Bits, depths: [Size]) -> Bool {
  nesting.ones_before(nesting.size) == depths.size and every open in 0..nesting.size {
    if nesting.ones_before(open + 1) > nesting.ones_before(open) {
      depths.get(nesting.ones_before(open)) is some(depth)
        and depth == 2 * nesting.ones_before(open) - open
    }
  }
}

inline fn node_between(open: Size, past_close: Size, depth: Size) -> Node {
  Node { first: (open + depth) / 2, end: (past_close + depth) / 2, depth }
}

pub inline fn Parens.node(self, number: Size) -> Node {
  claim if @is_well_formed() and number < @node_count() {
    @has_node(result) and result.first == number
  }

  // No more nodes can close before it than open.
  var block = 2 * number / 64
  while @nodes_before(block) > number { block -= 1 }

  open = 64 * block + select_one(@block(block), number - @nodes_before(block))
  depth = 2 * number - open
  proof {
    bits.word_adds_its_ones(@blocks, block)
    if @is_well_formed() and number < @node_count() {
      prove ones_before(@blocks, open) == number and ones_before(@blocks, open + 1) == number + 1
    }
  }

  node_between(open, @next_fall(open + 1, depth), depth)
}

// Returns none for a root.
pub inline fn Parens.parent(self, child: Node) -> Node? {
  claim (result is none) == (child.depth == 0)
  claim if @is_well_formed() and @has_node(child) and result is some(parent) {
    @has_node(parent)
      and parent.depth == child.depth - 1
      and parent.first < child.first
      and child.end <= parent.end
  }

  depth = try Size.of(child.depth - 1)
  open = @previous_fall(2 * child.first - child.depth, depth)
  node_between(open, @next_fall(2 * child.end - child.depth, depth), depth)
}

inline fn Parens.block(self, number: Size) -> u64 {
  claim result == word_at(@blocks, number) and number < @blocks.size / 8

  @blocks.load_le64(8 * number)
}

inline fn Parens.nodes_before(self, block: Size) -> Size {
  (64 * block + @block_depths.get(block)) / 2
}

// Finds the first position after `start` whose depth is `goal`, which is 1 less than at `start`.
inline fn Parens.next_fall(self, start: Size, goal: Size) -> Size {
  spec is_valid =
    @is_well_formed() and start <= size_of(@blocks) and depth_at(@blocks, start) == goal + 1
  claim if is_valid {
    start < result <= size_of(@blocks)
      and depth_at(@blocks, result) == goal
      and every position in start..result { depth_at(@blocks, position) > goal }
  }

  rest = ~(~@block(start / 64) >> (start % 64))
  proof rest_goes_forward(@blocks, start)
  if steps_to_fall(rest, 1) is some(steps) { return start + steps }

  spec last = @blocks.size / 8 - 1
  spec width = @lowest.size / 2

  prove if is_valid { start / 64 < last and @lowest.values()[width + last] <= goal }
  block = @nearest_block(start / 64, :after, goal)
  prove if is_valid {
    every position in start..64 * block + 1 { depth_at(@blocks, position) > goal }
  } by {
    blocks_stay_above(@blocks, @lowest.values(), start / 64 + 1, block, goal)
  }

  proof block_goes_forward(@blocks, block)
  fall = @block_depths.get(block) - goal
  64 * block + (steps_to_fall(@block(block), fall) else panic("a block reaches its lowest depth"))
}

// Finds the last position before `end` whose depth is `goal`, which is 1 less than at `end`.
inline fn Parens.previous_fall(self, end: Size, goal: Size) -> Size {
  spec is_valid =
    @is_well_formed() and end <= size_of(@blocks) and depth_at(@blocks, end) == goal + 1
  claim if is_valid {
    result < end
      and depth_at(@blocks, result) == goal
      and every position in result + 1..end + 1 { depth_at(@blocks, position) > goal }
  }

  last: Size = end - 1
  rest = mirrored(@block(last / 64) <<% (63 - last % 64))
  proof rest_goes_backward(@blocks, end, rest)
  if steps_to_fall(rest, 1) is some(steps) { return end - steps }

  spec width = @lowest.size / 2
  prove if is_valid {
    every position in last / 64 * 64..end + 1 { depth_at(@blocks, position) > goal }
  }

  prove if is_valid {
    last / 64 > 0 and is_lowest_depth(@blocks, 0, @lowest.values()[width])
  }

  prove if is_valid {
    depth_at(@blocks, 0) == 0 and @lowest.values()[width] <= goal
  }

  block = @nearest_block(last / 64, :before, goal)
  prove if is_valid { block < last / 64 }
  prove if is_valid {
    every position in 64 * block + 64..end + 1 { depth_at(@blocks, position) > goal }
  } by {
    blocks_stay_above(@blocks, @lowest.values(), block + 1, last / 64, goal)
  }

  fall = @block_depths.get(block + 1) - goal
  backward = mirrored(@block(block))
  steps = steps_to_fall(backward, fall) else panic("a block reaches its lowest depth")
  prove if is_valid { fall == depth_at(@blocks, 64 * block + 64) - goal }
  proof if is_valid { block_falls_backward(@blocks, block, backward, steps, goal) }
  64 * (block + 1) - steps
}

// Going forward through the result changes the depth as going backward through the block does.
inline fn mirrored(block: u64) -> u64 { ~block.reverse_bits() }

// `child` is which of a tree node's two children lies on that side.
table Side | child: Int {
  before   | 0
  after    | 1
}

// Finds the closest block on one side of `block` whose depth falls to `goal`. Balance ensures that
// there is one.
fn Parens.nearest_block(self, block: Size, side: Side, goal: Int) -> Size {
  spec lowest = @lowest.values()
  spec start = lowest.size / 2 + block
  spec is_valid = is_min_tree(lowest)
    and start < lowest.size
    and not are_above(lowest, goal, start, far_end(lowest, side), side)
  claim if is_valid {
    is_beyond(result, block, side)
      and result < lowest.size / 2
      and lowest[lowest.size / 2 + result] <= goal
      and are_above(lowest, goal, start, lowest.size / 2 + result, side)
  }

  width = @lowest.size / 2
  var node = width + block
  proof if is_valid { root_has_every_leaf(width) }
  while node % 2 == side.child or @lowest.get(node ^ 1) > goal {
    invariant if is_valid {
      1 <= node < 2 * width
        and first_leaf(width, node) <= start <= last_leaf(width, node)
        and are_above(lowest, goal, start, past_leaves(width, node, side), side)
    }

    proof if is_valid { children_share_leaves(lowest, node / 2) }

    node /= 2
  }

  proof if is_valid { children_share_leaves(lowest, node / 2) }

  node ^= 1
  while node < width {
    invariant if is_valid {
      1 <= node < 2 * width
        and lowest[node] <= goal
        and is_beyond(near_leaf(width, node, side), start, side)
        and are_above(lowest, goal, start, near_leaf(width, node, side), side)
    }

    proof if is_valid { children_share_leaves(lowest, node) }
    farther = 2 * node + side.child
    spec nearer = 2 * node + 1 - side.child
    prove (farther ^ 1) == nearer
    node = farther ^ Int(@lowest.get(farther ^ 1) <= goal)
    prove node == if lowest[nearer] <= goal { nearer } else { farther }
  }

  node - width
}
