// A forest stored as balanced parentheses, in two bits a node.
//
// A 1 bit opens a node and a 0 bit closes it, lowest bit first. The *depth* at a position is the
// number of nodes that are open just before it. Moving around the forest comes down to finding the
// nearest position with a lower depth. That's done a byte at a time within a block of 64 bits, and
// between blocks by a binary tree of each block's lowest depth (a range min tree).
//
// All of that is saved, and read where it lies.

import ./bits { Bits, select_one }
import ./numbers { Numbers }

// What eight parentheses do to the depth: how much it changes, the most that it falls, and how many
// of them it takes to fall by 1, by 2 and so on.
data ByteDepths { change: i8, fall: u8, steps_to_fall: [u8; 8] }

const byte_depths: List<ByteDepths> = List.filled_by(256, byte => depths_of(u8(byte)))

fn depths_of(byte: u8) -> ByteDepths {
  var depth = 0, fall = 0, steps_to_fall = [u8(0); 8]
  for bit in 0..8 {
    depth += if ((byte >> bit) & 1) == 1 { 1 } else { -1 }
    if -depth > fall {
      steps_to_fall[fall] = u8(bit + 1)
      fall += 1
    }
  }

  ByteDepths { change: i8(depth), fall: u8(fall), steps_to_fall }
}

// Returns how many of a block's parentheses it takes for the depth to fall by `fall`.
inline fn steps_to_fall(block: u64, fall: Int) -> Size? {
  var left = fall
  for at in 0..64 by 8 {
    byte = byte_depths[u8.wrap(block >> at)]
    if left <= byte.fall { return at + byte.steps_to_fall[left - 1] }
    left += byte.change
  }

  none
}

pub data Unbalanced {}

pub fn put(edit out: List<u8>, nesting: Bits) {
  size = nesting.size
  var blocks = copy nesting.words
  blocks[size / 64] |= u64.max_value() <<% (size % 64)

  width = 1 << u64(blocks.size - 1).bit_width()
  var lowest = List<Size>.filled(2 * width, 0), block_depths: List<Size> = [0], depth = 0
  for number, block in blocks {
    var low = depth
    for at in 0..64 by 8 {
      byte = byte_depths[u8.wrap(block >> at)]
      low = min(low, depth - byte.fall)
      depth += byte.change
    }

    lowest[width + number] = Size.of(low) else fail Unbalanced {}
    block_depths.push(depth)
  }

  if depth != 64 * blocks.size - size { fail Unbalanced {} }
  for node in reverse 1..width { lowest[node] = min(lowest[2 * node], lowest[2 * node + 1]) }

  numbers.put_words(edit out, blocks)
  numbers.put(edit out, block_depths)
  numbers.put(edit out, lowest)
}

pub type Parens {
  // Padded to a whole number of blocks with one or more 1 bits, which lower no depth.
  blocks: [u8],
  // The depth at the start of each block, and at the end of the last.
  block_depths: Numbers,
  // Node n has the children 2n and 2n + 1. The second half has each block's lowest depth, where a
  // block includes the positions at both of its ends.
  lowest: Numbers,
}

pub fn Parens.read(bytes: [u8], edit at: Int) -> Parens {
  blocks = numbers.read_bytes(bytes, edit at)
  block_depths = Numbers.read(bytes, edit at)
  Parens { blocks, block_depths, lowest: Numbers.read(bytes, edit at) }
}

// Nodes are numbered in the order that they open. This is node `first`, and those inside it go up
// to `end`. A root's depth is 0.
pub data Node { first: Size, end: Size, depth: Size } where first < end

inline fn node_between(open: Size, past_close: Size, depth: Size) -> Node {
  Node { first: (open + depth) / 2, end: (past_close + depth) / 2, depth }
}

pub inline fn Parens.node(self, number: Size) -> Node {
  // No more nodes can close before it than open.
  var block = 2 * number / 64
  while @nodes_before(block) > number { block -= 1 }

  open = 64 * block + select_one(@block(block), number - @nodes_before(block))
  depth = 2 * number - open
  node_between(open, @next_fall(open + 1, depth), depth)
}

// Returns none for a root.
pub inline fn Parens.parent(self, child: Node) -> Node? {
  depth = try Size.of(child.depth - 1)
  open = @previous_fall(2 * child.first - child.depth, depth)
  node_between(open, @next_fall(2 * child.end - child.depth, depth), depth)
}

inline fn Parens.block(self, number: Size) -> u64 { @blocks.load_le64(8 * number) }

inline fn Parens.nodes_before(self, block: Size) -> Size {
  (64 * block + @block_depths.get(block)) / 2
}

// Finds the first position after `start` whose depth is `goal`, which is 1 less than at `start`.
inline fn Parens.next_fall(self, start: Size, goal: Size) -> Size {
  rest = ~(~@block(start / 64) >> (start % 64))
  if steps_to_fall(rest, 1) is some(steps) { return start + steps }

  block = @nearest_block(start / 64, :after, goal)
  fall = @block_depths.get(block) - goal
  64 * block + (steps_to_fall(@block(block), fall) else panic("a block reaches its lowest depth"))
}

// Finds the last position before `end` whose depth is `goal`, which is 1 less than at `end`.
inline fn Parens.previous_fall(self, end: Size, goal: Size) -> Size {
  last: Size = end - 1
  rest = mirrored(@block(last / 64) <<% (63 - last % 64))
  if steps_to_fall(rest, 1) is some(steps) { return end - steps }

  block = @nearest_block(last / 64, :before, goal)
  fall = @block_depths.get(block + 1) - goal
  steps =
    steps_to_fall(mirrored(@block(block)), fall) else panic("a block reaches its lowest depth")
  64 * (block + 1) - steps
}

// Going forward through the result changes the depth as going backward through the block does.
inline fn mirrored(block: u64) -> u64 { ~block.reverse_bits() }

// `child` is which of a tree node's two children lies on that side.
table Side | child: Int {
  before   | 0
  after    | 1
}

// Finds the closest block on one side of `block` whose depth falls to `goal`. Balance ensures that
// there is one.
fn Parens.nearest_block(self, block: Size, side: Side, goal: Int) -> Size {
  width = @lowest.size / 2
  var node = width + block
  while node % 2 == side.child or @lowest.get(node ^ 1) > goal { node /= 2 }

  node ^= 1
  while node < width {
    farther = 2 * node + side.child
    node = farther ^ Int(@lowest.get(farther ^ 1) <= goal)
  }

  node - width
}
