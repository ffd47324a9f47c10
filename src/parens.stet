// A forest stored as balanced parentheses, in two bits a node.
//
// A 1 bit opens a node and a 0 bit closes it, lowest bit first. The *depth* at a position is the
// number of nodes that are open just before it. Moving around the forest comes down to finding the
// nearest position with a lower depth. That's done a byte at a time within a block of 256 bits, and
// between blocks by a binary tree of each block's lowest depth (a range min tree).

import ./bits { ones_below }

pub const block_bits = 256
pub const block_words = block_bits / 64

// Collects parentheses in order. The bits past `size` are 0.
pub data Bits { words: List<u64> = [], size: Size = 0 }

pub fn Bits.open(edit self) { @push(1) }

pub fn Bits.close(edit self) { @push(0) }

pub fn Bits.append(edit self, other: Bits) {
  for at in 0..other.size { @push((other.words[at / 64] >> (at % 64)) & 1) }
}

fn Bits.push(edit self, bit: u64) {
  if @size % 64 == 0 { @words.push(0) }
  @words[@size / 64] |= bit << (@size % 64)
  @size += 1
}

// What eight parentheses do to the depth: its change, and its lowest at any of the nine positions.
data ByteDepths { change: i8, lowest: i8 }

const byte_depths: List<ByteDepths> = List.filled_by(256, byte => depths_of(u8(byte)))

fn depths_of(byte: u8) -> ByteDepths {
  var depth = 0, lowest = 0
  for bit in 0..8 {
    depth += if ((byte >> bit) & 1) == 1 { 1 } else { -1 }
    lowest = min(lowest, depth)
  }

  ByteDepths { change: i8(depth), lowest: i8(lowest) }
}

pub type Parens {
  // Padded to a whole number of blocks with one or more 1 bits, which lower no depth.
  pub readonly words: List<u64>,
  // The depth at the start of each block.
  block_depths: List<Int>,
  // Node n has the children 2n and 2n + 1. The second half has each block's lowest depth, where a
  // block includes the positions at both of its ends.
  lowest: List<Int>,
}

// Returns none unless the parentheses are balanced.
pub fn Parens.of(take bits: Bits) -> Parens? {
  size = bits.size
  if bits.words.size != size.ceil_div(64) { return none }

  block_count = size / block_bits + 1
  var words = take bits.words
  if size % 64 != 0 { words[size / 64] |= u64.max_value() <<% (size % 64) }
  words.grow_to(block_count * block_words, u64.max_value())

  width = 1 << u64(block_count - 1).bit_width()
  var lowest = List.filled(2 * width, Int.max_value()), block_depths = List<Int>(), depth = 0
  for block in 0..block_count {
    block_depths.push(depth)
    var low = depth
    for at in block * block_bits..(block + 1) * block_bits by 8 {
      byte = depths_at(words, at)
      low = min(low, depth + byte.lowest)
      depth += byte.change
    }

    lowest[width + block] = low
  }

  for node in reverse 1..width { lowest[node] = min(lowest[2 * node], lowest[2 * node + 1]) }

  padding = 64 * words.size - size
  if lowest[1] < 0 or depth != padding { return none }
  Parens { words, block_depths, lowest }
}

fn depths_at(words: [u64], at: Size) -> ByteDepths {
  byte_depths[u8.wrap(words[at / 64] >> (at % 64))]
}

// Returns 1 for an opening parenthesis, and -1 for a closing one.
fn Parens.step(self, at: Size) -> Int { 2 * Int((@words[at / 64] >> (at % 64)) & 1) - 1 }

fn Parens.depth(self, at: Size) -> Int {
  block = at / block_bits
  var opens = ones_below(@words[at / 64], at % 64)
  for word in @words[block * block_words..at / 64] { opens += word.count_ones() }
  @block_depths[block] + 2 * opens - at % block_bits
}

// Counts the nodes that open before a position.
pub fn Parens.nodes_before(self, at: Size) -> Size { (at + @depth(at)) / 2 }

// Returns the position just past the node that opens at `open`.
pub fn Parens.end(self, open: Size) -> Size {
  goal = @depth(open)
  if @scan_forward(open + 1, goal + 1, goal) is some(found) { return found }

  block = @nearest_block((open + 1) / block_bits, :after, goal)
  @scan_forward(block * block_bits, @block_depths[block], goal)
    else panic("a block reaches its lowest depth")
}

// Returns where the parent of the node at `open` opens, or none for a root.
pub fn Parens.parent(self, open: Size) -> Size? {
  goal = @depth(open) - 1
  if goal < 0 { return none }
  if @scan_backward(open, goal + 1, goal) is some(found) { return found }

  next = @nearest_block((open - 1) / block_bits, :before, goal) + 1
  @scan_backward(next * block_bits, @block_depths[next], goal)
    else panic("a block reaches its lowest depth")
}

// Finds the first position after `start`, up to its block's end, where the depth falls to `goal`.
fn Parens.scan_forward(self, start: Size, start_depth: Int, goal: Int) -> Size? {
  end = (start / block_bits + 1) * block_bits
  var at = start, depth = start_depth
  while at < end {
    if at % 8 == 0 {
      byte = depths_at(@words, at)
      if depth + byte.lowest > goal {
        depth += byte.change
        at += 8
        continue
      }
    }

    depth += @step(at)
    at += 1
    if depth == goal { return at }
  }

  none
}

// Finds the last position before `end`, back to its block's start, where the depth falls to `goal`.
fn Parens.scan_backward(self, end: Size, end_depth: Int, goal: Int) -> Size? {
  start = (end - 1) / block_bits * block_bits
  var at = end, depth = end_depth
  while at > start {
    if at % 8 == 0 {
      byte = depths_at(@words, at - 8)
      if depth - byte.change + byte.lowest > goal {
        depth -= byte.change
        at -= 8
        continue
      }
    }

    at -= 1
    depth -= @step(at)
    if depth == goal { return at }
  }

  none
}

// `child` is which of a tree node's two children lies on that side.
table Side | child: Int {
  before   | 0
  after    | 1
}

// Finds the closest block on one side of `block` whose depth falls to `goal`. Balance ensures that
// there is one.
fn Parens.nearest_block(self, block: Size, side: Side, goal: Int) -> Size {
  width = @lowest.size / 2
  var node = width + block
  while node % 2 == side.child or @lowest[node ^ 1] > goal { node /= 2 }

  node ^= 1
  while node < width {
    farther = 2 * node + side.child
    node = if @lowest[farther ^ 1] <= goal { farther ^ 1 } else { farther }
  }

  node - width
}
