part of parens

// Two nodes are the same, or one is inside the other, or they don't overlap.
pub proof fn nodes_nest(parens: Parens, outer: Node, inner: Node) {
  require parens.has_node(outer), parens.has_node(inner), outer.first <= inner.first < outer.end
  claim inner.end <= outer.end
  claim if outer.first == inner.first { outer == inner } else { outer.depth < inner.depth }

  blocks = parens.blocks
  outer_open = 2 * outer.first - outer.depth
  inner_open = 2 * inner.first - inner.depth
  outer_end = 2 * outer.end - outer.depth
  inner_end = 2 * inner.end - inner.depth
  if inner_open < outer_open { bits.ones_never_fall(blocks, inner_open + 1, outer_open) }
  if outer_end <= inner_open { bits.ones_never_fall(blocks, outer_end, inner_open) }
  bits.ones_never_fall(blocks, inner_end, outer_end)
}

// The forest that's read back has just the nodes that its depths describe.
pub proof fn nodes_were_saved(parens: Parens, nesting: Bits, depths: [Size]) {
  require parens.parts().are_of(nesting), has_depths(nesting, depths)
  claim parens.is_well_formed() and parens.node_count() == depths.size
  claim every node: Node { parens.has_node(node) == is_node_among(depths, node) } by {
    if parens.has_node(node) { node_follows_depths(parens, depths, node) }
    if is_node_among(depths, node) { depths_lead_to_node(parens, depths, node) }
  }
}

spec fn opens_at_depths(blocks: [u8], depths: [Int]) -> Bool {
  ones_before(blocks, size_of(blocks)) == depths.size and every number, depth in depths {
    depth == depth_at(blocks, open_of(blocks, number, size_of(blocks)))
  }
}

// Where a node opens, if that's before `end`.
spec fn open_of(blocks: [u8], number: Int, end: Int) -> Int {
  claim if 0 <= number < ones_before(blocks, end) {
    0 <= result < end
      and ones_before(blocks, result) == number
      and ones_before(blocks, result + 1) == number + 1
  }

  if end <= 0 or ones_before(blocks, end - 1) <= number {
    end - 1
  } else {
    open_of(blocks, number, end - 1)
  }
}

// The first position from `start` to `end` whose depth has fallen to `goal`.
spec fn fall_from(blocks: [u8], start: Int, end: Int, goal: Int) -> Int {
  decreases max(end - start, 0)
  claim if 0 <= start <= end and depth_at(blocks, end) <= goal <= depth_at(blocks, start) {
    start <= result <= end
      and depth_at(blocks, result) == goal
      and every position in start..result { depth_at(blocks, position) > goal }
  }

  if start >= end or depth_at(blocks, start) <= goal {
    start
  } else {
    fall_from(blocks, start + 1, end, goal)
  }
}

proof fn node_follows_depths(parens: Parens, depths: [Int], node: Node) {
  require parens.has_node(node), opens_at_depths(parens.blocks, depths)
  claim is_node_among(depths, node)

  blocks = parens.blocks
  open = 2 * node.first - node.depth
  past_close = 2 * node.end - node.depth
  prove every number in 0..depths.size {
    (open_of(blocks, number, size_of(blocks)) < open) == (number < node.first)
      and (open_of(blocks, number, size_of(blocks)) <= open) == (number <= node.first)
      and (open_of(blocks, number, size_of(blocks)) < past_close) == (number < node.end)
  } by {
    opens_before(blocks, number, open)
    opens_before(blocks, number, past_close)
  }
}

proof fn opens_before(blocks: [u8], number: Int, position: Int) {
  require 0 <= number < ones_before(blocks, size_of(blocks)), position >= 0

  spec open = open_of(blocks, number, size_of(blocks))
  claim (open < position) == (number < ones_before(blocks, position))
}

proof fn depths_lead_to_node(parens: Parens, depths: [Int], node: Node) {
  require is_balanced(parens.blocks),
    opens_at_depths(parens.blocks, depths),
    is_node_among(depths, node)
  require depths.size <= Size.largest()
  claim parens.has_node(node)

  blocks = parens.blocks
  open = open_of(blocks, node.first, size_of(blocks))
  past_close = fall_from(blocks, open + 1, size_of(blocks), node.depth)
  found = Node { ..node, end: ones_before(blocks, past_close) }
  node_follows_depths(parens, depths, found)
}

// Bits and depths

proof fn padding_is_ones(word: u64, size: Int) {
  require 0 <= size < 64
  claim every k in 0..64 {
    has_bit(word | (u64.max_value() <<% size), k) == (k >= size or has_bit(word, k))
  } by bits
}

proof fn byte_adds_its_change(block: u64, start: Int) {
  require 0 <= start <= 56
  claim every k in start..start + 9 {
    change_after(block, k)
      == change_after(block, start) + change_after(u8.wrap(block >> start), k - start)
  }

  bits.byte_adds_its_ones(block, start)
}

proof fn block_goes_forward(blocks: [u8], block: Int) {
  require block >= 0
  claim every position in 64 * block..64 * block + 65 {
    depth_at(blocks, position)
      == depth_at(blocks, 64 * block) + change_after(word_at(blocks, block), position - 64 * block)
  }

  claim every k in 0..65 {
    depth_at(blocks, 64 * block + k)
      == depth_at(blocks, 64 * block) + change_after(word_at(blocks, block), k)
  }
}

// Past the end of its block, the rest has only 1 bits, so it falls no further.
proof fn rest_goes_forward(blocks: [u8], start: Int) {
  require start >= 0

  spec rest = ~(~word_at(blocks, start / 64) >> (start % 64))
  spec count = 64 - start % 64
  claim every position in start..start + count + 1 {
    depth_at(blocks, position) == depth_at(blocks, start) + change_after(rest, position - start)
  }

  claim every k in count..65 { change_after(rest, k) >= change_after(rest, count) }

  word = word_at(blocks, start / 64)
  shifted_bits(word, start % 64)
}

proof fn padding_only_rises(block: u64, start: Int) {
  require start >= 0, every k in start..64 { has_bit(block, k) }
  claim every k in start..65 { change_after(block, k) >= change_after(block, start) }
}

proof fn shifted_bits(word: u64, shift: Int) {
  require 0 <= shift < 64
  claim every k in 0..64 {
    has_bit(~(~word >> shift), k) == (k + shift >= 64 or has_bit(word, k + shift))
  } by bits
}

proof fn rest_goes_backward(blocks: [u8], end: Int, rest: u64) {
  require end >= 1, rest == mirrored(word_at(blocks, (end - 1) / 64) <<% (63 - (end - 1) % 64))

  spec count = (end - 1) % 64 + 1
  claim every position in end - count..end + 1 {
    depth_at(blocks, position) == depth_at(blocks, end) + change_after(rest, end - position)
  }

  claim every k in count..65 { change_after(rest, k) >= change_after(rest, count) }

  word = word_at(blocks, (end - 1) / 64)
  mirrored_bits(word, count)
  block_goes_forward(blocks, (end - 1) / 64)
  prove every k in 0..count + 1 {
    change_after(rest, k) == change_after(word, count - k) - change_after(word, count)
  }

  padding_only_rises(rest, count)
}

proof fn mirrored_bits(word: u64, count: Int) {
  require 1 <= count <= 64
  claim every k in 0..64 {
    has_bit(mirrored(word <<% (64 - count)), k) == not has_bit(word, count - 1 - k)
  } by bits
}

proof fn block_falls_backward(blocks: [u8], block: Int, backward: u64, steps: Int, goal: Int) {
  spec end = 64 * block + 64

  require block >= 0, backward == mirrored(word_at(blocks, block)), 0 <= steps <= 64
  require first_falls(backward, depth_at(blocks, end) - goal, steps)

  claim depth_at(blocks, end - steps) == goal
  claim every position in end - steps + 1..end + 1 { depth_at(blocks, position) > goal }

  rest_goes_backward(blocks, end, backward)
}

proof fn blocks_stay_above(blocks: [u8], lowest: [Int], first: Int, end: Int, goal: Int) {
  require are_lowest_depths(blocks, lowest), 0 <= first <= end <= blocks.size / 8
  require every leaf in lowest.size / 2 + first..lowest.size / 2 + end { lowest[leaf] > goal }
  claim first == end
    or every position in 64 * first..64 * end + 1 { depth_at(blocks, position) > goal }

  if first < end { blocks_stay_above(blocks, lowest, first, end - 1, goal) }
}

// The tree of lowest depths

spec fn first_leaf(width: Int, node: Int) -> Int {
  decreases max(width - node, 0)

  if 1 <= node < width { first_leaf(width, 2 * node) } else { node }
}

spec fn last_leaf(width: Int, node: Int) -> Int {
  decreases max(width - node, 0)

  if 1 <= node < width { last_leaf(width, 2 * node + 1) } else { node }
}

// The first of a node's leaves that a search toward `side` comes to.
spec fn near_leaf(width: Int, node: Int, side: Side) -> Int {
  if side == :after { first_leaf(width, node) } else { last_leaf(width, node) }
}

// Where that search is once it has passed them all.
spec fn past_leaves(width: Int, node: Int, side: Side) -> Int {
  if side == :after { last_leaf(width, node) + 1 } else { first_leaf(width, node) - 1 }
}

spec fn far_end(lowest: [Int], side: Side) -> Int {
  if side == :after { lowest.size } else { lowest.size / 2 - 1 }
}

spec fn is_beyond(place: Int, start: Int, side: Side) -> Bool {
  if side == :after { place > start } else { place < start }
}

// Whether each leaf between `start` and `end` is above the goal.
spec fn are_above(lowest: [Int], goal: Int, start: Int, end: Int, side: Side) -> Bool {
  every leaf in 0..lowest.size {
    if is_beyond(leaf, start, side) and is_beyond(end, leaf, side) { lowest[leaf] > goal }
  }
}

proof fn children_share_leaves(lowest: [Int], node: Int) {
  require is_min_tree(lowest), 1 <= node < lowest.size / 2

  spec width = lowest.size / 2
  spec middle = first_leaf(width, 2 * node + 1)
  claim first_leaf(width, node) == first_leaf(width, 2 * node)
  claim last_leaf(width, node) == last_leaf(width, 2 * node + 1)
  claim last_leaf(width, 2 * node) + 1 == middle
  claim width <= first_leaf(width, node) < middle <= last_leaf(width, node) < 2 * width
  claim every leaf in first_leaf(width, node)..middle { lowest[leaf] >= lowest[2 * node] }
  claim every leaf in middle..last_leaf(width, node) + 1 { lowest[leaf] >= lowest[2 * node + 1] }

  leaves_are_adjacent(width, 2 * node)
}

// A node that isn't the last of its level is followed by its neighbor's leaves.
proof fn leaves_are_adjacent(width: Int, node: Int) {
  require is_power_of_two(width), node >= 1, not is_power_of_two(node + 1)
  decreases max(width - node, 0)
  claim last_leaf(width, node) + 1 == first_leaf(width, node + 1)

  if node < width { leaves_are_adjacent(width, 2 * node + 1) }
}

proof fn root_has_every_leaf(width: Int) {
  require is_power_of_two(width)
  claim first_leaf(width, 1) == width and last_leaf(width, 1) == 2 * width - 1

  level_has_every_leaf(width, 1)
}

proof fn level_has_every_leaf(width: Int, first: Int) {
  require is_power_of_two(width), is_power_of_two(first), first <= width
  decreases width - first
  claim first_leaf(width, first) == width and last_leaf(width, 2 * first - 1) == 2 * width - 1

  if first < width {
    next_power_is_double(first, width)
    level_has_every_leaf(width, 2 * first)
  }
}

proof fn next_power_is_double(small: Int, large: Int) {
  require is_power_of_two(small), is_power_of_two(large), small < large
  claim 2 * small <= large

  if small > 1 { next_power_is_double(small / 2, large / 2) }
}

proof fn width_is_enough(count: Size) {
  require count > 0

  spec exponent = u64(count - 1).bit_width()
  claim count <= 1 << exponent by bits
  claim is_power_of_two(1 << exponent)

  shift_is_power_of_two(exponent)
}

proof fn shift_is_power_of_two(exponent: Int) {
  require exponent >= 0
  claim is_power_of_two(1 << exponent)

  if exponent > 0 { shift_is_power_of_two(exponent - 1) }
}
