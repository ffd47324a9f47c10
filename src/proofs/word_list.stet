part of word_list

// The layout of a piece, in terms of the numbers that it's made from.

spec fn numbers_of(paragraphs: [u8], block: Int) -> [u8] {
  if 0 <= block < paragraphs.size / 256 { paragraphs[256 * block..256 * block + 256] } else { [] }
}

spec fn saved_size(block: [u8]) -> Int {
  claim 0 < result <= 256

  min(8 * (max(number_at(block, skip_step - 1) / 64 - number_at(block, 0) / 64, 0) + 1), 256)
}

spec fn is_saved_block(saved: [u8], block: [u8]) -> Bool {
  opaque
  if saved_size(block) == 256 {
    saved == block
  } else {
    every at: Int {
      has_bit_at(saved, at) == has_number(block, number_at(block, 0) / 64 * 64 + at)
    }
  }
}

spec fn block_start(paragraphs: [u8], block: Int) -> Int {
  claim result >= 0

  if block <= 0 {
    0
  } else {
    block_start(paragraphs, block - 1) + saved_size(numbers_of(paragraphs, block - 1))
  }
}

spec fn has_block(skips: [u8], blocks: [u8], paragraphs: [u8], number: Int) -> Bool {
  block = numbers_of(paragraphs, number)
  start = block_start(paragraphs, number)
  number_at(skips, 2 * number) == number_at(block, skip_step - 1)
    and number_at(skips, 2 * number + 1) == saved_size(block)
    and start + saved_size(block) <= blocks.size
    and is_saved_block(blocks[start..start + saved_size(block)], block)
}

spec fn has_blocks(skips: [u8], blocks: [u8], paragraphs: [u8], count: Int) -> Bool {
  every number in 0..count { has_block(skips, blocks, paragraphs, number) }
}

spec fn is_piece(piece: [u8], paragraphs: [u8]) -> Bool {
  opaque
  count = paragraphs.size / 256
  skips_at = size_end(piece, 0)
  blocks_at = skips_at + count * skip_bytes
  rest_at = blocks_at + block_start(paragraphs, count)
  is_rising(paragraphs)
    and paragraphs.size % 2 == 0
    and size_at(piece, 0) == count
    and 0 <= skips_at
    and rest_at <= piece.size
    and has_blocks(piece[skips_at..blocks_at], piece[blocks_at..], paragraphs, count)
    and piece[rest_at..] == paragraphs[256 * count..]
}

proof fn part_has_numbers(paragraphs: [u8], first: Int, end: Int) {
  require 0 <= first <= end <= paragraphs.size / 2

  spec part = paragraphs[2 * first..2 * end]
  claim every place in 0..end - first {
    number_at(part, place) == number_at(paragraphs, first + place)
  }

  claim every place in first..end {
    number_at(part, place - first) == number_at(paragraphs, place)
  }
}

proof fn part_is_rising(paragraphs: [u8], first: Int, end: Int) {
  require is_rising(paragraphs), 0 <= first <= end <= paragraphs.size / 2
  claim is_rising(paragraphs[2 * first..2 * end])

  part_has_numbers(paragraphs, first, end)
}

proof fn later_bytes_change_no_block(
  skips: [u8],
  blocks: [u8],
  later: [u8],
  paragraphs: [u8],
  count: Int,
) {
  require has_blocks(skips, blocks, paragraphs, count)
  claim has_blocks(skips, blocks + later, paragraphs, count)

  prove every number in 0..count { has_block(skips, blocks + later, paragraphs, number) } by {
    start = block_start(paragraphs, number)
    end = start + saved_size(numbers_of(paragraphs, number))
    prove has_block(skips, blocks, paragraphs, number)
    prove (blocks + later)[start..end] == blocks[start..end]
  }
}

proof fn one_more_block(
  old_skips: [u8],
  blocks: [u8],
  skips: [u8],
  saved: [u8],
  paragraphs: [u8],
  number: Int,
) {
  spec block = numbers_of(paragraphs, number)

  require number >= 0,
    has_blocks(old_skips, blocks, paragraphs, number),
    blocks.size == block_start(paragraphs, number)
  require every place in 0..2 * number { number_at(skips, place) == number_at(old_skips, place) }
  require number_at(skips, 2 * number) == number_at(block, skip_step - 1),
    number_at(skips, 2 * number + 1) == saved.size
  require saved.size == saved_size(block), is_saved_block(saved, block)

  claim has_blocks(skips, blocks + saved, paragraphs, number + 1)

  prove has_blocks(skips, blocks, paragraphs, number)
  later_bytes_change_no_block(skips, blocks, saved, paragraphs, number)
  prove (blocks + saved)[blocks.size..blocks.size + saved.size] == saved
}
