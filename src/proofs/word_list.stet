part of word_list

// The layout of a piece, in terms of the numbers that it's made from.

spec fn numbers_of(paragraphs: [u8], block: Int) -> [u8] {
  if 0 <= block < paragraphs.size / 256 { paragraphs[256 * block..256 * block + 256] } else { [] }
}

spec fn saved_size(block: [u8]) -> Int {
  claim 0 < result <= 256

  min(8 * (max(number_at(block, skip_step - 1) / 64 - number_at(block, 0) / 64, 0) + 1), 256)
}

spec fn is_saved_block(saved: [u8], block: [u8]) -> Bool {
  opaque
  if saved_size(block) == 256 {
    saved == block
  } else {
    every at: Int {
      has_bit_at(saved, at) == has_number(block, number_at(block, 0) / 64 * 64 + at)
    }
  }
}

spec fn block_start(paragraphs: [u8], block: Int) -> Int {
  claim result >= 0

  if block <= 0 {
    0
  } else {
    block_start(paragraphs, block - 1) + saved_size(numbers_of(paragraphs, block - 1))
  }
}

spec fn has_block(skips: [u8], blocks: [u8], paragraphs: [u8], number: Int) -> Bool {
  block = numbers_of(paragraphs, number)
  start = block_start(paragraphs, number)
  number_at(skips, 2 * number) == number_at(block, skip_step - 1)
    and number_at(skips, 2 * number + 1) == saved_size(block)
    and start + saved_size(block) <= blocks.size
    and is_saved_block(blocks[start..start + saved_size(block)], block)
}

spec fn has_blocks(skips: [u8], blocks: [u8], paragraphs: [u8], count: Int) -> Bool {
  every number in 0..count { has_block(skips, blocks, paragraphs, number) }
}

spec fn is_piece(piece: [u8], paragraphs: [u8]) -> Bool {
  opaque
  count = paragraphs.size / 256
  skips_at = size_end(piece, 0)
  blocks_at = skips_at + count * skip_bytes
  rest_at = blocks_at + block_start(paragraphs, count)
  is_rising(paragraphs)
    and paragraphs.size % 2 == 0
    and size_at(piece, 0) == count
    and 0 <= skips_at
    and rest_at <= piece.size
    and has_blocks(piece[skips_at..blocks_at], piece[blocks_at..], paragraphs, count)
    and piece[rest_at..] == paragraphs[256 * count..]
}

proof fn part_has_numbers(paragraphs: [u8], first: Int, end: Int) {
  require 0 <= first <= end <= paragraphs.size / 2

  spec part = paragraphs[2 * first..2 * end]
  claim every place in 0..end - first {
    number_at(part, place) == number_at(paragraphs, first + place)
  }

  claim every place in first..end {
    number_at(part, place - first) == number_at(paragraphs, place)
  }
}

proof fn part_is_rising(paragraphs: [u8], first: Int, end: Int) {
  require is_rising(paragraphs), 0 <= first <= end <= paragraphs.size / 2
  claim is_rising(paragraphs[2 * first..2 * end])

  part_has_numbers(paragraphs, first, end)
}

proof fn later_bytes_change_no_block(
  skips: [u8],
  blocks: [u8],
  later: [u8],
  paragraphs: [u8],
  count: Int,
) {
  require has_blocks(skips, blocks, paragraphs, count)
  claim has_blocks(skips, blocks + later, paragraphs, count)

  prove every number in 0..count { has_block(skips, blocks + later, paragraphs, number) } by {
    start = block_start(paragraphs, number)
    end = start + saved_size(numbers_of(paragraphs, number))
    prove has_block(skips, blocks, paragraphs, number)
    prove (blocks + later)[start..end] == blocks[start..end]
  }
}

proof fn one_more_block(
  old_skips: [u8],
  blocks: [u8],
  skips: [u8],
  saved: [u8],
  paragraphs: [u8],
  number: Int,
) {
  spec block = numbers_of(paragraphs, number)

  require number >= 0,
    has_blocks(old_skips, blocks, paragraphs, number),
    blocks.size == block_start(paragraphs, number)
  require every place in 0..2 * number { number_at(skips, place) == number_at(old_skips, place) }
  require number_at(skips, 2 * number) == number_at(block, skip_step - 1),
    number_at(skips, 2 * number + 1) == saved.size
  require saved.size == saved_size(block), is_saved_block(saved, block)

  claim has_blocks(skips, blocks + saved, paragraphs, number + 1)

  prove has_blocks(skips, blocks, paragraphs, number)
  later_bytes_change_no_block(skips, blocks, saved, paragraphs, number)
  prove (blocks + saved)[blocks.size..blocks.size + saved.size] == saved
}

// What `add_piece` does with any piece, and then what that means for one that `put_piece` made.

spec fn sizes_before(skips: [u8], number: Int) -> Int {
  claim result >= 0

  if number <= 0 {
    0
  } else {
    sizes_before(skips, number - 1) + number_at(skips, 2 * number - 1)
  }
}

spec fn is_skip_point(skip: SkipPoint, skips: [u8], number: Int, base: Int, origin: Int) -> Bool {
  last = number_at(skips, 2 * number)
  size = number_at(skips, 2 * number + 1)
  skip.last == base + last
    and skip.start == origin + sizes_before(skips, number)
    and skip.end == skip.start + size
    and skip.has_bits == (size < 256)
    and skip.base == base + if skip.has_bits { last / 64 * 64 + 64 - 8 * size } else { 0 }
}

spec fn is_added(before: WordList, after: WordList, base: Int, piece: [u8]) -> Bool {
  opaque
  count = size_at(piece, 0)
  skips_at = size_end(piece, 0)
  blocks_at = skips_at + count * skip_bytes
  if not 0 <= skips_at <= blocks_at <= piece.size { return false }

  skips = piece[skips_at..blocks_at]
  first = before.skips.size
  rest_at = before.bytes.size + sizes_before(skips, count)
  has_rest = rest_at < after.bytes.size
  after.bytes == before.bytes + piece[blocks_at..]
    and before.skips.is_prefix_of(after.skips)
    and after.skips.size == first + count + Int(has_rest)
    and (every number in 0..count {
      is_skip_point(after.skips[first + number], skips, number, base, before.bytes.size)
    })
    and if has_rest {
      is_rest(after.skips[first + count], after.bytes, rest_at, base)
    }
}

spec fn is_rest(skip: SkipPoint, bytes: [u8], start: Int, base: Int) -> Bool {
  skip.start == start
    and skip.end == bytes.size
    and skip.base == base
    and not skip.has_bits
    and skip.last == base + (bytes.le16(bytes.size - 2) else 0)
}

// Whether a block has just the numbers at the places `first..end`.
spec fn has_places(
  bytes: [u8],
  skip: SkipPoint,
  base: Int,
  offsets: [u8],
  first: Int,
  end: Int,
) -> Bool {
  opaque
  skip.start <= skip.end <= bytes.size
    and skip.last == base + number_at(offsets, end - 1)
    and (skip.has_bits or is_rising(bytes[skip.start..skip.end]))
    and every paragraph: Int {
      block_has(bytes, skip, paragraph)
        == any place in first..end { base + number_at(offsets, place) == paragraph }
    }
}

spec fn has_new_block(list: WordList, first: Int, base: Int, offsets: [u8], number: Int) -> Bool {
  list.skips.get(first + number) is some(skip)
    and has_places(
      list.bytes,
      skip,
      base,
      offsets,
      128 * number,
      min(128 * number + 128, offsets.size / 2),
    )
}

proof fn piece_adds_its_numbers(
  before: WordList,
  after: WordList,
  base: Size,
  piece: [u8],
  offsets: [u8],
) {
  require is_added(before, after, base, piece),
    is_piece(piece, offsets),
    before.is_well_formed(),
    before.ends_by(base)
  claim after.is_well_formed()
  claim every paragraph: Int {
    after.has(paragraph) == (before.has(paragraph) or has_number(offsets, paragraph - base))
  }

  count = offsets.size / 256
  skips_at = size_end(piece, 0)
  skips = piece[skips_at..skips_at + count * skip_bytes]
  blocks = piece[skips_at + count * skip_bytes..]
  first = before.skips.size
  prove has_blocks(skips, blocks, offsets, count)
  sizes_add_up(skips, blocks, offsets, count)
  prove every number in 0..count { has_new_block(after, first, base, offsets, number) } by {
    sizes_add_up(skips, blocks, offsets, number)
    block_has_its_numbers(
      before.bytes,
      blocks,
      skips,
      after.skips[first + number],
      base,
      offsets,
      number,
    )
  }

  rest_at = before.bytes.size + block_start(offsets, count)
  prove after.bytes[rest_at..] == offsets[256 * count..]
  if rest_at < after.bytes.size {
    rest_has_its_numbers(
      after.bytes,
      after.skips[first + count],
      rest_at,
      base,
      offsets,
      128 * count,
    )
    prove has_new_block(after, first, base, offsets, count)
  }

  new_blocks_add_their_numbers(before, after, base, offsets)
}

proof fn sizes_add_up(skips: [u8], blocks: [u8], offsets: [u8], count: Int) {
  require has_blocks(skips, blocks, offsets, count)
  claim sizes_before(skips, count) == block_start(offsets, count)

  if count > 0 {
    prove has_block(skips, blocks, offsets, count - 1)
    sizes_add_up(skips, blocks, offsets, count - 1)
  }
}

proof fn block_has_its_numbers(
  earlier: [u8],
  blocks: [u8],
  skips: [u8],
  skip: SkipPoint,
  base: Size,
  offsets: [u8],
  number: Int,
) {
  require is_rising(offsets),
    0 <= number < offsets.size / 256,
    has_block(skips, blocks, offsets, number)
  require is_skip_point(skip, skips, number, base, earlier.size),
    sizes_before(skips, number) == block_start(offsets, number)
  claim has_places(earlier + blocks, skip, base, offsets, 128 * number, 128 * number + 128)

  block = numbers_of(offsets, number)
  start = block_start(offsets, number)
  saved = blocks[start..start + saved_size(block)]
  prove (earlier + blocks)[skip.start..skip.end] == saved
  part_has_numbers(offsets, 128 * number, 128 * number + 128)
  part_is_rising(offsets, 128 * number, 128 * number + 128)
  prove if skip.has_bits { skip.base == base + number_at(block, 0) / 64 * 64 }
  prove every paragraph: Int {
    block_has(earlier + blocks, skip, paragraph) == has_number(block, paragraph - base)
  }
}

proof fn rest_has_its_numbers(
  bytes: [u8],
  skip: SkipPoint,
  start: Int,
  base: Size,
  offsets: [u8],
  first: Int,
) {
  require is_rising(offsets),
    offsets.size % 2 == 0,
    0 <= first < offsets.size / 2,
    0 <= start <= bytes.size
  require is_rest(skip, bytes, start, base), bytes[start..] == offsets[2 * first..]
  claim has_places(bytes, skip, base, offsets, first, offsets.size / 2)

  part_has_numbers(offsets, first, offsets.size / 2)
  part_is_rising(offsets, first, offsets.size / 2)
  prove bytes[skip.start..skip.end] == offsets[2 * first..2 * (offsets.size / 2)]
  prove bytes[bytes.size - 2..] == offsets[offsets.size - 2..]
  prove skip.last == base + number_at(offsets, offsets.size / 2 - 1)
}

proof fn new_blocks_add_their_numbers(
  before: WordList,
  after: WordList,
  base: Size,
  offsets: [u8],
) {
  spec first = before.skips.size
  spec count = (offsets.size / 2 + 127) / 128

  require before.is_well_formed(), before.ends_by(base), is_rising(offsets)
  require before.bytes.is_prefix_of(after.bytes),
    before.skips.is_prefix_of(after.skips),
    after.skips.size == first + count
  require every number in 0..count { has_new_block(after, first, base, offsets, number) }

  claim after.is_well_formed()
  claim every paragraph: Int {
    after.has(paragraph) == (before.has(paragraph) or has_number(offsets, paragraph - base))
  }

  prove every block in 0..first {
    after.skips[block] == before.skips[block]
      and is_block(after.bytes, after.skips[block])
      and after.skips[block].last <= base
      and every paragraph: Int {
        block_has(after.bytes, after.skips[block], paragraph)
          == block_has(before.bytes, before.skips[block], paragraph)
      }
  } by {
    skip = before.skips[block]
    prove is_block(before.bytes, skip) and before.has(skip.last)
    prove after.bytes[skip.start..skip.end] == before.bytes[skip.start..skip.end]
  }

  prove every block in first..after.skips.size { is_block(after.bytes, after.skips[block]) } by {
    prove has_new_block(after, first, base, offsets, block - first)
  }

  prove every later in first..after.skips.size {
    every earlier in 0..later {
      every paragraph: Int {
        if block_has(after.bytes, after.skips[later], paragraph) {
          after.skips[earlier].last <= paragraph
        }
      }
    }
  } by {
    prove has_new_block(after, first, base, offsets, later - first)
    if earlier >= first {
      prove has_new_block(after, first, base, offsets, earlier - first)
    }
  }

  prove every place in 0..offsets.size / 2 { after.has(base + number_at(offsets, place)) } by {
    prove has_new_block(after, first, base, offsets, place / 128)
    prove block_has(after.bytes, after.skips[first + place / 128], base + number_at(offsets, place))
  }

  prove every block in first..after.skips.size {
    every paragraph: Int {
      if block_has(after.bytes, after.skips[block], paragraph) {
        has_number(offsets, paragraph - base)
      }
    }
  } by {
    prove has_new_block(after, first, base, offsets, block - first)
  }
}
