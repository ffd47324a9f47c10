part of word_list

// The layout of a piece, in terms of the numbers that it's made from.

spec fn numbers_of(paragraphs: [u8], block: Int) -> [u8] {
  if 0 <= block < paragraphs.size / 256 { paragraphs[256 * block..256 * block + 256] } else { [] }
}

spec fn saved_size(block: [u8]) -> Int {
  claim 0 < result <= 256

  min(8 * (max(number_at(block, skip_step - 1) / 64 - number_at(block, 0) / 64, 0) + 1), 256)
}

spec fn is_saved_block(saved: [u8], block: [u8]) -> Bool {
  opaque
  if saved_size(block) == 256 {
    saved == block
  } else {
    every at: Int {
      has_bit_at(saved, at) == has_number(block, number_at(block, 0) / 64 * 64 + at)
    }
  }
}

spec fn block_start(paragraphs: [u8], block: Int) -> Int {
  claim result >= 0

  if block <= 0 {
    0
  } else {
    block_start(paragraphs, block - 1) + saved_size(numbers_of(paragraphs, block - 1))
  }
}

spec fn has_block(skips: [u8], blocks: [u8], paragraphs: [u8], number: Int) -> Bool {
  block = numbers_of(paragraphs, number)
  start = block_start(paragraphs, number)
  number_at(skips, 2 * number) == number_at(block, skip_step - 1)
    and number_at(skips, 2 * number + 1) == saved_size(block)
    and start + saved_size(block) <= blocks.size
    and is_saved_block(blocks[start..start + saved_size(block)], block)
}

spec fn has_blocks(skips: [u8], blocks: [u8], paragraphs: [u8], count: Int) -> Bool {
  every number in 0..count { has_block(skips, blocks, paragraphs, number) }
}

spec fn is_piece(piece: [u8], paragraphs: [u8]) -> Bool {
  opaque
  count = paragraphs.size / 256
  skips_at = size_end(piece, 0)
  blocks_at = skips_at + count * skip_bytes
  rest_at = blocks_at + block_start(paragraphs, count)
  is_rising(paragraphs)
    and paragraphs.size % 2 == 0
    and size_at(piece, 0) == count
    and 0 <= skips_at
    and rest_at <= piece.size
    and has_blocks(piece[skips_at..blocks_at], piece[blocks_at..], paragraphs, count)
    and piece[rest_at..] == paragraphs[256 * count..]
}

proof fn part_has_numbers(paragraphs: [u8], first: Int, end: Int) {
  require 0 <= first <= end <= paragraphs.size / 2

  spec part = paragraphs[2 * first..2 * end]
  claim every place in 0..end - first {
    number_at(part, place) == number_at(paragraphs, first + place)
  }

  claim every place in first..end {
    number_at(part, place - first) == number_at(paragraphs, place)
  }
}

// What `add_piece` does with any piece, and then what that means for one that `put_piece` made.

spec fn sizes_before(skips: [u8], number: Int) -> Int {
  claim result >= 0

  if number <= 0 {
    0
  } else {
    sizes_before(skips, number - 1) + number_at(skips, 2 * number - 1)
  }
}

spec fn is_skip_point(skip: SkipPoint, skips: [u8], number: Int, base: Int, origin: Int) -> Bool {
  last = number_at(skips, 2 * number)
  size = number_at(skips, 2 * number + 1)
  skip.last == base + last
    and skip.start == origin + sizes_before(skips, number)
    and skip.end == skip.start + size
    and skip.has_bits == (size < 256)
    and skip.base == base + if skip.has_bits { last / 64 * 64 + 64 - 8 * size } else { 0 }
}

spec fn is_added(before: WordList, after: WordList, base: Int, piece: [u8]) -> Bool {
  opaque
  count = size_at(piece, 0)
  skips_at = size_end(piece, 0)
  blocks_at = skips_at + count * skip_bytes
  if not 0 <= skips_at <= blocks_at <= piece.size { return false }

  skips = piece[skips_at..blocks_at]
  first = before.skips.size
  rest_at = before.bytes.size + sizes_before(skips, count)
  has_rest = rest_at < after.bytes.size
  after.bytes == before.bytes + piece[blocks_at..]
    and before.skips.is_prefix_of(after.skips)
    and after.skips.size == first + count + Int(has_rest)
    and (every number in 0..count {
      is_skip_point(after.skips[first + number], skips, number, base, before.bytes.size)
    })
    and if has_rest {
      is_rest(after.skips[first + count], after.bytes, rest_at, base)
    }
}

spec fn is_rest(skip: SkipPoint, bytes: [u8], start: Int, base: Int) -> Bool {
  skip.start == start
    and skip.end == bytes.size
    and skip.base == base
    and not skip.has_bits
    and skip.last == base + (bytes.le16(bytes.size - 2) else 0)
}

// Whether a block has just the numbers at the places `first..end`.
spec fn has_places(
  bytes: [u8],
  skip: SkipPoint,
  base: Int,
  offsets: [u8],
  first: Int,
  end: Int,
) -> Bool {
  opaque
  skip.start <= skip.end <= bytes.size
    and skip.last == base + number_at(offsets, end - 1)
    and (skip.has_bits or is_rising(bytes[skip.start..skip.end]))
    and every paragraph: Int {
      block_has(bytes, skip, paragraph)
        == any place in first..end { base + number_at(offsets, place) == paragraph }
    }
}

spec fn has_new_block(list: WordList, first: Int, base: Int, offsets: [u8], number: Int) -> Bool {
  list.skips.get(first + number) is some(skip)
    and has_places(
      list.bytes,
      skip,
      base,
      offsets,
      128 * number,
      min(128 * number + 128, offsets.size / 2),
    )
}

proof fn piece_adds_its_numbers(
  before: WordList,
  after: WordList,
  base: Size,
  piece: [u8],
  offsets: [u8],
) {
  require is_added(before, after, base, piece),
    is_piece(piece, offsets),
    before.is_well_formed(),
    before.ends_by(base)
  claim after.is_well_formed()
  claim every paragraph: Int {
    after.has(paragraph) == (before.has(paragraph) or has_number(offsets, paragraph - base))
  }

  count = offsets.size / 256
  skips_at = size_end(piece, 0)
  skips = piece[skips_at..skips_at + count * skip_bytes]
  blocks = piece[skips_at + count * skip_bytes..]
  first = before.skips.size
  prove every number in 0..count { has_new_block(after, first, base, offsets, number) } by {
    block_has_its_numbers(
      before.bytes,
      blocks,
      skips,
      after.skips[first + number],
      base,
      offsets,
      number,
    )
  }

  rest_at = before.bytes.size + block_start(offsets, count)
  if rest_at < after.bytes.size {
    rest_has_its_numbers(
      after.bytes,
      after.skips[first + count],
      rest_at,
      base,
      offsets,
      128 * count,
    )
  }

  new_blocks_add_their_numbers(before, after, base, offsets)
}

proof fn block_has_its_numbers(
  earlier: [u8],
  blocks: [u8],
  skips: [u8],
  skip: SkipPoint,
  base: Size,
  offsets: [u8],
  number: Int,
) {
  require is_rising(offsets),
    0 <= number < offsets.size / 256,
    has_block(skips, blocks, offsets, number)
  require is_skip_point(skip, skips, number, base, earlier.size),
    sizes_before(skips, number) == block_start(offsets, number)
  claim has_places(earlier + blocks, skip, base, offsets, 128 * number, 128 * number + 128)

  block = numbers_of(offsets, number)
  start = block_start(offsets, number)
  saved = blocks[start..start + saved_size(block)]
  prove (earlier + blocks)[skip.start..skip.end] == saved
  part_has_numbers(offsets, 128 * number, 128 * number + 128)
}

proof fn rest_has_its_numbers(
  bytes: [u8],
  skip: SkipPoint,
  start: Int,
  base: Size,
  offsets: [u8],
  first: Int,
) {
  require is_rising(offsets),
    offsets.size % 2 == 0,
    0 <= first < offsets.size / 2,
    0 <= start <= bytes.size
  require is_rest(skip, bytes, start, base), bytes[start..] == offsets[2 * first..]
  claim has_places(bytes, skip, base, offsets, first, offsets.size / 2)

  part_has_numbers(offsets, first, offsets.size / 2)
}

proof fn new_blocks_add_their_numbers(
  before: WordList,
  after: WordList,
  base: Size,
  offsets: [u8],
) {
  spec first = before.skips.size
  spec count = (offsets.size / 2 + 127) / 128

  require before.is_well_formed(), before.ends_by(base), is_rising(offsets)
  require before.bytes.is_prefix_of(after.bytes),
    before.skips.is_prefix_of(after.skips),
    after.skips.size == first + count
  require every number in 0..count { has_new_block(after, first, base, offsets, number) }

  claim after.is_well_formed()
  claim every paragraph: Int {
    after.has(paragraph) == (before.has(paragraph) or has_number(offsets, paragraph - base))
  }

  prove every block in 0..first {
    after.skips[block] == before.skips[block]
      and is_block(after.bytes, after.skips[block])
      and after.skips[block].last <= base
      and every paragraph: Int {
        block_has(after.bytes, after.skips[block], paragraph)
          == block_has(before.bytes, before.skips[block], paragraph)
      }
  }

  prove every block in first..after.skips.size { is_block(after.bytes, after.skips[block]) }

  prove every later in first..after.skips.size {
    every earlier in 0..later {
      every paragraph: Int {
        if block_has(after.bytes, after.skips[later], paragraph) {
          after.skips[earlier].last <= paragraph
        }
      }
    }
  }

  prove every place in 0..offsets.size / 2 { after.has(base + number_at(offsets, place)) } by {
    prove has_new_block(after, first, base, offsets, place / 128)
  }
}
