// One word's paragraph numbers in rising order, with skip points.
//
// A list is saved in *pieces*. A piece's numbers are 16 bits, and count from its `base`.
//
//   LEB128        how many blocks of 128 numbers there are
//   4 bytes each  a skip point for each block: its last number and its size, as little-endian u16s
//   any size      the blocks
//   2 bytes each  the numbers that are left over
//
// A block has its numbers as little-endian u16s. If it's smaller that way, it has a bit for each
// paragraph instead, in 64-bit words that start at multiples of 64.

import ./bits { has_bit_at, word_at }
import ./numbers { Malformed, size_at, size_end }

part proofs/word_list

const skip_step = 128
const skip_bytes = 4

// No piece spans more paragraphs than this.
pub const piece_span = 1 << 16

// What a cursor has in place of a paragraph, before the first and after the last. They compare with
// real paragraphs as you'd expect.
pub const before_start = -1
pub const past_end = Int.max_value()

// Takes the numbers as little-endian u16s.
pub simd fn put_piece(edit out: List<u8>, paragraphs: [u8]) {
  spec is_valid = is_rising(paragraphs) and paragraphs.size % 2 == 0
  claim if is_valid and (old out).is_empty() { is_piece(out, paragraphs) }

  block_count = paragraphs.size / (2 * skip_step)
  numbers.put_size(edit out, block_count)
  spec header = out
  skips_at = out.size
  out.grow_by(block_count * skip_bytes, 0)
  spec blocks_at = out.size

  for number in 0..block_count {
    invariant out.size >= blocks_at and header.is_prefix_of(out)
    invariant if is_valid {
      has_blocks(out[skips_at..blocks_at], out[blocks_at..], paragraphs, number)
        and out.size == blocks_at + block_start(paragraphs, number)
    }

    block = paragraphs.chunk(number, 2 * skip_step)
    prove block == numbers_of(paragraphs, number)

    size = put_block(edit out, block)
    put_skip_point(
      edit out[skips_at..skips_at + block_count * skip_bytes],
      number,
      block.load_le16(block.size - 2),
      u16(size),
    )
  }

  out.extend(paragraphs[block_count * 2 * skip_step..])
}

inline fn put_skip_point(edit skips: [u8], number: Size, last: u16, size: u16) {
  claim number_at(skips, 2 * number) == last and number_at(skips, 2 * number + 1) == size
  claim every place in 0..2 * number { number_at(skips, place) == number_at(old skips, place) }

  skips.store_le16(number * skip_bytes, last)
  skips.store_le16(number * skip_bytes + 2, size)
}

// Returns how many bytes it took.
inline fn put_block(edit out: List<u8>, block: [u8]) -> Int {
  proved require block.size == 2 * skip_step
  claim (old out).is_prefix_of(out)
  claim if is_rising(block) {
    result == saved_size(block)
      and out.size == (old out).size + result
      and is_saved_block(out[(old out).size..], block)
  }

  (first, last) = (block.load_le16(0), block.load_le16(block.size - 2))
  size = min(8 * (Int(last / 64 - first / 64) + 1), block.size)
  if size == block.size {
    out.extend(block)
  } else {
    out.grow_by(size, 0)
    set_bits(edit out.last_items(size), block)
  }

  size
}

// The latest word is kept in a register, so that no step waits for the last one's store.
inline fn set_bits(edit words: [u8], block: [u8]) {
  spec base = number_at(block, 0) / 64 * 64
  spec is_valid = is_rising(block)
    and block.size == 2 * skip_step
    and every byte in old words { byte == 0 }
  claim if is_valid {
    every at: Int { has_bit_at(words, at) == has_number(block, base + at) }
  }

  first_word = block.load_le16(0) / 64
  var word: u64 = 0, latest = first_word
  for place in 0..skip_step {
    invariant latest == number_at(block, max(place - 1, 0)) / 64
    invariant if is_valid {
      word == word_at(words, Int(latest) - first_word)
        and (every later: Int {
          later <= Int(latest) - first_word or word_at(words, later) == 0
        })
        and every at: Int {
          has_bit_at(words, at) == any done in 0..place { number_at(block, done) == base + at }
        }
    }

    paragraph = block.load_le16(2 * place)
    kept = u64(paragraph / 64 != latest) -% 1
    prove (word & kept) == if paragraph / 64 == latest { word } else { 0 }
    word = (word & kept) | (u64(1) << Int(paragraph % 64))
    latest = paragraph / 64
    store_word(edit words, Int(latest) - first_word, word)
  }
}

inline fn store_word(edit words: [u8], number: Int, word: u64) {
  claim number >= 0 and word_at(words, number) == word
  claim every other: Int {
    other == number or word_at(words, other) == word_at(old words, other)
  }

  words.store_le64(8 * number, word)
}

// A block is `start..end` of its list's bytes. Its numbers or bits count from `base`.
data SkipPoint { last: Int, base: Size, start: Size, end: Size, has_bits: Bool }

// A piece may begin with the paragraph that the last one ended with.
pub type WordList {
  pub readonly count: Size = 0,
  skips: List<SkipPoint> = [],
  bytes: List<u8> = [],
}

pub spec fn WordList.has(self, paragraph: Int) -> Bool {
  opaque
  any block in 0..@skips.size { block_has(@bytes, @skips[block], paragraph) }
}

spec fn block_has(bytes: [u8], skip: SkipPoint, paragraph: Int) -> Bool {
  skip.start <= skip.end <= bytes.size
    and if skip.has_bits {
      has_bit_at(bytes[skip.start..skip.end], paragraph - skip.base)
    } else {
      has_number(bytes[skip.start..skip.end], paragraph - skip.base)
    }
}

spec fn has_number(block: [u8], number: Int) -> Bool {
  any place in 0..block.size / 2 { number_at(block, place) == number }
}

spec fn number_at(block: [u8], place: Int) -> Int { Int(block.le16(2 * place) else 0) }

spec fn WordList.has_just(self, paragraphs: [Size]) -> Bool {
  every paragraph: Int {
    @has(paragraph) == any each in paragraphs { each == paragraph }
  }
}

spec fn WordList.ends_by(self, last: Int) -> Bool {
  every paragraph: Int {
    if @has(paragraph) { paragraph <= last }
  }
}

spec fn is_in_order(paragraphs: [Size]) -> Bool {
  every later in 0..paragraphs.size {
    every earlier in 0..later { paragraphs[earlier] <= paragraphs[later] }
  }
}

// Whether its paragraphs are in order, and each skip point has its block's last one.
pub spec fn WordList.is_well_formed(self) -> Bool {
  (every block in 0..@skips.size { is_block(@bytes, @skips[block]) })
    and every later in 0..@skips.size {
      every earlier in 0..later {
        every paragraph: Int {
          if block_has(@bytes, @skips[later], paragraph) { @skips[earlier].last <= paragraph }
        }
      }
    }
}

spec fn is_block(bytes: [u8], skip: SkipPoint) -> Bool {
  block_has(bytes, skip, skip.last)
    and (every paragraph: Int {
      if block_has(bytes, skip, paragraph) { paragraph <= skip.last }
    })
    and (skip.has_bits or is_rising(bytes[skip.start..skip.end]))
}

spec fn is_rising(block: [u8]) -> Bool {
  every later in 0..block.size / 2 {
    every earlier in 0..later { number_at(block, earlier) <= number_at(block, later) }
  }
}

pub fn WordList.new() -> WordList {
  claim result.is_well_formed() and every paragraph: Int { not result.has(paragraph) }

  WordList {}
}

pub fn WordList.of(paragraphs: [Size]) -> WordList {
  spec is_valid = is_in_order(paragraphs)
  claim if is_valid { result.is_well_formed() and result.has_just(paragraphs) }

  var list = WordList(), done = 0
  while paragraphs.get(done) is some(base) {
    invariant if is_valid { list.is_well_formed() and list.has_just(paragraphs[..done]) }

    end = done + paragraphs[done..].partition_point(paragraph => paragraph - base < piece_span)
    offsets = offsets_from(base, paragraphs[done..end])
    var piece = List<u8>()
    put_piece(edit piece, offsets)
    list.add_piece(base, piece) catch _ { panic("the piece was just made") }

    done = end
  }

  list
}

// Returns little-endian u16s.
fn offsets_from(base: Size, paragraphs: [Size]) -> List<u8> {
  claim result.size == 2 * paragraphs.size
  claim if is_in_order(paragraphs) { is_rising(result) }
  claim every paragraph: Int {
    has_number(result, paragraph - base) == any each in paragraphs { each == paragraph }
  }

  var offsets = List<u8>()
  offsets.reserve(2 * paragraphs.size)
  for at, paragraph in paragraphs {
    invariant offsets.size == 2 * at
      and every done in 0..at { number_at(offsets, done) == paragraphs[done] - base }

    offsets.put_le16(u16(paragraph - base))
  }

  offsets
}

pub fn WordList.clear(edit self) {
  claim @is_well_formed() and every paragraph: Int { not @has(paragraph) }

  @count = 0
  @skips.clear()
  @bytes.clear()
}

pub fn WordList.add_piece(edit self, base: Size, piece: [u8]) {
  claim never panics

  // A piece that `put_piece` made adds just the paragraphs that it was made from.
  claim every offsets: List<u8> {
    if succeeds
        and is_piece(piece, offsets)
        and (old self).is_well_formed()
        and (old self).ends_by(base) {
      @is_well_formed() and every paragraph: Int {
        @has(paragraph) == ((old self).has(paragraph) or has_number(offsets, paragraph - base))
      }
    }
  } by {
    piece_adds_its_numbers(old self, self, base, piece, offsets)
  }

  var at = 0
  block_count = numbers.read_size(piece, edit at)
  skips = piece.slice(at, at + block_count * skip_bytes) else fail Malformed {}
  var start = @bytes.size
  @bytes.extend(piece[at + skips.size..])

  spec first = (old @skips).size
  spec origin = (old @bytes).size
  for number in 0..block_count {
    invariant @skips.size == first + number and (old @skips).is_prefix_of(@skips)
    invariant start == origin + sizes_before(skips, number) and start <= @bytes.size
    invariant every done in 0..number {
      is_skip_point(@skips[first + done], skips, done, base, origin)
    }

    last = Int(skips.load_le16(number * skip_bytes))
    size = Int(skips.load_le16(number * skip_bytes + 2))
    if size > @bytes.size - start { fail Malformed {} }

    has_bits = size < 2 * skip_step
    offset = if has_bits { last / 64 * 64 + 64 - 8 * size } else { 0 }
    block_base = Size.of(base + offset) else fail Malformed {}
    @skips.push(SkipPoint {
      last: base + last,
      base: block_base,
      start,
      end: start + size,
      has_bits,
    })

    start += size
  }

  if start < @bytes.size {
    last = @bytes.le16(@bytes.size - 2) else fail Malformed {}
    @skips.push(SkipPoint { last: base + last, base, start, end: @bytes.size, has_bits: false })
  }

  @count = Size.of(@count + block_count * skip_step + (@bytes.size - start) / 2)
    else fail Malformed {}
}

// Sets the flag of each of the list's paragraphs.
pub simd fn WordList.mark(self, edit flags: [Bool]) {
  for skip in @skips {
    block = @bytes[skip.start..skip.end]
    if skip.has_bits {
      for number in 0..block.size / 8 {
        var rest = block.load_le64(8 * number)
        while rest != 0 {
          set_flag(edit flags, skip.base + 64 * number + rest.trailing_zeros())
          rest &= rest - 1
        }
      }
    } else {
      for place in 0..block.size / 2 {
        set_flag(edit flags, skip.base + block.load_le16(2 * place))
      }
    }
  }
}

inline fn set_flag(edit flags: [Bool], paragraph: Size) {
  if paragraph >= flags.size { fail Malformed {} }
  flags[paragraph] = true
}

// A place in a list, between two of its paragraphs. It only moves forward.
pub type Cursor {
  pub readonly list: ProofOnly<WordList>,
  pub readonly count: Size,
  pub readonly previous: Int = before_start,
  pub readonly current: Int = before_start,
  skips: [SkipPoint],
  bytes: [u8],
  block: Size = 0,
  // How many bytes of a block of numbers have been passed.
  passed: Size = 0,
}
  claim @count == @list.count and @skips == @list.skips and @bytes == @list.bytes

// Whether `previous` and `current` are in the list, or are off its ends, with nothing between them.
pub spec fn Cursor.is_between_neighbors(self) -> Bool {
  (@previous == before_start or @list.has(@previous))
    and (@current == before_start or @current == past_end or @list.has(@current))
    and every paragraph: Int {
      if @list.has(paragraph) { paragraph <= @previous or paragraph >= @current }
    }
}

// A cursor on a well-formed list starts out sound, and each seek keeps it so.
pub spec fn Cursor.is_sound(self) -> Bool {
  opaque
  @list.is_well_formed()
    and @is_between_neighbors()
    and (@current == past_end or @has_only_passed(@current))
}

// Whether the blocks and numbers that it has passed have nothing later than `paragraph`.
spec fn Cursor.has_only_passed(self, paragraph: Int) -> Bool {
  paragraph >= before_start
    and (every block in 0..min(@block, @skips.size) { @skips[block].last <= paragraph })
    and @passed % 2 == 0
    and if @skips.get(@block) is some(skip) {
      @passed == 0
        or (not skip.has_bits
          and skip.start + @passed <= skip.end <= @bytes.size
          and skip.base + number_at(@bytes[skip.start..skip.end], @passed / 2 - 1) <= paragraph)
    }
}

// The cursor has no paragraph until its first `seek`.
pub fn Cursor.new(list: read WordList) -> Cursor {
  claim result.list == list and result.previous == before_start and result.current == before_start
  claim if list.is_well_formed() { result.is_sound() }

  Cursor { list: proof_only(list), count: list.count, skips: list.skips, bytes: list.bytes }
}

// Moves on to the first paragraph at or after `target`, and leaves `previous` at the last before
// it.
pub inline fn Cursor.seek(edit self, target: Size) {
  claim never panics
  claim @list == old @list
  claim if succeeds { @current >= target }
  claim if succeeds and old @current < target { @previous < target }
  claim if old @current >= target { @previous == old @previous and @current == old @current }
  claim if (old self).is_sound() { succeeds and @is_sound() and @is_between_neighbors() }

  if @current >= target { return }
  @previous = @current
  @skip_toward(target)

  skip = @skips.get(@block) else {
    @current = past_end
    return
  }

  block = @bytes.slice(skip.start, skip.end) else fail Malformed {}
  if skip.has_bits {
    @seek_in_bits(block, skip.base, target)
  } else {
    @seek_in_numbers(block, skip.base, target)
  }
}

// Jumps over the blocks that end before `target`. The stride doubles and then halves, so a short
// jump is cheap and a long one is logarithmic.
inline fn Cursor.skip_toward(edit self, target: Size) {
  claim @list == old @list and @current == old @current
  claim not @ends_before(@block, target)
  claim if (old self).ends_before(old @block, target) {
    @block > old @block
      and @ends_before(@block - 1, target)
      and @previous == @skips[@block - 1].last
      and @passed == 0
  } else {
    @block == old @block and @previous == old @previous and @passed == old @passed
  }

  if not @ends_before(@block, target) { return }

  var block = @block, stride = 1
  spec var doublings = 0
  while @ends_before(block + stride, target) {
    invariant 0 <= doublings
      and stride == 1 << doublings
      and @ends_before(block, target)
      and block >= @block

    block += stride
    stride *= 2
    spec doublings += 1
  }

  while stride > 1 {
    invariant 0 <= doublings and stride == 1 << doublings and block >= @block

    // The last block that ends before the target is within one stride.
    invariant @ends_before(block, target) and not @ends_before(block + stride, target)

    stride /= 2
    spec doublings -= 1
    if @ends_before(block + stride, target) { block += stride }
  }

  @previous = @skips[block].last
  @block = block + 1
  @passed = 0
}

inline fn Cursor.ends_before(self, block: Int, target: Size) -> Bool {
  @skips.get(block) is some(skip) and skip.last < target
}

inline fn Cursor.seek_in_numbers(edit self, block: [u8], base: Size, target: Size) {
  claim @list == old @list and @block == old @block
  claim if succeeds { @current >= target }
  claim @previous == old @previous or @previous < target
  claim if old @passed % 2 == 0 and succeeds {
    @passed % 2 == 0
      and old @passed + 2 <= @passed <= block.size
      and @current == base + number_at(block, @passed / 2 - 1)
      and if @passed == old @passed + 2 {
        @previous == old @previous
      } else {
        @previous == base + number_at(block, @passed / 2 - 2) and @previous < target
      }
  }

  claim if fails and old @passed % 2 == 0 and old @passed < block.size / 2 * 2 {
    base + number_at(block, block.size / 2 - 1) < target
  }

  var passed = @passed
  for stride in [32, 2] {
    while block.le16(passed + stride - 2) is some(number) and base + number < target {
      @previous = base + number
      passed += stride
    }
  }

  @current = base + (block.le16(passed) else fail Malformed {})
  @passed = passed + 2
}

inline fn Cursor.seek_in_bits(edit self, block: [u8], base: Size, target: Size) {
  claim @list == old @list and @block == old @block and @passed == old @passed
  claim if succeeds { @current >= target and has_bit_at(block, @current - base) }
  claim if succeeds {
    every at in target - base..@current - base { not has_bit_at(block, at) }
  }

  claim if fails {
    every at: Int {
      if has_bit_at(block, at) { at < target - base }
    }
  }

  claim if succeeds {
    (@previous == old @previous and every at in 0..target - base { not has_bit_at(block, at) })
      or (@previous < target
        and has_bit_at(block, @previous - base)
        and every at in @previous - base + 1..target - base { not has_bit_at(block, at) })
  }

  offset = max(target - base, 0)
  var end = offset
  while end > 0 {
    invariant 0 <= end <= offset and @previous == old @previous
    invariant every at in end..offset { not has_bit_at(block, at) }

    word = block.le64((end - 1) / 64 * 8) else fail Malformed {}
    before = word <<% (63 - (end - 1) % 64)
    proof bits.last_one_up_to(block, end - 1)
    if before != 0 {
      @previous = base + end - 1 - before.leading_zeros()
      break
    }

    end = (end - 1) / 64 * 64
  }

  var start = offset
  loop {
    invariant every at in offset..start { not has_bit_at(block, at) }

    word = block.le64(start / 64 * 8) else fail Malformed {}
    after = word >> (start % 64)
    proof bits.first_one_from(block, start)
    if after != 0 {
      @current = base + start + after.trailing_zeros()
      return
    }

    start += 64 - start % 64
  }
}
