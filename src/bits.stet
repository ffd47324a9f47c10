// Runs of bits, and helpers for masks of 64.

import masks

part proofs/bits

// Collects bits in order, lowest first. The last word has room for another, and is 0 past `size`.
pub type Bits { pub readonly words: List<u64> = [0], pub readonly size: Size = 0 }
  claim @words.size == @size / 64 + 1
  claim every position: Int { position < @size or not has_one(@words, position) }

pub spec fn has_one(words: [u64], position: Int) -> Bool {
  position >= 0 and has_bit(words.get(position / 64) else 0, position % 64)
}

pub spec fn Bits.ones_before(self, position: Int) -> Int {
  opaque
  ones_before(run_of(@words), position)
}

pub fn Bits.new() -> Bits {
  claim result.size == 0 and every position: Int { result.ones_before(position) == 0 }

  proof no_bits_no_ones([0])
  Bits {}
}

pub inline fn Bits.add_zeros(edit self, count: Size) {
  claim @size == old @size + count
  claim every position: Int { @ones_before(position) == (old self).ones_before(position) } by {
    same_bits_same_ones(old @words, @words, position)
  }

  @size += count
  make_room(edit @words, @size)
}

pub inline fn Bits.add_one(edit self) {
  claim @size == old @size + 1
  claim every position: Int {
    @ones_before(position) == (old self).ones_before(position) + Int(position > old @size)
  } by {
    one_more_bit(old @words, @words, old @size, position)
  }

  @words[@size / 64] |= u64(1) << (@size % 64)

  @size += 1
  make_room(edit @words, @size)
}

inline fn make_room(edit words: List<u64>, size: Size) {
  claim words.size == max((old words).size, size / 64 + 1)
  claim every position: Int { has_one(words, position) == has_one(old words, position) }

  while words.size <= size / 64 { words.push(0) }
}

// A pass over a long text asks for the bytes this far ahead, since the processor stops at each
// page.
pub const prefetch_distance = 2048

// Returns 64 bytes as a vector, to make a mask from.
pub inline fn block_at(text: [u8], at: Size) -> [u8; 64] {
  require at + 64 <= text.size
  claim every k in 0..64 { result[k] == text[at + k] }

  var row = [u8(0); 64]
  for k in 0..64 { row[k] = text[at + k] }
  row
}

// Whether a whole character from U+2010 to U+2027 starts here.
pub spec fn starts_punctuation(text: [u8], at: Int) -> Bool {
  0 <= at <= text.size - 3
    and text[at] == 0xe2
    and text[at + 1] == 0x80
    and 0x90 <= text[at + 2] <= 0xa7
}

pub spec fn is_in_punctuation(text: [u8], at: Int) -> Bool {
  starts_punctuation(text, at)
    or starts_punctuation(text, at - 1)
    or starts_punctuation(text, at - 2)
}

// The bytes from `at` on that are in such a character which began before it.
pub spec fn carried_to(text: [u8], at: Int) -> u64 {
  if starts_punctuation(text, at - 1) {
    0b11
  } else if starts_punctuation(text, at - 2) {
    0b1
  } else {
    0
  }
}

// Marks the bytes of a block that are in a character from U+2010 to U+2027, such as a dash or a
// curly quote. `carried` has those of a character that began in the block before.
pub inline fn punctuation_bytes(window: [u8], edit carried: u64) -> u64 {
  require window.size == 66
  claim every k in 0..64 {
    has_bit(result, k) == (is_in_punctuation(window, k) or has_bit(old carried, k))
  }

  claim carried == carried_to(window, 64)

  first = block_at(window, 0)
  second = block_at(window, 1)
  third = block_at(window, 2)
  starts =
    masks.bitmask_x64(k => (first[k] == 0xe2) & (second[k] == 0x80) & (third[k] -% 0x90 < 0x18))
  prove every k in 0..64 { has_bit(starts, k) == starts_punctuation(window, k) }
  proof starts_spread(starts, carried)
  (starts *% 0b111) | replace(edit carried, (starts >> 62) | (starts >> 63))
}

// A saved run of bits is in little-endian words, and has only 0s outside them.
pub spec fn word_at(run: [u8], number: Int) -> u64 {
  if 0 <= number < run.size / 8 { run.load_le64(8 * number) } else { 0 }
}

pub spec fn run_of(words: [u64]) -> [u8] {
  opaque

  claim result.size == 8 * words.size

  range_list(0, 8 * words.size).map(at => byte_of(words[at / 8], at % 8))
}

pub spec fn has_bit_at(run: [u8], position: Int) -> Bool {
  opaque
  position >= 0 and has_bit(word_at(run, position / 64), position % 64)
}

pub spec fn ones_before(run: [u8], position: Int) -> Int {
  claim 0 <= result <= max(position, 0)

  if position <= 0 {
    0
  } else {
    ones_before(run, position - 1) + Int(has_bit_at(run, position - 1))
  }
}

// How many of a word's lowest `count` bits are 1.
pub spec fn low_ones(word: u64, count: Int) -> Int {
  claim 0 <= result <= max(count, 0)

  if count <= 0 { 0 } else { low_ones(word, count - 1) + Int(has_bit(word, count - 1)) }
}

// Counts the 1 bits below a position.
pub inline fn ones_below(word: u64, position: Int) -> Int {
  require 0 <= position < 64
  claim result == low_ones(word, position) by { masked_count_is_low_ones(word, position) }

  (word & ((u64(1) << position) - 1)).count_ones()
}

// Counts the 1 bits that come before each word.
pub inline fn ones_before_words(words: [u64]) -> List<Size> {
  claim result.size == words.size
  claim every number, count in result { count == ones_before(run_of(words), 64 * number) }

  var counts = List<Size>.filled(words.size, 0), total = 0
  proof run_has_words(words)
  for number, word in words {
    invariant counts.size == words.size and total == ones_before(run_of(words), 64 * number)

    proof {
      count_is_low_ones(word)
      word_adds_its_ones(run_of(words), number)
    }

    counts[number] = total
    total += word.count_ones()
  }

  counts
}

// Returns the position of the 1 bit that has `rank` others below it.
pub inline fn select_one(word: u64, rank: Int) -> Int {
  require 0 <= rank < word.count_ones()
  claim has_bit(word, result) and low_ones(word, result) == rank

  proof count_is_low_ones(word)
  start = 8 * first_byte_above(running_counts(word), rank)
  byte = u8.wrap(word >> start)
  prove low_ones(word, start) <= rank < low_ones(word, start + 8)
  proof byte_adds_its_ones(word, start)
  start + select_in_byte(byte, rank - ones_below(word, start))
}

// Each byte of the result counts the 1 bits in that byte of the word and those below it.
inline fn running_counts(word: u64) -> u64 {
  claim every k in 0..8 { byte_of(result, k) == low_ones(word, 8 * k + 8) }

  pairs = word -% ((word >> 1) & 0x5555_5555_5555_5555)
  fours = (pairs & 0x3333_3333_3333_3333) +% ((pairs >> 2) & 0x3333_3333_3333_3333)
  counts = (fours +% (fours >> 4)) & 0x0f0f_0f0f_0f0f_0f0f

  counts *% each_byte
}

// Takes bytes that never fall, and returns the number of the first that's above the limit.
inline fn first_byte_above(counts: u64, limit: Int) -> Int {
  proved require 0 <= limit < byte_of(counts, 7) <= 64
  proved require every k in 1..8 { byte_of(counts, k - 1) <= byte_of(counts, k) }
  claim 0 <= result < 8 and limit < byte_of(counts, result)
  claim result == 0 or byte_of(counts, result - 1) <= limit

  // A byte keeps its high bit here if it isn't above the limit.
  passed = (((u64(limit) *% each_byte) | high_bits) -% counts) & high_bits
  proof {
    difference_compares_bytes(counts, u8(limit))
    high_bits_are_counted(passed)
  }

  passed.count_ones()
}

inline fn select_in_byte(byte: u8, rank: Int) -> Int {
  proved require 0 <= rank < byte.count_ones()
  claim 0 <= result < 8 and has_bit(byte, result) and ones_below(byte, result) == rank

  ones_in_byte[byte][rank]
}

const each_byte: u64 = 0x0101_0101_0101_0101
const high_bits: u64 = 0x8080_8080_8080_8080

// The positions of each byte's 1 bits.
const ones_in_byte: List<[u8; 8]> = List.filled_by(256, byte => {
  var positions = [u8(0); 8]
  for bit in 0..8 {
    if ((byte >> bit) & 1) == 1 { positions[ones_below(u64(byte), bit)] = u8(bit) }
  }

  positions
})

test "each 1 bit is found by its rank" (word: u64) {
  var rank = 0
  for position in 0..64 {
    expect ones_below(word, position) == rank
    if ((word >> position) & 1) == 1 {
      expect select_one(word, rank) == position
      rank += 1
    }
  }
}
