// Runs of bits, and helpers for masks of 64.

import masks

// Collects bits in order, lowest first. The last word has room for another, and is 0 past `size`.
pub type Bits { pub readonly words: List<u64> = [0], pub readonly size: Size = 0 }

pub fn Bits.new() -> Bits { Bits {} }

pub inline fn Bits.add_zeros(edit self, count: Size) {
  @size += count
  while @words.size <= @size / 64 { @words.push(0) }
}

pub inline fn Bits.add_one(edit self) {
  @words[@size / 64] |= u64(1) << (@size % 64)
  @add_zeros(1)
}

// A pass over a long text asks for the bytes this far ahead, since the processor stops at each
// page.
pub const prefetch_distance = 2048

// Returns 64 bytes as a vector, to make a mask from.
pub inline fn block_at(text: [u8], at: Size) -> [u8; 64] {
  require at + 64 <= text.size

  var row = [u8(0); 64]
  for k in 0..64 { row[k] = text[at + k] }
  row
}

// Marks the bytes of a block that are in a character from U+2010 to U+2027, such as a dash or a
// curly quote. `carried` has those of a character that began in the block before.
pub inline fn punctuation_bytes(window: [u8], edit carried: u64) -> u64 {
  require window.size == 66

  first = block_at(window, 0)
  second = block_at(window, 1)
  third = block_at(window, 2)
  starts =
    masks.bitmask_x64(k => (first[k] == 0xe2) & (second[k] == 0x80) & (third[k] -% 0x90 < 0x18))
  (starts *% 0b111) | replace(edit carried, (starts >> 62) | (starts >> 63))
}

// Counts the 1 bits below a position.
pub inline fn ones_below(word: u64, position: Int) -> Int {
  require 0 <= position < 64

  (word & ((u64(1) << position) - 1)).count_ones()
}

// Returns the position of the 1 bit that has `rank` others below it.
pub inline fn select_one(word: u64, rank: Int) -> Int {
  require 0 <= rank < word.count_ones()
  tested claim ((word >> result) & 1) == 1 and ones_below(word, result) == rank

  pairs = word -% ((word >> 1) & 0x5555_5555_5555_5555)
  fours = (pairs & 0x3333_3333_3333_3333) +% ((pairs >> 2) & 0x3333_3333_3333_3333)
  running_counts = ((fours +% (fours >> 4)) & 0x0f0f_0f0f_0f0f_0f0f) *% each_byte

  // A byte keeps its high bit here if the 1 bit is in a later byte.
  passed = (((u64(rank) *% each_byte) | high_bits) -% running_counts) & high_bits
  start = 8 * passed.count_ones()
  start + ones_in_byte[u8.wrap(word >> start)][rank - ones_below(word, start)]
}

const each_byte: u64 = 0x0101_0101_0101_0101
const high_bits: u64 = 0x8080_8080_8080_8080

// The positions of each byte's 1 bits.
const ones_in_byte: List<[u8; 8]> = List.filled_by(256, byte => {
  var positions = [u8(0); 8]
  for bit in 0..8 {
    if ((byte >> bit) & 1) == 1 { positions[ones_below(u64(byte), bit)] = u8(bit) }
  }

  positions
})

test "each 1 bit is found by its rank" (word: u64) {
  var rank = 0
  for position in 0..64 {
    expect ones_below(word, position) == rank
    if ((word >> position) & 1) == 1 {
      expect select_one(word, rank) == position
      rank += 1
    }
  }
}
