part of bits

proof fn masked_count_is_low_ones(word: u64, count: Int) {
  require 0 <= count < 64
  claim (word & ((u64(1) << count) - 1)).count_ones() == low_ones(word, count)

  if count > 0 {
    masked_count_is_low_ones(word, count - 1)
    prove (word & ((u64(1) << count) - 1)).count_ones()
      == (word & ((u64(1) << (count - 1)) - 1)).count_ones() + Int(has_bit(word, count - 1)) by bits
  }
}

pub proof fn count_is_low_ones(word: u64) {
  claim word.count_ones() == low_ones(word, 64)

  masked_count_is_low_ones(word, 63)
  prove word.count_ones()
    == (word & ((u64(1) << 63) - 1)).count_ones() + Int(has_bit(word, 63)) by bits
}

pub proof fn byte_adds_its_ones(word: u64, start: Int) {
  require 0 <= start <= 56

  spec byte = u8.wrap(word >> start)
  claim every k in 0..8 { has_bit(word, start + k) == has_bit(byte, k) } by bits
  claim every k in 0..9 {
    low_ones(word, start + k) == low_ones(word, start) + low_ones(byte, k)
  }

  claim low_ones(byte, 8) == byte.count_ones()

  masked_count_is_low_ones(byte, 8)
  prove every k in 0..8 { has_bit(word, start + k) == has_bit(byte, k) } by bits
  prove every k in 0..9 {
    low_ones(word, start + k) == low_ones(word, start) + low_ones(byte, k)
  }
}

proof fn product_adds_bytes(counts: u64) {
  require every k in 0..8 { byte_of(counts, k) <= 8 }

  spec sums = counts *% each_byte
  claim byte_of(sums, 0) == byte_of(counts, 0)
  claim every k in 1..8 {
    byte_of(sums, k) == byte_of(sums, k - 1) + byte_of(counts, k)
  }
}

proof fn difference_compares_bytes(counts: u64, limit: u8) {
  require limit < 64, every k in 0..8 { byte_of(counts, k) <= 64 }

  spec passed = (((u64(limit) *% each_byte) | high_bits) -% counts) & high_bits
  claim every k in 0..8 { has_bit(passed, 8 * k + 7) == (byte_of(counts, k) <= limit) } by bits
}

proof fn high_bits_are_counted(marks: u64) {
  require (marks & ~high_bits) == 0, not has_bit(marks, 63)
  require every k in 1..8 { has_bit(marks, 8 * k - 1) or not has_bit(marks, 8 * k + 7) }
  claim every k in 0..8 { has_bit(marks, 8 * k + 7) == (k < marks.count_ones()) } by bits
}
