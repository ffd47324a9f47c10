part of bits

proof fn masked_count_is_low_ones(word: u64, count: Int) {
  require 0 <= count < 64
  claim (word & ((u64(1) << count) - 1)).count_ones() == low_ones(word, count)

  if count > 0 {
    masked_count_is_low_ones(word, count - 1)
    prove (word & ((u64(1) << count) - 1)).count_ones()
      == (word & ((u64(1) << (count - 1)) - 1)).count_ones() + Int(has_bit(word, count - 1)) by bits
  }
}

pub proof fn count_is_low_ones(word: u64) { claim word.count_ones() == low_ones(word, 64) }

pub proof fn shifted_count_is_low_ones(word: u64, last: Int) {
  require 0 <= last < 64
  claim (word <<% (63 - last)).count_ones() == low_ones(word, last + 1)

  masked_count_is_low_ones(word, last)
  prove (word <<% (63 - last)).count_ones()
    == (word & ((u64(1) << last) - 1)).count_ones() + Int(has_bit(word, last)) by bits
}

pub proof fn byte_adds_its_ones(word: u64, start: Int) {
  require 0 <= start <= 56

  spec byte = u8.wrap(word >> start)
  claim every k in 0..8 { has_bit(word, start + k) == has_bit(byte, k) } by bits
  claim every k in 0..9 {
    low_ones(word, start + k) == low_ones(word, start) + low_ones(byte, k)
  }

  claim low_ones(byte, 8) == byte.count_ones()

  masked_count_is_low_ones(byte, 8)
}

proof fn difference_compares_bytes(counts: u64, limit: u8) {
  require limit < 64, every k in 0..8 { byte_of(counts, k) <= 64 }

  spec passed = (((u64(limit) *% each_byte) | high_bits) -% counts) & high_bits
  claim every k in 0..8 { has_bit(passed, 8 * k + 7) == (byte_of(counts, k) <= limit) } by bits
}

proof fn high_bits_are_counted(marks: u64) {
  require (marks & ~high_bits) == 0, not has_bit(marks, 63)
  require every k in 1..8 { has_bit(marks, 8 * k - 1) or not has_bit(marks, 8 * k + 7) }
  claim every k in 0..8 { has_bit(marks, 8 * k + 7) == (k < marks.count_ones()) } by bits
}

// What a shift and a count of trailing zeros say about the rest of a position's word.
pub proof fn first_one_from(run: [u8], start: Int) {
  require start >= 0

  spec rest = word_at(run, start / 64) >> (start % 64)
  spec end = if rest == 0 { start + 64 - start % 64 } else { start + rest.trailing_zeros() }
  claim rest == 0 or has_bit_at(run, end)
  claim every at in start..end { not has_bit_at(run, at) }

  word = word_at(run, start / 64)
  lowest_one_from(word, start % 64)
}

proof fn lowest_one_from(word: u64, start: Int) {
  require 0 <= start < 64

  spec rest = word >> start
  spec end = if rest == 0 { 64 } else { start + rest.trailing_zeros() }
  claim rest == 0 or has_bit(word, end) by bits
  claim every k in 0..64 {
    if start <= k < end { not has_bit(word, k) }
  } by bits
}

// The same for leading zeros, and the word up to and including a position.
pub proof fn last_one_up_to(run: [u8], last: Int) {
  require last >= 0

  spec rest = word_at(run, last / 64) <<% (63 - last % 64)
  spec start = if rest == 0 { last / 64 * 64 } else { last + 1 - rest.leading_zeros() }
  claim rest == 0 or has_bit_at(run, start - 1)
  claim every at in start..last + 1 { not has_bit_at(run, at) }

  word = word_at(run, last / 64)
  highest_one_up_to(word, last % 64)
}

proof fn highest_one_up_to(word: u64, last: Int) {
  require 0 <= last < 64

  spec rest = word <<% (63 - last)
  spec start = if rest == 0 { 0 } else { last + 1 - rest.leading_zeros() }
  claim rest == 0 or has_bit(word, start - 1) by bits
  claim every k in 0..64 {
    if start <= k <= last { not has_bit(word, k) }
  } by bits
}

pub proof fn word_adds_its_ones(run: [u8], number: Int) {
  require number >= 0
  claim every k in 0..65 {
    ones_before(run, 64 * number + k)
      == ones_before(run, 64 * number) + low_ones(word_at(run, number), k)
  }
}

pub proof fn ones_never_fall(run: [u8], start: Int, end: Int) {
  require 0 <= start <= end
  claim 0 <= ones_before(run, end) - ones_before(run, start) <= end - start
}

pub proof fn zeros_add_no_ones(run: [u8], start: Int, end: Int) {
  require 0 <= start <= end, every at in start..end { not has_bit_at(run, at) }
  claim ones_before(run, end) == ones_before(run, start)
}

// The characters don't overlap, so the product has no carries.
proof fn starts_spread(starts: u64, carried: u64) {
  require every k in 0..64 {
    not has_bit(starts, k) or not (has_bit(starts, k + 1) or has_bit(starts, k + 2))
  }

  claim every k in 0..64 {
    has_bit((starts *% 0b111) | carried, k)
      == (has_bit(starts, k)
        or has_bit(starts, k - 1)
        or has_bit(starts, k - 2)
        or has_bit(carried, k))
  } by bits

  claim ((starts >> 62) | (starts >> 63))
    == if has_bit(starts, 63) { 0b11 } else if has_bit(starts, 62) { 0b1 } else { 0 } by bits
}

pub proof fn run_has_words(words: [u64]) {
  claim every number, word in words { word_at(run_of(words), number) == word }
}

proof fn run_has_bits(words: [u64]) {
  claim every position: Int {
    has_bit_at(run_of(words), position) == has_one(words, position)
  }

  run_has_words(words)
}

// Both of these runs have the same bits before `position`.
pub proof fn same_bits_same_ones(a: [u64], b: [u64], position: Int) {
  require every at: Int { at >= position or has_one(a, at) == has_one(b, at) }
  claim ones_before(run_of(a), position) == ones_before(run_of(b), position)

  run_has_bits(a)
  run_has_bits(b)
  if position > 0 { same_bits_same_ones(a, b, position - 1) }
}

proof fn one_more_bit(before: [u64], after: [u64], added: Size, position: Int) {
  require not has_one(before, added)
  require every at: Int { has_one(after, at) == (has_one(before, at) or at == added) }
  claim ones_before(run_of(after), position)
    == ones_before(run_of(before), position) + Int(position > added)

  run_has_bits(before)
  run_has_bits(after)
  if position > 0 { one_more_bit(before, after, added, position - 1) }
}

pub proof fn ones_end_with_bits(bits: Bits) {
  claim every position: Int {
    position < bits.size or bits.ones_before(position) == bits.ones_before(bits.size)
  } by {
    run_has_bits(bits.words)
  }
}

proof fn no_bits_no_ones(words: [u64]) {
  require every position: Int { not has_one(words, position) }
  claim every position: Int { ones_before(run_of(words), position) == 0 } by { run_has_bits(words) }
}

pub proof fn ones_add_up(words: [u64], start: Int, end: Int) {
  require 0 <= start <= end, every at in start..end { has_one(words, at) }
  claim ones_before(run_of(words), end) == ones_before(run_of(words), start) + end - start

  run_has_bits(words)
  if start < end { ones_add_up(words, start, end - 1) }
}
