part of vocabulary

spec fn lane(word: u64, number: Int) -> Int {
  require 0 <= number < 4

  Int((word >> (16 * number)) & 0xffff)
}

spec fn digits(low: u64, high: u64, first: Int, last: Int) -> Int {
  require 0 <= first < 8, 8 <= last < 12

  word_code(low, high, first)
    + 40 * word_code(low, high, first + 1)
    + 1600 * word_code(low, high, last)
}

proof fn key_has_digits(low: u64, high: u64) {
  require are_codes(low), are_codes(high)

  spec key = short_key(low, high)
  claim every at in 0..short_word_bytes { 0 <= word_code(low, high, at) <= 36 }
  claim if is_short(low, high) {
    lane(key, 0) == digits(low, high, 0, 8)
      and lane(key, 1) == digits(low, high, 2, 10)
      and lane(key, 2) == digits(low, high, 4, 9)
      and lane(key, 3) == digits(low, high, 6, 11)
  } else {
    key == long_word_mark
  }

  low_ends = (low -% 0x0101_0101_0101_0101) & 0x8080_8080_8080_8080
  rest = if low_ends == 0 { high } else { 0 }
  rest_ends = (rest -% 0x01_0101_0101) & 0x80_8080_8080
  first_eight = low & (low_ends ^ (low_ends -% 1))
  last_four = rest & (rest_ends ^ (rest_ends -% 1))
  low_codes_are_cut(low)
  high_codes_are_cut(rest)
  if rest_ends != 0 { codes_are_packed(first_eight, last_four) }
}

proof fn low_codes_are_cut(codes: u64) {
  require are_codes(codes)

  spec ends = (codes -% 0x0101_0101_0101_0101) & 0x8080_8080_8080_8080
  claim (ends != 0) == has_end(codes) by bits
  claim every k in 0..8 {
    byte_of(codes & (ends ^ (ends -% 1)), k) == code_before_end(codes, k)
  } by bits
}

proof fn high_codes_are_cut(codes: u64) {
  require are_codes(codes)

  spec ends = (codes -% 0x01_0101_0101) & 0x80_8080_8080
  spec kept = codes & (ends ^ (ends -% 1))
  claim (ends != 0) == (code_before_end(codes, 4) == 0) by bits
  claim ends == 0 or kept >> 32 == 0 by bits
  claim every k in 0..8 { ends == 0 or byte_of(kept, k) == code_before_end(codes, k) } by bits
}

proof fn codes_are_packed(first_eight: u64, last_four: u64) {
  require are_codes(first_eight), are_codes(last_four), last_four >> 32 == 0

  spec even_bytes = u64(0x00ff_00ff_00ff_00ff)
  spec top = (last_four | (last_four <<% 24)) & even_bytes
  spec upper = times_40(top) +% ((first_eight >> 8) & even_bytes)
  spec key = times_40(upper) +% (first_eight & even_bytes)
  claim lane(top, 0) == byte_of(last_four, 0)
    and lane(top, 1) == byte_of(last_four, 2)
    and lane(top, 2) == byte_of(last_four, 1)
    and lane(top, 3) == byte_of(last_four, 3) by bits
  claim every k in 0..4 {
    lane(key, k)
      == byte_of(first_eight, 2 * k) + 40 * byte_of(first_eight, 2 * k + 1) + 1600 * lane(top, k)
  }

  prove every k in 0..4 { lane(top, k) <= 36 } by bits
  prove every k in 0..4 {
    lane(first_eight & even_bytes, k) == byte_of(first_eight, 2 * k)
  } by bits

  prove every k in 0..4 {
    lane((first_eight >> 8) & even_bytes, k) == byte_of(first_eight, 2 * k + 1)
  } by bits

  lanes_take_a_digit(top, (first_eight >> 8) & even_bytes)
  lanes_take_a_digit(upper, first_eight & even_bytes)
}

proof fn lanes_take_a_digit(word: u64, digit: u64) {
  require every k in 0..4 { lane(word, k) < 1600 and lane(digit, k) < 40 }
  claim every k in 0..4 {
    lane(times_40(word) +% digit, k) == 40 * lane(word, k) + lane(digit, k)
  } by bits
}

proof fn lanes_decide(a: u64, b: u64) {
  claim (a == b) == every k in 0..4 { lane(a, k) == lane(b, k) } by bits
}
