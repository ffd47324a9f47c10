part of numbers

proof fn width_is_enough(all_bits: u64, width: Int) {
  require 1 <= width <= 7, all_bits.bit_width() <= 8 * width
  claim all_bits <= mask_of(width) by bits
}

proof fn small_value_fits(value: u64, width: Int) {
  require 1 <= width <= 7, value <= mask_of(width)
  claim (value & mask_of(width)) == value by bits
}

proof fn later_bytes_change_no_value(before: [u8], after: [u8], at: Int, width: Int) {
  require 1 <= width <= 7, 0 <= at, at + 8 <= before.size, after.size == before.size
  require every k in at..at + width { after[k] == before[k] }
  claim value_at(after, at, width) == value_at(before, at, width)

  loaded_word_has_bytes(before, at)
  loaded_word_has_bytes(after, at)
  low_bytes_decide(before.load_le64(at), after.load_le64(at), width)
}

proof fn low_bytes_decide(a: u64, b: u64, width: Int) {
  require 1 <= width <= 7, every k in 0..8 { k >= width or byte_of(a, k) == byte_of(b, k) }
  claim (a & mask_of(width)) == (b & mask_of(width)) by bits
}
