part of numbers

proof fn small_value_fits(value: u64, width: Int) {
  require 1 <= width <= 7, value <= mask_of(width)
  claim (value & mask_of(width)) == value by bits
}

proof fn later_bytes_change_no_value(before: [u8], after: [u8], at: Int, width: Int) {
  require 1 <= width <= 7, 0 <= at, at + 8 <= before.size, after.size == before.size
  require every k in at..at + width { after[k] == before[k] }
  claim value_at(after, at, width) == value_at(before, at, width)
}
