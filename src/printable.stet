// Makes text safe to print. Documents may come from anyone, so their control characters and
// direction marks are replaced with U+FFFD, and so is any byte that isn't UTF-8.

import masks
import ./bits { block_at, punctuation_bytes }

const replacement = "\u{fffd}"

// Returns the size of the character at `at`, or none if it's not safe to print.
inline fn safe_size(text: [u8], at: Size) -> Size? {
  (char, size) = try text.decode_char(at)
  if char.is_unsafe_to_print() { none } else { size }
}

// Adds one character or its replacement, and returns where the next starts.
fn add_char(edit out: List<u8>, text: [u8], at: Size) -> Size {
  (char, size) = text.decode_char(at) else ('\u{0}', 1)
  out.extend(if char.is_unsafe_to_print() { replacement.bytes } else { text[at..at + size] })
  at + size
}

inline fn is_printable_ascii(byte: u8) -> Bool { byte -% ' ' <= '~' - ' ' }

// Makes the line that's at the end of `out`, from `start` on, safe.
pub fn clean_line(edit out: List<u8>, start: Size) {
  line = out.split_off(start)
  var at = 0
  while at < line.size { at = add_char(edit out, line, at) }
}

pub simd fn is_all_printable_ascii(text: [u8]) -> Bool {
  if text.size < 32 { return text.all(is_printable_ascii) }

  var others: u32 = 0
  for at in 0..text.size by 32 {
    start = min(at, text.size - 32)
    window = text[start..start + 32]
    others |= masks.bitmask_x32(k => not is_printable_ascii(window[k]))
  }

  others == 0
}

// Adds text with its tabs kept, and with LF for each line ending.
pub fn add_lines(edit out: List<u8>, text: [u8]) {
  var at = 0
  while at < text.size {
    end = unchanged_until(text, at)
    out.extend(text[at..end])
    if end == text.size { return }
    at = if text[end..].starts_with("\r\n") { end + 1 } else { add_char(edit out, text, end) }
  }
}

// Returns where the first character from `start` on is that `add_lines` would change, or the end.
pub simd fn unchanged_until(text: [u8], start: Size) -> Size {
  var at = start
  while at < text.size {
    var carried: u64 = 0
    while at + 66 <= text.size {
      window = text[at..at + 66]
      bytes = block_at(window, 0)
      ascii = masks.bitmask_x64(k => is_printable_ascii(bytes[k]) | (bytes[k] -% '\t' <= 1))
      others = ~(ascii | punctuation_bytes(window, edit carried))
      if others != 0 {
        at += others.trailing_zeros()
        carried = 0
        break
      }

      at += 64
    }

    // Go on a character at a time, to the end of any that are beyond ASCII.
    at += carried.count_ones()
    while at < text.size {
      at += if text[at] is '\t' | '\n' { 1 } else { safe_size(text, at) else return at }
      if at < text.size and text[at] < 0x80 { break }
    }
  }

  text.size
}
