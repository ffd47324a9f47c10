// How results are shown.

import ./numbers { Malformed }
import ./page { Page }
import ./passage { Match }
import ./printable

const byte_order_mark = "\u{feff}"

// Adds a line such as "bid.md:12-30 (84 words) Approach > Security".
pub simd fn add_summary(edit out: List<u8>, sections: Page, row: Size) {
  start = out.size
  sections.add_title(0, edit out)
  out.push(':')
  out.extend_number(sections.get(row, :first_line), 10)
  out.push('-')
  out.extend_number(sections.get(row, :last_line), 10)

  word_count = sections.get(row, :word_count)
  out.extend(" (")
  out.extend_number(word_count, 10)
  if word_count == 1 { out.extend(" word) ") } else { out.extend(" words) ") }

  trail_start = out.size
  if row == 0 { out.extend("(whole document)") } else { add_trail(edit out, sections, row) }
  if not printable.is_all_printable_ascii(out[start..]) {
    for edit byte in out[trail_start..] {
      if byte == '\t' { byte = ' ' }
    }

    printable.clean_line(edit out, start)
  }

  out.push('\n')
}

inline fn add_trail(edit out: List<u8>, sections: Page, row: Size) {
  // A parent's row is before its child's, so the set of them gives their order.
  var rows: u64 = 0, inner = row
  while inner > 0 {
    rows |= u64(1) << inner
    parent = sections.get(inner, :parent)
    if parent >= inner { fail Malformed {} }
    inner = parent
  }

  while rows != 0 {
    start = out.size
    sections.add_title(rows.trailing_zeros(), edit out)
    if out.size == start { out.extend("(untitled)") }
    out.extend(" > ")
    rows &= rows - 1
  }

  out.truncate(out.size - " > ".size)
}

// Adds a line such as "  14: disaster recovery". Words have nothing that's unsafe to print.
pub fn add_match(edit out: List<u8>, found: Match) {
  out.extend("  ")
  out.extend_number(found.line, 10)
  out.extend(": ")
  out.extend(found.words)
  out.push('\n')
}

// Passes on a section's text, ready to paste, and then an empty line. It may come in pieces, each
// of whole lines.
pub fn show_text<E>(piece: [u8], is_first: Bool, is_last: Bool, write: fn([u8]) fails E) {
  text = if is_first { piece.strip_prefix(byte_order_mark) else piece } else { piece }
  unchanged = printable.unchanged_until(text, 0)
  write(text[..unchanged])

  var rest = List<u8>()
  printable.add_lines(edit rest, text[unchanged..])
  if is_last {
    rest.extend(if text.ends_with("\n") { "\n" } else { "\n\n" })
  }

  write(rest)
}
