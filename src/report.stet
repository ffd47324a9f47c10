// How results are shown.

import ./numbers { Malformed }
import ./page { Page }
import ./printable

const byte_order_mark = "\u{feff}"

// Adds a line such as "bid.md:12-30 (84 words) Approach > Security".
pub simd fn add_summary(edit out: List<u8>, sections: Page, row: Size) {
  start = out.size
  out.extend(sections.title(0))
  out.push(':')
  out.extend_number(sections.get(row, :first_line), 10)
  out.push('-')
  out.extend_number(sections.get(row, :last_line), 10)

  word_count = sections.get(row, :word_count)
  out.extend(" (")
  out.extend_number(word_count, 10)
  if word_count == 1 { out.extend(" word) ") } else { out.extend(" words) ") }

  trail_start = out.size
  if row == 0 { out.extend("(whole document)") } else { add_trail(edit out, sections, row) }
  if not printable.is_all_printable_ascii(out[start..]) {
    for edit byte in out[trail_start..] {
      if byte == '\t' { byte = ' ' }
    }

    printable.clean_line(edit out, start)
  }

  out.push('\n')
}

fn add_trail(edit out: List<u8>, sections: Page, row: Size) {
  parent = sections.get(row, :parent)
  if parent >= row { fail Malformed {} }
  if parent > 0 {
    add_trail(edit out, sections, parent)
    out.extend(" > ")
  }

  title = sections.title(row)
  out.extend(if title.is_empty() { "(untitled)".bytes } else { title })
}

// Passes on a section's text, ready to paste, and then an empty line. It may come in pieces, each
// of whole lines.
pub fn show_text<E>(piece: [u8], is_first: Bool, is_last: Bool, write: fn([u8]) fails E) {
  text = if is_first { piece.strip_prefix(byte_order_mark) else piece } else { piece }
  unchanged = printable.unchanged_until(text, 0)
  write(text[..unchanged])

  var rest = List<u8>()
  printable.add_lines(edit rest, text[unchanged..])
  if is_last {
    rest.extend(if text.ends_with("\n") { "\n" } else { "\n\n" })
  }

  write(rest)
}
