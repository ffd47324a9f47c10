// How results are shown.

import ./printable
import ./index { Place }

// As in "bid.md:12-30 (84 words) Approach > Security".
pub fn summary(place: Place, word_count: Size) -> Text {
  lines = "{place.first_line}-{place.last_line}"
  length = if word_count == 1 { "1 word" } else { "{word_count} words" }
  var line = concat(["{place.document}:{lines} ({length}) {trail_text(place.trail)}"])
  printable.clean_line(edit line, 0)
  line.into_text_lossy()
}

fn trail_text(trail: [Text]) -> Text {
  if trail.is_empty() { return "(whole document)" }
  trail
    .map(title => if title.is_empty() { "(untitled)" } else { title.replace("\t", " ") })
    .join(" > ")
}

// A section's text, ready to paste: its tabs are kept, and each line ends with LF.
pub fn body(text: Str) -> Text {
  var shown = List<u8>()
  printable.add_lines(edit shown, text.trim_prefix("\u{feff}"))
  if not shown.ends_with("\n") { shown.push('\n') }
  shown.into_text_lossy()
}

expect body("a\tb\r\n\r\n\u{1b}c") == "a\tb\n\n\u{fffd}c\n"
expect trail_text(["1\tScope", "", "Price"]) == "1 Scope > (untitled) > Price"

test "a heading can't send commands to the terminal" {
  place = Place { document: "a\nb", first_line: 1, last_line: 2, trail: ["\u{1b}[2J"] }
  expect summary(place, 1) == "a\u{fffd}b:1-2 (1 word) \u{fffd}[2J"
}

test "a length has no commas, so that a script can read it" {
  place = Place { document: "a", first_line: 1, last_line: 2, trail: [] }
  expect summary(place, 1234) == "a:1-2 (1234 words) (whole document)"
}
