// How results are shown. Documents may come from anyone, so their control characters are replaced.

import printf
import ./index { Place }

// As in "bid.md:12-30 (84 words) Approach > Security".
pub fn summary(place: Place, word_count: Size) -> Text {
  lines = "{place.first_line}-{place.last_line}"
  length = if word_count == 1 { "1 word" } else { "{word_count} words" }
  printf.replace_control_chars("{place.document}:{lines} ({length}) {trail_text(place.trail)}")
}

fn trail_text(trail: [Text]) -> Text {
  if trail.is_empty() { return "(whole document)" }
  trail
    .map(title => if title.is_empty() { "(untitled)" } else { title.replace("\t", " ") })
    .join(" > ")
}

// A section's text, ready to paste: its tabs are kept, and each line ends with LF.
pub fn body(text: Str) -> Text {
  var shown = ""
  for line in text.lines() {
    shown.add(line.split('\t').map(part => printf.replace_control_chars(part)).join("\t"))
    shown.push('\n')
  }

  shown
}

expect body("a\tb\r\n\r\n\u{1b}c") == "a\tb\n\n\u{fffd}c\n"
expect trail_text(["1\tScope", "", "Price"]) == "1 Scope > (untitled) > Price"

test "a heading can't send commands to the terminal" {
  place = Place { document: "a\nb", first_line: 1, last_line: 2, trail: ["\u{1b}[2J"] }
  expect summary(place, 1) == "a\u{fffd}b:1-2 (1 word) \u{fffd}[2J"
}

test "a length has no commas, so that a script can read it" {
  place = Place { document: "a", first_line: 1, last_line: 2, trail: [] }
  expect summary(place, 1234) == "a:1-2 (1234 words) (whole document)"
}
