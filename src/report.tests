import printf
import ./document { Document }
import ./word_map { WordMap }

// The summary of a document's last section.
fn summary(name: Str, text: Str) -> Text {
  outlined = Document.of(name, WordMap.of(text) else panic("the text is UTF-8"))
  var bytes = List<u8>(), out = List<u8>()
  page.put(edit bytes, outlined, 0)
  add_summary(edit out, Page.of(bytes), outlined.sections.size - 1)
  out.into_text_lossy()
}

expect summary("a", "# 1\tScope\n##\n### Price") == "a:3-3 (1 word) 1 Scope > (untitled) > Price\n"

test "a heading can't send commands to the terminal" {
  expect summary("a\n\tb", "# \u{1b}[2J") == "a\u{fffd}\u{fffd}b:1-1 (1 word) \u{fffd}[2J\n"
}

test "a length has no commas, so that a script can read it" {
  expect summary("a", "b ".repeat(1234)) == "a:1-1 (1234 words) (whole document)\n"
}

fn body(text: Str) -> Text {
  var out = List<u8>()
  show_text(text, is_first: true, is_last: true, bytes => out.extend(bytes))
  out.into_text_lossy()
}

fn plain_body(text: Str) -> Text {
  var shown = ""
  for line in text.lines() {
    shown.add(line.split('\t').map(part => printf.replace_control_chars(part)).join("\t"))
    shown.push('\n')
  }

  shown + "\n"
}

expect body("a\tb\r\n\r\n\u{1b}c") == "a\tb\n\n\u{fffd}c\n\n"

test "text is shown as it would be a line at a time" (middle: Text) {
  for start in ["", "\u{feff}", "\u{feff}\u{feff}", "\n"] {
    for end in ["", "\n", "\r", "\r\n", "\r\r\n", "\n\n"] {
      text = "{start}word{middle}{end}"
      expect body(text) == plain_body(text)
    }
  }
}
