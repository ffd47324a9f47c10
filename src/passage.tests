import random
import ./sample_text { random_text }

fn first(typed: Text, text: Str) -> Text? {
  found = try first_match(terms.parse_all([typed])[0], text, first_line: 1)
  "{found.line}: {found.words.utf8_lossy()}"
}

test "a phrase's words come in order, with only punctuation and markup between" {
  expect first("ISO-27001", "ISO 9001, supplier 27001\n27001 ISO") is none
  expect first("ISO-27001", "iso\nto\n" + each("**ISO** 27001", "| ISO | 27001 |", "ISO. 27001"))
    == "3: iso 27001"
}

test "a phrase runs on to the next line, but not past one that has no words" {
  ending = each("\n", "\r\n")
  expect first("a b c", ["x a", "> b", "c"].join(ending)) == "1: a b c"
  expect first("a b", ["a", each(">", "|---|", "```", "\u{ad}"), "b"].join(ending)) is none
}

test "a match that fails partway doesn't hide one that overlaps it" {
  expect first("a a b", "a\na a b") == "2: a a b"
}

test "the earliest match is shown, and then the alternative that was written first" {
  text = "Backing\nup the backups"
  expect first("backups|back* up", text) == "1: backing up"
  expect first("back*|back* up", text) == "1: backing"
  expect first("back* up|back*", text) == "1: backing up"
  expect first("backups up|the", text) == "2: the"
}

expect first("a", "") is none

test "agrees with splitting one character at a time" (seed: u64, ending: Text) {
  var rng = random.new(seed), expected = List<(Size, List<u8>)>()
  text = random_text(edit rng, 200) + ending
  words.each_word(text, (at, word) => expected.push((5 + text[..at].count("\n"), word)))
  passage = Passage.of(text, first_line: 5)
  expect passage.words.map(word => (word.line, copy passage.spelling(word))) == expected
}
