import random
import ./sample_text { random_text }

fn first(typed: Text, text: Str) -> Text? {
  found = try first_match(terms.parse_all([typed])[0], text, first_line: 1)
  "{found.line}: {found.words.utf8_lossy()}"
}

test "a phrase's words come in order, with only punctuation and markup between" {
  expect first("ISO-27001", "ISO 9001, supplier 27001\n27001 ISO") is none
  expect first("ISO-27001", "iso\nto\n" + each("**ISO** 27001", "| ISO | 27001 |", "ISO. 27001"))
    == "3: iso 27001"
}

test "a phrase runs on to the next line, but not past one that has no words" {
  ending = each("\n", "\r\n")
  expect first("a b c", ["x a", "> b", "c"].join(ending)) == "1: a b c"
  expect first("a b", ["a", each(">", "|---|", "```", "\u{ad}"), "b"].join(ending)) is none
}

test "a match that fails partway doesn't hide one that overlaps it" {
  expect first("a a b", "a\na a b") == "2: a a b"
}

test "the earliest match is shown, and then the alternative that was written first" {
  text = "Backing\nup the backups"
  expect first("backups|back* up", text) == "1: backing up"
  expect first("back*|back* up", text) == "1: backing"
  expect first("back* up|back*", text) == "1: backing up"
  expect first("backups up|the", text) == "2: the"
}

test "the first match is shown, whether or not it's across markup" {
  expect first("a b", "é <i>a</i> b\na b") == "1: a b"
  expect first("a b", "a b\n<i>a</i> b") == "1: a b"
  expect first("a b|a", "<i>a</i> b") == "1: a b"
  expect first("a|a b", "<i>a</i> b") == "1: a"
  expect first("iso s*", "[ISO][std] standard") == "1: iso std"
}

test "a phrase takes in all the markup that it crosses, or none" {
  text = "[a](b) <i>c</i>"
  for typed in ["a b i c", "a c"] { expect first(typed, text) == "1: {typed}" }
  for typed in ["a b c", "a i c"] { expect first(typed, text) is none }
}

expect first("r d staff", "<b>R</b>&D; staff") == "1: r d staff"
expect first("a", "") is none

table Wrapping | before: Str                | after: Str {
  bold         | "<b>"                      | "</b>"
  attributes   | "<A href=x title='a > b'>" | "</A >"
  link         | "["                        | "](https://x.org/a_(b)?c=[d&e;)"
  escaped      | "["                        | "](x\\)y)"
  angled       | "["                        | "](<x) y> 'z :)')"
  titled       | "["                        | "](x \"it's a) \\\" (b\" )"
  reference    | "["                        | "][x \\] y]"
  span         | "["                        | "]\{.underline}"
}

test "no links or tags around any of a phrase's words hide it" (seed: u64) {
  var rng = random.new(seed), text = ""
  spellings = List.filled_by(2 + rng.below(5), _ => ["r", "d", "é", "sons", "27001"][rng.below(5)])
  var open = List<Wrapping>()
  for word in spellings {
    for _ in 0..rng.below(3) {
      open.push(Wrapping.all[rng.below(Wrapping.all.size)])
      text.add(open[open.size - 1].before)
    }

    text.add(word)
    while rng.below(3) > 0 and open.pop() is some(wrapping) { text.add(wrapping.after) }
    text.add([" ", "\n", "\r\n", "&", "; ", " (", ") ", " < ", " > ", "'", " \""][rng.below(11)])
  }

  while open.pop() is some(wrapping) { text.add(wrapping.after) }
  expect first(spellings.join(" "), text) == "1: {spellings.join(" ")}"
}

test "agrees with splitting one character at a time" (seed: u64, ending: Text) {
  var rng = random.new(seed), expected = List<(Size, List<u8>)>()
  text = random_text(edit rng, 200) + ending
  words.each_word(text, (at, word) => expected.push((5 + text[..at].count("\n"), word)))
  passage = Passage.of(text, first_line: 5)
  expect passage.words.map(word => (word.line, copy passage.spelling(word))) == expected
}
