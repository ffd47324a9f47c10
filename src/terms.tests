fn spelled(arguments: [Text]) -> Text {
  parse_all(arguments).map(term => term.spelled_out()).join(", ")
}

expect spelled(["ISO-27001 | Zinc*"]) == "iso 27001|zinc*"
expect spelled(["back* up", "back*-up*", "C++", "STRAẞ*"]) == "back* up, back* up*, c, strass*"
expect spelled(["ISO-27001", "&", "", "b|a", "iso 27001", "a|b"]) == "iso 27001, b|a, a|b"
expect spelled(["en\u{ad}*\u{ad} CO₂*."]) == "en* co2*"

test "a star has to end a word" {
  typed: Text = each("*crypt", "en*ed", "*", "a**", "a *", "C++*", "a|*", "a*é", "a*\u{ad}b", "a¹*")
  expect parse_all(["a", typed]) fails BadTerm { typed, mistake: :misplaced_star }
}

test "an alternative has to have a word" {
  typed: Text = each("a|", "|a", "|", "a||b", "a| & ", "&|&")
  expect parse_all([typed, "a"]) fails BadTerm { typed, mistake: :no_words }
}

table Piece | text: Str {
  letter    | "A"
  accented  | "é"
  space     | " "
  hyphen    | "-"
  star      | "*"
  bar       | "|"
}

test "a term that's spelled out asks for the same again" (pieces: List<Piece>) {
  found = parse_all([pieces.first_items(8).map(piece => piece.text).join("")]) catch _ { return }
  expect parse_all(found.map(term => term.spelled_out())) == found
}

fn is_match(typed: Text, text: Str) -> Bool {
  pattern = parse_all([typed])[0].alternatives[0][0]
  var is_found = false
  words.each_word(text, (_, word) => if pattern.matches(word) { is_found = true })
  is_found
}

test "a beginning matches itself and longer words, in any case but with the same accents" {
  expect is_match("stras*", each("Straße", "STRAẞE", "stras", "Strassburg"))
  expect not is_match("stras*", "stra Hauptstraße")
  expect not is_match("stras", "Straße")
  expect is_match("certif*", "certi\u{fb01}ed")
  expect not is_match("cafe*", "café cafe\u{301}s")
  expect is_match("café*", "cafe\u{301}s")
  expect not is_match("x*", "x\u{304}")
  expect is_match("x\u{304}*", "x\u{304}s")
  expect is_match("क*", "किताब")
}
