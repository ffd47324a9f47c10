fn split(text: Str) -> Text {
  var found = List<Text>()
  each_word(text, word => found.push(word.utf8_lossy()))
  found.join("|")
}

expect split("") == ""
expect split("**ISO-27001** certified, 24/7.") == "iso|27001|certified|24|7"
expect split("the client’s “Zürich”—office") == "the|client|s|zürich|office"
expect split("CAFÉ cafe\u{301} cafe") == "café|café|cafe"
expect split("Straße STRASSE") == "strasse|strasse"
expect split("certi\u{fb01}ed en\u{ad}crypted") == "certified|encrypted"
expect split("a\u{a0}b\u{200b}c¹ Acme™ ✔\u{fe0f}") == "a|b|c|acme"

test "words are whole wherever they fall in a block" {
  for indent in 0..130 {
    for size in [1, 2, 63, 64, 65, 200] {
      word = "x".repeat(size)
      expect split(" ".repeat(indent) + word) == word
      expect split(" ".repeat(indent) + word + ".Y z") == "{word}|y|z"
    }
  }
}

test "agrees with splitting one character at a time" (pieces: List<Text>) {
  text = pieces.join("")
  var plain = List<Text>()
  each_unicode_word(text.lower_ascii(), word => plain.push(word.utf8_lossy()))
  expect split(text) == plain.join("|")
}
