import random
import ./sample_text { random_text }

fn split(text: Str) -> Text {
  var found = List<Text>()
  each_word(text, (_, word) => found.push(word.utf8_lossy()))
  found.join("|")
}

expect split("") == ""
expect split("**ISO-27001** certified, 24/7.") == "iso|27001|certified|24|7"
expect split("the client’s “Zürich”—office") == "the|client|s|zürich|office"
expect split("CAFÉ cafe\u{301} cafe") == "café|café|cafe"
expect split("Straße STRASSE") == "strasse|strasse"
expect split("certi\u{fb01}ed en\u{ad}crypted") == "certified|encrypted"
expect split("SO₄²⁻ x₊y") == "so4|x|y"
expect split("a\u{a0}b\u{200b}c¹ Acme™ ✔\u{fe0f}") == "a|b|c|acme"

test "in any text, a subscript is its digit, and a superscript splits words" (seed: u64) {
  var rng = random.new(seed)
  superscripts = "⁰¹²³⁴⁵⁶⁷⁸⁹".char_list()
  for digit, subscript in "₀₁₂₃₄₅₆₇₈₉".char_list() {
    parts = List.filled_by(4, _ => random_text(edit rng, 3))
    expect split(parts.join("{subscript}")) == split(parts.join("{digit}"))
    expect split(parts.join("{superscripts[digit]}")) == split(parts.join(" "))
  }
}

test "ASCII's shortcut agrees with Unicode's tables" {
  for byte in 0..0x80 {
    char = Char(u8(byte))
    expect not unicode.is_default_ignorable(char)
    expect role_of(char) == if is_word_char(char) { :letter } else { :separator }
  }
}

// `--where` prints words as they're spelled.
test "no word has a character that's unsafe to print" {
  for code in 0..0x11_0000 {
    char = Char.of(u32(code)) else continue
    if char.is_unsafe_to_print() { expect role_of(char) != :letter }
  }
}
