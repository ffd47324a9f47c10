import printf
import random
import ./sample_text { random_text }

fn plain_lines(text: Str) -> Text {
  text.replace("\r\n", "\n")
    .split('\n')
    .map(line => line.split('\t').map(part => printf.replace_control_chars(part)).join("\t"))
    .join("\n")
}

fn check_text(text: Str) {
  var lines = List<u8>(), line = concat(["\t", text])
  add_lines(edit lines, text)
  expect lines == plain_lines(text).bytes

  expect is_all_printable_ascii(text) == text.bytes.all(byte => ' ' <= byte <= '~')
  clean_line(edit line, 1)
  expect line == concat(["\t", printf.replace_control_chars(text)])
}

test "agrees with the library on any text" (pieces: List<Text>) { check_text(pieces.join("")) }

test "agrees with the library on long text with few changes" (seed: u64) {
  var rng = random.new(seed)
  for separator in ["", "\r\n", "\r", "\t", "\u{7f}"] {
    parts = List.filled_by(3, _ => random_text(edit rng, 200).replace("\u{10}", ""))
    check_text(parts.join(separator))
  }
}

test "a character is judged wherever it falls in a block" {
  char = each("\u{1b}", "\u{85}", "\u{202e}", "—", "—\u{0}", "é", "\r\n")
  for indent in 0..140 {
    check_text("a".repeat(indent) + char + "b".repeat(140 - indent))
  }
}

test "each character near the usual punctuation is judged as it should be" {
  for code in 0x2000..0x2080 { check_text("a{try Char.of(u32(code))}".repeat(40)) }
}

test "a byte that isn't UTF-8 is replaced" {
  var lines = List<u8>()
  add_lines(edit lines, [u8('a'), 0x9b, 0xe2])
  expect lines == "a\u{fffd}\u{fffd}".bytes
}
