// Makes up text that has every kind of word and separator.

import random

const plain_pieces: List<Text> = [
  " ",
  " ",
  " ",
  "\n",
  "\n\n",
  "\n# ",
  "\n## ",
  ". ",
  "a",
  "A",
  "the",
  "The",
  "z9",
  "0",
  "@[`\{/:",
  "\u{10}",
  "sixteenlettersss",
  "Fifteenletterss",
  "—",
  "“",
  "’",
  "\u{2010}",
  "\u{2027}",
]

const other_pieces: List<Text> = [
  "é",
  "É",
  "e\u{301}",
  "ß",
  "\u{fb01}",
  "\u{ad}",
  "\u{200b}",
  "\u{200f}",
  "\u{2028}",
  "\u{a0}",
  "₀",
  "z₉",
  "²",
  "中",
  "😀",
  "\u{212a}",
  "\u{ff21}",
  "\u{fdfa}",
]

pub fn random_text(edit rng: random.Rng, max_pieces: Size) -> Text {
  one_other_in = 1 << rng.below(10)
  var text = ""
  for _ in 0..rng.below(max_pieces + 1) {
    pieces = if rng.below(one_other_in) == 0 { other_pieces[..] } else { plain_pieces[..] }
    text.add(pieces[rng.below(pieces.size)])
  }

  text
}
