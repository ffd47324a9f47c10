import random
import ./sample_text { random_text }

// Puts a space for each character of a picture's data.
fn blank_pictures(text: Str) -> Text {
  var blanked = "", is_data = false
  for char in text.chars {
    is_data = (is_data or text.bytes[..blanked.size].ends_with(";base64,"))
      and char is 'a'..='z' | 'A'..='Z' | '0'..='9' | '+' | '/' | '='
    blanked.push_char(if is_data { ' ' } else { char })
  }

  blanked
}

// Compares the map with splitting one character at a time.
fn check_words(text: Str) {
  map = WordMap.of(text) else panic("the text is UTF-8")
  var places = Map<List<u8>, List<Size>>(), count = 0
  words.each_word(blank_pictures(text), (at, word) => {
    expect map.words_before(at) == count
    places.get_or_insert(word, []).push(at)
    count += 1
  })

  expect map.words_before(text.size) == count
  for word, expected in places {
    check_finder(map, Pattern { spelling: word.utf8_lossy() }, expected)
  }
}

fn check_finder(map: WordMap, pattern: Pattern, expected: [Size]) {
  var finder = Finder(map, pattern), from = 0
  for at in expected {
    expect finder.next(from) == at
    from = at + 1
  }

  expect finder.next(from) is none
}

test "a beginning is found in plain words and spelled ones" (seed: u64) {
  var rng = random.new(seed)
  text = random_text(edit rng, 400)
  map = WordMap.of(text) else panic("the text is UTF-8")
  for spelling in ["a", "th", "0", "é", "f", "s", "sixteenlettersss", "sixteenlettersssa"] {
    var expected = List<Size>()
    words.each_word(text, (at, word) => if word.starts_with(spelling) { expected.push(at) })
    check_finder(map, Pattern { spelling, is_beginning: true }, expected)
  }
}

test "agrees with splitting one character at a time" (pieces: List<Text>) {
  check_words(pieces.join(""))
}

test "agrees on text that mixes every kind of word" (seed: u64) {
  var rng = random.new(seed)
  check_words(random_text(edit rng, 400))
}

test "words are whole wherever they fall in a block" {
  for indent in 0..130 {
    for size in [1, 2, 63, 64, 65, 200] {
      start = " ".repeat(indent) + "x".repeat(size)
      for end in ["", ".Y z", "—y" + " ".repeat(80), "éy" + " ".repeat(80)] {
        check_words(start + end)
      }
    }
  }
}

test "a picture has no words, wherever it falls in a block" {
  for indent in 0..70 {
    for size in [0, 1, 17, 64, 200] {
      start = "{" ".repeat(indent)}é;base64,{"x/y+z=".repeat(size).first_bytes(size)}"
      for end in ["", "éx", "\u{ad}x", "—x", ";base64,x y", ";BASE64,x"] {
        for padding in [0, 80] { check_words(start + end + " ".repeat(padding)) }
      }
    }
  }
}

test "each character near the usual punctuation splits words as it should" {
  for code in 0x2000..0x2080 {
    char = try Char.of(u32(code))
    check_words("a{char}b ".repeat(30))
  }
}

test "accepts just the texts that are UTF-8" (seed: u64, bytes: List<u8>) {
  var rng = random.new(seed)
  whole = random_text(edit rng, 200) + " "
  for byte in bytes + [0x80, 0x94, 0xe2, ' '] {
    var text = copy whole.bytes
    text[rng.below(text.size)] = byte
    expect (WordMap.of(text) is none) == (text.utf8() is none)
  }
}

test "a broken dash is refused wherever it falls in a block" {
  broken: List<u8> = each([0xe2], [0xe2, 0x80], [0x80, 0x94], [0xe2, 0x80, 0x94, 0x94])
  for indent in 0..200 {
    expect WordMap.of(concat([" ".repeat(indent), broken, " ".repeat(200 - indent)])) is none
  }
}
