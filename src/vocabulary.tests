import random
import ./sample_text { random_text }
import ./words

test "numbers short and long words as a Map does" (seed: u64) {
  var rng = random.new(seed), vocabulary = Vocabulary(), plain = Map<Text, Int>()
  for _ in 0..1000 {
    word = "a".repeat(rng.below(20)) + "{rng.below(30)}" + "é".repeat(rng.below(2))
    next = plain.size + 1
    id = u16(plain.get_or_insert(word, next))
    expect vocabulary.number(word) == id
    expect vocabulary.word(id) == word.bytes
  }

  expect vocabulary.count() == plain.size
}

fn check_stretches(text: Str) {
  map = WordMap.of(text) else panic("the text is UTF-8")
  var vocabulary = Vocabulary(), ids = List.filled(max_stretch_words, vacant), all = List<Id>()
  for start in 0..text.size by stretch_bytes {
    vocabulary.number_stretch(map, start, edit ids)
    all.extend(ids[..map.plain_before(min(start + stretch_bytes, text.size)) - all.size])
  }

  words.each_word(text, (at, word) => {
    if map.plain_size(at) > 0 { expect all[map.plain_before(at)] == vocabulary.number(word) }
    id = vocabulary.number(word)
    expect vocabulary.word(id) == word
  })
}

test "a stretch's words get the numbers that they would one at a time" (seed: u64) {
  var rng = random.new(seed)
  check_stretches(random_text(edit rng, 3000))
}

test "so do the most words that fit, words of every size, and words whose homes collide" {
  check_stretches("a ".repeat(stretch_bytes + 100))
  check_stretches(List.filled_by(150, size => "X".repeat(size)).join(" "))
  check_stretches(List.filled_by(5000, n => "Word{n * n}").join(" "))
}

test "words that differ in one byte, at any place, have different keys" {
  filler = each("a", "9")
  var text = ""
  for size in 1..=short_word_bytes + 2 {
    for at in 0..size {
      for char in "abcdefghijklmnopqrstuvwxyz0123456789".chars {
        text.add("{filler.repeat(at)}{char}{filler.repeat(size - at - 1)} ")
      }
    }
  }

  check_stretches(text)
}
