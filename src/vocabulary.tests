import random

test "numbers short and long words as a Map does" (seed: u64) {
  var rng = random.new(seed), vocabulary = Vocabulary(), plain = Map<Text, Int>()
  for _ in 0..1000 {
    word = "a".repeat(rng.below(20)) + "{rng.below(30)}"
    next = plain.size
    number = plain.get_or_insert(word, next)
    expect vocabulary.number(word) == number
    expect vocabulary.word(number) == word.bytes
  }

  expect vocabulary.count() == plain.size
}
