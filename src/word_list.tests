import random

fn builder_of(paragraphs: [Int]) -> Builder {
  var builder = Builder()
  for paragraph in paragraphs { builder.add(paragraph) }
  builder
}

fn check_seek(edit cursor: Cursor, paragraphs: [Int], target: Size) {
  cursor.seek(target)
  expect cursor.previous == (paragraphs.last_where(each => each < target) else before_start)
  expect cursor.current == (paragraphs.first_where(each => each >= target) else past_end)
}

test "a run of seeks finds the neighbors that a scan does" (seed: u64) {
  var rng = random.new(seed), paragraphs = List<Int>(), next = 0
  widest_gap = 1 << rng.below(40)
  for _ in 0..rng.below(1500) {
    next += rng.below(widest_gap)
    paragraphs.push(next)
    next += 1
  }

  encoded = builder_of(paragraphs).encode()
  var cursor = Cursor(encoded), target = 0
  expect cursor.count == paragraphs.size
  for _ in 0..40 {
    check_seek(edit cursor, paragraphs, target)
    target += rng.below(widest_gap << rng.below(10))
  }
}

test "every target is found, in lists that end around a skip point" {
  paragraphs = List.filled_by(each(0, 1, 63, 64, 65, 128, 129, 640), i => 2 * i + 1)
  encoded = builder_of(paragraphs).encode()
  for target in 0..2 * paragraphs.size + 2 {
    var cursor = Cursor(encoded)
    check_seek(edit cursor, paragraphs, target)
  }
}

test "a seek doesn't read the gaps that it can skip" {
  var encoded = builder_of(List.filled_by(1000, i => i)).encode()
  gaps_start = encoded.size - 1000
  encoded[gaps_start..gaps_start + 960].fill(0xff)
  var cursor = Cursor(encoded)
  cursor.seek(960)
  expect (cursor.previous, cursor.current) == (959, 960)
}

test "a list that's cut inside a gap is refused" {
  encoded: List<u8> = [1, 0x80]
  var cursor = Cursor(encoded)
  expect cursor.seek(0) fails Malformed {}
}
