import random

fn check_seek(edit cursor: Cursor, paragraphs: [Size], target: Size) {
  cursor.seek(target)
  expect cursor.previous == (paragraphs.last_where(each => each < target) else before_start)
  expect cursor.current == (paragraphs.first_where(each => each >= target) else past_end)
}

test "a run of seeks finds the neighbors that a scan does" (seed: u64) {
  var rng = random.new(seed), paragraphs = List<Size>(), next = 0
  widest_gap = 1 << rng.below(40)
  for _ in 0..rng.below(1500) {
    next += rng.below(widest_gap)
    paragraphs.push(next)
    next += 1
  }

  list = WordList.of(paragraphs)
  var cursor = Cursor(list), target = 0
  expect cursor.count == paragraphs.size
  for _ in 0..40 {
    check_seek(edit cursor, paragraphs, target)
    target += rng.below(widest_gap << rng.below(10))
  }
}

test "every target is found, in lists that end around a skip point" {
  step = each(2, 20)  // These make blocks of bits and of numbers.
  paragraphs = List<Size>.filled_by(each(0, 1, 127, 128, 129, 256, 257, 640), i => step * i + 1)
  list = WordList.of(paragraphs)
  for place in 0..2 * paragraphs.size + 2 {
    target = place / 2 * step + place % 2
    var cursor = Cursor(list)
    check_seek(edit cursor, paragraphs, target)
  }
}

test "a seek doesn't read the blocks that it can skip" {
  var list = WordList.of(List<Size>.filled_by(1000, i => i))
  list.bytes[..list.skips[7].start].fill(0)
  var cursor = Cursor(list)
  cursor.seek(896)
  expect (cursor.previous, cursor.current) == (895, 896)
}

test "a piece that's cut inside a number or a block is refused" {
  piece: List<u8> = each([], [0, 5], [1, 200, 0], [1, 200, 0, 32, 0, 0xff])
  var list = WordList()
  expect list.add_piece(0, piece) fails Malformed {}
}

test "a paragraph may be at the end of one piece and the start of the next" {
  var list = WordList()
  list.add_piece(0, [0, 2, 0, 5, 0])
  list.add_piece(5, [0, 0, 0, 3, 0])
  var cursor = Cursor(list)
  for target in 0..10 { check_seek(edit cursor, [2, 5, 8], target) }
}

test "marks just its paragraphs, and refuses one that has no flag" (seed: u64) {
  var rng = random.new(seed)
  one_in = 1 << rng.below(6)
  expected = List.filled_by(rng.below(3000), _ => rng.below(one_in) == 0) + [true]
  list = WordList.of(List<Size>.filled_by(expected.size, at => at).filter(at => expected[at]))
  var flags = List.filled(expected.size, false)
  list.mark(edit flags)
  expect flags == expected
  expect list.mark(edit flags[1..]) fails Malformed {}
}
