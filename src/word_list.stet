// One word's paragraph numbers in rising order, with skip points.
//
//   LEB128         how many paragraphs there are
//   16 bytes each  a skip point for every 64th paragraph: its number, and the offset of the gap that
//                  follows it, both as little-endian u64s
//   LEB128 each    the gaps: how many paragraphs without the word come before the next one with it

import leb128
import ./numbers { Malformed }

const skip_step = 64
const skip_bytes = 16

// What a cursor has in place of a paragraph, before the first and after the last. They compare with
// real paragraphs as you'd expect.
pub const before_start = -1
pub const past_end = Int.max_value()

pub type Builder { gaps: List<u8> = [], count: Size = 0, last: Int = before_start }

pub fn Builder.new() -> Builder { Builder {} }

pub fn Builder.add(edit self, paragraph: Size) {
  require paragraph > @last

  leb128.put(edit @gaps, u64(paragraph - @last - 1))
  @last = paragraph
  @count += 1
}

pub fn Builder.encode(self) -> List<u8> {
  var encoded = List<u8>(), at = 0, paragraph = before_start
  leb128.put(edit encoded, u64(@count))
  for _ in 0..@count / skip_step {
    for _ in 0..skip_step {
      gap = leb128.read(@gaps, edit at) else panic("each paragraph has a gap")
      paragraph += Int(gap) + 1
    }

    encoded.put_le64(u64(paragraph))
    encoded.put_le64(u64(at))
  }

  encoded.extend(@gaps)
  encoded
}

// A place in an encoded list, between two of its paragraphs. It only moves forward.
pub type Cursor {
  pub readonly count: Size,
  pub readonly previous: Int = before_start,
  pub readonly current: Int = before_start,
  skips: [u8],
  gaps: [u8],
  next_skip: Size = 0,
  next_gap: Int = 0,
}

// The cursor has no paragraph until its first `seek`.
pub fn Cursor.new(encoded: [u8]) -> Cursor {
  claim never panics

  var at = 0
  count = leb128.read(encoded, edit at) else fail Malformed {}
  if count > u64(encoded.size) { fail Malformed {} }
  skips = encoded.slice(at, at + Int(count) / skip_step * skip_bytes) else fail Malformed {}
  Cursor { count: Int(count), skips, gaps: encoded[at + skips.size..] }
}

// Moves on to the first paragraph at or after `target`.
pub fn Cursor.seek(edit self, target: Size) {
  claim never panics
  claim if succeeds { @current >= target }
  claim if succeeds and old @current < target { @previous < target }

  if @current >= target { return }
  @skip_toward(target)
  while @current < target { @advance() }
}

fn Cursor.advance(edit self) {
  @previous = @current
  if @next_gap == @gaps.size {
    @current = past_end
    return
  }

  coded = leb128.read(@gaps, edit @next_gap) else fail Malformed {}
  gap = Size.of(coded) else fail Malformed {}
  @current += gap + 1
}

// Jumps to the last skip point that's before `target`, if one lies ahead. The stride doubles and
// then halves, so a short jump is cheap and a long one is logarithmic.
fn Cursor.skip_toward(edit self, target: Size) {
  if not @skip_is_before(@next_skip, target) { return }

  var skip = @next_skip, stride = 1
  while @skip_is_before(skip + stride, target) {
    skip += stride
    stride *= 2
  }

  while stride > 1 {
    stride /= 2
    if @skip_is_before(skip + stride, target) { skip += stride }
  }

  @current = Int(@skips.load_le64(skip * skip_bytes))
  @next_gap = Size.of(@skips.load_le64(skip * skip_bytes + 8)) else fail Malformed {}
  @next_skip = skip + 1
}

fn Cursor.skip_is_before(self, skip: Size, target: Size) -> Bool {
  skip < @skips.size / skip_bytes and @skips.load_le64(skip * skip_bytes) < u64(target)
}
