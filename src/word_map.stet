// Finds all of a document's words in one pass, 64 bytes at a time, and checks that it's UTF-8.
//
// Nearly every word is *plain*: ASCII letters and digits, with ASCII, a dash or a curly quote on
// either side. Those are only marked where they stand. The rest are spelled out by words.stet, and
// so are the last few, which leaves a margin for reading past any plain word. An embedded
// picture has no words of either kind.

import masks
import ./bits { block_at, is_in_punctuation, ones_below, prefetch_distance, punctuation_bytes }
import ./pictures
import ./span { Span }
import ./terms { Pattern }
import ./words

pub const margin = 16

// Setting this bit puts a letter in lower case, and leaves a digit as it is.
pub const lower_case_bit: u8 = 0x20

// It's at `at` in the text, and its spelling is `start..end` of all the spellings.
pub data SpelledWord { at: Size, start: Size, end: Size }

pub type WordMap {
  pub readonly text: [u8],
  // A bit for each byte, which is set in a plain word. A block of 0s follows the text.
  pub readonly plain: List<u64>,
  pub readonly spelled: List<SpelledWord> = [],
  spellings: List<u8> = [],
  pictures: List<Span>,
  plain_before_block: List<Size> = [],
}

// Returns none unless the text is UTF-8.
pub fn WordMap.of(text: [u8]) -> WordMap? {
  plain = List.filled(text.size / 64 + 2, u64(0))
  var map = WordMap { text, plain, pictures: pictures.find(text) }, done = 0
  marked_blocks = max(text.size - margin, 0) / 64
  for (block, unusual) in mark_words(text, edit map.plain[..marked_blocks]) {
    var rest = unusual
    while rest != 0 {
      at = 64 * block + rest.trailing_zeros()
      if at >= done { done = try map.spell_around(at, at, done) }
      rest &= rest - 1
    }
  }

  _ = try map.spell_around(max(64 * marked_blocks, done), text.size, done)
  for picture in map.pictures { unmark(edit map.plain, picture.start, picture.end) }
  map.plain_before_block = count_words(map.plain)
  map
}

pub spec fn is_letter_or_digit(byte: u8) -> Bool { byte is 'a'..='z' | 'A'..='Z' | '0'..='9' }

pub inline fn is_plain(byte: u8) -> Bool {
  claim result == is_letter_or_digit(byte)

  ((byte | lower_case_bit) -% 'a' < 26) | (byte -% '0' < 10)
}

pub fn is_plain_spelling(word: [u8]) -> Bool { word.all(byte => byte is 'a'..='z' | '0'..='9') }

spec fn marks_plain(text: [u8], block: Int, mask: u64) -> Bool {
  0 <= 64 * block <= text.size - 64
    and every k in 0..64 { has_bit(mask, k) == is_letter_or_digit(text[64 * block + k]) }
}

spec fn marks_unusual(text: [u8], block: Int, mask: u64) -> Bool {
  0 <= 64 * block <= text.size - 64 and every k in 0..64 {
    has_bit(mask, k)
      == (text[64 * block + k] >= 0x80 and not is_in_punctuation(text, 64 * block + k))
  }
}

// Marks the ASCII letters and digits. Returns each block that has bytes beyond ASCII, other than
// the punctuation from U+2010 to U+2027, with a mask of those bytes.
simd fn mark_words(text: [u8], edit plain: [u64]) -> List<(Size, u64)> {
  claim every block, mask in plain { marks_plain(text, block, mask) }
  claim every each in result { marks_unusual(text, each.0, each.1) }
  claim every block in 0..plain.size {
    marks_unusual(text, block, 0) or any each in result { each.0 == block }
  }

  var found = List<(Size, u64)>(), carried: u64 = 0
  for block in 0..plain.size {
    // This is all that one block needs to know of those before it.
    invariant carried == bits.carried_to(text, 64 * block)

    text.prefetch(64 * block + prefetch_distance)
    (letters, unusual) = mark_block(text, block, edit carried)
    plain[block] = letters
    if unusual != 0 { found.push((block, unusual)) }
  }

  found
}

inline fn mark_block(text: [u8], block: Size, edit carried: u64) -> (u64, u64) {
  proved require carried == bits.carried_to(text, 64 * block)
  claim marks_plain(text, block, result.0) and marks_unusual(text, block, result.1)
  claim carried == bits.carried_to(text, 64 * block + 64)

  window = text[64 * block..64 * block + 66]
  bytes = block_at(window, 0)
  plain = masks.bitmask_x64(k => is_plain(bytes[k]))
  beyond_ascii = masks.bitmask_x64(k => bytes[k] >= 0x80)
  punctuation = punctuation_bytes(window, edit carried)

  (plain, beyond_ascii & ~punctuation)
}

pub inline fn may_be_in_word(byte: u8) -> Bool { is_plain(byte) or byte >= 0x80 }

// Spells out the words from `start` to `end` and any that touch them, apart from those before
// `done`. Returns where they end.
fn WordMap.spell_around(edit self, start: Size, end: Size, done: Size) -> Size? {
  var from = start, to = end
  while from > done and may_be_in_word(@text[from - 1]) { from -= 1 }
  while to < @text.size and may_be_in_word(@text[to]) { to += 1 }
  unmark(edit @plain, from, to)

  var next = @pictures.partition_point(picture => picture.end <= from)
  while next < @pictures.size and @pictures[next].start < to {
    picture = @pictures[next]
    if from < picture.start and not @spell(from, picture.start) { return none }
    from = picture.end
    next += 1
  }

  if from < to and not @spell(from, to) { none } else { to }
}

// Returns whether that part of the text is UTF-8.
fn WordMap.spell(edit self, from: Size, to: Size) -> Bool {
  words.each_word(@text[from..to].utf8() else return false, (at, word) => {
    spelling_at = @spellings.size
    @spellings.extend(word)
    @spelled.push(SpelledWord { at: from + at, start: spelling_at, end: @spellings.size })
  })

  true
}

fn unmark(edit plain: [u64], from: Size, to: Size) {
  for block in from / 64..to.ceil_div(64) {
    (low, high) = (max(from - 64 * block, 0), min(to - 64 * block, 64))
    plain[block] &= ~((u64.max_value() >> (64 - high)) & (u64.max_value() <<% low))
  }
}

spec fn follows_plain(plain: [u64], block: Int, k: Int) -> Bool {
  if k > 0 {
    has_bit(plain.get(block) else 0, k - 1)
  } else {
    has_bit(plain.get(block - 1) else 0, 63)
  }
}

// Marks the first byte of each plain word in a block.
pub inline fn word_starts(plain: [u64], block: Size) -> u64 {
  require block < plain.size
  claim every k in 0..64 {
    has_bit(result, k) == (has_bit(plain[block], k) and not follows_plain(plain, block, k))
  }

  carried = if block > 0 { plain[block - 1] >> 63 } else { 0 }
  plain[block] & ~((plain[block] <<% 1) | carried)
}

simd fn count_words(plain: [u64]) -> List<Size> {
  var before = List<Size>.filled(plain.size, 0), count = 0
  for block in 0..plain.size {
    before[block] = count
    count += word_starts(plain, block).count_ones()
  }

  before
}

pub fn WordMap.spelling(self, word: SpelledWord) -> [u8] { @spellings[word.start..word.end] }

// Returns the size of the plain word that starts at a position.
pub inline fn WordMap.plain_size(self, start: Size) -> Size {
  var end = start
  loop {
    gaps = ~@plain[end / 64] >> (end % 64)
    if gaps != 0 { return end + gaps.trailing_zeros() - start }
    end += 64 - end % 64
  }
}

pub inline fn WordMap.plain_before(self, at: Size) -> Size {
  @plain_before_block[at / 64] + ones_below(word_starts(@plain, at / 64), at % 64)
}

pub inline fn WordMap.spelled_before(self, at: Size) -> Size {
  @spelled.partition_point(word => word.at < at)
}

// Counts the words that start before a position.
pub inline fn WordMap.words_before(self, at: Size) -> Size {
  @plain_before(at) + @spelled_before(at)
}

pub fn WordMap.has(self, pattern: Pattern) -> Bool {
  var finder = Finder(self, pattern)
  finder.next(0) is not none
}

// Finds the words in a document that one pattern matches, from first to last.
pub type Finder {
  map: read WordMap,
  pattern: read Pattern,
  // The latest place of each kind that was found, or the text's size if there are no more.
  plain_at: Int,
  spelled_at: Int = -1,
  next_spelled: Size = 0,
}

pub fn Finder.new(map: read WordMap, pattern: read Pattern) -> Finder {
  Finder {
    map,
    pattern,
    plain_at: if is_plain_spelling(pattern.spelling) { -1 } else { map.text.size },
  }
}

// Returns the first place at or after `from`, which mustn't be less than it was last time.
pub inline fn Finder.next(edit self, from: Size) -> Size? {
  if @plain_at < from { @plain_at = find_plain(@map, @pattern, from) }
  while @spelled_at < from {
    candidate = @map.spelled.get(@next_spelled) else {
      @spelled_at = @map.text.size
      break
    }

    @next_spelled += 1
    if @pattern.matches(@map.spelling(candidate)) { @spelled_at = candidate.at }
  }

  at = min(@plain_at, @spelled_at)
  if at < @map.text.size { at } else { none }
}

// Tests three of the word's bytes at 64 places at once, and the rest only where those match.
simd fn find_plain(map: WordMap, pattern: Pattern, from: Size) -> Size {
  word = pattern.spelling.bytes
  text = map.text
  plain = map.plain[..max(text.size - margin, 0) / 64]
  last = min(word.size, margin) - 1
  (first_byte, middle_byte, last_byte) = (word[0], word[last / 2], word[last])
  for block in from / 64..plain.size {
    text.prefetch(64 * block + prefetch_distance)
    window = text[64 * block..64 * block + 64 + margin]
    firsts = block_at(window, 0)
    middles = block_at(window, last / 2)
    lasts = block_at(window, last)
    matches = masks.bitmask_x64(k => {
      differences = (firsts[k] ^ first_byte) | (middles[k] ^ middle_byte) | (lasts[k] ^ last_byte)
      (differences & ~lower_case_bit) == 0
    })

    var candidates = matches & ~(plain[block] <<% 1)
    while candidates != 0 {
      at = 64 * block + candidates.trailing_zeros()
      is_start = ((word_starts(plain, block) >> (at % 64)) & 1) == 1
      if at >= from and is_start and begins_with_match(text[at..], pattern) { return at }
      candidates &= candidates - 1
    }
  }

  text.size
}

inline fn begins_with_match(text: [u8], pattern: Pattern) -> Bool {
  word = pattern.spelling.bytes
  if text.size <= word.size { return false }
  if is_plain(text[word.size]) and not pattern.is_beginning { return false }
  for at, byte in word {
    if text[at].lower_ascii() != byte { return false }
  }

  true
}
