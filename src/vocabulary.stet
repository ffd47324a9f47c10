// Numbers words from 1, in the order that they're first seen. Indexing does this for every word of
// every document, so it's an open-addressed table in which a short plain word is its own key.
//
// Its size is fixed, so that it stays in the cache. The caller starts a new one when it's full.

import masks
import ./bits { block_at }
import ./word_map { WordMap, lower_case_bit, margin, word_starts }

part proofs/vocabulary

pub type Id = u16

pub const id_count = 1 << 16

// Text is numbered a stretch at a time. Each word in one needs a separator.
pub const stretch_bytes = 2048
pub const max_stretch_words = stretch_bytes / 2

const slot_bits = 17
const slot_count = 1 << slot_bits
const vacant: Id = 0

// A hash has 32 bits to choose a slot by, and a probe needs vacant slots to end soon.
claim 1 <= slot_bits <= 32 and slot_count >= 2 * id_count

const short_word_bytes = 12

// A short word's key has three digits of base 40 in each 16 bits, so it never has all of these.
const long_word_mark: u64 = 0xffff

// Letters are 1 to 26, digits 27 to 36, and anything else is 0.
inline fn code_of(byte: u8) -> u8 {
  claim result == match byte {
    'a'..='z' => byte - 'a' + 1
    'A'..='Z' => byte - 'A' + 1
    '0'..='9' => byte - '0' + 27
    else => 0
  }

  letter = (byte | lower_case_bit) -% 'a'
  digit = byte -% '0'
  if letter < 26 { letter +% 1 } else if digit < 10 { digit +% 27 } else { 0 }
}

spec fn are_codes(codes: u64) -> Bool {
  every k in 0..8 { byte_of(codes, k) <= 36 }
}

// The codes up to the first 0, followed by 0s.
spec fn word_code(low: u64, high: u64, at: Int) -> Int {
  opaque

  require 0 <= at < 16

  if at < 8 {
    code_before_end(low, at)
  } else if has_end(low) {
    0
  } else {
    code_before_end(high, at - 8)
  }
}

spec fn code_before_end(codes: u64, at: Int) -> Int {
  require 0 <= at < 8

  if any k in 0..8 { k < at and byte_of(codes, k) == 0 } { 0 } else { byte_of(codes, at) }
}

spec fn has_end(codes: u64) -> Bool {
  any k in 0..8 { byte_of(codes, k) == 0 }
}

spec fn is_short(low: u64, high: u64) -> Bool { word_code(low, high, short_word_bytes) == 0 }

// A short word has the same key wherever it stands, and no other word has that key.
pub proof fn keys_match_just_if_words_do(low: u64, high: u64, other_low: u64, other_high: u64) {
  require are_codes(low), are_codes(high), are_codes(other_low), are_codes(other_high)
  require is_short(low, high)
  claim (short_key(low, high) == short_key(other_low, other_high))
    == (is_short(other_low, other_high) and every at in 0..short_word_bytes {
      word_code(low, high, at) == word_code(other_low, other_high, at)
    })

  key_has_digits(low, high)
  key_has_digits(other_low, other_high)

  lanes_decide(short_key(low, high), short_key(other_low, other_high))
}

// Takes the codes of 16 bytes, and returns the key of the word that they start with. If that isn't
// short, it returns just `long_word_mark`, which is no word's key.
inline fn short_key(low: u64, high: u64) -> u64 {
  low_ends = (low -% 0x0101_0101_0101_0101) & 0x8080_8080_8080_8080
  rest = if low_ends == 0 { high } else { 0 }
  rest_ends = (rest -% 0x01_0101_0101) & 0x80_8080_8080
  first_eight = low & (low_ends ^ (low_ends -% 1))
  last_four = rest & (rest_ends ^ (rest_ends -% 1))

  even_bytes: u64 = 0x00ff_00ff_00ff_00ff
  digits =
    times_40((last_four | (last_four <<% 24)) & even_bytes) +% ((first_eight >> 8) & even_bytes)
  if rest_ends == 0 { long_word_mark } else { times_40(digits) +% (first_eight & even_bytes) }
}

// Multiplies each 16 bits, by shifts, since vectors of 64-bit numbers are slow to multiply.
inline fn times_40(x: u64) -> u64 { (x <<% 5) +% (x <<% 3) }

inline fn home_of(key: u64) -> u64 {
  claim result < slot_count

  mixed = (key & 0xffff_ffff) *% 0x9e37_79b1 +% (key >> 32) *% 0x85eb_ca6b
  ((mixed ^ (mixed >> 32)) & 0xffff_ffff) >> (32 - slot_bits)
}

pub type Vocabulary {
  slots: List<Id> = List.filled(slot_count, vacant),
  keys: List<u64> = List.filled(id_count, u64(0)),
  // Word n is `spellings[ends[n - 1]..ends[n]]`.
  spellings: List<u8> = [],
  ends: List<Size> = [0],
  // The words that aren't short and plain.
  keyless: Map<List<u8>, Id> = Map(),
  stretch: Stretch = Stretch {},
}
  claim @slots.size == slot_count and @keys.size == id_count

pub fn Vocabulary.new() -> Vocabulary { Vocabulary {} }

pub fn Vocabulary.count(self) -> Size { @ends.size - 1 }

pub fn Vocabulary.has_room_for_stretch(self) -> Bool { @count() + max_stretch_words < id_count }

pub fn Vocabulary.word(self, id: Id) -> [u8] { @spellings[@ends[id - 1]..@ends[id]] }

// Adds the word if it's new. It has to be one that `words.each_word` gave.
pub fn Vocabulary.number(edit self, word: [u8]) -> Id {
  if word.size > short_word_bytes or not word_map.is_plain_spelling(word) {
    if @keyless.get(word) is some(id) { return id }
    id = @add_spelling(word)
    @keyless[word] = id
    return id
  }

  var codes = [u8(0); 16]
  for at, byte in word { codes[at] = code_of(byte) }
  key = short_key(codes.load_le64(0), codes.load_le64(8))
  slot = @find_slot(key)
  if @slots[slot] == vacant {
    id = @add_spelling(word)
    @slots[slot] = id
    @keys[id] = key
  }

  @slots[slot]
}

fn Vocabulary.add_spelling(edit self, word: [u8]) -> Id {
  @spellings.extend(word)
  @ends.push(@spellings.size)
  u16(@count())
}

// Returns the slot that has the key, or else the one where it would go.
inline fn Vocabulary.find_slot(self, key: u64) -> Size {
  claim never panics
  claim result < slot_count and (@slots[result] == vacant or @keys[@slots[result]] == key)

  var slot = Int(home_of(key))
  while @slots[slot] != vacant and @keys[@slots[slot]] != key { slot = (slot + 1) % slot_count }
  slot
}

// Brings the table back into the cache in order, which is much faster than missing on each line.
pub fn Vocabulary.prefetch(self) {
  for slot in 0..slot_count by 32 { @slots.prefetch(slot) }
  for id in 0..@count() by 8 { @keys.prefetch(id) }
}

// Numbers each plain word that starts in the stretch at `start`.
pub simd fn Vocabulary.number_stretch(edit self, words: WordMap, start: Size, edit ids: [Id]) {
  require start % 64 == 0, ids.size == max_stretch_words

  count = @stretch.read_words(words, start / 64)
  @stretch.make_keys(count)
  @stretch.guess_ids(@slots, @keys, edit ids[..count])

  for first in 0..count by 64 {
    row = ids[first..first + 64]
    var misses = masks.bitmask_x64(k => row[k] == vacant)
    while misses != 0 and first + misses.trailing_zeros() < count {
      index = first + misses.trailing_zeros()
      ids[index] = @slots[@find_slot(@stretch.lows[index])]
      if ids[index] == vacant {
        at = start + @stretch.starts[index]
        ids[index] = @number(words.text[at..at + words.plain_size(at)].lower_ascii())
      }

      misses &= misses - 1
    }
  }
}

// Words are read this many at a time, whether or not they're there, to save on branches.
const words_per_step = 4

const stretch_room = max_stretch_words + 16

// Scratch space for one stretch. `lows` and `highs` have the codes of each word's first 16 bytes,
// and then its key and its home slot.
type Stretch {
  codes: [u8; stretch_bytes + 64] = [0; stretch_bytes + 64],
  starts: [u16; stretch_room] = [0; stretch_room],
  lows: [u64; stretch_room] = [0; stretch_room],
  highs: [u64; stretch_room] = [0; stretch_room],
}

// Returns how many words there are.
simd fn Stretch.read_words(edit self, words: WordMap, first_block: Size) -> Size {
  block_count = min(stretch_bytes / 64, (words.text.size - margin) / 64 - first_block)
  if block_count <= 0 { return 0 }

  text = words.text[64 * first_block..]
  for block in 0..block_count {
    text.prefetch(64 * block + stretch_bytes)
    bytes = block_at(text, 64 * block)
    for k in 0..64 { @codes[64 * block + k] = code_of(bytes[k]) }
  }

  after = text[64 * block_count..64 * block_count + margin]
  for k in 0..margin { @codes[64 * block_count + k] = code_of(after[k]) }

  var count = 0
  for block in 0..block_count {
    var starts = word_starts(words.plain, first_block + block), next = count
    count += starts.count_ones()
    while next < count {
      if next > max_stretch_words { panic("each word needs a separator") }
      for k in 0..words_per_step {
        at = 64 * block + starts.trailing_zeros()
        @starts[next + k] = u16(at)
        @lows[next + k] = @codes.load_le64(at)
        @highs[next + k] = @codes.load_le64(at + 8)
        starts &= starts -% 1
      }

      next += words_per_step
    }
  }

  count
}

simd fn Stretch.make_keys(edit self, count: Size) {
  require count <= max_stretch_words

  for first in 0..count by 8 {
    var keys = [u64(0); 8]
    for k in 0..8 { keys[k] = short_key(@lows[first + k], @highs[first + k]) }
    for k in 0..8 { @lows[first + k] = keys[k] }
    for k in 0..8 { @highs[first + k] = home_of(keys[k]) }
  }
}

// Gives each word the id in its home slot if that's the right one, and otherwise `vacant`. Nothing
// here branches on a lookup, so the processor can have many under way at once.
simd fn Stretch.guess_ids(edit self, slots: [Id], keys: [u64], edit ids: [Id]) {
  require slots.size == slot_count, keys.size == id_count, ids.size <= max_stretch_words

  for at in 0..ids.size { ids[at] = slots[Int(@highs[at])] }
  for at in 0..ids.size { @highs[at] = keys[ids[at]] }
  for at in 0..ids.size {
    ids[at] = if @highs[at] == @lows[at] { ids[at] } else { vacant }
  }
}
