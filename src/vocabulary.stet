// Numbers words from 1, in the order that they're first seen. Indexing does this for every word of
// every document, so it's an open-addressed table in which a short plain word is its own key.
//
// Its size is fixed, so that it stays in the cache. The caller starts a new one when it's full.

import hint
import ./word_map { WordMap, is_plain, margin, word_starts }

pub type Id = u16

pub const id_count = 1 << 16

// Text is numbered a stretch at a time. Each word in one needs a separator.
pub const stretch_bytes = 4096
pub const max_stretch_words = stretch_bytes / 2

const slot_bits = 18
const slot_count = 1 << slot_bits
const vacant: Id = 0

// A word's first 16 bytes without their case bits, and then zeros. Only words of fewer bytes are
// stored by their keys, so a longer word's key matches none.
data Key { low: u64 = 0, high: u64 = 0 }

const key_bytes = 16

const key_masks: List<Key> = List.filled_by(key_bytes + 1, size => {
  Key { low: caseless_mask(min(size, 8)), high: caseless_mask(max(size - 8, 0)) }
})

fn caseless_mask(size: Size) -> u64 {
  if size == 0 { 0 } else { u64(0x5f5f_5f5f_5f5f_5f5f) >> (64 - 8 * size) }
}

inline fn key_at(text: [u8], at: Size, size: Size) -> Key {
  mask = key_masks[size]
  Key { low: text.load_le64(at) & mask.low, high: text.load_le64(at + 8) & mask.high }
}

inline fn Key.home(self) -> Size {
  Int((@low *% 0x9e37_79b9_7f4a_7c15 +% @high *% 0xc2b2_ae3d_27d4_eb4f) >> (64 - slot_bits))
}

pub type Vocabulary {
  slots: List<Id> = List.filled(slot_count, vacant),
  keys: List<Key> = List.filled(id_count, Key {}),
  keyless: Map<List<u8>, Id> = Map(),
  // Word n is `spellings[ends[n - 1]..ends[n]]`.
  spellings: List<u8> = [],
  ends: List<Size> = [0],
  misses: List<Miss> = List.filled(max_stretch_words, Miss {}),
}

// A word that isn't in its home slot, by its place among the stretch's words and among its bytes.
data Miss { index: u16 = 0, at: u16 = 0 }

pub fn Vocabulary.new() -> Vocabulary { Vocabulary {} }

pub fn Vocabulary.count(self) -> Size { @ends.size - 1 }

pub fn Vocabulary.has_room_for_stretch(self) -> Bool { @count() + max_stretch_words < id_count }

pub fn Vocabulary.word(self, id: Id) -> [u8] { @spellings[@ends[id - 1]..@ends[id]] }

// Adds the word if it's new. It has to be one that `words.each_word` gave.
pub fn Vocabulary.number(edit self, word: [u8]) -> Id {
  if word.size >= key_bytes or not word_map.is_plain_spelling(word) {
    if @keyless.get(word) is some(id) { return id }
    @spellings.extend(word)
    id = @end_spelling()
    @keyless[word] = id
    return id
  }

  var padded = [u8(0); key_bytes]
  padded[..word.size].copy_from(word)
  @number_by_key(key_at(padded, 0, word.size), word)
}

inline fn Vocabulary.number_by_key(edit self, key: Key, word: [u8]) -> Id {
  var slot = key.home()
  while @slots[slot] != vacant {
    if @keys[@slots[slot]] == key { return @slots[slot] }
    slot = (slot + 1) % slot_count
  }

  for byte in word { @spellings.push(byte.lower_ascii()) }
  id = @end_spelling()
  @slots[slot] = id
  @keys[id] = key
  id
}

fn Vocabulary.end_spelling(edit self) -> Id {
  @ends.push(@spellings.size)
  u16(@count())
}

// Numbers each plain word that starts in the stretch at `start`.
pub simd fn Vocabulary.number_stretch(edit self, words: WordMap, start: Size, edit ids: [Id]) {
  require start % 64 == 0, ids.size == max_stretch_words

  miss_count = guess_ids(words, start / 64, @slots, @keys, edit ids, edit @misses)
  for number in 0..miss_count {
    miss = @misses[number]
    text = words.text[start + miss.at..]
    size = words.plain_size(start + miss.at)
    ids[miss.index] = if size < key_bytes {
      @number_by_key(key_at(text, 0, size), text[..size])
    } else {
      @number(text[..size].lower_ascii())
    }
  }
}

// Gives each word the id that's in its home slot, and lists those for which that's wrong. Nothing
// here branches on a lookup, so the processor can have many under way at once.
simd fn guess_ids(
  words: WordMap,
  first_block: Size,
  slots: [Id],
  keys: [Key],
  edit ids: [Id],
  edit misses: [Miss],
) -> Size {
  require slots.size == slot_count, keys.size == id_count
  require ids.size == max_stretch_words, misses.size == max_stretch_words

  hint.no_inline()

  (text, plain) = (words.text, words.plain[..])
  var count = 0, miss_count = 0
  for step in 0..min(stretch_bytes / 64, (text.size - margin) / 64 - first_block) {
    block = first_block + step
    window = text[64 * block..64 * block + 64 + key_bytes]
    (gaps, next_gaps) = (~plain[block], ~plain[block + 1] <<% 1)
    var starts = word_starts(plain, block)
    while starts != 0 {
      at = starts.trailing_zeros()
      size = ((gaps >> at) | (next_gaps <<% (63 - at)) | (1 << key_bytes)).trailing_zeros()
      key = key_at(window, at, size)
      id = slots[key.home()]
      ids[count] = id
      misses[miss_count] = Miss { index: u16(count), at: u16(64 * step + at) }
      miss_count += Int(((keys[id].low ^ key.low) | (keys[id].high ^ key.high)) != 0)
      count += 1
      starts &= starts - 1
    }
  }

  miss_count
}
