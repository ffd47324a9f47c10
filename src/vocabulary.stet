// Numbers words in the order that they're first seen. Indexing does this for every word of every
// document, so it's an open-addressed table in which a short word is its own key.

import xxh

const short_word_bytes = 8
const first_slot_bits = 6

// No word has this key, since none is empty or has a zero byte.
const vacant: u64 = 0

// UTF-8 never has this byte, so with it a long word's key can't be a short word's.
const long_word_mark: u64 = 0xff

data Slot { key: u64 = vacant, number: Size = 0 }

pub type Vocabulary {
  slots: List<Slot>,  // a power of two of them, at most half in use
  slot_bits: Int where 1 <= it < 64,
  // Word n is `spellings[starts[n]..starts[n + 1]]`.
  spellings: List<u8> = [],
  starts: List<Size> = [0],
}

pub fn Vocabulary.new() -> Vocabulary {
  Vocabulary { slots: List.filled(1 << first_slot_bits, Slot {}), slot_bits: first_slot_bits }
}

pub fn Vocabulary.count(self) -> Size { @starts.size - 1 }

pub fn Vocabulary.word(self, number: Size) -> [u8] {
  @spellings[@starts[number]..@starts[number + 1]]
}

// Adds the word if it's new. It has to be one that `words.each_word` gave.
pub inline fn Vocabulary.number(edit self, word: [u8]) -> Size {
  is_short = word.size <= short_word_bytes
  key = if is_short { word.load_le64_padded() } else { xxh.xxh64(word) | long_word_mark }
  var at = @home(key)
  loop {
    slot = @slots[at]
    if slot.key == vacant { return @insert(at, key, word) }
    if slot.key == key and (is_short or @word(slot.number) == word) { return slot.number }
    at = (at + 1) & (@slots.size - 1)
  }
}

// Fibonacci hashing, which takes the top bits of a product.
fn Vocabulary.home(self, key: u64) -> Size {
  Int((key *% 0x9e37_79b9_7f4a_7c15) >> (64 - @slot_bits))
}

fn Vocabulary.insert(edit self, at: Size, key: u64, word: [u8]) -> Size {
  number = @count()
  @slots[at] = Slot { key, number }
  @spellings.extend(word)
  @starts.push(@spellings.size)
  if 2 * @count() > @slots.size { @grow() }
  number
}

fn Vocabulary.grow(edit self) {
  @slot_bits += 1
  for slot in replace(edit @slots, List.filled(1 << @slot_bits, Slot {})) {
    if slot.key == vacant { continue }
    var at = @home(slot.key)
    while @slots[at].key != vacant { at = (at + 1) & (@slots.size - 1) }
    @slots[at] = slot
  }
}
