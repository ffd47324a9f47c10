// Splits text into words, in the spelling by which documents and queries are compared.
//
// A word is a run of letters and digits, in any script. ASCII text is split 64 bytes at a time, by
// making a mask of the bytes that can be in a word and visiting the places where it changes.

import unicode

const each_byte: u64 = 0x0101_0101_0101_0101
const high_bits: u64 = 0x8080_8080_8080_8080
const zero_width_space: Char = '\u{200b}'

// Passes each word to `visit` as UTF-8, with its case folded.
pub fn each_word(text: Str, visit: fn([u8])) {
  is_ascii = text.is_ascii()
  var padded = text.bytes.lower_ascii()
  padded.grow_to((text.size + 1).round_up(64), ' ')  // At least one space ends the last word.

  var start = 0, is_in_word = false
  for block in 0..padded.size by 64 {
    mask = word_mask(padded[block..block + 64])
    before = (mask <<% 1) | u64(is_in_word)
    var starts = mask & ~before, ends = before & ~mask
    while ends != 0 {
      if not is_in_word { start = block + pop_lowest(edit starts) }
      is_in_word = false
      run = padded[start..block + pop_lowest(edit ends)]
      if is_ascii or run.is_ascii() { visit(run) } else { each_unicode_word(run, visit) }
    }

    if starts != 0 {
      start = block + pop_lowest(edit starts)
      is_in_word = true
    }
  }
}

// Clears the lowest 1 bit, and returns its position.
fn pop_lowest(edit mask: u64) -> Int {
  require mask != 0

  position = mask.trailing_zeros()
  mask &= mask - 1
  position
}

// Returns a bit for each of 64 bytes, which is set if the byte `may_be_in_word`.
fn word_mask(block: [u8]) -> u64 {
  require block.size == 64

  var mask: u64 = 0
  for at in 0..64 by 8 { mask |= word_bits(block.load_le64(at)) <<% at }
  mask
}

fn word_bits(bytes: u64) -> u64 {
  claim result < 256
  claim every k in 0..8 {
    (((result >> k) & 1) == 1) == may_be_in_word(u8.wrap(bytes >> (8 * k)))
  }

  ascii = bytes & ~high_bits
  marks = (bytes | within(ascii, 'a', 'z') | within(ascii, '0', '9')) & high_bits
  (marks *% 0x0002_0408_1020_4081) >> 56  // This gathers the eight high bits in the top byte.
}

// Sets the high bit of each ASCII byte that's in the range, and clears it in the rest.
fn within(ascii: u64, low: u8, high: u8) -> u64 {
  require low <= high < 128

  (ascii +% each_byte * u64(128 - low)) & ~(ascii +% each_byte * u64(127 - high))
}

// This is for text whose ASCII letters are in lower case already.
spec fn may_be_in_word(byte: u8) -> Bool { byte is 'a'..='z' | '0'..='9' or byte >= 128 }

// A run with bytes beyond ASCII may be several words, as when a dash joins two, or none.
fn each_unicode_word(run: [u8], visit: fn([u8])) {
  text = run.utf8() else panic("runs are only cut at ASCII bytes")
  var word = ""
  for char in text.chars {
    // An invisible character, such as a soft hyphen, doesn't change the word that it's in.
    if unicode.is_default_ignorable(char) and char != zero_width_space { continue }
    if is_word_char(char) { word.push_char(char) } else { finish_word(edit word, visit) }
  }

  finish_word(edit word, visit)
}

fn is_word_char(char: Char) -> Bool {
  unicode.is_letter(char)
    or unicode.category(char) is :decimal_number | :letter_number | :nonspacing_mark | :spacing_mark
}

fn finish_word(edit word: Text, visit: fn([u8])) {
  if word.is_empty() { return }
  if not word.is_ascii() { word = unicode.nfkc(unicode.fold_full(unicode.nfkc(word))) }
  visit(word)
  word.clear()
}

// Returns each different word of a query once.
pub fn distinct_words(text: Str) -> List<Text> {
  var found = Set<Text>()
  each_word(text, word => { found.add(word.utf8() else panic("words are UTF-8")) })
  found.keys()
}
