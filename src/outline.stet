// The nesting of every document's sections and paragraphs, as one run of parentheses.
//
// Each document is a root, and counts as a section. Paragraphs are the leaves. A section always has
// a first paragraph, its heading, so `((` starts a section and `()` is a paragraph. Both are
// numbered from 0 in document order, by counting those patterns.

import ./bits { ones_below, select_one }
import ./parens { Bits, Parens, block_bits, block_words }

// No block holds more paragraphs than this.
const sample_step = block_bits / 2

// 32 paragraphs in a row.
const all_paragraphs: u64 = 0x5555_5555_5555_5555

// A section opens at the parenthesis `open`, and has the paragraphs `first..end`, which include
// those of its subsections.
pub data Section { open: Size, first: Size, end: Size } where first < end

pub type Outline {
  parens: Parens,
  // The number of paragraphs before each block, and then the total.
  block_paragraphs: List<Size>,
  // The block of every `sample_step`th paragraph.
  sampled_blocks: List<Size>,
}

// Returns none unless the parentheses are balanced.
pub fn Outline.of(take nesting: Bits) -> Outline? {
  tree = try Parens.of(nesting)
  var block_paragraphs: List<Size> = [0], sampled_blocks = List<Size>(), total = 0
  for block in 0..tree.words.size / block_words {
    for word in block * block_words..(block + 1) * block_words {
      total += paragraph_starts(tree.words, word).count_ones()
    }

    block_paragraphs.push(total)
    if sampled_blocks.size * sample_step < total { sampled_blocks.push(block) }
  }

  Outline { parens: tree, block_paragraphs, sampled_blocks }
}

// Returns the 64 parentheses from a position on. The padding of 1s goes on past the last word.
fn window(words: [u64], at: Size) -> u64 {
  next = words.get(at / 64 + 1) else u64.max_value()
  (words[at / 64] >> (at % 64)) | ((next <<% 1) <<% (63 - at % 64))
}

// Marks each `(` in one word that's followed by `)`.
fn paragraph_starts(words: [u64], word: Size) -> u64 { words[word] & ~window(words, 64 * word + 1) }

pub fn Outline.paragraph_count(self) -> Size { @block_paragraphs[@block_paragraphs.size - 1] }

fn Outline.paragraphs_before(self, at: Size) -> Size {
  block = at / block_bits
  var count = @block_paragraphs[block]
  for word in block * block_words..at / 64 {
    count += paragraph_starts(@parens.words, word).count_ones()
  }

  count + ones_below(paragraph_starts(@parens.words, at / 64), at % 64)
}

// Returns where a paragraph opens.
fn Outline.position(self, paragraph: Size) -> Size {
  require paragraph < @paragraph_count()

  var block = @sampled_blocks[paragraph / sample_step]
  while @block_paragraphs[block + 1] <= paragraph { block += 1 }

  var word = block * block_words, rank = paragraph - @block_paragraphs[block]
  loop {
    starts = paragraph_starts(@parens.words, word)
    if rank < starts.count_ones() { return 64 * word + select_one(starts, rank) }
    rank -= starts.count_ones()
    word += 1
  }
}

fn Outline.section_around(self, child: Size) -> Section? {
  open = try @parens.parent(child)
  Section { open, first: @paragraphs_before(open), end: @paragraphs_before(@parens.end(open)) }
}

// Returns the innermost section that has a paragraph.
pub fn Outline.section_of(self, paragraph: Size) -> Section? {
  @section_around(@position(paragraph))
}

// Returns none for a whole document.
pub fn Outline.parent(self, section: Section) -> Section? { @section_around(section.open) }

pub fn Outline.number(self, section: Section) -> Size {
  @parens.nodes_before(section.open) - section.first
}

// Returns the number of the first later paragraph that's beyond a section's start or end.
pub fn Outline.end_of_run(self, paragraph: Size) -> Size {
  start = @position(paragraph)
  var count = 0
  loop {
    in_a_row = (window(@parens.words, start + 2 * count) ^ all_paragraphs).trailing_zeros() / 2
    count += in_a_row
    if in_a_row < 32 { return paragraph + count }
  }
}
