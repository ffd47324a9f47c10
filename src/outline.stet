// The nesting of some documents' sections as one run of parentheses, and a bit for each paragraph
// that says whether it starts a section.
//
// Each document is a root, and counts as a section. A section's own paragraphs come before its
// subsections, and there's always one, its heading. Both are numbered from 0 in document order.

import ./bits { Bits }
import ./document { Document }
import ./numbers { Numbers }
import ./parens { Node, Parens }

// Section `first`, whose subsections at any depth are the sections up to `end`.
pub type Section = Node

pub type Builder { nesting: Bits = Bits(), headings: Bits = Bits(), open_count: Size = 0 }

pub fn Builder.new() -> Builder { Builder {} }

pub fn Builder.paragraph_count(self) -> Size { @headings.size }

// `depth` is how many sections are around it.
pub inline fn Builder.add_section(edit self, depth: Size, own_paragraphs: Size) {
  require depth <= @open_count, own_paragraphs > 0

  @nesting.add_zeros(@open_count - depth)
  @nesting.add_one()
  @open_count = depth + 1
  @headings.add_one()
  @headings.add_zeros(own_paragraphs - 1)
}

pub fn Builder.add_document(edit self, document: Document) {
  for number, section in document.sections {
    end = document.sections.get(number + 1)?.first_paragraph else document.paragraph_starts.size
    @add_section(section.depth, end - section.first_paragraph)
  }
}

pub fn Builder.finish(take self) -> List<u8> {
  var out = List<u8>(), total = 0
  @nesting.add_zeros(@open_count)
  parens.put(edit out, @nesting) catch _ { panic("every section was closed") }
  numbers.put_size(edit out, @headings.size)

  @headings.add_one()
  numbers.put_words(edit out, @headings.words)
  numbers.put(
    edit out,
    @headings.words.map(word => Size(replace(edit total, total + word.count_ones()))),
  )
  out
}

pub type Outline {
  parens: Parens,
  pub readonly paragraph_count: Size,
  // There's one more 1 bit after the last paragraph's.
  headings: [u8],
  // For each 64 bits of those.
  headings_before: Numbers,
}

pub fn Outline.of(bytes: [u8]) -> Outline {
  var at = 0
  nesting = Parens.read(bytes, edit at)
  paragraph_count = numbers.read_size(bytes, edit at)
  headings = numbers.read_bytes(bytes, edit at)
  Outline {
    parens: nesting,
    paragraph_count,
    headings,
    headings_before: Numbers.read(bytes, edit at),
  }
}

// Returns the number of the innermost section that has a paragraph.
pub inline fn Outline.owner(self, paragraph: Size) -> Size {
  so_far = @headings.load_le64(paragraph / 64 * 8) <<% (63 - paragraph % 64)
  @headings_before.get(paragraph / 64) + so_far.count_ones() - 1
}

pub inline fn Outline.section_of(self, paragraph: Size) -> Section {
  @parens.node(@owner(paragraph))
}

// Returns none for a whole document.
pub inline fn Outline.parent(self, section: Section) -> Section? { @parens.parent(section) }

// Returns the number of the first later paragraph that's a heading, or else the number of them all.
pub inline fn Outline.end_of_run(self, paragraph: Size) -> Size {
  var at = paragraph + 1
  loop {
    rest = @headings.load_le64(at / 64 * 8) >> (at % 64)
    if rest != 0 { return at + rest.trailing_zeros() }
    at += 64 - at % 64
  }
}
