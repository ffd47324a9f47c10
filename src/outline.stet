// The nesting of some documents' sections as one run of parentheses, and a bit for each paragraph
// that says whether it starts a section.
//
// Each document is a root, and counts as a section. A section's own paragraphs come before its
// subsections, and there's always one, its heading. Both are numbered from 0 in document order.

import ./bits { Bits, has_bit_at, ones_before }
import ./document { Document }
import ./numbers { Numbers }
import ./parens { Node, Parens }

// Section `first`, whose subsections at any depth are the sections up to `end`.
pub type Section = Node

pub type Builder { nesting: Bits = Bits(), headings: Bits = Bits(), open_count: Size = 0 }

pub fn Builder.new() -> Builder { Builder {} }

pub fn Builder.paragraph_count(self) -> Size { @headings.size }

// `depth` is how many sections are around it.
pub inline fn Builder.add_section(edit self, depth: Size, own_paragraphs: Size) {
  require depth <= @open_count, own_paragraphs > 0

  @nesting.add_zeros(@open_count - depth)
  @nesting.add_one()
  @open_count = depth + 1
  @headings.add_one()
  @headings.add_zeros(own_paragraphs - 1)
}

pub fn Builder.add_document(edit self, document: Document) {
  for number, section in document.sections {
    end = document.sections.get(number + 1)?.first_paragraph else document.paragraph_starts.size
    @add_section(section.depth, end - section.first_paragraph)
  }
}

pub fn Builder.finish(take self) -> List<u8> {
  var out = List<u8>(), total = 0
  @nesting.add_zeros(@open_count)
  parens.put(edit out, @nesting) catch _ { panic("every section was closed") }
  numbers.put_size(edit out, @headings.size)

  @headings.add_one()
  numbers.put_words(edit out, @headings.words)
  numbers.put(
    edit out,
    @headings.words.map(word => Size(replace(edit total, total + word.count_ones()))),
  )
  out
}

pub type Outline {
  parens: Parens,
  pub readonly paragraph_count: Size,
  // There's one more 1 bit after the last paragraph's.
  headings: [u8],
  // For each 64 bits of those.
  headings_before: Numbers,
}

// The number of the innermost section that has a paragraph, which is that of the last heading.
pub spec fn Outline.owner_of(self, paragraph: Int) -> Int {
  opaque
  ones_before(@headings, paragraph + 1) - 1
}

pub spec fn Outline.has_section(self, section: Section) -> Bool { @parens.has_node(section) }

// Whether a paragraph is in the section, or in one of its subsections.
pub spec fn Outline.is_in(self, paragraph: Int, section: Section) -> Bool {
  0 <= paragraph < @paragraph_count and section.first <= @owner_of(paragraph) < section.end
}

// Whether `inner` is a subsection of `outer`, at any depth.
pub spec fn is_inside(inner: Section, outer: Section) -> Bool {
  outer.first < inner.first and inner.end <= outer.end
}

// Whether there's a heading for each section, and the counts of them are right.
pub spec fn Outline.is_well_formed(self) -> Bool {
  opaque
  @parens.is_well_formed()
    and has_bit_at(@headings, 0)
    and has_bit_at(@headings, @paragraph_count)
    and ones_before(@headings, @paragraph_count) == @parens.node_count()
    and every word, count in @headings_before.values() {
      count == ones_before(@headings, 64 * word)
    }
}

pub proof fn owners_never_fall(tree: Outline) {
  claim every later: Size {
    every earlier: Size {
      if earlier <= later { tree.owner_of(earlier) <= tree.owner_of(later) }
    }
  } by {
    bits.ones_never_fall(tree.headings, earlier + 1, later + 1)
  }
}

pub proof fn owner_is_no_later(tree: Outline, earlier: Int, later: Int) {
  require 0 <= earlier <= later
  claim tree.owner_of(earlier) <= tree.owner_of(later)

  bits.ones_never_fall(tree.headings, earlier + 1, later + 1)
}

// Two sections are the same, or one is inside the other, or they don't overlap.
pub proof fn sections_nest(tree: Outline, a: Section, b: Section) {
  require tree.has_section(a), tree.has_section(b)
  claim a == b
    or (is_inside(a, b) and a.depth > b.depth)
    or (is_inside(b, a) and b.depth > a.depth)
    or a.end <= b.first
    or b.end <= a.first

  if a.first <= b.first < a.end { parens.nodes_nest(tree.parens, a, b) }
  if b.first <= a.first < b.end { parens.nodes_nest(tree.parens, b, a) }
}

pub fn Outline.of(bytes: [u8]) -> Outline {
  var at = 0
  nesting = Parens.read(bytes, edit at)
  paragraph_count = numbers.read_size(bytes, edit at)
  headings = numbers.read_bytes(bytes, edit at)
  Outline {
    parens: nesting,
    paragraph_count,
    headings,
    headings_before: Numbers.read(bytes, edit at),
  }
}

// Returns the number of the innermost section that has a paragraph.
pub inline fn Outline.owner(self, paragraph: Size) -> Size {
  claim if @is_well_formed() { result == @owner_of(paragraph) }

  so_far = @headings.load_le64(paragraph / 64 * 8) <<% (63 - paragraph % 64)
  proof {
    bits.shifted_count_is_low_ones(bits.word_at(@headings, paragraph / 64), paragraph % 64)
    bits.word_adds_its_ones(@headings, paragraph / 64)
  }

  @headings_before.get(paragraph / 64) + so_far.count_ones() - 1
}

pub inline fn Outline.section_of(self, paragraph: Size) -> Section {
  claim if @is_well_formed() and paragraph < @paragraph_count {
    @has_section(result) and result.first == @owner_of(paragraph)
  }

  proof if paragraph < @paragraph_count {
    bits.ones_never_fall(@headings, paragraph + 1, @paragraph_count)
  }

  @parens.node(@owner(paragraph))
}

// Returns none for a whole document.
pub inline fn Outline.parent(self, section: Section) -> Section? {
  spec is_valid = @is_well_formed() and @has_section(section)
  claim if is_valid and result is some(parent) {
    @has_section(parent) and is_inside(section, parent)
  }

  // No section is closer around it.
  claim every outer: Section {
    if is_valid and @has_section(outer) and is_inside(section, outer) {
      result is some(parent) and (parent == outer or is_inside(parent, outer))
    }
  } by {
    sections_nest(self, section, outer)
    if result is some(parent) { sections_nest(self, parent, outer) }
  }

  @parens.parent(section)
}

// Returns the number of the first later paragraph that's a heading, or else the number of them all.
pub inline fn Outline.end_of_run(self, paragraph: Size) -> Size {
  claim result > paragraph and @owner_of(result) == @owner_of(paragraph) + 1
  claim @owner_of(result - 1) == @owner_of(paragraph)
  claim if @is_well_formed() and paragraph < @paragraph_count { result <= @paragraph_count }

  var at = paragraph + 1
  loop {
    invariant at > paragraph and every each in paragraph + 1..at { not has_bit_at(@headings, each) }

    rest = @headings.load_le64(at / 64 * 8) >> (at % 64)
    proof {
      bits.first_one_from(@headings, at)
      if rest != 0 {
        bits.zeros_add_no_ones(@headings, paragraph + 1, at + rest.trailing_zeros())
      }
    }

    if rest != 0 { return at + rest.trailing_zeros() }
    at += 64 - at % 64
  }
}
