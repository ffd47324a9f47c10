// The nesting of some documents' sections as one run of parentheses, and a bit for each paragraph
// that says whether it starts a section.
//
// Each document is a root, and counts as a section. A section's own paragraphs come before its
// subsections, and there's always one, its heading. Both are numbered from 0 in document order.

import ./bits { Bits, has_bit_at, ones_before, run_of }
import ./document { Document }
import ./numbers { Numbers, bytes_at, bytes_end, numbers_at, size_at, size_end }
import ./parens { Node, Parens, has_depths, is_node_among }
import ./span { Span }

part proofs/outline

// Section `first`, whose subsections at any depth are the sections up to `end`.
pub type Section = Node

pub type Builder {
  pub readonly depths: ProofOnly<List<Size>> = proof_only([]),  // each section's
  pub readonly owners: ProofOnly<List<Size>> = proof_only([]),  // each paragraph's section
  nesting: Bits = Bits(),
  headings: Bits = Bits(),
  open_count: Size = 0,
}
  claim has_depths(@nesting, @depths) and has_owners(@headings, @owners)
  claim @headings.ones_before(@headings.size) == @depths.size
  claim @open_count == 2 * @depths.size - @nesting.size

pub fn Builder.new() -> Builder {
  claim result.depths.is_empty() and result.owners.is_empty()

  Builder {}
}

pub fn Builder.paragraph_count(self) -> Size { @headings.size }

// `depth` is how many sections are around it.
pub inline fn Builder.add_section(edit self, depth: Size, own_paragraphs: Size) {
  require depth <= @open_count, own_paragraphs > 0
  claim @depths == old @depths + [depth]
  claim @owners.size == (old @owners).size + own_paragraphs and (old @owners).is_prefix_of(@owners)
  claim every paragraph in (old @owners).size..@owners.size {
    @owners[paragraph] == (old @depths).size
  }

  proof {
    bits.ones_end_with_bits(@nesting)
    bits.ones_end_with_bits(@headings)
  }

  @nesting.add_zeros(@open_count - depth)
  @nesting.add_one()
  @open_count = depth + 1
  @headings.add_one()
  @headings.add_zeros(own_paragraphs - 1)
  @owners = proof_only(@owners + copies_of(@depths.size, own_paragraphs))
  @depths = proof_only(@depths + [depth])
}

pub fn Builder.add_document(edit self, document: Document) {
  for number, section in document.sections {
    end = document.sections.get(number + 1)?.first_paragraph else document.paragraph_starts.size
    @add_section(section.depth, end - section.first_paragraph)
  }
}

pub fn Builder.finish(take self) -> List<u8> {
  claim Outline.of(result).is_outline_of(@depths, @owners)

  spec depths = @depths
  spec owners = @owners
  open_count = @open_count
  var out = List<u8>(), nesting = take @nesting, headings = take @headings
  proof {
    bits.ones_end_with_bits(nesting)
    bits.ones_end_with_bits(headings)
  }

  nesting.add_zeros(open_count)
  prove has_depths(nesting, depths)
  parens.put(edit out, nesting) catch _ { panic("every section was closed") }
  numbers.put_size(edit out, headings.size)

  headings.add_one()
  prove has_ended_owners(headings, owners, depths.size)
  numbers.put_words(edit out, headings.words)
  numbers.put(edit out, bits.ones_before_words(headings.words))
  prove out.is_prefix_of(out)
  prove if Outline.of(out) returns tree { tree.is_outline_of(depths, owners) } by {
    if Outline.of(out) returns tree {
      saved_outline_is_right(tree, nesting, headings, depths, owners)
    }
  }

  out
}

pub type Outline {
  parens: Parens,
  pub readonly paragraph_count: Size,
  // There's one more 1 bit after the last paragraph's.
  headings: [u8],
  // For each 64 bits of those.
  headings_before: Numbers,
}

// The number of the innermost section that has a paragraph, which is that of the last heading.
pub spec fn Outline.owner_of(self, paragraph: Int) -> Int {
  opaque
  ones_before(@headings, paragraph + 1) - 1
}

pub spec fn Outline.has_section(self, section: Section) -> Bool { @parens.has_node(section) }

// Whether a paragraph is in the section, or in one of its subsections.
pub spec fn Outline.is_in(self, paragraph: Int, section: Section) -> Bool {
  0 <= paragraph < @paragraph_count and section.first <= @owner_of(paragraph) < section.end
}

// Whether `inner` is a subsection of `outer`, at any depth.
pub spec fn is_inside(inner: Section, outer: Section) -> Bool {
  outer.first < inner.first and inner.end <= outer.end
}

// Whether there's a heading for each section, and the counts of them are right.
pub spec fn Outline.is_well_formed(self) -> Bool {
  opaque
  @parens.is_well_formed()
    and has_bit_at(@headings, 0)
    and has_bit_at(@headings, @paragraph_count)
    and ones_before(@headings, @paragraph_count) == @parens.node_count()
    and every word, count in @headings_before.values() {
      count == ones_before(@headings, 64 * word)
    }
}

// Whether it's well formed, with these depths for its sections and these owners for its paragraphs.
pub spec fn Outline.is_outline_of(self, depths: [Size], owners: [Size]) -> Bool {
  @is_well_formed()
    and @paragraph_count == owners.size
    and (every paragraph, owner in owners { @owner_of(paragraph) == owner })
    and every section: Section { @has_section(section) == is_node_among(depths, section) }
}

pub fn Outline.of(bytes: [u8]) -> Outline {
  spec count_at = parens.parts_end(bytes, 0)
  spec headings_at = size_end(bytes, count_at)
  claim if parens.has_parts(bytes, 0)
      and numbers.has_size(bytes, count_at)
      and numbers.has_bytes(bytes, headings_at)
      and numbers.has_numbers(bytes, bytes_end(bytes, headings_at)) {
    succeeds
  }

  claim if succeeds {
    result.parens.parts() == parens.parts_at(bytes, 0)
      and result.paragraph_count == size_at(bytes, count_at)
      and result.headings == bytes_at(bytes, headings_at)
      and result.headings_before.values() == numbers_at(bytes, bytes_end(bytes, headings_at))
  }

  var at = 0
  nesting = Parens.read(bytes, edit at)
  paragraph_count = numbers.read_size(bytes, edit at)
  headings = numbers.read_bytes(bytes, edit at)
  Outline {
    parens: nesting,
    paragraph_count,
    headings,
    headings_before: Numbers.read(bytes, edit at),
  }
}

// Returns the number of the innermost section that has a paragraph.
pub inline fn Outline.owner(self, paragraph: Size) -> Size {
  claim if @is_well_formed() { result == @owner_of(paragraph) }

  so_far = @headings.load_le64(paragraph / 64 * 8) <<% (63 - paragraph % 64)
  proof {
    bits.shifted_count_is_low_ones(bits.word_at(@headings, paragraph / 64), paragraph % 64)
    bits.word_adds_its_ones(@headings, paragraph / 64)
  }

  @headings_before.get(paragraph / 64) + so_far.count_ones() - 1
}

pub inline fn Outline.section_of(self, paragraph: Size) -> Section {
  claim if @is_well_formed() and paragraph < @paragraph_count {
    @has_section(result) and result.first == @owner_of(paragraph)
  }

  @parens.node(@owner(paragraph))
}

// Returns the numbers of a section's paragraphs, with those of its subsections.
pub fn Outline.paragraphs_in(self, section: Section) -> Span {
  claim if @is_well_formed() {
    result.end <= @paragraph_count and every paragraph: Int {
      @is_in(paragraph, section) == (result.start <= paragraph < result.end)
    }
  }

  Span { start: @paragraphs_before(section.first), end: @paragraphs_before(section.end) }
}

// Counts the paragraphs before a section's heading, by a binary search.
fn Outline.paragraphs_before(self, section: Size) -> Size {
  claim result <= @paragraph_count
  claim if @is_well_formed() {
    every paragraph in 0..@paragraph_count {
      (paragraph < result) == (@owner_of(paragraph) < section)
    }
  }

  proof owners_never_fall(self)
  var low = 0, high = @paragraph_count
  while low < high {
    invariant 0 <= low <= high <= @paragraph_count
    invariant if @is_well_formed() {
      (every paragraph in 0..low { @owner_of(paragraph) < section })
        and every paragraph in high..@paragraph_count { @owner_of(paragraph) >= section }
    }

    middle = (low + high) / 2
    if @owner(middle) < section { low = middle + 1 } else { high = middle }
  }

  low
}

// Returns none for a whole document.
pub inline fn Outline.parent(self, section: Section) -> Section? {
  spec is_valid = @is_well_formed() and @has_section(section)
  claim if is_valid and result is some(parent) {
    @has_section(parent) and is_inside(section, parent)
  }

  // No section is closer around it.
  claim every outer: Section {
    if is_valid and @has_section(outer) and is_inside(section, outer) {
      result is some(parent) and (parent == outer or is_inside(parent, outer))
    }
  } by {
    sections_nest(self, section, outer)
  }

  @parens.parent(section)
}

// Returns the number of the first later paragraph that's a heading, or else the number of them all.
pub inline fn Outline.end_of_run(self, paragraph: Size) -> Size {
  claim result > paragraph and @owner_of(result) == @owner_of(paragraph) + 1
  claim @owner_of(result - 1) == @owner_of(paragraph)
  claim if @is_well_formed() and paragraph < @paragraph_count { result <= @paragraph_count }

  var at = paragraph + 1
  loop {
    invariant at > paragraph and every each in paragraph + 1..at { not has_bit_at(@headings, each) }

    rest = @headings.load_le64(at / 64 * 8) >> (at % 64)
    proof {
      bits.first_one_from(@headings, at)
      if rest != 0 {
        bits.zeros_add_no_ones(@headings, paragraph + 1, at + rest.trailing_zeros())
      }
    }

    if rest != 0 { return at + rest.trailing_zeros() }
    at += 64 - at % 64
  }
}
