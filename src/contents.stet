// A shelf's contents, which are one block of an index.
//
//   Numbers   each document's first section, as the outline numbers them
//   Numbers   each document's first page
//   the rest  the outline of all the documents

import ./document { Document }
import ./numbers { Numbers }
import ./outline { Outline }
import ./page { sections_per_page }

pub type Builder {
  first_sections: List<Size> = [],
  first_pages: List<Size> = [],
  nesting: outline.Builder = outline.Builder(),
  section_count: Size = 0,
}

pub fn Builder.new() -> Builder { Builder {} }

pub fn Builder.paragraph_count(self) -> Size { @nesting.paragraph_count() }

pub fn Builder.add_document(edit self, outlined: Document, first_page: Size) {
  @first_sections.push(@section_count)
  @first_pages.push(first_page)
  @nesting.add_document(outlined)
  @section_count += outlined.sections.size
}

pub fn Builder.finish(take self) -> List<u8> {
  var block = List<u8>()
  numbers.put(edit block, @first_sections)
  numbers.put(edit block, @first_pages)
  block.append((take @nesting).finish())
  block
}

pub type Contents { first_sections: Numbers, first_pages: Numbers, pub readonly tree: Outline }

pub fn Contents.of(block: [u8]) -> Contents {
  var at = 0
  first_sections = Numbers.read(block, edit at)
  first_pages = Numbers.read(block, edit at)
  Contents { first_sections, first_pages, tree: Outline.of(block[at..]) }
}

// Takes a section's number in the outline, and returns the one that it would have if every page
// were full. `document` is moved on to the section's, which mustn't be an earlier one.
pub inline fn Contents.paged_number(self, section: Size, edit document: Int) -> Size {
  while document + 1 < @first_sections.size and @first_sections.get(document + 1) <= section {
    document += 1
  }

  @first_pages.get(document) * sections_per_page + section - @first_sections.get(document)
}
