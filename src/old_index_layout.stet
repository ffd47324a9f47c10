// What the blocks hold in an index of the first version, which is read but no longer written.
//
//   the catalog, which is the root
//   ├ for each document, a table of its sections
//   │ └ each section's text, which is a part of the document's
//   └ the dictionary's pages, which are no longer read

import bytes { Bytes }
import ./blocks { Extent }

// The outline's parentheses, which are no longer read.
pub data Nesting { words: List<u64> = [], size: Size = 0 }

pub data Catalog {
  nesting: Nesting = Nesting {},
  documents: List<DocumentEntry> = [],
  pages: List<PageEntry> = [],  // sorted by word
}

pub data DocumentEntry { name: Text, first_section: Size, text_at: Size, sections: Extent }

// The first section is the whole document.
pub data SectionTable { sections: List<SectionEntry> }

// All but the title take in the subsections too. `text.at` counts from the document's `text_at`.
pub data SectionEntry {
  title: Text,
  first_line: Size,
  last_line: Size,
  word_count: Size,
  text: Extent,
}

pub data PageEntry { first_word: List<u8>, page: Extent }

pub Catalog is Bytes { is_saved = true }
pub SectionTable is Bytes { is_saved = true }
