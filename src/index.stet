// Answers queries from an index. Only the catalog is read up front.

import bytes
import ./blocks { Extent, Store, Unreadable }
import ./layout { Catalog, DocumentEntry, Page, PageEntry, SectionEntry, SectionTable }
import ./outline { Outline, Section }
import ./ranking { Hit }
import ./search
import ./word_list

pub type Index {
  store: Store,
  tree: Outline,
  documents: List<DocumentEntry>,
  pages: List<PageEntry>,
  // The tables that have been read so far, by their document's number.
  tables: Map<Size, SectionTable> = Map(),
}

// The trail has the headings from the outermost to the section's own. A whole document has none.
pub data Place { document: Text, first_line: Size, last_line: Size, trail: List<Text> }

pub fn Index.open(take store: Store) -> Index {
  catalog = bytes.try_decode<Catalog>(store.read_root()) else fail Unreadable.damaged
  Catalog { nesting, documents, pages } = take catalog
  tree = Outline.of(nesting) else fail Unreadable.damaged
  Index { store, tree, documents, pages }
}

fn Index.find_list(self, word: [u8]) -> Extent? {
  entry = try @pages.get(@pages.partition_point(each => not word.less(each.first_word)) - 1)
  page = bytes.try_decode<Page>(@store.read(entry.page)) else fail Unreadable.damaged
  page.words.first_where(each => each.word == word)?.list
}

pub fn Index.has_word(self, word: Str) -> Bool { @find_list(word) is not none }

// Returns the smallest sections that have all the words, shortest first.
pub fn Index.search(edit self, words: [Text]) -> List<Hit> {
  require not words.is_empty()

  var lists = List<List<u8>>()
  for word in words {
    extent = @find_list(word) else return []
    lists.push(@store.read(extent))
  }

  sections = search.smallest_sections(@tree, lists) catch word_list.Malformed(_) {
    fail Unreadable.damaged
  }

  var hits = List<Hit>()
  for section in sections {
    hits.push(Hit { section, word_count: @entry(section).word_count })
  }

  ranking.shortest_first(hits)
}

pub fn Index.place(edit self, section: Section) -> Place {
  var trail = List<Text>(), inner = section
  while @tree.parent(inner) is some(outer) {
    trail.push(@entry(inner).title)
    inner = outer
  }

  trail.reverse()
  document = @documents[@document_of(section)].name
  entry = @entry(section)
  Place { document, first_line: entry.first_line, last_line: entry.last_line, trail }
}

pub fn Index.text(edit self, section: Section) -> Text {
  text_at = @documents[@document_of(section)].text_at
  extent = @entry(section).text
  at = Size.of(text_at + extent.at) else fail Unreadable.damaged
  @store.read(Extent { ..extent, at }).into_text() else fail Unreadable.damaged
}

fn Index.document_of(self, section: Section) -> Size {
  number = @tree.number(section)
  started = @documents.partition_point(document => document.first_section <= number)
  Size.of(started - 1) else fail Unreadable.damaged
}

fn Index.entry(edit self, section: Section) -> SectionEntry {
  number = @document_of(section)
  document = @documents[number]
  table = @tables.get_or_insert_by(number, () => {
    bytes.try_decode<SectionTable>(@store.read(document.sections)) else fail Unreadable.damaged
  })

  table.sections.get(@tree.number(section) - document.first_section) else fail Unreadable.damaged
}
