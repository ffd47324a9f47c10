// Builds an index from documents. Their text can be flushed as it's added, so only the outline and
// the word lists stay in memory.

import bytes
import parallel
import ./blocks
import ./digest { Digest }
import ./layout { Catalog, DocumentEntry, Page, PageEntry, SectionTable, WordEntry }
import ./word_list

const words_per_page = 256

pub data Document { name: Text, text: Text }

pub type Indexer {
  writer: blocks.Writer = blocks.Writer(),
  catalog: Catalog = Catalog {},
  lists: Map<List<u8>, word_list.Builder> = Map(),
  section_count: Size = 0,
  paragraph_count: Size = 0,
}

pub fn Indexer.new() -> Indexer { Indexer {} }

pub fn Indexer.add(edit self, documents: [Document]) {
  digests = parallel.map(documents, document => Digest.of(document.text))
  for at, each in take digests { @merge(documents[at], each) }
}

fn Indexer.merge(edit self, document: Document, take share: Digest) {
  table = SectionTable { sections: take share.sections }
  @catalog.documents.push(DocumentEntry {
    name: document.name,
    first_section: @section_count,
    text_at: @writer.add(document.text).at,
    sections: @writer.add(bytes.encode(table)),
  })

  @catalog.nesting.append(share.nesting)
  for word, list in share.lists {
    @lists.get_or_insert_by(word, () => word_list.Builder()).append(list, @paragraph_count)
  }

  @section_count += table.sections.size
  @paragraph_count += share.paragraph_count
}

pub fn Indexer.flush<E>(edit self, write: fn([u8]) fails E) { @writer.flush(write) }

// Returns the rest of the index, after whatever has been flushed.
pub fn Indexer.finish(take self) -> List<u8> {
  var entries = List<WordEntry>()
  for word, list in @lists {
    entries.push(WordEntry { word, list: @writer.add(list.encode()) })
  }

  entries.sort_by(entry => entry.word[..])

  for words in entries.chunks(words_per_page) {
    page = @writer.add(bytes.encode(Page { words }))
    @catalog.pages.push(PageEntry { first_word: words[0].word, page })
  }

  (take @writer).finish(bytes.encode(@catalog))
}
