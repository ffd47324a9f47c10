// Builds an index from documents. Their text can be flushed as it's added, so only the outline and
// the word lists stay in memory.

import bytes
import crc
import parallel
import ./blocks
import ./digest { Digest }
import ./layout { Catalog, DocumentEntry, Page, PageEntry, SectionTable, WordEntry }
import ./vocabulary { Vocabulary }
import ./word_list

const words_per_page = 256
const shard_count = 8

pub data Document { name: Text, text: Text }

// The words are dealt out among shards, so that several cores can add to their lists at once.
type Shard { vocabulary: Vocabulary = Vocabulary(), lists: List<word_list.Builder> = [] }

// `by_shard` has the numbers of the document's words that belong to each shard.
data Dealt { digest: Digest, by_shard: List<List<Size>> }

fn deal(take digested: Digest) -> Dealt {
  var by_shard = List.filled(shard_count, List<Size>())
  for word in 0..digested.vocabulary.count() {
    by_shard[crc.crc32c(0, digested.vocabulary.word(word)) % shard_count].push(word)
  }

  Dealt { digest: digested, by_shard }
}

fn Shard.add(edit self, word: [u8], paragraphs: [Size], offset: Size) {
  number = @vocabulary.number(word)
  if number == @lists.size { @lists.push(word_list.Builder()) }
  edit list = @lists[number]
  for paragraph in paragraphs { list.add(offset + paragraph) }
}

pub type Indexer {
  writer: blocks.Writer = blocks.Writer(),
  catalog: Catalog = Catalog {},
  shards: List<Shard> = List.filled(shard_count, Shard {}),
  section_count: Size = 0,
  paragraph_count: Size = 0,
}

pub fn Indexer.new() -> Indexer { Indexer {} }

pub fn Indexer.add(edit self, documents: [Document]) {
  batch = parallel.map(documents, document => deal(Digest.of(document.text)))
  first_paragraph = @paragraph_count
  @shards.parallel_each((number, edit shard) => {
    var offset = first_paragraph
    for each in batch {
      for word in each.by_shard[number] {
        shard.add(each.digest.vocabulary.word(word), each.digest.paragraphs_with(word), offset)
      }

      offset += each.digest.paragraph_count
    }
  })

  for at, each in take batch { @add_outline(documents[at], take each.digest) }
}

fn Indexer.add_outline(edit self, document: Document, take share: Digest) {
  table = SectionTable { sections: take share.sections }
  @catalog.documents.push(DocumentEntry {
    name: document.name,
    first_section: @section_count,
    text_at: @writer.add(document.text).at,
    sections: @writer.add(bytes.encode(table)),
  })

  @catalog.nesting.append(share.nesting)
  @section_count += table.sections.size
  @paragraph_count += share.paragraph_count
}

pub fn Indexer.flush<E>(edit self, write: fn([u8]) fails E) { @writer.flush(write) }

// Returns the rest of the index, after whatever has been flushed.
pub fn Indexer.finish(take self) -> List<u8> {
  var entries = List<WordEntry>()
  for shard in @shards {
    for number, list in shard.lists {
      word = shard.vocabulary.word(number)
      entries.push(WordEntry { word, list: @writer.add(list.encode()) })
    }
  }

  entries.sort_by(entry => entry.word[..])

  for words in entries.chunks(words_per_page) {
    page = @writer.add(bytes.encode(Page { words }))
    @catalog.pages.push(PageEntry { first_word: words[0].word, page })
  }

  (take @writer).finish(bytes.encode(@catalog))
}
