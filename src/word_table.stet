// Saves and finds words' lists of paragraphs.
//
// A table covers a range of paragraphs, and has a piece of the list of each word that's in them.
// It's a hash table whose buckets are a series of blocks. A bucket has each of its words and then
// that word's piece, both after their sizes.

import crc
import ./blocks { Store }
import ./numbers
import ./postings { Postings }
import ./series { Series }
import ./vocabulary { Id, Vocabulary, max_stretch_words, stretch_bytes }
import ./word_list { WordList }
import ./word_map { WordMap }

const words_per_bucket = 8

// Reading and saving a document of this size pushes much of the vocabulary out of the cache.
const cache_flushing_bytes = 256 << 10

// A paragraph takes two bytes or more, but one more may have begun earlier, and one may be empty.
const max_stretch_paragraphs = stretch_bytes / 2 + 2

pub data WordTable { first_paragraph: Size, buckets: Series }

// The product spreads out a CRC's bits, which are alike for words that are alike.
inline fn bucket_of(word: [u8], bucket_count: Size) -> Size {
  Int((u64(crc.crc32c(0, word)) *% 0x9e37_79b9_7f4a_7c15).mul_high(u64(bucket_count)))
}

// Adds the word's piece to its list, if the table has one.
pub fn WordTable.look_up(
  self,
  word: [u8],
  store: Store,
  edit reader: series.Reader,
  edit list: WordList,
) {
  reader.load(store, @buckets, bucket_of(word, @buckets.count))
  bucket = reader.block()
  var at = 0
  while at < bucket.size {
    spelling = numbers.read_bytes(bucket, edit at)
    piece = numbers.read_bytes(bucket, edit at)
    if spelling == word { return list.add_piece(@first_paragraph, piece) }
  }
}

// Takes documents in order, and writes a table whenever it runs out of room.
pub type Writer {
  vocabulary: Vocabulary = Vocabulary(),
  postings: Postings = Postings(),
  first_paragraph: Size = 0,
  ids: List<Id> = List.filled(max_stretch_words, u16(0)),
  buckets: series.Writer = series.Writer(),
  written: List<WordTable> = [],
}

pub fn Writer.new() -> Writer { Writer {} }

// `offset` is how many paragraphs came before the document.
pub simd fn Writer.add(edit self, words: WordMap, paragraph_starts: [Size], offset: Size) {
  if words.text.size > cache_flushing_bytes {
    @vocabulary.prefetch()
    @postings.prefetch(@vocabulary.count())
  }

  var paragraph = 0, next_spelled = 0
  for start in 0..words.text.size by stretch_bytes {
    if not @has_room_for_stretch(offset + paragraph) { @write_table(offset + paragraph) }
    @vocabulary.number_stretch(words, start, edit @ids)

    end = min(start + stretch_bytes, words.text.size)
    words_before = words.plain_before(start)
    var done = 0
    loop {
      paragraph_end = min(paragraph_starts.get(paragraph + 1) else end, end)
      number = u16(offset + paragraph - @first_paragraph)
      count = words.plain_before(paragraph_end) - words_before
      @postings.add(@ids[done..count], number)
      done = count

      while words.spelled.get(next_spelled) is some(word) and word.at < paragraph_end {
        @postings.add([@vocabulary.number(words.spelling(word))], number)
        next_spelled += 1
      }

      if paragraph_end == end { break }
      paragraph += 1
    }
  }
}

fn Writer.has_room_for_stretch(self, paragraph: Size) -> Bool {
  paragraph + max_stretch_paragraphs <= @first_paragraph + postings.paragraph_limit
    and @vocabulary.has_room_for_stretch()
    and @postings.has_room_for_stretch()
}

// Returns the tables of all that's been added, and starts again from paragraph 0.
pub fn Writer.finish(edit self) -> List<WordTable> {
  @write_table(next_paragraph: 0)
  @written.take()
}

// Returns each bucket's end among the words, and the words in the order of their buckets.
fn place_words(used: [Id], words: Vocabulary) -> (List<Size>, List<Id>) {
  var ends = List<Size>.filled(used.size / words_per_bucket + 1, 0), total = 0
  buckets = used.map(id => u16(bucket_of(words.word(id), ends.size)))
  for bucket in buckets { ends[bucket] += 1 }
  for edit end in ends { total += replace(edit end, total) }

  var order = List.filled(used.size, u16(0))
  for at, bucket in buckets {
    order[ends[bucket]] = used[at]
    ends[bucket] += 1
  }

  (ends, order)
}

fn Writer.write_table(edit self, next_paragraph: Size) {
  used = List
    .filled_by(@vocabulary.count(), at => u16(at + 1))
    .into_filtered(id => @postings.count(id) > 0)
  (bucket_ends, order) = place_words(used, @vocabulary)

  // These are gathered while they're in the cache, which writing the lists will empty.
  counts = order.map(id => @postings.count(id))
  var spellings = List<u8>()
  for id in order { numbers.put_bytes(edit spellings, @vocabulary.word(id)) }
  @postings.sort(order)

  var next = 0, spelling_at = 0, list_at = 0, piece = List<u8>()
  for end in bucket_ends {
    @buckets.add(
      (edit out) => for count in counts[next..end] {
        spelling = numbers.read_bytes(spellings, edit spelling_at) catch _ {
          panic("each word has one")
        }

        numbers.put_bytes(edit out, spelling)

        for ahead in 1024..1280 by 64 { @postings.lists.prefetch(list_at + ahead) }
        piece.clear()
        word_list.put_piece(edit piece, @postings.lists[list_at..list_at + 2 * count])
        numbers.put_bytes(edit out, piece)
        list_at += 2 * count
      }
    )

    next = end
  }

  @written.push(WordTable { first_paragraph: @first_paragraph, buckets: @buckets.finish() })
  @first_paragraph = next_paragraph
  @postings.clear()

  // The next table will have mostly the same words, so they're kept while there's room for new
  // ones.
  if @vocabulary.count() > vocabulary.id_count * 3 / 4 { @vocabulary = Vocabulary() }
}
