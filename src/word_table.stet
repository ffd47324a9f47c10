// Saves and finds words' lists of paragraphs.
//
// A table covers a range of paragraphs, and has a piece of the list of each word that's in them.
// The words are sorted by their bytes, so that those with one beginning are together, and divided
// among *buckets*, which are a series of blocks. A bucket has each of its words and then that
// word's piece, both after their sizes.
//
// The table's *guide* has a *divider* between each two buckets, which is as much of the later one's
// first word as it takes to sort after the earlier one's last.

import ./blocks { Extent, Store, Window }
import ./numbers { Numbers }
import ./postings { Postings }
import ./series { Ahead, Series }
import ./terms { Pattern }
import ./vocabulary { Id, Vocabulary, max_stretch_words, stretch_bytes }
import ./word_list
import ./word_map { WordMap }

// Looking a word up reads one bucket and the whole guide, so this keeps both small.
const bucket_bytes = 4096

// Reading and saving a document of this size pushes much of the vocabulary out of the cache.
const cache_flushing_bytes = 256 << 10

// A paragraph takes two bytes or more, but one more may have begun earlier, and one may be empty.
const max_stretch_paragraphs = stretch_bytes / 2 + 2

pub data WordTable { first_paragraph: Size, buckets: Series, guide: Extent }

// One core's buffers for reading tables.
pub type Reader { guide: Window = Window(), buckets: series.Reader = series.Reader() }

pub fn Reader.new() -> Reader { Reader {} }

// Passes `visit` the piece of each of the table's words that the pattern matches.
pub fn WordTable.each_piece<E>(
  self,
  pattern: Pattern,
  store: Store,
  edit reader: Reader,
  visit: fn([u8]) fails E,
) {
  reader.guide.load(store, @guide)
  guide = Guide.of(reader.guide.block())
  wanted = pattern.spelling.bytes
  first = guide.count_while(divider => divider <= wanted)
  last = if pattern.is_beginning {
    guide.count_while(divider => divider.first_items(wanted.size) <= wanted)
  } else {
    first
  }

  for number in first..=last {
    ahead = Ahead { entries: last - number, bytes: min(last - number, 16) * bucket_bytes }
    reader.buckets.load(store, @buckets, number, ahead)
    bucket = reader.buckets.block()
    var at = 0
    while at < bucket.size {
      spelling = numbers.read_bytes(bucket, edit at)
      piece = numbers.read_bytes(bucket, edit at)
      if pattern.matches(spelling) {
        visit(piece)
        if not pattern.is_beginning { return }
      }
    }
  }
}

// Divider n is `dividers[bounds[n]..bounds[n + 1]]`.
type Guide { bounds: Numbers, dividers: [u8] }

fn Guide.of(block: [u8]) -> Guide {
  var at = 0
  bounds = Numbers.read(block, edit at)
  Guide { bounds, dividers: block[at..] }
}

// Counts the first dividers, which are those that pass the test, by a binary search.
inline fn Guide.count_while(self, passes: fn([u8]) -> Bool) -> Size {
  var low = 0, high = @bounds.size - 1
  while low < high {
    middle = (low + high) / 2
    if passes(@dividers[@bounds.get(middle)..@bounds.get(middle + 1)]) {
      low = middle + 1
    } else {
      high = middle
    }
  }

  low
}

// Takes documents in order, and writes a table whenever it runs out of room.
pub type Writer {
  vocabulary: Vocabulary = Vocabulary(),
  postings: Postings = Postings(),
  first_paragraph: Size = 0,
  ids: List<Id> = List.filled(max_stretch_words, u16(0)),
  buckets: series.Writer = series.Writer(),
  written: List<WordTable> = [],
}

pub fn Writer.new() -> Writer { Writer {} }

// `offset` is how many paragraphs came before the document.
pub simd fn Writer.add(edit self, words: WordMap, paragraph_starts: [Size], offset: Size) {
  if words.text.size > cache_flushing_bytes {
    @vocabulary.prefetch()
    @postings.prefetch(@vocabulary.count())
  }

  var paragraph = 0, next_spelled = 0
  for start in 0..words.text.size by stretch_bytes {
    if not @has_room_for_stretch(offset + paragraph) { @write_table(offset + paragraph) }
    @vocabulary.number_stretch(words, start, edit @ids)

    end = min(start + stretch_bytes, words.text.size)
    words_before = words.plain_before(start)
    var done = 0
    loop {
      paragraph_end = min(paragraph_starts.get(paragraph + 1) else end, end)
      number = u16(offset + paragraph - @first_paragraph)
      count = words.plain_before(paragraph_end) - words_before
      @postings.add(@ids[done..count], number)
      done = count

      while words.spelled.get(next_spelled) is some(word) and word.at < paragraph_end {
        @postings.add([@vocabulary.number(words.spelling(word))], number)
        next_spelled += 1
      }

      if paragraph_end == end { break }
      paragraph += 1
    }
  }
}

fn Writer.has_room_for_stretch(self, paragraph: Size) -> Bool {
  paragraph + max_stretch_paragraphs <= @first_paragraph + postings.paragraph_limit
    and @vocabulary.has_room_for_stretch()
    and @postings.has_room_for_stretch()
}

// Returns the tables of all that's been added, and starts again from paragraph 0.
pub fn Writer.finish(edit self) -> List<WordTable> {
  @write_table(next_paragraph: 0)
  @written.take()
}

// Sorts by the first few bytes, which is quick, and then sorts the words that share those.
fn sort_words(used: [Id], words: Vocabulary) -> List<Id> {
  var keyed = used.map(id => (leading_bytes(words.word(id)), id)), order = List<Id>()
  keyed.sort_by_int(each => each.0)
  for ties in keyed.chunks_by(each => each.0) {
    for (_, id) in ties { order.push(id) }
    if ties.size > 1 { order.last_items(ties.size).sort_by(id => words.word(id)) }
  }

  order
}

fn leading_bytes(word: [u8]) -> Int {
  var key = 0
  for at in 0..7 { key = key * 256 + (word.get(at) else 0) }
  key
}

// Takes the words in order, and their counts. Returns each bucket's end among them, and the guide.
fn divide_words(order: [Id], counts: [u32], words: Vocabulary) -> (List<Size>, List<u8>) {
  var ends = List<Size>(), bounds: List<Size> = [0], dividers = List<u8>(), filled = 0
  for at, id in order {
    word = words.word(id)
    size = word.size + 2 + 2 * Int(counts[at])
    if at > 0 and filled + size > bucket_bytes {
      before = words.word(order[at - 1])
      var shared = 0
      while before.get(shared) == word[shared] { shared += 1 }
      dividers.extend(word[..shared + 1])
      bounds.push(dividers.size)
      ends.push(at)
      filled = 0
    }

    filled += size
  }

  ends.push(order.size)
  var guide = List<u8>()
  numbers.put(edit guide, bounds)
  guide.extend(dividers)
  (ends, guide)
}

fn Writer.write_table(edit self, next_paragraph: Size) {
  used = List
    .filled_by(@vocabulary.count(), at => u16(at + 1))
    .into_filtered(id => @postings.count(id) > 0)
  order = sort_words(used, @vocabulary)

  // These are gathered while they're in the cache, which writing the lists will empty.
  counts = order.map(id => @postings.count(id))
  var spellings = List<u8>()
  for id in order { numbers.put_bytes(edit spellings, @vocabulary.word(id)) }
  (bucket_ends, guide) = divide_words(order, counts, @vocabulary)
  @postings.sort(order)

  var next = 0, spelling_at = 0, list_at = 0, piece = List<u8>()
  for end in bucket_ends {
    @buckets.add(
      (edit out) => for count in counts[next..end] {
        spelling = numbers.read_bytes(spellings, edit spelling_at) catch _ {
          panic("each word has one")
        }

        numbers.put_bytes(edit out, spelling)

        for ahead in 1024..1280 by 64 { @postings.lists.prefetch(list_at + ahead) }
        piece.clear()
        word_list.put_piece(edit piece, @postings.lists[list_at..list_at + 2 * count])
        numbers.put_bytes(edit out, piece)
        list_at += 2 * count
      }
    )

    next = end
  }

  @written.push(WordTable {
    first_paragraph: @first_paragraph,
    buckets: @buckets.finish(),
    guide: blocks.add(guide),
  })

  @first_paragraph = next_paragraph
  @postings.clear()

  // The next table will have mostly the same words, so they're kept while there's room for new
  // ones.
  if @vocabulary.count() > vocabulary.id_count * 3 / 4 { @vocabulary = Vocabulary() }
}
