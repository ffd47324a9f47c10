// Turns paragraphs' lists of words into words' lists of paragraphs, by a counting sort.
//
// The sort waits until the end, so that it doesn't push the vocabulary out of the cache.

import ./vocabulary { Id, id_count, max_stretch_words }

// Lists of under 4 MB don't get huge pages, so only the parts that are used take memory.
const max_mentions = 2_000_000

// No paragraph's number is this large, so no word's count is larger.
pub const paragraph_limit: u16 = 0xffff

const batch_size = 256

// A paragraph's mentions, or some of them, go up to `end`.
data Run { end: u32, paragraph: u16 }

pub type Postings {
  // A word's latest paragraph plus 1 is in the high 16 bits, and its count of them in the low.
  word_uses: List<u32> = List.filled(id_count, u32(0)),
  // One for each different word of each paragraph.
  mentions: List<Id> = List.filled(max_mentions, u16(0)),
  mention_count: Size = 0,
  runs: List<Run> = [],
  // After a `sort`, this starts with all the words' lists, as little-endian u16s.
  pub readonly lists: List<u8> = List.filled(2 * max_mentions, u8(0)),
  list_ends: List<u32> = List.filled(id_count, u32(0)),
}

pub fn Postings.new() -> Postings { Postings {} }

pub fn Postings.has_room_for_stretch(self) -> Bool {
  @mention_count + max_stretch_words <= max_mentions
}

// Takes some or all of a paragraph's words.
pub inline fn Postings.add(edit self, ids: [Id], paragraph: u16) {
  require paragraph < paragraph_limit

  count = copy_new(
    ids,
    paragraph,
    edit @word_uses,
    edit @mentions[@mention_count..@mention_count + ids.size],
  )
  @mention_count += count
  if count > 0 { @runs.push(Run { end: u32(@mention_count), paragraph }) }
}

// Copies and counts the words that the paragraph hasn't had yet.
fn copy_new(ids: [Id], paragraph: u16, edit word_uses: [u32], edit out: [Id]) -> Size {
  require word_uses.size == id_count, out.size == ids.size

  stamp = u32(paragraph + 1) << 16
  var count = 0
  for id in ids {
    use = word_uses[id]
    word_uses[id] = ((use & 0xffff) + u32(use < stamp)) | stamp
    out[count] = id
    count += Int(use < stamp)
  }

  count
}

// How many paragraphs the word is in.
pub fn Postings.count(self, id: Id) -> u32 { @word_uses[id] & 0xffff }

pub fn Postings.prefetch(self, word_count: Size) {
  for id in 0..word_count by 16 { @word_uses.prefetch(id) }
}

// `order` has each word that's in any paragraph, in the order that's wanted for their lists.
pub fn Postings.sort(edit self, order: [Id]) {
  var total: u32 = 0
  for id in order {
    @list_ends[id] = total
    total += @count(id)
  }

  scatter(@mentions[..@mention_count], @runs, edit @list_ends, edit @lists)
}

// A batch's places are all found and prefetched before any is stored to, so their misses overlap.
fn scatter(mentions: [Id], runs: [Run], edit next: [u32], edit lists: [u8]) {
  require next.size == id_count

  var places = [u32(0); batch_size], run = 0
  for start in 0..mentions.size by batch_size {
    batch = mentions[start..min(start + batch_size, mentions.size)]
    for ahead in 0..batch_size by 32 { mentions.prefetch(start + 4 * batch_size + ahead) }
    for at, id in batch {
      places[at] = next[id]
      next[id] += 1
      lists.prefetch(2 * Int(places[at]))
    }

    var done = 0
    while done < batch.size {
      Run { end, paragraph } = runs[run]
      until = min(end - start, batch.size)
      for place in places[done..until] { lists.store_le16(2 * Int(place), paragraph) }
      done = until
      run += Int(end - start == until)
    }
  }
}

pub fn Postings.clear(edit self) {
  @word_uses.fill(0)
  @mention_count = 0
  @runs.clear()
}
