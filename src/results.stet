// Gathers a search's results, and drops those that can no longer be within its limit.

import ./ranking { Hit }

pub const no_limit = Int.max_value()

pub data Query { words: List<Text>, limit: Int, wants_text: Bool }
  where words.size > 0 and limit > 0

pub data Batch { hits: List<Hit> = [], output: List<u8> = [] }

// `show` adds what's printed for the hit.
pub inline fn Batch.add<E>(edit self, hit: Hit, show: fn(edit List<u8>) fails E) {
  start = @output.size
  show(edit @output)
  @hits.push(Hit { ..hit, start, end: @output.size })
}

// Few hits are longer than this, so those seldom tie.
const max_joined_length = 2048

// Makes a batch in which the first hit of each length stands for all of that length, and has their
// output too. A long listing then has few hits to sort, and is printed in large pieces.
pub fn Batch.with_ties_joined(hits: [Hit], output: [u8]) -> Batch {
  var joined = List<Hit>(), by_length = [Int(-1); max_joined_length]
  groups = hits.map(hit => {
    var group = by_length.get(hit.word_count) else -1
    if group < 0 {
      group = joined.size
      joined.push(Hit { ..hit, start: 0, end: 0 })
      if hit.word_count < max_joined_length { by_length[hit.word_count] = group }
    }

    joined[group].end += hit.end - hit.start
    group
  })

  var total = 0
  for edit group in joined {
    size = group.end
    (group.start, group.end) = (total, total)
    total += size
  }

  var moved = List.filled(total, u8(0))
  for at, hit in hits {
    edit group = joined[groups[at]]
    start = replace(edit group.end, group.end + hit.end - hit.start)
    moved[start..group.end].copy_from(output[hit.start..hit.end])
  }

  Batch { hits: joined, output: moved }
}

pub type Results {
  limit: Int,
  hits: List<Hit> = [],
  outputs: Map<Size, List<u8>> = Map(),  // by batch
  // A later section with this many words or more would be past the limit.
  pub readonly too_long: Int = no_limit,
  // The query's words that no document has had so far.
  pub readonly unknown_words: List<Text>,
}

pub fn Results.new(query: Query) -> Results {
  Results { limit: query.limit, unknown_words: query.words }
}

// Batches have to come in document order.
pub fn Results.add(edit self, take batch: Batch) {
  number = batch.hits.first()?.batch else return
  @hits.extend(batch.hits)
  @outputs[number] = take batch.output

  // Waiting for a share of extra hits keeps the sorting to a few steps for each.
  if @hits.size - @limit > @limit / 4 {
    @too_long = keep_shortest(edit @hits, @limit, hit => hit.word_count)
    needed = Set.of(@hits.map(hit => hit.batch))
    @outputs.retain((each, _) => needed.has(each))
  }
}

// Takes the words that some document or group of documents lacks.
pub fn Results.note_missing(edit self, missing: [Text]) {
  if @unknown_words.is_empty() { return }
  lacking = Set.of(missing)
  @unknown_words.retain(word => lacking.has(word))
}

pub fn Results.is_empty(self) -> Bool { @hits.is_empty() }

// Passes on each hit that's within the limit, with its output.
pub fn Results.each_shortest_first<E>(edit self, visit: fn(Hit, [u8]) fails E) {
  ranking.shortest_first(edit @hits)
  for hit in @hits.first_items(@limit) {
    output = @outputs.get(hit.batch) else panic("a hit's output is kept")
    visit(hit, output[hit.start..hit.end])
  }
}

// Keeps the `limit` shortest items in their order, with the earliest of any that tie. Returns the
// length of the longest that's kept, or `no_limit` if there were no more than that.
pub fn keep_shortest<T>(edit items: List<T>, limit: Int, length: fn(T) -> Int) -> Int {
  if items.size <= limit { return no_limit }

  var lengths = items.map(length)
  lengths.sort_by_int(each => each)
  longest = lengths[limit - 1]
  var ties = limit - lengths.partition_point(each => each < longest)
  items.retain(item => {
    if length(item) != longest { return length(item) < longest }
    ties -= 1
    ties >= 0
  })

  longest
}
