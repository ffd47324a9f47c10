// Gathers a search's results, and drops those that can no longer be within its limit.

import ./ranking {
  Hit, are_in_order, fill_limit, keep_shortest, no_limit, place_among, starts_alike,
}

pub data Query { words: List<Text>, limit: Int, wants_text: Bool }
  where words.size > 0 and limit > 0

pub data Batch { hits: List<Hit> = [], output: List<u8> = [] }

// `show` adds what's printed for the hit.
pub inline fn Batch.add<E>(edit self, hit: Hit, show: fn(edit List<u8>) fails E) {
  start = @output.size
  show(edit @output)
  @hits.push(Hit { ..hit, start, end: @output.size })
}

// Few hits are longer than this, so those seldom tie.
const max_joined_length = 2048

// Makes a batch in which the first hit of each length stands for all of that length, and has their
// output too. A long listing then has few hits to sort, and is printed in large pieces.
pub fn Batch.with_ties_joined(hits: [Hit], output: [u8]) -> Batch {
  var joined = List<Hit>(), by_length = [Int(-1); max_joined_length]
  groups = hits.map(hit => {
    var group = by_length.get(hit.word_count) else -1
    if group < 0 {
      group = joined.size
      joined.push(Hit { ..hit, start: 0, end: 0 })
      if hit.word_count < max_joined_length { by_length[hit.word_count] = group }
    }

    joined[group].end += hit.end - hit.start
    group
  })

  var total = 0
  for edit group in joined {
    size = group.end
    (group.start, group.end) = (total, total)
    total += size
  }

  var moved = List.filled(total, u8(0))
  for at, hit in hits {
    edit group = joined[groups[at]]
    start = replace(edit group.end, group.end + hit.end - hit.start)
    moved[start..group.end].copy_from(output[hit.start..hit.end])
  }

  Batch { hits: joined, output: moved }
}

pub type Results {
  limit: Int where it > 0,
  offered: ProofOnly<List<Hit>> = proof_only([]),  // every hit that was added
  hits: List<Hit> = [],
  outputs: Map<Size, List<u8>> = Map(),  // by batch
  // A later section with this many words or more would be past the limit.
  pub readonly too_long: Int = no_limit,
  // The query's words that no document has had so far.
  pub readonly unknown_words: List<Text>,
}
  // Dropping hits never changes what's within the limit.
  claim if are_in_order(@offered) {
    are_in_order(@hits) and starts_alike(@hits, @offered, @limit)
  }
  claim if are_in_order(@offered) {
    @too_long == no_limit or fill_limit(@offered, @too_long, @limit)
  }
  claim every length: Int {
    @hits.count(hit => hit.word_count <= length) <= @offered.count(hit => hit.word_count <= length)
  }

pub fn Results.new(query: Query) -> Results {
  claim result.limit == query.limit and result.offered.is_empty()

  Results { limit: query.limit, unknown_words: query.words }
}

// Batches have to come in document order.
pub fn Results.add(edit self, take batch: Batch) {
  claim @offered == old @offered + batch.hits and @limit == old @limit

  number = batch.hits.first()?.batch else return
  proof if are_in_order(@offered + batch.hits) {
    ranking.parts_are_in_order(@offered, batch.hits)
    ranking.more_hits_start_alike(@hits, @offered, batch.hits, @limit)
    prove are_in_order(@hits + batch.hits)
  }

  @offered = proof_only(@offered + batch.hits)
  @hits.extend(batch.hits)
  @outputs[number] = take batch.output

  // Waiting for a share of extra hits keeps the sorting to a few steps for each.
  if @hits.size - @limit > @limit / 4 {
    @too_long = keep_shortest(edit @hits, @limit)
    needed = Set.of(@hits.map(hit => hit.batch))
    @outputs.retain((each, _) => needed.has(each))
  }
}

// Takes the words that some document or group of documents lacks.
pub fn Results.note_missing(edit self, missing: [Text]) {
  if @unknown_words.is_empty() { return }
  lacking = Set.of(missing)
  @unknown_words.retain(word => lacking.has(word))
}

pub fn Results.is_empty(self) -> Bool {
  claim if are_in_order(@offered) { result == @offered.is_empty() }

  @hits.is_empty()
}

// Passes on each hit that's within the limit, with its output.
pub fn Results.each_shortest_first<E>(take self, visit: fn(Hit, [u8]) fails E) {
  // They're the first of all that were ever added, by length and then in document order.
  claim before pass_on(hit, _, _) {
    if are_in_order(@offered) {
      @offered.has(hit) and place_among(@offered, hit) == pass_on.calls.size
    }
  }

  claim if succeeds and are_in_order(@offered) { pass_on.calls.size == min(@offered.size, @limit) }

  spec unsorted = @hits
  spec offered = @offered
  Results { limit, hits, outputs, .. } = take self
  var sorted = hits
  ranking.shortest_first(edit sorted)
  proof if are_in_order(offered) { ranking.sorted_hits_are_in_place(sorted, unsorted) }
  for at, hit in sorted.first_items(limit) {
    invariant pass_on.calls.size == at

    output = outputs.get(hit.batch) else panic("a hit's output is kept")
    pass_on(hit, output[hit.start..hit.end], visit)
  }
}

// A claim can't name a parameter's calls, but it can name this function's.
inline fn pass_on<E>(hit: Hit, output: [u8], visit: fn(Hit, [u8]) fails E) { visit(hit, output) }
