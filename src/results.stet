// Gathers a search's results, and drops those that can no longer be within its limit.

import ./presence { Presence }
import ./ranking {
  Hit, are_in_order, fill_limit, keep_shortest, no_limit, place_among, starts_alike,
}
import ./terms { Term }

part proofs/results

pub data Query {
  terms: List<Term>,
  limit: Int,
  wants_text: Bool,
  wants_where: Bool = false,
  min_words: Int = 0,
} where terms.size > 0 and limit > 0

// Whether a word list for each term is all that it takes to answer.
pub fn Query.needs_only_lists(self) -> Bool {
  not @wants_where and @terms.all(term => term.is_lone_word())
}

pub data Batch { hits: List<Hit> = [], output: List<u8> = [] }

// `show` adds what's printed for the hit.
pub inline fn Batch.add<E>(edit self, hit: Hit, show: fn(edit List<u8>) fails E) {
  start = @output.size
  show(edit @output)
  @hits.push(Hit { ..hit, start, end: @output.size })
}

// Few hits are longer than this, so those seldom tie.
const max_joined_length = 2048

// What's printed for the hits of one length, in their order.
spec fn printed_for(hits: [Hit], output: [u8], length: Int) -> [u8] {
  last = hits.last() else return []
  printed_for(hits[..hits.size - 1], output, length)
    + if last.word_count == length { output_of(last, output) } else { [] }
}

spec fn output_of(hit: Hit, output: [u8]) -> [u8] {
  if hit.start <= hit.end <= output.size { output[hit.start..hit.end] } else { [] }
}

// Makes a batch in which the first hit of each length stands for all of that length, and has their
// output too. A long listing then has few hits to sort, and is printed in large pieces.
pub fn Batch.with_ties_joined(hits: [Hit], output: [u8]) -> Batch {
  spec has_output = every hit in hits { hit.start <= hit.end <= output.size }
  claim every length: Int {
    if has_output {
      printed_for(result.hits, result.output, length) == printed_for(hits, output, length)
    }
  }

  claim if are_in_order(hits) { are_in_order(result.hits) }
  claim every first in result.hits { stands_for_one_of(first, hits) }

  var joined = List<Hit>()
  groups = group_ties(hits, output, edit joined)
  moved = gather_output(hits, output, groups, edit joined)
  prove every length: Int {
    if has_output {
      printed_for(joined, moved, length) == printed_for(hits, output, length)
    }
  } by {
    groups_print_the_same(hits, output, groups, joined, moved, length)
  }

  Batch { hits: joined, output: moved }
}

// Returns each hit's group. Each group gets its first hit, with the size of all their output in
// `end`. Only the claims need the output itself.
inline fn group_ties(hits: [Hit], _output: [u8], edit joined: List<Hit>) -> List<Size> {
  proved require joined.is_empty()
  spec has_output = every hit in hits { hit.start <= hit.end <= _output.size }
  claim result.size == hits.size and are_groups(hits, result, joined)
  claim if has_output {
    every group, first in joined {
      first.end == gathered(hits, _output, result, group, hits.size).size
    }
  }

  claim if are_in_order(hits) { are_in_order(joined) }
  claim every first in joined { stands_for_one_of(first, hits) }

  var groups = List<Size>(), by_length = [Int(-1); max_joined_length]
  groups.reserve(hits.size)
  for at, hit in hits {
    invariant groups.size == at and are_groups(hits, groups, joined)
    invariant every length in 0..max_joined_length {
      by_length[length] < 0
        or (by_length[length] < joined.size and joined[by_length[length]].word_count == length)
    }

    invariant every group, first in joined {
      first.word_count >= max_joined_length or by_length[first.word_count] == group
    }

    invariant if has_output {
      every group, first in joined { first.end == gathered(hits, _output, groups, group, at).size }
    }

    invariant every first in joined { stands_for_one_of(first, hits[..at]) }

    var group = by_length.get(hit.word_count) else -1
    if group < 0 {
      group = joined.size
      proof group_is_empty(hits, _output, groups, group, at)
      joined.push(Hit { ..hit, start: 0, end: 0 })
      if hit.word_count < max_joined_length { by_length[hit.word_count] = group }
    }

    joined[group].end += hit.end - hit.start
    proof later_groups_change_nothing(hits, _output, groups, group, at)
    groups.push(group)
  }

  groups
}

// Returns the output with each group's together, and points the groups at theirs.
inline fn gather_output(hits: [Hit], output: [u8], groups: [Size], edit joined: [Hit]) -> List<u8> {
  spec is_valid = (every hit in hits { hit.start <= hit.end <= output.size })
    and groups.size == hits.size
    and every group, first in old joined {
      first.end == gathered(hits, output, groups, group, hits.size).size
    }

  claim are_same_hits(joined, old joined)
  claim if is_valid {
    every group, first in joined {
      output_of(first, result) == gathered(hits, output, groups, group, hits.size)
    }
  }

  var total = 0
  for at, edit group in joined {
    invariant every later in 0..at {
      every earlier in 0..later {
        joined[earlier].start + (old joined)[earlier].end <= joined[later].start
      }
    }

    size = group.end
    (group.start, group.end) = (total, total)
    total += size
  }

  var moved = List.filled(total, u8(0))
  for at, hit in hits {
    invariant if is_valid {
      every each, first in joined {
        first.start <= first.end <= first.start + (old joined)[each].end
          and moved[first.start..first.end] == gathered(hits, output, groups, each, at)
      }
    }

    proof if is_valid {
      gathered_only_grows(hits, output, groups, groups[at], at + 1, hits.size)
    }

    edit group = joined[groups[at]]
    start = replace(edit group.end, group.end + hit.end - hit.start)
    moved[start..group.end].copy_from(output[hit.start..hit.end])
  }

  moved
}

pub type Results {
  limit: Int where it > 0,
  min_words: Int,
  offered: ProofOnly<List<Hit>> = proof_only([]),  // every hit that was added
  hits: List<Hit> = [],
  outputs: Map<Size, List<u8>> = Map(),  // by batch
  // A later section with this many words or more would be past the limit.
  pub readonly too_long: Int = no_limit,
  pub presence: Presence,
}
  claim every hit in @offered { hit.word_count >= @min_words }
  // Dropping hits never changes what's within the limit.
  claim if are_in_order(@offered) {
    are_in_order(@hits) and starts_alike(@hits, @offered, @limit)
  }
  claim if are_in_order(@offered) {
    @too_long == no_limit or fill_limit(@offered, @too_long, @limit)
  }
  claim every length: Int {
    @hits.count(hit => hit.word_count <= length) <= @offered.count(hit => hit.word_count <= length)
  }

pub fn Results.new(query: Query) -> Results {
  claim result.limit == query.limit and result.offered.is_empty()
  claim result.min_words == query.min_words

  Results { limit: query.limit, min_words: query.min_words, presence: :apart(query.terms) }
}

// Batches have to come in document order.
// allow(slow-guard): it goes through the hits anyway, to copy them.
pub fn Results.add(edit self, take batch: Batch) {
  require every hit in batch.hits { hit.word_count >= @min_words }
  claim @offered == old @offered + batch.hits and @limit == old @limit
  claim @min_words == old @min_words

  number = batch.hits.first()?.batch else return
  proof if are_in_order(@offered + batch.hits) {
    ranking.more_hits_start_alike(@hits, @offered, batch.hits, @limit)
    prove are_in_order(@hits + batch.hits)
  }

  @offered = proof_only(@offered + batch.hits)
  @hits.extend(batch.hits)
  @outputs[number] = take batch.output

  // Waiting for a share of extra hits keeps the sorting to a few steps for each.
  if @hits.size - @limit > @limit / 4 {
    @too_long = keep_shortest(edit @hits, @limit)
    needed = Set.of(@hits.map(hit => hit.batch))
    @outputs.retain((each, _) => needed.has(each))
  }
}

pub fn Results.is_empty(self) -> Bool {
  claim if are_in_order(@offered) { result == @offered.is_empty() }

  @hits.is_empty()
}

// Passes on each hit that's within the limit, with its output.
pub fn Results.each_shortest_first<E>(take self, visit: fn(Hit, [u8]) fails E) {
  // They're the first of all that were ever added, by length and then in document order.
  claim before pass_on(hit, _, _) {
    if are_in_order(@offered) {
      @offered.has(hit) and place_among(@offered, hit) == pass_on.calls.size
    }
  }

  claim before pass_on(hit, _, _) {
    if are_in_order(@offered) { hit.word_count >= @min_words }
  }

  claim if succeeds and are_in_order(@offered) { pass_on.calls.size == min(@offered.size, @limit) }

  spec unsorted = @hits
  spec offered = @offered
  Results { limit, hits, outputs, .. } = take self
  var sorted = hits

  // Nothing proves that batches were added in document order, and ties depend on it.
  // allow(slow-guard): it's one pass over hits that are about to be sorted.
  ranking.shortest_first(edit sorted)
  proof if are_in_order(offered) { ranking.sorted_hits_are_in_place(sorted, unsorted) }
  for hit in sorted.first_items(limit) {
    output = outputs.get(hit.batch) else panic("a hit's output is kept")
    pass_on(hit, output[hit.start..hit.end], visit)
  }
}

// A claim can't name a parameter's calls, but it can name this function's.
inline fn pass_on<E>(hit: Hit, output: [u8], visit: fn(Hit, [u8]) fails E) { visit(hit, output) }
