// The order in which results are shown, and which of them are within a limit.

part proofs/ranking

pub const no_limit = Int.max_value()

// A batch has the hits of one or more documents. Batches are numbered in document order, and so are
// the sections in each. What's printed for a hit is `start..end` of its batch's output.
pub data Hit { word_count: Size, batch: Size, section: Size, start: Size = 0, end: Size = 0 }

pub fn shortest_first(edit hits: [Hit]) {
  require is_in_document_order(hits)
  claim is_permutation(hits, old hits)
  claim every later in 0..hits.size {
    every earlier in 0..later { may_precede(hits[earlier], hits[later]) }
  }

  hits.sort_by_int(hit => hit.word_count)
}

fn is_in_document_order(hits: [Hit]) -> Bool { hits.is_sorted_by(hit => (hit.batch, hit.section)) }

spec fn may_precede(a: Hit, b: Hit) -> Bool {
  if a.word_count == b.word_count {
    (a.batch, a.section) <= (b.batch, b.section)
  } else {
    a.word_count < b.word_count
  }
}

pub spec fn is_earlier(a: Hit, b: Hit) -> Bool {
  a.batch < b.batch or (a.batch == b.batch and a.section < b.section)
}

// Whether they're in document order, with no section twice.
pub spec fn are_in_order(hits: [Hit]) -> Bool {
  every later in 0..hits.size {
    every earlier in 0..later { is_earlier(hits[earlier], hits[later]) }
  }
}

pub spec fn comes_before(a: Hit, b: Hit) -> Bool {
  a.word_count < b.word_count or (a.word_count == b.word_count and is_earlier(a, b))
}

// Where a hit belongs in a listing of these, counting from 0.
pub spec fn place_among(hits: [Hit], hit: Hit) -> Int {
  hits.count(other => comes_before(other, hit))
}

// Whether a listing of `kept` and one of `all` are the same as far as the limit.
pub spec fn starts_alike(kept: [Hit], all: [Hit], limit: Int) -> Bool {
  min(kept.size, limit) == min(all.size, limit)
    and (every hit in kept { all.has(hit) })
    and every hit: Hit {
      min(place_among(kept, hit), limit) == min(place_among(all, hit), limit)
    }
}

// Whether they fill the limit without any that's longer than `length`.
pub spec fn fill_limit(hits: [Hit], length: Int, limit: Int) -> Bool {
  hits.count(hit => hit.word_count <= length) >= limit
}

// Keeps the `limit` shortest hits in their order, with the earliest of any that tie. Returns the
// length of the longest that's kept, or `no_limit` if there were no more than that.
pub fn keep_shortest(edit hits: List<Hit>, limit: Int) -> Int {
  require limit > 0
  claim hits.size == min((old hits).size, limit) and every hit in hits { (old hits).has(hit) }
  claim every length: Int {
    hits.count(hit => hit.word_count <= length) <= (old hits).count(hit => hit.word_count <= length)
  }

  claim result == no_limit or fill_limit(old hits, result, limit)
  claim if are_in_order(old hits) { are_in_order(hits) and starts_alike(hits, old hits, limit) }

  if hits.size <= limit { return no_limit }

  (longest, tie_count) = find_cut(hits, limit)
  var kept = List<Hit>(), ties = 0
  spec var dropped: List<Hit> = []
  for at, hit in hits {
    invariant ties == hits[..at].count(each => each.word_count == longest)
    invariant kept.size
      == hits[..at].count(each => each.word_count < longest) + min(ties, tie_count)
    invariant is_permutation(hits[..at], kept + dropped)
    invariant every each in kept { each.word_count <= longest and hits[..at].has(each) }
    invariant every each in dropped {
      (each.word_count > longest or (each.word_count == longest and ties >= tie_count))
        and hits[..at].has(each)
    }

    invariant if are_in_order(hits) { are_in_order(kept) and all_come_before(kept, dropped) }

    if hit.word_count == longest { ties += 1 }
    if hit.word_count < longest or (hit.word_count == longest and ties <= tie_count) {
      kept.push(hit)
    } else {
      spec dropped = dropped + [hit]
    }
  }

  prove kept.size == limit
  proof if are_in_order(hits) { first_hits_start_alike(hits, kept, dropped) }
  hits = kept
  longest
}

// Returns the length of the last hit within the limit, and how many of that length are within it.
fn find_cut(hits: [Hit], limit: Int) -> (Size, Int) {
  require 0 < limit <= hits.size
  claim hits.count(hit => hit.word_count < result.0) + result.1 == limit
  claim 0 < result.1 <= hits.count(hit => hit.word_count == result.0)
  claim fill_limit(hits, result.0, limit)

  var lengths = hits.map(hit => hit.word_count)
  spec unsorted = lengths
  lengths.sort_by_int(each => each)
  longest = lengths[limit - 1]
  shorter = lengths.partition_point(each => each < longest)
  proof {
    sorted_lengths_are_counted(lengths, limit, shorter)
    lengths_count_as_hits_do(hits, lengths, longest)
  }

  (longest, limit - shorter)
}

// Drops the hits that are as long as `too_long` or longer, and then any more that are past the
// limit.
pub fn shorten(edit hits: List<Hit>, too_long: Int, limit: Int) {
  require limit > 0
  claim hits.size <= limit and every hit in hits { hit.word_count < too_long }
  claim if are_in_order(old hits) { are_in_order(hits) }

  // That's safe after any earlier hits that `too_long` is right for.
  claim every earlier: List<Hit> {
    if are_in_order(earlier + old hits)
        and (too_long == no_limit or fill_limit(earlier, too_long, limit)) {
      starts_alike(earlier + hits, earlier + old hits, limit)
    }
  }

  hits.retain(hit => hit.word_count < too_long)
  _ = keep_shortest(edit hits, limit)
}
