// The order in which results are shown.

// A batch has the hits of one or more documents. Batches are numbered in document order, and so are
// the sections in each. What's printed for a hit is `start..end` of its batch's output.
pub data Hit { word_count: Size, batch: Size, section: Size, start: Size = 0, end: Size = 0 }

pub fn shortest_first(edit hits: [Hit]) {
  require is_in_document_order(hits)
  claim is_permutation(hits, old hits)
  claim every later in 0..hits.size {
    every earlier in 0..later { may_precede(hits[earlier], hits[later]) }
  }

  hits.sort_by_int(hit => hit.word_count)
}

fn is_in_document_order(hits: [Hit]) -> Bool { hits.is_sorted_by(hit => (hit.batch, hit.section)) }

spec fn may_precede(a: Hit, b: Hit) -> Bool {
  if a.word_count == b.word_count {
    (a.batch, a.section) <= (b.batch, b.section)
  } else {
    a.word_count < b.word_count
  }
}
