// The order in which results are shown.

import ./outline { Section }

// Sections open in document order, so `section.open` says which of two hits is the earlier.
pub data Hit { section: Section, word_count: Size }

pub fn shortest_first(hits: [Hit]) -> List<Hit> {
  claim is_permutation(result, hits)
  claim every later in 0..result.size {
    every earlier in 0..later { may_precede(result[earlier], result[later]) }
  }

  hits.sorted_by(hit => (hit.word_count, hit.section.open))
}

spec fn may_precede(a: Hit, b: Hit) -> Bool {
  if a.word_count == b.word_count {
    a.section.open <= b.section.open
  } else {
    a.word_count < b.word_count
  }
}
