part of ranking

spec fn all_come_before(first: [Hit], rest: [Hit]) -> Bool {
  every a in first {
    every b in rest { comes_before(a, b) }
  }
}

proof fn first_hits_start_alike(all: [Hit], kept: [Hit], dropped: [Hit]) {
  require is_permutation(all, kept + dropped), all_come_before(kept, dropped)
  claim starts_alike(kept, all, kept.size)

  prove every hit: Hit {
    min(place_among(kept, hit), kept.size) == min(place_among(all, hit), kept.size)
  } by {
    if dropped.first_where(other => comes_before(other, hit)) is some(other) {
      prove every each in kept { comes_before(each, hit) }
    }
  }
}

proof fn sorted_lengths_are_counted(lengths: [Size], limit: Int, shorter: Int) {
  require 0 < limit <= lengths.size, 0 <= shorter <= lengths.size
  require every later in 0..lengths.size {
    every earlier in 0..later { lengths[earlier] <= lengths[later] }
  }

  spec longest = lengths[limit - 1]

  require every at in 0..lengths.size { (lengths[at] < longest) == (at < shorter) }

  claim lengths.count(each => each < longest) == shorter
  claim lengths.count(each => each == longest) >= limit - shorter

  prove every n in 0..lengths.size + 1 {
    lengths[..n].count(each => each < longest) == min(n, shorter)
  }

  prove every n in 0..lengths.size + 1 {
    lengths[..n].count(each => each == longest) >= min(n, limit) - min(n, shorter)
  }
}

proof fn lengths_count_as_hits_do(hits: [Hit], lengths: [Size], length: Int) {
  require is_permutation(lengths, hits.map(hit => hit.word_count))
  claim hits.count(hit => hit.word_count < length) == lengths.count(each => each < length)
  claim hits.count(hit => hit.word_count == length) == lengths.count(each => each == length)
  claim hits.count(hit => hit.word_count <= length)
    == hits.count(hit => hit.word_count < length) + hits.count(hit => hit.word_count == length)
}

pub proof fn more_hits_start_alike(kept: [Hit], all: [Hit], more: [Hit], limit: Int) {
  require starts_alike(kept, all, limit)
  claim starts_alike(kept + more, all + more, limit)
    and starts_alike(more + kept, more + all, limit)
}

// In a sorted listing, each hit is at its place.
pub proof fn sorted_hits_are_in_place(sorted: [Hit], hits: [Hit]) {
  require are_in_order(hits), is_permutation(sorted, hits)
  require every later in 0..sorted.size {
    every earlier in 0..later { may_precede(sorted[earlier], sorted[later]) }
  }

  claim every at, hit in sorted { place_among(hits, hit) == at } by { hit_is_in_place(sorted, at) }
}

proof fn hit_is_in_place(sorted: [Hit], at: Int) {
  require 0 <= at < sorted.size
  require every later in 0..sorted.size {
    every earlier in 0..later { comes_before(sorted[earlier], sorted[later]) }
  }

  claim place_among(sorted, sorted[at]) == at

  prove every n in 0..sorted.size + 1 { place_among(sorted[..n], sorted[at]) == min(n, at) }
}
