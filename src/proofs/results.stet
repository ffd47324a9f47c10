part of results

spec fn is_same_hit(a: Hit, b: Hit) -> Bool {
  a.word_count == b.word_count and a.batch == b.batch and a.section == b.section
}

spec fn are_same_hits(a: [Hit], b: [Hit]) -> Bool {
  a.size == b.size and every at in 0..a.size { is_same_hit(a[at], b[at]) }
}

spec fn stands_for_one_of(first: Hit, hits: [Hit]) -> Bool {
  any hit in hits { is_same_hit(first, hit) }
}

// Whether each hit so far is in a group of its length, and no tie is in an earlier group.
spec fn are_groups(hits: [Hit], groups: [Size], joined: [Hit]) -> Bool {
  groups.size <= hits.size
    and (every at, group in groups {
      group < joined.size and joined[group].word_count == hits[at].word_count
    })
    and every later in 0..groups.size {
      every earlier in 0..later {
        hits[earlier].word_count != hits[later].word_count or groups[earlier] <= groups[later]
      }
    }
}

// The output of those of the first `count` hits that are in a group.
spec fn gathered(hits: [Hit], output: [u8], groups: [Size], group: Int, count: Int) -> [u8] {
  if count <= 0 or count > min(hits.size, groups.size) { return [] }
  gathered(hits, output, groups, group, count - 1)
    + if groups[count - 1] == group { output_of(hits[count - 1], output) } else { [] }
}

proof fn group_is_empty(hits: [Hit], output: [u8], groups: [Size], group: Int, count: Int) {
  require count <= groups.size, every at in 0..count { groups[at] != group }
  claim gathered(hits, output, groups, group, count).size == 0
}

proof fn later_groups_change_nothing(
  hits: [Hit],
  output: [u8],
  groups: [Size],
  next: Size,
  count: Int,
) {
  require count <= groups.size
  claim every group: Int {
    gathered(hits, output, groups + [next], group, count)
      == gathered(hits, output, groups, group, count)
  }

  if count > 0 {
    later_groups_change_nothing(hits, output, groups, next, count - 1)
  }
}

proof fn gathered_only_grows(
  hits: [Hit],
  output: [u8],
  groups: [Size],
  group: Int,
  count: Int,
  more: Int,
) {
  require 0 <= count <= more <= min(hits.size, groups.size)
  claim gathered(hits, output, groups, group, count).size
    <= gathered(hits, output, groups, group, more).size
}

// What the groups of one length have gathered from the first `count` hits.
spec fn gathered_for(
  hits: [Hit],
  output: [u8],
  groups: [Size],
  joined: [Hit],
  length: Int,
  count: Int,
) -> [u8] {
  last = joined.last() else return []
  gathered_for(hits, output, groups, joined[..joined.size - 1], length, count)
    + if last.word_count == length {
      gathered(hits, output, groups, joined.size - 1, count)
    } else {
      []
    }
}

proof fn groups_print_the_same(
  hits: [Hit],
  output: [u8],
  groups: [Size],
  joined: [Hit],
  moved: [u8],
  length: Int,
) {
  require groups.size == hits.size, are_groups(hits, groups, joined)
  require every group, first in joined {
    output_of(first, moved) == gathered(hits, output, groups, group, hits.size)
  }

  claim printed_for(joined, moved, length) == printed_for(hits, output, length)

  prove every end in 0..joined.size + 1 {
    printed_for(joined[..end], moved, length)
      == gathered_for(hits, output, groups, joined[..end], length, hits.size)
  }

  prove every end in 0..joined.size + 1 {
    gathered_for(hits, output, groups, joined[..end], length, 0).size == 0
  }

  prove every count in 0..hits.size + 1 {
    gathered_for(hits, output, groups, joined, length, count)
      == printed_for(hits[..count], output, length)
  } by {
    if count > 0 {
      next_hit_comes_last(hits, output, groups, joined, length, count - 1, joined.size)
    }
  }
}

// No later group of a hit's length has gathered anything yet, so its output comes at the end.
proof fn next_hit_comes_last(
  hits: [Hit],
  output: [u8],
  groups: [Size],
  joined: [Hit],
  length: Int,
  at: Int,
  end: Int,
) {
  require are_groups(hits, groups, joined), 0 <= at < groups.size, 0 <= end <= joined.size
  claim gathered_for(hits, output, groups, joined[..end], length, at + 1)
    == gathered_for(hits, output, groups, joined[..end], length, at)
      + if groups[at] < end and hits[at].word_count == length {
        output_of(hits[at], output)
      } else {
        []
      }

  if end > 0 {
    next_hit_comes_last(hits, output, groups, joined, length, at, end - 1)
    if groups[at] < end - 1 and joined[end - 1].word_count == hits[at].word_count {
      group_is_empty(hits, output, groups, end - 1, at)
    }
  }
}
