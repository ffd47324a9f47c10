// Rules out hits that can't be within a limit, knowing only their length classes (shelf.stet).

// Counts hits by their classes. None past `last_class` can be within the limit.
pub type Shortlist {
  pub readonly limit: Int where it > 0,
  offered: ProofOnly<List<u8>> = proof_only([]),  // the class of every hit so far
  counts: [Size; 256] = [0; 256],
  last_class: u8 = 255,
  total: Size = 0,
}
  claim every class in 0..@last_class + 1 {
    @counts[class] == @offered.count(each => each == class)
  }
  claim @total == @offered.count(each => each <= @last_class)
  claim @last_class == 255 or @total >= @limit
  claim @total - @counts[@last_class] < @limit

pub fn Shortlist.new(limit: Int) -> Shortlist {
  require limit > 0
  claim result.limit == limit and result.offered.is_empty()

  Shortlist { limit }
}

pub inline fn Shortlist.keeps(self, class: u8) -> Bool {
  // A hit is ruled out just when those of lower classes, which are shorter, fill the limit.
  claim result == (@offered.count(each => each < class) < @limit)

  class <= @last_class
}

// Counts a hit, and returns whether it's kept for now.
pub inline fn Shortlist.admit(edit self, class: u8) -> Bool {
  claim @offered == old @offered + [class] and @limit == old @limit
  claim result == (old self).keeps(class)

  is_kept = @keeps(class)
  @offered = proof_only(@offered + [class])
  if not is_kept { return false }

  @counts[class] += 1
  @total += 1
  while @total - @counts[@last_class] >= @limit {
    @total -= @counts[@last_class]
    @last_class -= 1
  }

  true
}
