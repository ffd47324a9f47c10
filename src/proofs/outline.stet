part of outline

pub proof fn owners_never_fall(tree: Outline) {
  claim every later: Size {
    every earlier: Size {
      if earlier <= later { tree.owner_of(earlier) <= tree.owner_of(later) }
    }
  }
}

// Two sections are the same, or one is inside the other, or they don't overlap.
pub proof fn sections_nest(tree: Outline, a: Section, b: Section) {
  require tree.has_section(a), tree.has_section(b)
  claim a == b
    or (is_inside(a, b) and a.depth > b.depth)
    or (is_inside(b, a) and b.depth > a.depth)
    or a.end <= b.first
    or b.end <= a.first

  if a.first <= b.first < a.end { parens.nodes_nest(tree.parens, a, b) }
  if b.first <= a.first < b.end { parens.nodes_nest(tree.parens, b, a) }
}

spec fn copies_of(section: Size, count: Int) -> [Size] { range_list(0, count).map(_ => section) }

spec fn has_owners(headings: Bits, owners: [Size]) -> Bool {
  headings.size == owners.size
    and every paragraph, owner in owners { headings.ones_before(paragraph + 1) == owner + 1 }
}

// The same, with one more 1 bit after the last paragraph's.
spec fn has_ended_owners(headings: Bits, owners: [Size], section_count: Int) -> Bool {
  headings.ones_before(owners.size) == section_count
    and headings.ones_before(owners.size + 1) == section_count + 1
    and every paragraph, owner in owners { headings.ones_before(paragraph + 1) == owner + 1 }
}

proof fn saved_outline_is_right(
  tree: Outline,
  nesting: Bits,
  headings: Bits,
  depths: [Size],
  owners: [Size],
) {
  require has_depths(nesting, depths), has_ended_owners(headings, owners, depths.size)
  require tree.parens.parts().are_of(nesting), tree.paragraph_count == owners.size
  require tree.headings == run_of(headings.words)
  require every word, count in tree.headings_before.values() {
    count == ones_before(tree.headings, 64 * word)
  }

  claim tree.is_outline_of(depths, owners)

  parens.nodes_were_saved(tree.parens, nesting, depths)
  prove every position: Int {
    headings.ones_before(position) == ones_before(tree.headings, position)
  }

  prove ones_before(tree.headings, 1) >= 1
}
