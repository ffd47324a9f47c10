part of search

pub spec fn is_within(inner: Section, outer: Section) -> Bool {
  inner == outer or is_inside(inner, outer)
}

// Whether one of the found sections is this one, or is inside it.
pub spec fn is_covered(section: Section, found: [Section]) -> Bool {
  any each in found { is_within(each, section) }
}

// The search's invariant: it hasn't gone past any section that would do without finding an answer
// in it.
spec fn are_found_or_ahead(
  tree: Outline,
  lists: [WordList],
  found: [Section],
  anchor: Int,
) -> Bool {
  every section: Section {
    if would_do(tree, section, lists) {
      is_covered(section, found)
        or (anchor < tree.paragraph_count and tree.owner_of(anchor) < section.end)
    }
  }
}

// The same, once an anchor has been climbed from.
spec fn are_found_or_after(
  tree: Outline,
  lists: [WordList],
  found: [Section],
  anchor: Int,
) -> Bool {
  every section: Section {
    if would_do(tree, section, lists) {
      is_covered(section, found) or tree.owner_of(anchor) < section.first
    }
  }
}

spec fn later_sections_reach(tree: Outline, lists: [WordList], anchor: Int, farthest: Int) -> Bool {
  every section: Section {
    if would_do(tree, section, lists) and tree.owner_of(anchor) < section.first {
      farthest < tree.paragraph_count and tree.owner_of(farthest) < section.end
    }
  }
}

// Whether it's within each section around the anchor that would do.
spec fn is_innermost(tree: Outline, lists: [WordList], anchor: Int, section: Section) -> Bool {
  every outer: Section {
    if tree.is_in(anchor, outer) and would_do(tree, outer, lists) { is_within(section, outer) }
  }
}

spec fn has_none_in(list: WordList, start: Int, end: Int) -> Bool {
  every paragraph: Size {
    if list.has(paragraph) { paragraph < start or paragraph >= end }
  }
}

pub spec fn is_kept(before: [Section], after: [Section], section: Section) -> Bool {
  if before.last() is some(last) and section.first < last.end {
    after == if section.first > last.first { before[..before.size - 1] + [section] } else { before }
  } else {
    after == before + [section]
  }
}

proof fn lists_in_any_order(tree: Outline, lists: [WordList], rare: WordList, others: [WordList]) {
  require lists.has(rare), every list in others { lists.has(list) }
  require every list in lists { list == rare or others.has(list) }
  claim every section: Section {
    would_do(tree, section, lists)
      == (has_word(tree, section, rare) and would_do(tree, section, others))
  }
}

proof fn all_are_ahead(tree: Outline, lists: [WordList], rarest: Cursor) {
  require lists.has(rarest.list), stands_at(rarest, 0)
  claim are_found_or_ahead(tree, lists, [], rarest.current)

  outline.owners_never_fall(tree)
}

proof fn own_section_is_innermost(tree: Outline, lists: [WordList], anchor: Size, own: Section) {
  require tree.has_section(own), own.first == tree.owner_of(anchor)
  claim is_innermost(tree, lists, anchor, own)

  prove every outer: Section {
    if tree.is_in(anchor, outer) and tree.has_section(outer) { is_within(own, outer) }
  } by {
    outline.sections_nest(tree, own, outer)
  }
}

// A section around the anchor has a word just if it has one of the word's two nearest paragraphs.
proof fn neighbors_decide(tree: Outline, section: Section, cursor: Cursor, anchor: Size) {
  require tree.is_in(anchor, section), stands_at(cursor, anchor)

  spec has_previous = cursor.previous >= 0 and tree.owner_of(cursor.previous) >= section.first
  spec has_current =
    cursor.current < tree.paragraph_count and tree.owner_of(cursor.current) < section.end
  claim has_word(tree, section, cursor.list) == (has_previous or has_current)
}

proof fn outer_section_has_words(tree: Outline, inner: Section, outer: Section, lists: [WordList]) {
  require is_inside(inner, outer)
  claim every list in lists {
    has_word(tree, outer, list) or not has_word(tree, inner, list)
  }
}

pub proof fn kept_section_covers_as_much(
  tree: Outline,
  before: [Section],
  after: [Section],
  kept: Section,
) {
  require is_kept(before, after, kept), tree.has_section(kept)
  require every each in before { tree.has_section(each) and each.first < kept.end }
  claim every each in after { each == kept or before.has(each) }
  claim is_covered(kept, after)
  claim every section: Section {
    if is_covered(section, before) { is_covered(section, after) }
  }

  if before.last() is some(last) { outline.sections_nest(tree, last, kept) }
}

proof fn later_sections_reach_farthest(
  tree: Outline,
  lists: [WordList],
  others: [Cursor],
  anchor: Size,
  farthest: Int,
) {
  require anchor < tree.paragraph_count
  require every cursor in others { lists.has(cursor.list) and stands_at(cursor, anchor) }
  require farthest == anchor or any cursor in others { cursor.current == farthest }
  claim later_sections_reach(tree, lists, anchor, farthest)

  outline.owners_never_fall(tree)
}

proof fn no_section_is_passed(
  tree: Outline,
  lists: [WordList],
  found: [Section],
  rare: WordList,
  anchor: Size,
  end_of_run: Size,
  farthest: Size,
  next: Int,
) {
  require lists.has(rare), farthest < tree.paragraph_count, anchor < end_of_run <= next
  require are_found_or_after(tree, lists, found, anchor),
    later_sections_reach(tree, lists, anchor, farthest)
  require tree.owner_of(end_of_run - 1) == tree.owner_of(anchor)
  require next < farthest or has_none_in(rare, end_of_run, next)
  claim are_found_or_ahead(tree, lists, found, next)
  claim tree.owner_of(anchor) <= tree.owner_of(next)

  outline.owners_never_fall(tree)
}

// A found section with a subsection that would do would overlap the one that's found in that.
proof fn covering_sections_are_smallest(tree: Outline, lists: [WordList], found: [Section]) {
  require are_apart(found), every section in found { would_do(tree, section, lists) }
  require every section: Section {
    if would_do(tree, section, lists) { is_covered(section, found) }
  }

  claim every section in found { not subsection_would_do(tree, section, lists) }
  claim every section: Section {
    if would_do(tree, section, lists) and not subsection_would_do(tree, section, lists) {
      found.has(section)
    }
  }
}
