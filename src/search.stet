// Finds the smallest sections that have a paragraph from every word's list.
//
// Every answer has a paragraph with the rarest word, so those paragraphs are the *anchors*. From an
// anchor, the search climbs the outline until each other word has a neighbor inside the section. It
// then uses where the other lists stand to jump over anchors that can't lead to a new answer.

import ./numbers { Malformed }
import ./outline { Outline, Section, is_inside }
import ./word_list { Cursor, WordList, before_start, past_end }

part proofs/search

spec fn has_word(tree: Outline, section: Section, list: WordList) -> Bool {
  opaque
  any paragraph: Size { list.has(paragraph) and tree.is_in(paragraph, section) }
}

// Whether it's one of the outline's sections, and has a paragraph from every list.
pub spec fn would_do(tree: Outline, section: Section, lists: [WordList]) -> Bool {
  tree.has_section(section) and every list in lists { has_word(tree, section, list) }
}

spec fn subsection_would_do(tree: Outline, section: Section, lists: [WordList]) -> Bool {
  any inner: Section { is_inside(inner, section) and would_do(tree, inner, lists) }
}

// Takes each word's list, and returns the sections in document order.
pub simd fn smallest_sections(tree: Outline, lists: [WordList]) -> List<Section> {
  require not lists.is_empty()
  spec is_valid = tree.is_well_formed() and every list in lists { list.is_well_formed() }
  claim if succeeds { are_apart(result) }

  // Every result has all the words, and none of its subsections does.
  claim if succeeds and is_valid {
    every section in result {
      would_do(tree, section, lists) and not subsection_would_do(tree, section, lists)
    }
  }

  // No such section is left out.
  claim if succeeds and is_valid {
    every section: Section {
      if would_do(tree, section, lists) and not subsection_would_do(tree, section, lists) {
        result.has(section)
      }
    }
  }

  // Each section that has all the words is a result, or has one inside it.
  claim if succeeds and is_valid {
    every section: Section {
      if would_do(tree, section, lists) { is_covered(section, result) }
    }
  }

  // And each section around a result has all the words.
  claim if succeeds and is_valid {
    every section: Section {
      if tree.has_section(section) and is_covered(section, result) {
        would_do(tree, section, lists)
      }
    }
  }

  // It only gives up on a list that names a paragraph beyond the outline.
  claim if fails and is_valid {
    any list in lists {
      any paragraph: Int { list.has(paragraph) and paragraph >= tree.paragraph_count }
    }
  }

  // The anchors come from the list with the lowest count.
  claim before next_anchor(rarest: anchors) {
    every list in lists { anchors.count <= list.count }
  }

  var others = rarest_first(lists)
  var rarest = others.remove(0), found = List<Section>()
  spec rare_list = rarest.list
  spec other_lists = lists_of(others)
  proof lists_in_any_order(tree, lists, rare_list, other_lists)
  rarest.seek(0)

  var anchor = rarest.current
  proof if is_valid { all_are_ahead(tree, lists, rarest) }
  while anchor != past_end {
    invariant are_apart(found)
      and anchor >= 0
      and rarest.list == rare_list
      and lists_of(others) == other_lists
    invariant if is_valid {
      rarest.is_sound()
        and rarest.previous <= anchor
        and (anchor == past_end or rare_list.has(anchor))
        and (every cursor in others { cursor.is_sound() and cursor.previous < anchor })
        and (every section in found {
          would_do(tree, section, lists) and section.first <= tree.owner_of(anchor)
        })
        and are_found_or_ahead(tree, lists, found, anchor)
    }

    if anchor >= tree.paragraph_count { fail Malformed {} }

    farthest = seek_all(edit others, anchor)
    spec before = found
    closest = climb(tree, anchor, others)
    if closest is some(section) { keep_smallest(edit found, section) }
    proof if is_valid {
      if closest is some(section) {
        prove has_word(tree, section, rare_list)
        kept_section_covers_as_much(tree, before, found, section)
      }

      // Each section around the anchor that would do now has a found one in it.
      prove are_found_or_after(tree, lists, found, anchor)
      later_sections_reach_farthest(tree, lists, others, anchor, farthest)
    }

    // Any answer that's still to be found lies wholly after this anchor.
    if farthest >= tree.paragraph_count { break }
    end_of_run = tree.end_of_run(anchor)
    spec last_anchor = anchor
    anchor = next_anchor(edit rarest, end_of_run, farthest)
    proof if is_valid {
      no_section_is_passed(tree, lists, found, rare_list, last_anchor, end_of_run, farthest, anchor)
    }
  }

  proof if is_valid { covering_sections_are_smallest(tree, lists, found) }
  found
}

spec fn lists_of(cursors: [Cursor]) -> [WordList] { cursors.map(cursor => cursor.list) }

inline fn rarest_first(lists: [WordList]) -> List<Cursor> {
  claim result.size == lists.size
  claim every cursor in result { result[0].count <= cursor.count }
  claim every list in lists { lists_of(result).has(list) }
  claim every cursor in result {
    lists.has(cursor.list)
      and cursor.previous == before_start
      and cursor.current == before_start
      and (cursor.is_sound() or not cursor.list.is_well_formed())
  }

  var cursors = lists.map(list => Cursor(list))
  cursors.sort_by(cursor => cursor.count)
  cursors
}

// Returns the farthest that any cursor has gone.
inline fn seek_all(edit cursors: [Cursor], anchor: Size) -> Int {
  spec is_valid = every cursor in old cursors { cursor.is_sound() and cursor.previous < anchor }
  claim lists_of(cursors) == lists_of(old cursors)
  claim if is_valid {
    succeeds and every cursor in cursors { stands_at(cursor, anchor) }
  }

  claim if succeeds {
    result >= anchor and (result == anchor or any cursor in cursors { cursor.current == result })
  }

  var farthest: Int = anchor
  for edit cursor in cursors {
    cursor.seek(anchor)
    farthest = max(farthest, cursor.current)
  }

  farthest
}

spec fn stands_at(cursor: Cursor, anchor: Int) -> Bool {
  cursor.is_sound() and cursor.is_between_neighbors() and cursor.previous < anchor <= cursor.current
}

// Returns the innermost section around the anchor that has every other word, or none if its
// document lacks one. Each cursor stands at the anchor, between the word's two nearest paragraphs.
inline fn climb(tree: Outline, anchor: Size, others: [Cursor]) -> Section? {
  spec lists = lists_of(others)
  spec is_valid = tree.is_well_formed()
    and anchor < tree.paragraph_count
    and every cursor in others { stands_at(cursor, anchor) }
  claim if is_valid and result is some(section) {
    would_do(tree, section, lists)
      and tree.is_in(anchor, section)
      and is_innermost(tree, lists, anchor, section)
  }

  claim if is_valid and result is none {
    every section: Section {
      not (tree.is_in(anchor, section) and would_do(tree, section, lists))
    }
  }

  var section = tree.section_of(anchor)
  proof if is_valid { own_section_is_innermost(tree, lists, anchor, section) }
  for at, cursor in others {
    before = if cursor.previous >= 0 { tree.owner(cursor.previous) } else { before_start }
    after = if cursor.current < tree.paragraph_count {
      tree.owner(cursor.current)
    } else {
      past_end
    }

    while (before < section.first) & (after >= section.end) {
      invariant if is_valid {
        tree.has_section(section)
          and tree.is_in(anchor, section)
          and is_innermost(tree, lists, anchor, section)
          and every each in 0..at { has_word(tree, section, lists[each]) }
      }

      proof if is_valid { neighbors_decide(tree, section, cursor, anchor) }

      spec inner = section
      section = try tree.parent(section)
      proof if is_valid { outer_section_has_words(tree, inner, section, lists) }
    }
  }

  section
}

// Anchors before `end_of_run` would climb from the same section as the last one. A later answer has
// to reach `farthest`, since some word doesn't come up again until there. So if it has any anchor
// before `farthest`, it has the last of them.
inline fn next_anchor(edit rarest: Cursor, end_of_run: Size, farthest: Size) -> Int {
  claim rarest.list == (old rarest).list
  claim if succeeds { result >= end_of_run }
  claim if (old rarest).is_sound() and (old rarest).previous < end_of_run {
    succeeds
      and rarest.is_sound()
      and rarest.previous <= result
      and (result == past_end or rarest.list.has(result))
      and (result < farthest or has_none_in(rarest.list, end_of_run, result))
  }

  rarest.seek(max(end_of_run, farthest))
  if rarest.previous >= end_of_run { rarest.previous } else { rarest.current }
}

// Climbs start in document order, so a new section follows the last one found, lies inside it or
// contains it. If it's inside, it takes the last one's place, and if it contains it, it's not the
// smallest.
pub fn keep_smallest(edit found: List<Section>, section: Section) {
  proved require are_apart(found)
  claim are_apart(found)
  claim is_kept(old found, found, section)

  if found.last() is some(last) and section.first < last.end {
    if section.first > last.first { found[found.size - 1] = section }
  } else {
    found.push(section)
  }
}

// Whether each section ends before every later one starts, so that none repeats or holds another.
pub spec fn are_apart(sections: [Section]) -> Bool {
  every later in 0..sections.size {
    every earlier in 0..later { sections[earlier].end <= sections[later].first }
  }
}
