// Finds the smallest sections that have a paragraph from every word's list.
//
// Every answer has a paragraph with the rarest word, so those paragraphs are the *anchors*. From an
// anchor, the search climbs the outline until each other word has a neighbor inside the section. It
// then uses where the other lists stand to jump over anchors that can't lead to a new answer.

import ./numbers { Malformed }
import ./outline { Outline, Section }
import ./word_list { Cursor, WordList, before_start, past_end }

// Takes each word's list, and returns the sections in document order.
pub simd fn smallest_sections(tree: Outline, lists: [WordList]) -> List<Section> {
  require not lists.is_empty()
  claim if succeeds { are_apart(result) }

  var others = lists.map(list => Cursor(list))
  others.sort_by(cursor => cursor.count)
  var rarest = others.remove(0), found = List<Section>()
  rarest.seek(0)

  var anchor = rarest.current
  while anchor != past_end {
    if anchor >= tree.paragraph_count { fail Malformed {} }

    var farthest = anchor
    for edit cursor in others {
      cursor.seek(anchor)
      farthest = max(farthest, cursor.current)
    }

    if climb(tree, anchor, others) is some(section) { keep_smallest(edit found, section) }

    // Any answer that's still to be found lies wholly after this anchor.
    if farthest >= tree.paragraph_count { break }
    anchor = next_anchor(edit rarest, tree.end_of_run(anchor), farthest)
  }

  found
}

// Returns the innermost section around the anchor that has every other word, or none if its
// document lacks one. Each cursor stands at the anchor, between the word's two nearest paragraphs.
inline fn climb(tree: Outline, anchor: Size, others: [Cursor]) -> Section? {
  var section = tree.section_of(anchor)
  for cursor in others {
    before = if cursor.previous >= 0 { tree.owner(cursor.previous) } else { before_start }
    after = if cursor.current < tree.paragraph_count {
      tree.owner(cursor.current)
    } else {
      past_end
    }

    while (before < section.first) & (after >= section.end) { section = try tree.parent(section) }
  }

  section
}

// Anchors before `end_of_run` would climb from the same section as the last one. A later answer has
// to reach `farthest`, since some word doesn't come up again until there. So if it has any anchor
// before `farthest`, it has the last of them.
inline fn next_anchor(edit rarest: Cursor, end_of_run: Size, farthest: Size) -> Int {
  rarest.seek(max(end_of_run, farthest))
  if rarest.previous >= end_of_run { rarest.previous } else { rarest.current }
}

// Anchors come in order, so a new section follows the last one found, lies inside it or contains
// it. If it's inside, it takes the last one's place, and if it contains it, it's not the smallest.
fn keep_smallest(edit found: List<Section>, section: Section) {
  proved require are_apart(found)
  claim are_apart(found)

  if found.last() is some(last) and section.first < last.end {
    if section.first > last.first { found[found.size - 1] = section }
  } else {
    found.push(section)
  }
}

// Whether each section ends before every later one starts, so that none repeats or holds another.
spec fn are_apart(sections: [Section]) -> Bool {
  every later in 0..sections.size {
    every earlier in 0..later { sections[earlier].end <= sections[later].first }
  }
}
