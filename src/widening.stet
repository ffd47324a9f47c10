// Widens the sections that a search found, until each is long enough.
//
// A section has every term just if it's one of those, or is around one. So the smallest that are
// also long enough can all be reached by climbing from them.

import ./outline { Outline, Section }
import ./search

// What's known of a section's length.
pub type Length = unknown | too_short | enough

// Takes each of the outline's sections' lengths, by its number, and `is_enough` for those that are
// unknown. That's asked about one document after another. Returns the sections in document order.
pub fn widen<E>(
  tree: Outline,
  found: [Section],
  edit lengths: [Length],
  is_enough: fn(Size) -> Bool fails E,
) -> List<Section> {
  var widened = List<Section>()
  for section in found {
    if climb(tree, section, edit lengths, is_enough) is some(wider) {
      search.keep_smallest(edit widened, wider)
    }
  }

  widened
}

// Returns the first section that's long enough, from `start` outwards.
fn climb<E>(
  tree: Outline,
  start: Section,
  edit lengths: [Length],
  is_enough: fn(Size) -> Bool fails E,
) -> Section? {
  var section = start
  loop {
    if lengths[section.first] == :unknown {
      lengths[section.first] = if is_enough(section.first) { :enough } else { :too_short }
    }

    if lengths[section.first] == :enough { return section }
    section = try tree.parent(section)
  }
}
