// Widens the sections that a search found, until each is long enough.
//
// A section has every term just if it's one of those, or is around one. So the smallest that are
// also long enough can all be reached by climbing from them.

import ./outline { Outline, Section, is_inside }
import ./search { are_apart, is_covered, is_within }

// What's known of a section's length.
pub type Length = unknown | too_short | enough

// Whether only unknown lengths have changed.
spec fn is_filled_in(before: [Length], after: [Length]) -> Bool {
  after.size == before.size
    and every section, length in before { length == :unknown or after[section] == length }
}

// Whether it's one of the outline's sections, has a found one in it, and may be long enough.
spec fn might_do(tree: Outline, section: Section, found: [Section], lengths: [Length]) -> Bool {
  tree.has_section(section)
    and is_covered(section, found)
    and lengths.get(section.first) != :too_short
}

// Takes each of the outline's sections' lengths, by its number, and `is_enough` for those that are
// unknown. That's asked about one document after another. Returns the sections in document order.
pub fn widen<E>(
  tree: Outline,
  found: [Section],
  edit lengths: [Length],
  is_enough: fn(Size) -> Bool fails E,
) -> List<Section> {
  spec is_valid = tree.is_well_formed()
    and are_apart(found)
    and every section in found { tree.has_section(section) }
  claim is_filled_in(old lengths, lengths)

  // Every result is known to be long enough, and none repeats or holds another.
  claim if succeeds {
    are_apart(result) and every section in result { lengths[section.first] == :enough }
  }

  // Every result has a found section in it, and any subsection that does too is known to be short.
  claim if succeeds and is_valid {
    every section in result {
      might_do(tree, section, found, lengths) and every inner: Section {
        not (is_inside(inner, section) and might_do(tree, inner, found, lengths))
      }
    }
  }

  // Any other section with a found one in it is known to be too short, or has a result inside it.
  claim if succeeds and is_valid {
    every section: Section {
      if might_do(tree, section, found, lengths) { is_covered(section, result) }
    }
  }

  var widened = List<Section>()
  for at, section in found {
    invariant is_filled_in(old lengths, lengths)
      and are_apart(widened)
      and every each in widened { lengths.get(each.first) == :enough }
    invariant if is_valid {
      every each in widened { tree.has_section(each) and is_covered(each, found[..at]) }
    }

    invariant if is_valid {
      every each: Section {
        if might_do(tree, each, found[..at], lengths) { is_covered(each, widened) }
      }
    }

    if climb(tree, section, edit lengths, is_enough) is some(wider) {
      spec before = widened
      search.keep_smallest(edit widened, wider)
      proof if is_valid {
        search.kept_section_covers_as_much(tree, before, widened, wider)
      }
    }
  }

  widened
}

// Returns the first section that's long enough, from `start` outwards.
fn climb<E>(
  tree: Outline,
  start: Section,
  edit lengths: [Length],
  is_enough: fn(Size) -> Bool fails E,
) -> Section? {
  spec is_valid = tree.is_well_formed() and tree.has_section(start)
  claim is_filled_in(old lengths, lengths)
  claim if succeeds and result is some(section) {
    lengths.get(section.first) == :enough
      and (not is_valid or (tree.has_section(section) and is_within(start, section)))
  }

  claim if succeeds and is_valid {
    every outer: Section {
      if might_do(tree, outer, [start], lengths) {
        result is some(section) and is_within(section, outer)
      }
    }
  }

  var section = start
  loop {
    if lengths[section.first] == :unknown {
      lengths[section.first] = if is_enough(section.first) { :enough } else { :too_short }
    }

    if lengths[section.first] == :enough { return section }
    section = try tree.parent(section)
  }
}
