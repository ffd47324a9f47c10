// What an index's blocks hold. Its documents are divided among *shelves*, each of which is a whole
// index of a run of them, so that one core can write or search it in a little memory.
//
//   the root
//   └ each shelf
//     ├ its contents: each document's first section and first page, and the outline (contents.stet)
//     ├ its lengths: a byte for each section, which is its `length_class`
//     ├ its word tables (word_table.stet)
//     ├ its excerpts: where each paragraph is in the pages' text (excerpts.stet)
//     └ its pages: the extent of some text, and then a page of sections (saved_pages.stet)
//       └ the text from the start of that page's first section to the start of the next page's

import bytes { Bytes }
import ./blocks { Extent }
import ./series { Series }
import ./widening { Length }
import ./word_table { WordTable }

// No checksum covers the header's version, so the root repeats it. The second version's didn't.
pub data Root { shelves: List<Shelf>, version: u32 = 2 }

pub data Shelf {
  contents: Extent,
  lengths: Extent,
  tables: List<WordTable>,
  excerpts: Series,
  pages: Series,
}

pub Root is Bytes { is_saved = true }

// A word count to about one part in 16, like a tiny float. It lets a search with a limit rule out
// most sections without reading their pages. The largest counts share the last class.
pub fn length_class(word_count: Int) -> u8 {
  require word_count >= 0

  exponent = max(u64(word_count).bit_width() - 5, 0)
  u8(min(16 * exponent + (word_count >> exponent), 255))
}

// What a section's class shows of whether it has this many words.
pub inline fn judge_class(class: u8, min_words: Int) -> Length {
  require min_words > 0
  claim every word_count: Size {
    if length_class(word_count) == class and result != :unknown {
      (result == :enough) == (word_count >= min_words)
    }
  } by {
    lower_class_is_shorter(word_count, min_words)
    lower_class_is_shorter(min_words - 1, word_count)
  }

  if class < length_class(min_words) { return :too_short }
  if class > length_class(min_words - 1) { :enough } else { :unknown }
}

pub proof fn lower_class_is_shorter(a: Int, b: Int) {
  require 0 <= a <= Int.max_value(), 0 <= b <= Int.max_value()
  claim if length_class(a) < length_class(b) { a < b } by bits
}

test "a longer section is never in a lower class" (count: u32) {
  for each in [Int(count), (1 << Int(count % 56)) - 1] {
    expect length_class(each) <= length_class(each + 1)
  }
}
