import random
import ./word_map { WordMap }

test "each section's page has it and all its ancestors" (seed: u64) {
  var rng = random.new(seed), text = "", level = 0
  for number in 0..rng.below(100) {
    level = if level < 6 and rng.below(3) > 0 { level + 1 } else { 1 + rng.below(6) }
    text.add(
      "{"#".repeat(level)} {"x".repeat(rng.below(80))}{number}\n{"word ".repeat(rng.below(9))}\n"
    )
  }

  document = Document.of("a.md", try WordMap.of(text))
  for section in 0..document.sections.size {
    var bytes = List<u8>()
    put(edit bytes, document, section / sections_per_page)
    page = Page.of(bytes)
    var row = page.row_of(section), inner = section
    loop {
      entry = document.sections[inner]
      var title = List<u8>()
      page.add_title(row, edit title)
      expect title == document.title(entry)
      expect page.get(row, :first_line) == entry.first_line
      expect page.get(row, :last_line) == entry.last_line
      expect page.get(row, :word_count) == entry.word_count
      expect (page.get(row, :start), page.get(row, :end)) == (entry.start, entry.end)
      expect (row == 0) == (inner == 0)
      if row == 0 { break }
      (row, inner) = (page.get(row, :parent), entry.parent)
    }
  }
}
