// Works out one document's share of an index. Documents don't depend on each other here, so they
// can be digested on all cores.

import ./blocks { Extent }
import ./layout { SectionEntry }
import ./markdown { Paragraph }
import ./parens { Bits }
import ./vocabulary { Vocabulary }
import ./words

// Paragraphs are numbered from 0 within the document.
pub data Digest {
  nesting: Bits = Bits {},
  sections: List<SectionEntry> = [],
  paragraph_count: Size = 0,
  vocabulary: Vocabulary = Vocabulary(),
  // All the words' lists of paragraphs, end to end, and the bounds between them.
  lists: List<Size> = [],
  list_bounds: List<Size> = [0],
}

pub fn Digest.paragraphs_with(self, word: Size) -> [Size] {
  @lists[@list_bounds[word]..@list_bounds[word + 1]]
}

// The whole document is a section above every heading.
const document_level = 0

// Every section needs a first paragraph, so a document gets this empty one in place of a heading.
const document_heading = Paragraph { start: 0, end: 0, first_line: 1, last_line: 1, heading: none }

pub fn Digest.of(text: Str) -> Digest {
  var walk = Walk { text }
  walk.open_section(document_level, "", document_heading)
  walk.add_paragraph(document_heading)

  markdown.each_paragraph(text, paragraph => {
    if paragraph.heading is some(heading) {
      walk.close_sections(heading.level)
      var title = List<u8>()
      heading.add_title(edit title)
      walk.open_section(heading.level, title.utf8_lossy(), paragraph)
    }

    walk.add_paragraph(paragraph)
  })

  walk.close_sections(document_level)
  walk.group_by_word()
  take walk.digest
}

data OpenSection { number: Size, level: Int, start: Size, words_before: Size }
data Mention { word: Size, paragraph: Size }
data WordUse { paragraph_count: Size = 0, last_paragraph: Int = -1 }

type Walk {
  text: Str,
  digest: Digest = Digest {},
  open: List<OpenSection> = [],  // outermost first
  mentions: List<Mention> = [],  // one for each different word of each paragraph
  word_uses: List<WordUse> = [],
  word_count: Size = 0,
  // Where the latest paragraph ended.
  end: Size = 0,
  last_line: Size = 0,
}

fn Walk.open_section(edit self, level: Int, title: Str, heading: Paragraph) {
  number = @digest.sections.size
  @open.push(OpenSection { number, level, start: heading.start, words_before: @word_count })
  @digest.nesting.open()

  // The section is empty until it's closed.
  @digest.sections.push(SectionEntry {
    title,
    first_line: heading.first_line,
    last_line: heading.first_line,
    word_count: 0,
    text: Extent.of("", heading.start),
  })
}

// Closes the open sections at this level or deeper.
fn Walk.close_sections(edit self, level: Int) {
  while @open.last() is some(innermost) and innermost.level >= level {
    edit section = @digest.sections[innermost.number]
    section.last_line = @last_line
    section.word_count = @word_count - innermost.words_before
    section.text = Extent.of(@text[innermost.start..@end], innermost.start)
    @digest.nesting.close()
    _ = @open.pop()
  }
}

fn Walk.add_paragraph(edit self, paragraph: Paragraph) {
  number = @digest.paragraph_count
  words.each_word(@text[paragraph.start..paragraph.end], (_, word) => @add_word(word, number))

  @digest.nesting.open()
  @digest.nesting.close()
  @digest.paragraph_count += 1
  @end = paragraph.end
  @last_line = paragraph.last_line
}

inline fn Walk.add_word(edit self, spelling: [u8], paragraph: Size) {
  word = @digest.vocabulary.number(spelling)
  if word == @word_uses.size { @word_uses.push(WordUse {}) }
  @word_count += 1

  edit use = @word_uses[word]
  if use.last_paragraph == paragraph { return }
  use.last_paragraph = paragraph
  use.paragraph_count += 1
  @mentions.push(Mention { word, paragraph })
}

// This is a counting sort, so each word's paragraphs stay in order.
fn Walk.group_by_word(edit self) {
  var total = 0
  for use in @word_uses {
    total += use.paragraph_count
    @digest.list_bounds.push(total)
  }

  var next = copy @digest.list_bounds
  @digest.lists.grow_to(total, 0)
  for mention in @mentions {
    @digest.lists[next[mention.word]] = mention.paragraph
    next[mention.word] += 1
  }
}
