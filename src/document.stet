// A document's sections and paragraphs, both numbered from 0 in document order.
//
// A paragraph is what a word list counts. It ends only at a blank line, a heading or a list item,
// so no phrase is in two. It may be several elements, such as some prose and the quote under it.

import ./markdown { Element }
import ./word_map { WordMap }

// Its lines, words and bytes take in those of its subsections. Its title is a part of the
// document's `titles`.
pub data Entry {
  level: Int,
  depth: Size,  // how many sections are around it
  parent: Size,
  first_paragraph: Size,
  first_line: Size,
  last_line: Size,
  word_count: Size,
  start: Size,
  end: Size,
  title_start: Size,
  title_end: Size,
}

// Section 0 is the whole document. Its title is the document's name, and it's its own parent.
pub data Document {
  sections: List<Entry>,
  titles: List<u8>,
  paragraph_starts: List<Size>,
  paragraph_lines: List<Size>,
}

// The whole document is a section above every heading.
const document_level = 0

// Every section needs a first paragraph, so a document gets this empty one in place of a heading.
fn document_heading() -> Element {
  Element { start: 0, end: 0, first_line: 1, last_line: 1, heading: none }
}

pub simd fn Document.of(name: Str, words: WordMap) -> Document {
  var walk = Walk {
    document: Document {
      sections: [],
      titles: name.bytes,
      paragraph_starts: [],
      paragraph_lines: [],
    },
  }

  walk.open_section(document_level, document_heading(), title_start: 0, words_before: 0)
  walk.add_element(document_heading(), is_heading: true)

  markdown.each_element(words.text, element => {
    if element.heading is some(heading) {
      words_before = words.words_before(element.start)
      walk.close_sections(heading.level, words_before)

      title_start = walk.document.titles.size
      heading.add_title(edit walk.document.titles)
      walk.open_section(heading.level, element, title_start, words_before)
    }

    walk.add_element(element, is_heading: element.heading is not none)
  })

  walk.close_sections(document_level, words.words_before(words.text.size))
  take walk.document
}

pub fn Document.title(self, section: Entry) -> [u8] {
  @titles[section.title_start..section.title_end]
}

type Walk {
  document: Document,
  innermost: Size = 0,
  // Where the latest element ended.
  end: Size = 0,
  last_line: Size = 0,
  may_run_on: Bool = false,
}

// Until the section is closed, its `word_count` is that of all the text before it.
inline fn Walk.open_section(
  edit self,
  level: Int,
  heading: Element,
  title_start: Size,
  words_before: Size,
) {
  parent = replace(edit @innermost, @document.sections.size)
  @document.sections.push(Entry {
    level,
    depth: if level == document_level { 0 } else { @document.sections[parent].depth + 1 },
    parent,
    first_paragraph: @document.paragraph_starts.size,
    first_line: heading.first_line,
    last_line: heading.last_line,
    word_count: words_before,
    start: heading.start,
    end: heading.end,
    title_start,
    title_end: @document.titles.size,
  })
}

// Closes the open sections at this level or deeper.
inline fn Walk.close_sections(edit self, level: Int, words_before: Size) {
  while @document.sections[@innermost].level >= level {
    edit section = @document.sections[@innermost]
    section.last_line = @last_line
    section.word_count = words_before - section.word_count
    section.end = @end
    if @innermost == 0 { return }
    @innermost = section.parent
  }
}

inline fn Walk.add_element(edit self, element: Element, is_heading: Bool) {
  runs_on = @may_run_on and element.first_line == @last_line + 1
  if not runs_on or is_heading or element.starts_item {
    @document.paragraph_starts.push(element.start)
    @document.paragraph_lines.push(element.first_line)
  }

  @may_run_on = not is_heading
  @end = element.end
  @last_line = element.last_line
}
