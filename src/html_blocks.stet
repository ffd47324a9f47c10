// Recognizes the lines that start a block of HTML in Markdown. Each comes without its indent.

import ./html_tags { TagStart }
import ./word_map { may_be_in_word }

// These are CommonMark's.
const block_names = """
  address article aside base basefont blockquote body caption center col colgroup dd details dialog
  dir div dl dt fieldset figcaption figure footer form frame frameset h1 h2 h3 h4 h5 h6 head header
  hr html iframe legend li link main menu menuitem nav noframes ol optgroup option p param search
  section summary table tbody td tfoot th thead title tr track ul
  """

const block_tags: Set<List<u8>> = Set.of(block_names.words().map(name => copy name.bytes))

// HTML whose text isn't Markdown, even after a blank line.
pub table Literal | ending: Str {
  comment         | "-->"
  pre             | "</pre>"
  script          | "</script>"
  style           | "</style>"
  textarea        | "</textarea>"
}

pub fn Literal.opened_by(line: [u8]) -> Literal? {
  if line.starts_with("<!--") { return :comment }
  tag = try TagStart.of(line)
  if tag.is_closing { return none }
  Literal.all.first_where(each => each != :comment and tag.name.equals_no_case_ascii(each.name))
}

pub fn Literal.ends_in(self, line: [u8]) -> Bool { line.lower_ascii().contains(@ending) }

pub fn starts_with_block_tag(line: [u8]) -> Bool {
  TagStart.of(line) is some(tag) and block_tags.has(tag.name.lower_ascii())
}

// Whether the line has one tag and nothing else, such as `<br>`.
pub fn is_lone_tag(line: [u8]) -> Bool {
  TagStart.of(line) is not none and line.find('>') == line.trim_end().size - 1
}

// Whether a sentence may run on from the line: it has some words, and no block's tag after them.
pub fn ends_in_prose(line: [u8]) -> Bool {
  var text = line
  while text.find_last('<') is some(start) and is_lone_tag(text[start..]) {
    if starts_with_block_tag(text[start..]) { return false }
    text = text[..start]
  }

  text.any(may_be_in_word)
}
