// Recognizes the lines that start a block of HTML in Markdown. Each comes without its indent.

import ./word_map { may_be_in_word }

const name_bytes = ascii_set_where(byte => byte is 'a'..='z' | 'A'..='Z' | '0'..='9' | '-')

// These are CommonMark's.
const block_names = """
  address article aside base basefont blockquote body caption center col colgroup dd details dialog
  dir div dl dt fieldset figcaption figure footer form frame frameset h1 h2 h3 h4 h5 h6 head header
  hr html iframe legend li link main menu menuitem nav noframes ol optgroup option p param search
  section summary table tbody td tfoot th thead title tr track ul
  """

const block_tags: Set<List<u8>> = Set.of(block_names.words().map(name => copy name.bytes))

// HTML whose text isn't Markdown, even after a blank line.
pub table Literal | ending: Str {
  comment         | "-->"
  pre             | "</pre>"
  script          | "</script>"
  style           | "</style>"
  textarea        | "</textarea>"
}

pub fn Literal.opened_by(line: [u8]) -> Literal? {
  if line.starts_with("<!--") { return :comment }
  name = try tag_name(try line.strip_prefix("<"))
  Literal.all.first_where(each => each != :comment and name.equals_no_case_ascii(each.name))
}

pub fn Literal.ends_in(self, line: [u8]) -> Bool { line.lower_ascii().contains(@ending) }

pub fn starts_with_block_tag(line: [u8]) -> Bool {
  first_tag(line) is some(name) and block_tags.has(name.lower_ascii())
}

// Whether the line has one tag and nothing else, such as `<br>`.
pub fn is_lone_tag(line: [u8]) -> Bool {
  first_tag(line) is not none and line.find('>') == line.trim_end().size - 1
}

// Whether a sentence may run on from the line: it has some words, and no block's tag after them.
pub fn ends_in_prose(line: [u8]) -> Bool {
  var text = line
  while text.find_last('<') is some(start) and is_lone_tag(text[start..]) {
    if starts_with_block_tag(text[start..]) { return false }
    text = text[..start]
  }

  text.any(may_be_in_word)
}

// Returns the name of the opening or closing tag that starts the line.
fn first_tag(line: [u8]) -> [u8]? {
  tag_name(try (line.strip_prefix("</") else line.strip_prefix("<")))
}

fn tag_name(text: [u8]) -> [u8]? {
  size = text.skip(0, name_bytes)
  is_whole = (text.get(size) else ' ') is ' ' | '\t' | '/' | '>'
  if size > 0 and text[0].is_letter() and is_whole { text[..size] } else { none }
}
