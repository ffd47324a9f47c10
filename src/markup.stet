// Finds the markup that a phrase can run across: HTML tags, entities, footnotes' marks, and the
// brackets that follow a `]`, such as a link's address. Each piece is on one line, and starts and
// ends with punctuation, so no word is partly in one.

import html
import ./html_tags { TagStart }
import ./span { Span }

const first_bytes = ascii_set("<&[(\{")
const spaces = ascii_set(" \t")
const digits = ascii_set("0123456789")
const hex_digits = ascii_set("0123456789abcdefABCDEF")
const letters_and_digits = ascii_set_where(byte => byte.is_letter() or byte.is_digit())

const attribute_bytes =
  ascii_set_where(byte => letters_and_digits.has(byte) or byte is '-' | '_' | '.' | ':')

const ends_bare_value = ascii_set(" \t\"'=<>`")
const ends_footnote = ascii_set(" \t[]")

// These divide text as a blank line, an item or a heading does, so their names stay in the way.
const dividing_tags: List<Text> = ["p", "li", "h1", "h2", "h3", "h4", "h5", "h6"]

// CommonMark calls these tags too.
table Directive | opening: Str | ending: Str {
  comment       | "<!--"       | "-->"
  instruction   | "<?"         | "?>"
  cdata         | "<![CDATA["  | "]]>"
  declaration   | "<!"         | ">"
}

// Returns the pieces in order. None is inside another.
pub fn find(text: [u8]) -> List<Span> {
  var pieces = List<Span>(), start = 0
  if not (text.has('<') or text.has('&') or text.has(']')) { return pieces }

  for each in text.split('\n') {
    var line = Line { text: each }, at = 0
    while each[at..].find_in(first_bytes) is some(skipped) {
      at += skipped
      size = line.piece_size(at)
      if size is some(found) {
        pieces.push(Span { start: start + at, end: start + at + found })
      }

      at += size else 1
    }

    start += each.size + 1
  }

  pieces
}

// `unclosed` has the places of openings that are known to have no end. Reading to the end of the
// line from each of those would take quadratic time.
type Line { text: [u8], unclosed: Set<Size> = Set() }

fn Line.piece_size(edit self, at: Size) -> Size? {
  if @unclosed.has(at) { return none }
  rest = @text[at..]
  if rest[0] == '<' { return tag_size(rest) else @directive_size(at) }
  if rest[0] == '&' { return entity_size(rest) }
  if @text[..at].ends_with("]") { @brackets_size(at) } else { footnote_size(rest) }
}

// Reads a whole opening or closing tag, by CommonMark's grammar.
fn tag_size(text: [u8]) -> Size? {
  tag = try TagStart.of(text)
  if dividing_tags.any(name => tag.name.equals_no_case_ascii(name)) { return none }

  var at = tag.end
  while not tag.is_closing and attribute_end(text, at) is some(end) { at = end }

  at = text.skip(at, spaces)
  if not tag.is_closing and text.get(at) == '/' { at += 1 }
  if text.get(at) == '>' { at + 1 } else { none }
}

// `start` is where the spaces before the attribute are.
fn attribute_end(text: [u8], start: Size) -> Size? {
  name_at = text.skip(start, spaces)
  first = try text.get(name_at)
  if name_at == start or not (first.is_letter() or first is '_' | ':') { return none }

  name_end = text.skip(name_at, attribute_bytes)
  equals_at = text.skip(name_end, spaces)
  if text.get(equals_at) != '=' { return name_end }

  value_at = text.skip(equals_at + 1, spaces)
  quote = try text.get(value_at)
  if quote is '"' | '\'' { return value_at + 2 + try text[value_at + 1..].find(quote) }
  size = text[value_at..].find_in_or_end(ends_bare_value)
  if size > 0 { value_at + size } else { none }
}

fn Line.directive_size(edit self, start: Size) -> Size? {
  text = @text[start..]
  kind = try Directive.all.first_where(each => text.starts_with(each.opening))
  if kind == :declaration and not (try text.get(2)).is_letter() { return none }

  // The ending may overlap the opening, as in `<!-->`.
  if text[2..].find_bytes(kind.ending) is some(at) { return 2 + at + kind.ending.size }
  for at in text.find_all_bytes(kind.opening) { @unclosed.add(start + at) }
  none
}

// Only HTML's own names count, or prose such as "R&D; and" would lose a word.
fn entity_size(text: [u8]) -> Size? {
  (start, allowed) = if text.starts_with_no_case_ascii("&#x") {
    (3, hex_digits)
  } else if text.starts_with("&#") {
    (2, digits)
  } else {
    (1, letters_and_digits)
  }

  end = text.skip(start, allowed)
  if end == start or text.get(end) != ';' { return none }
  if start > 1 or html.entity(try text[1..end].utf8()) is not none { end + 1 } else { none }
}

fn footnote_size(text: [u8]) -> Size? {
  label = try text.strip_prefix("[^")
  size = try label.find_in(ends_footnote)
  if size > 0 and label[size] == ']' { size + "[^]".size } else { none }
}

// As in a link, a bracket doesn't count if it's escaped, or in an address's `<>` or a title.
fn Line.brackets_size(edit self, start: Size) -> Size? {
  text = @text[start..]
  opening = text[0]
  closing: u8 = if opening == '(' { ')' } else if opening == '[' { ']' } else { '}' }
  var inner = List<Size>(), at = if opening == '(' { angled_address_end(text) else 1 } else { 1 }
  while at < text.size {
    byte = text[at]
    if byte == opening { inner.push(start + at) }
    if byte == closing and inner.pop() is none { return at + 1 }
    at = if byte == '\\' {
      at + 2
    } else if opening == '(' and spaces.has(byte) {
      title_end(text, at + 1) else at + 1
    } else {
      at + 1
    }
  }

  @unclosed.extend(inner)
  none
}

// The text starts with a link's `(`.
fn angled_address_end(text: [u8]) -> Size? {
  start = text.skip(1, spaces)
  if text.get(start) != '<' { return none }
  end = try find_unescaped(text, start + 1, byte => byte is '<' | '>')
  if text[end] == '>' and text.get(end + 1) is some(' ' | '\t' | ')') { end + 1 } else { none }
}

// A title is in quotes, and is the last thing in a link.
fn title_end(text: [u8], start: Size) -> Size? {
  quote = try text.get(start)
  if quote is not '"' | '\'' { return none }
  end = 1 + try find_unescaped(text, start + 1, byte => byte == quote)
  if text.get(text.skip(end, spaces)) == ')' { end } else { none }
}

fn find_unescaped(text: [u8], start: Size, is_wanted: fn(u8) -> Bool) -> Size? {
  var at = start
  while at < text.size {
    if is_wanted(text[at]) { return at }
    at += if text[at] == '\\' { 2 } else { 1 }
  }

  none
}
