// Reads the start of an HTML tag, which is all that CommonMark's two ideas of a tag have in common.
//
// A line starts a block of HTML (html_blocks.stet) by a tag's name alone, since the rest of the tag
// may be on later lines. A tag that a phrase runs across (markup.stet) has to be whole and well
// formed, or the words in `a <b and c` would be taken for markup.

const name_bytes = ascii_set_where(byte => byte is 'a'..='z' | 'A'..='Z' | '0'..='9' | '-')

// `end` is where the name ends in the text.
pub data TagStart { name: [u8], is_closing: Bool, end: Size }

// Reads the `<name` or `</name` that starts the text.
pub inline fn TagStart.of(text: [u8]) -> TagStart? {
  if text.get(0) != '<' { return none }
  is_closing = text.get(1) == '/'
  start = 1 + Int(is_closing)
  if not (try text.get(start)).is_letter() { return none }

  end = text.skip(start, name_bytes)
  if (text.get(end) else ' ') is not ' ' | '\t' | '/' | '>' { return none }
  TagStart { name: text[start..end], is_closing, end }
}

expect TagStart.of("</My-h1 a>") == TagStart { name: "My-h1", is_closing: true, end: 7 }
expect TagStart.of("<div") == TagStart { name: "div", is_closing: false, end: 4 }
expect TagStart.of(each("", "b>", "<", "</", "< b>", "<1>", "<o:p>")) is none
