// Reads as much of Markdown as an outline needs: where the paragraphs are, and which are headings.

const spaces = ascii_set(" \t")
const digits = ascii_set("0123456789")
const byte_order_mark = "\u{feff}"

// A line that's indented further than this is code.
const max_indent = 3

pub type Level = Int where 1 <= it <= 6
pub data Heading { level: Level, title: Text }

// A paragraph has the bytes `start..end`, without its last line ending. Lines count from 1.
pub data Paragraph { start: Size, end: Size, first_line: Size, last_line: Size, heading: Heading? }

data Line { start: Size, text: Str }

// Every line that isn't blank is in exactly one paragraph. A heading is a paragraph of its own.
pub fn paragraphs(text: Str) -> List<Paragraph> {
  lines = split_lines(text)
  var found = List<Paragraph>(), at = 0
  while at < lines.size {
    if lines[at].text.is_blank() {
      at += 1
      continue
    }

    (size, heading) = read_paragraph(lines[at..], is_top: at == 0)
    last = lines[at + size - 1]
    found.push(Paragraph {
      start: lines[at].start,
      end: last.start + last.text.size,
      first_line: at + 1,
      last_line: at + size,
      heading,
    })

    at += size
  }

  found
}

fn split_lines(text: Str) -> List<Line> {
  body = text.trim_prefix(byte_order_mark)
  var lines = List<Line>(), start = text.size - body.size
  for line in body.split('\n') {
    lines.push(Line { start, text: line.trim_suffix("\r") })
    start += line.size + 1
  }

  lines
}

// Returns how many of the lines are in the first paragraph, and its heading if it's one.
fn read_paragraph(lines: [Line], is_top: Bool) -> (Size, Heading?) {
  if is_top and front_matter_size(lines) is some(size) { return (size, none) }
  if (code_size(lines) else comment_size(lines)) is some(size) { return (size, none) }
  if hash_heading(lines[0].text) is some(heading) { return (1, heading) }

  var is_prose = unindent(lines[0].text) is not none
  for at, line in lines {
    if at > 0 and interrupts_paragraph(line.text) { return (at, none) }
    if at > 0 and is_prose and underline_level(line.text) is some(level) {
      title = lines[..at].map(each => each.text.trim()).join(" ")
      return (at + 1, Heading { level, title })
    }

    if is_rule(line.text) { return (at + 1, none) }
    if is_list_quote_or_table(line.text) { is_prose = false }
  }

  (lines.size, none)
}

fn interrupts_paragraph(line: Str) -> Bool {
  line.is_blank()
    or hash_heading(line) is not none
    or opening_fence(line) is not none
    or opens_comment(line)
}

// Returns none if the line is indented as code.
fn unindent(line: Str) -> Str? {
  indent = line.skip(0, " ")
  if indent > max_indent or line.get(indent) == '\t' { none } else { line[indent..] }
}

fn run_size(text: Str, mark: u8) -> Size {
  text.bytes.find_where(byte => byte != mark) else text.size
}

// Reads a heading such as `## Title` or `## Title ##`.
fn hash_heading(line: Str) -> Heading? {
  text = try unindent(line)
  level = try Level.of(run_size(text, '#'))
  rest = text[level..].trim_end()
  if rest.get(0) is some(byte) and not spaces.has(byte) { return none }

  // Closing hashes need a space before them, so "C#" keeps its own.
  unclosed = rest.trim_end_chars("#")
  is_closed = unclosed.bytes.last() is some(byte) and spaces.has(byte)
  Heading { level, title: (if is_closed { unclosed } else { rest }).trim() }
}

fn underline_level(line: Str) -> Level? {
  text = (try unindent(line)).trim_end()
  mark = try text.get(0)
  if run_size(text, mark) < text.size { return none }
  if mark == '=' { 1 } else if mark == '-' { 2 } else { none }
}

// Whether the line is a horizontal rule, such as `---` or `* * *`.
fn is_rule(line: Str) -> Bool {
  mark = line.trim_start().get(0) else return false
  mark is '-' | '*' | '_'
    and line.bytes.all(byte => byte == mark or spaces.has(byte))
    and line.bytes.count(byte => byte == mark) >= 3
}

fn is_list_quote_or_table(line: Str) -> Bool {
  text = line.trim_start()
  text.starts_with(">") or text.starts_with("|") or strip_bullet(text) is not none
}

fn strip_bullet(text: Str) -> Str? {
  text.strip_prefix("- ")
    else text.strip_prefix("* ")
    else text.strip_prefix("+ ")
    else strip_item_number(text)
}

fn strip_item_number(text: Str) -> Str? {
  rest = text.trim_start_chars(digits)
  if rest.size == text.size { none } else { rest.strip_prefix(". ") else rest.strip_prefix(") ") }
}

data Fence { mark: u8, size: Size, indent: Size }

// A fence may be the first thing in a list item.
fn opening_fence(line: Str) -> Fence? {
  unindented = try unindent(line)
  text = (strip_bullet(unindented) else unindented).trim_start()
  mark = try text.get(0)
  size = run_size(text, mark)
  if mark is not '`' | '~' or size < 3 { return none }
  if mark == '`' and text[size..].has('`') { return none }  // This is code within a line.
  Fence { mark, size, indent: line.size - text.size }
}

fn Fence.is_closed_by(self, line: Str) -> Bool {
  text = line.trim()
  text.size >= @size
    and run_size(text, @mark) == text.size
    and line.skip(0, " ") <= @indent + max_indent
}

// Fenced code that's never closed runs to the end of the document, and so does a comment.
fn code_size(lines: [Line]) -> Size? {
  fence = try opening_fence(lines[0].text)
  inside = lines[1..].find_where(line => fence.is_closed_by(line.text)) else return lines.size
  inside + 2
}

fn opens_comment(line: Str) -> Bool { unindent(line) is some(text) and text.starts_with("<!--") }

fn comment_size(lines: [Line]) -> Size? {
  if not opens_comment(lines[0].text) { return none }
  last = lines.find_where(line => line.text.contains("-->")) else return lines.size
  last + 1
}

// Front matter has to begin with a `key:` line, which tells it from a rule at the top of the page.
fn front_matter_size(lines: [Line]) -> Size? {
  [first, second, ..] = lines else return none
  has_key = second.text.has(':') and hash_heading(second.text) is none
  if first.text.trim_end() != "---" or not has_key { return none }
  2 + try lines[1..].find_where(line => line.text.trim_end() is "---" | "...")
}
