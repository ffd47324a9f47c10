// Reads as much of Markdown as an outline needs: where the paragraphs are, and which are headings.

import masks
import ./bits { block_at, prefetch_distance }

const spaces = ascii_set(" \t")
const digits = ascii_set("0123456789")
const byte_order_mark = "\u{feff}"

// A line that's indented further than this is code.
const max_indent = 3

pub type Level = Int where 1 <= it <= 6

// An underlined title may be several lines, which `add_title` joins.
pub data Heading { level: Level, title: [u8] }

// A paragraph has the bytes `start..end`, without its last line ending. Lines count from 1.
pub data Paragraph { start: Size, end: Size, first_line: Size, last_line: Size, heading: Heading? }

data Line { start: Size, text: [u8] }

// Every line that isn't blank is in exactly one paragraph. A heading is a paragraph of its own.
pub inline fn each_paragraph(text: [u8], visit: fn(Paragraph)) {
  lines = split_lines(text)
  var at = 0
  while at < lines.size {
    if is_blank(lines[at].text) {
      at += 1
      continue
    }

    (size, heading) =
      read_usual_paragraph(lines[at..]) else read_paragraph(text, lines[at..], is_top: at == 0)
    last = lines[at + size - 1]
    visit(Paragraph {
      start: lines[at].start,
      end: last.start + last.text.size,
      first_line: at + 1,
      last_line: at + size,
      heading,
    })

    at += size
  }
}

pub fn Heading.add_title(self, edit out: List<u8>) {
  if @title.has('\n') {
    for number, line in @title.split('\n').list() {
      if number > 0 { out.push(' ') }
      out.extend(line.trim())
    }
  } else {
    out.extend(@title)
  }
}

fn split_lines(text: [u8]) -> List<Line> {
  var start = if text.starts_with(byte_order_mark) { byte_order_mark.size } else { 0 }
  line_ends(text).map(end => {
    has_return = end > start and text[end - 1] == '\r'
    line = Line { start, text: text[start..end - Int(has_return)] }
    start = end + 1
    line
  })
}

// Returns where each LF is, and then the text's size.
simd fn line_ends(text: [u8]) -> List<Size> {
  var ends = List<Size>(), count = 0
  for block in 0..text.size / 64 {
    if count + 64 > ends.size { ends.grow_by(1024, 0) }
    text.prefetch(64 * block + prefetch_distance)
    bytes = block_at(text, 64 * block)
    var rest = masks.bitmask_x64(k => bytes[k] == '\n')

    // Two are stored whether or not they're there, since a branch on that can't be predicted.
    loop {
      for _ in 0..2 {
        ends[count] = 64 * block + rest.trailing_zeros()
        count += Int(rest != 0)
        rest &= rest -% 1
      }

      if rest == 0 { break }
    }
  }

  ends.truncate(count)
  for at in text.size / 64 * 64..text.size {
    if text[at] == '\n' { ends.push(at) }
  }

  ends.push(text.size)
  ends
}

inline fn is_blank(line: [u8]) -> Bool {
  first = line.get(0) else return true
  first is not '!'..='~' and line.utf8() is some(text) and text.is_blank()
}

// A shortcut for a heading with hashes, and for prose that's one line with an empty one after it.
inline fn read_usual_paragraph(lines: [Line]) -> (Size, Heading?)? {
  first = try lines[0].text.get(0)
  if first == '#' { return (1, try hash_heading(lines[0].text)) }
  if first.is_letter() and lines.size > 1 and lines[1].text.is_empty() { (1, none) } else { none }
}

// Returns how many of the lines are in the first paragraph, and its heading if it's one.
fn read_paragraph(text: [u8], lines: [Line], is_top: Bool) -> (Size, Heading?) {
  if is_top and front_matter_size(lines) is some(size) { return (size, none) }
  if (code_size(lines) else comment_size(lines)) is some(size) { return (size, none) }
  if hash_heading(lines[0].text) is some(heading) { return (1, heading) }

  var is_prose = unindent(lines[0].text) is not none
  for at, line in lines {
    if at > 0 and interrupts_paragraph(line.text) { return (at, none) }
    if at > 0 and is_prose and underline_level(line.text) is some(level) {
      return (at + 1, Heading { level, title: text[lines[0].start..line.start].trim() })
    }

    if is_rule(line.text) { return (at + 1, none) }
    if is_list_quote_or_table(line.text) { is_prose = false }
  }

  (lines.size, none)
}

fn interrupts_paragraph(line: [u8]) -> Bool {
  is_blank(line)
    or hash_heading(line) is not none
    or opening_fence(line) is not none
    or opens_comment(line)
}

// Returns none if the line is indented as code.
fn unindent(line: [u8]) -> [u8]? {
  indent = line.skip(0, " ")
  if indent > max_indent or line.get(indent) == '\t' { none } else { line[indent..] }
}

fn run_size(text: [u8], mark: u8) -> Size { text.find_where(byte => byte != mark) else text.size }

// Reads a heading such as `## Title` or `## Title ##`.
fn hash_heading(line: [u8]) -> Heading? {
  text = try unindent(line)
  level = try Level.of(run_size(text, '#'))
  rest = text[level..].trim_end()
  if rest.get(0) is some(byte) and not spaces.has(byte) { return none }

  // Closing hashes need a space before them, so "C#" keeps its own.
  unclosed = rest.trim_end_chars("#")
  is_closed = unclosed.last() is some(byte) and spaces.has(byte)
  Heading { level, title: (if is_closed { unclosed } else { rest }).trim() }
}

fn underline_level(line: [u8]) -> Level? {
  text = (try unindent(line)).trim_end()
  mark = try text.get(0)
  if run_size(text, mark) < text.size { return none }
  if mark == '=' { 1 } else if mark == '-' { 2 } else { none }
}

// Whether the line is a horizontal rule, such as `---` or `* * *`.
fn is_rule(line: [u8]) -> Bool {
  mark = line.trim_start().get(0) else return false
  mark is '-' | '*' | '_'
    and line.all(byte => byte == mark or spaces.has(byte))
    and line.count(byte => byte == mark) >= 3
}

fn is_list_quote_or_table(line: [u8]) -> Bool {
  text = line.trim_start()
  text.starts_with(">") or text.starts_with("|") or strip_bullet(text) is not none
}

fn strip_bullet(text: [u8]) -> [u8]? {
  text.strip_prefix("- ")
    else text.strip_prefix("* ")
    else text.strip_prefix("+ ")
    else strip_item_number(text)
}

fn strip_item_number(text: [u8]) -> [u8]? {
  rest = text.trim_start_chars(digits)
  if rest.size == text.size { none } else { rest.strip_prefix(". ") else rest.strip_prefix(") ") }
}

data Fence { mark: u8, size: Size, indent: Size }

// A fence may be the first thing in a list item.
fn opening_fence(line: [u8]) -> Fence? {
  unindented = try unindent(line)
  text = (strip_bullet(unindented) else unindented).trim_start()
  mark = try text.get(0)
  size = run_size(text, mark)
  if mark is not '`' | '~' or size < 3 { return none }
  if mark == '`' and text[size..].has('`') { return none }  // This is code within a line.
  Fence { mark, size, indent: line.size - text.size }
}

fn Fence.is_closed_by(self, line: [u8]) -> Bool {
  text = line.trim()
  text.size >= @size
    and run_size(text, @mark) == text.size
    and line.skip(0, " ") <= @indent + max_indent
}

// Fenced code that's never closed runs to the end of the document, and so does a comment.
fn code_size(lines: [Line]) -> Size? {
  fence = try opening_fence(lines[0].text)
  inside =
    lines[1..].find_where(line => fence.is_closed_by(line.text)) else return trimmed_size(lines)
  inside + 2
}

// Leaves out the blank lines at the end.
fn trimmed_size(lines: [Line]) -> Size {
  1 + (lines.find_last_where(line => not is_blank(line.text)) else panic("the first line has text"))
}

fn opens_comment(line: [u8]) -> Bool { unindent(line) is some(text) and text.starts_with("<!--") }

fn comment_size(lines: [Line]) -> Size? {
  if not opens_comment(lines[0].text) { return none }
  last = lines.find_where(line => line.text.contains("-->")) else return trimmed_size(lines)
  last + 1
}

// Front matter has to begin with a `key:` line, which tells it from a rule at the top of the page.
fn front_matter_size(lines: [Line]) -> Size? {
  [first, second, ..] = lines else return none
  has_key = second.text.has(':') and hash_heading(second.text) is none
  if first.text.trim_end() != "---" or not has_key { return none }
  2 + try lines[1..].find_where(line => ends_front_matter(line.text.trim_end()))
}

fn ends_front_matter(line: [u8]) -> Bool { line == "---" or line == "..." }
