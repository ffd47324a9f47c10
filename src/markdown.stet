// Reads as much of Markdown as an outline needs: where its blocks are, and which are headings or
// start list items.

import masks
import ./bits { block_at, prefetch_distance }
import ./html_blocks

const spaces = ascii_set(" \t")
const digits = ascii_set("0123456789")
const divider_marks = ascii_set("|-: \t")
const byte_order_mark = "\u{feff}"

// A line that's indented further than this from its margin is code.
const max_indent = 3
const tab_width = 4

pub type Level = Int where 1 <= it <= 6

// An underlined title may be several lines, which `add_title` joins.
pub data Heading { level: Level, title: [u8] }

// A block, such as a heading, some prose or some code, or the part of a quote from one list item to
// the next. It has the bytes `start..end`, without its last line ending. Lines count from 1.
pub data Element {
  start: Size,
  end: Size,
  first_line: Size,
  last_line: Size,
  heading: Heading?,
  starts_item: Bool = false,
}

// `number` counts from 1, and is the same for a line with or without its quote's marks.
data Line { number: Size, start: Size, text: [u8] }

// Returns where the last part of the line starts in the document.
fn Line.start_of(self, last_part: [u8]) -> Size { @start + @text.size - last_part.size }

// Some lines that are read together. If they're a quote, `quote` is the first from its `>` on.
data Block {
  lines: [Line],
  heading: Heading? = none,
  quote: [u8]? = none,
  starts_item: Bool = false,
}

// What follows a line's indent, or a list item's marker.
data Content { text: [u8], column: Size, follows_bullet: Bool = false }

// The column at which each open list item has its content, outermost first.
type Margins { columns: List<Size> = [] }

// Every line that isn't blank is in exactly one element.
pub inline fn each_element(text: [u8], visit: fn(Element)) {
  lines = split_lines(text)
  top = front_matter_size(lines) else 0
  if top > 0 { visit(Element.of(lines[..top], none, starts_item: false)) }

  var reader = Reader { text, rest: lines[top..] }
  while reader.next() is some(block) {
    var rest = block.lines, starts_item = block.starts_item
    if block.quote is some(opening) {
      for number in quoted_items(text, unquote(opening, block.lines, reader.margins)) {
        above = number - rest[0].number
        if above > 0 { visit(Element.of(rest[..above], none, starts_item)) }
        (rest, starts_item) = (rest[above..], true)
      }
    }

    visit(Element.of(rest, block.heading, starts_item))
  }
}

inline fn Element.of(lines: [Line], heading: Heading?, starts_item: Bool) -> Element {
  last = lines[lines.size - 1]
  Element {
    start: lines[0].start,
    end: last.start + last.text.size,
    first_line: lines[0].number,
    last_line: last.number,
    heading,
    starts_item,
  }
}

// Reads the blocks of a document, or of a quote whose marks have been taken off.
type Reader { text: [u8], rest: [Line], margins: Margins = Margins {} }

inline fn Reader.next(edit self) -> Block? {
  lines = @rest[try @rest.find_where(line => not is_blank(line.text))..]
  block = read_usual_block(lines, edit @margins) else read_block(@text, lines, edit @margins)
  @rest = lines[block.lines.size..]
  block
}

pub fn Heading.add_title(self, edit out: List<u8>) {
  if @title.has('\n') {
    for number, line in @title.split('\n').list() {
      if number > 0 { out.push(' ') }
      out.extend(line.trim())
    }
  } else {
    out.extend(@title)
  }
}

fn split_lines(text: [u8]) -> List<Line> {
  var start = if text.starts_with(byte_order_mark) { byte_order_mark.size } else { 0 }
  var number = 0
  line_ends(text).map(end => {
    number += 1
    has_return = end > start and text[end - 1] == '\r'
    line = Line { number, start, text: text[start..end - Int(has_return)] }
    start = end + 1
    line
  })
}

// Returns where each LF is, and then the text's size.
simd fn line_ends(text: [u8]) -> List<Size> {
  var ends = List<Size>(), count = 0
  for block in 0..text.size / 64 {
    if count + 64 > ends.size { ends.grow_by(1024, 0) }
    text.prefetch(64 * block + prefetch_distance)
    bytes = block_at(text, 64 * block)
    var rest = masks.bitmask_x64(k => bytes[k] == '\n')

    // Two are stored whether or not they're there, since a branch on that can't be predicted.
    loop {
      for _ in 0..2 {
        ends[count] = 64 * block + rest.trailing_zeros()
        count += Int(rest != 0)
        rest &= rest -% 1
      }

      if rest == 0 { break }
    }
  }

  ends.truncate(count)
  for at in text.size / 64 * 64..text.size {
    if text[at] == '\n' { ends.push(at) }
  }

  ends.push(text.size)
  ends
}

inline fn is_blank(line: [u8]) -> Bool {
  first = line.get(0) else return true
  first is not '!'..='~' and line.utf8() is some(text) and text.is_blank()
}

inline fn has_usual_start(line: [u8]) -> Bool {
  line.get(0) is some(first) and (first == '#' or first.is_letter())
}

// A shortcut for a heading with hashes, and for prose that's one line with an empty one after it.
inline fn read_usual_block(lines: [Line], edit margins: Margins) -> Block? {
  if not has_usual_start(lines[0].text) { return none }

  margins.columns.clear()
  if lines[0].text[0] == '#' {
    return Block { lines: lines[..1], heading: try hash_heading(lines[0].text) }
  }

  if lines.size > 1 and lines[1].text.is_empty() { Block { lines: lines[..1] } } else { none }
}

// Reads the first block of the lines, and opens any list items that it starts.
fn read_block(text: [u8], lines: [Line], edit margins: Margins) -> Block {
  line = Content.of(lines[0].text)
  first = margins.enter(line)
  Block { ..read_by_kind(text, lines, first, margins), starts_item: first.column > line.column }
}

// `first` is what follows the first line's indent and markers, and decides the block's kind.
inline fn read_by_kind(text: [u8], lines: [Line], first: Content, margins: Margins) -> Block {
  from text, lines, first

  margin = margins.columns.last() else 0
  if first.text.is_empty() or margins.is_code(first) or is_rule(first.text) {
    return Block { lines: lines[..1] }
  }

  if literal_size(first.text, lines, margin) is some(size) { return Block { lines: lines[..size] } }
  if is_link_definition(first.text) { return Block { lines: lines[..1] } }

  // Unlike in CommonMark, `- # of staff` is text.
  if not first.follows_bullet and hash_heading(first.text) is some(heading) {
    return Block { lines: lines[..1], heading }
  }

  if is_quote(first.text) {
    return Block { lines: lines[..quote_size(lines, margins)], quote: first.text }
  }

  read_running_text(text, lines, first, margins)
}

// Text that goes on until a blank line, or until another block interrupts it.
type Running = prose | html | table

fn Running.opened_by(first: [u8]) -> Running {
  if html_blocks.starts_with_block_tag(first) or html_blocks.is_lone_tag(first) { return :html }
  if first.starts_with("|") { :table } else { :prose }
}

// Whether a sentence may run on to the line from the one above. That only matters to a line that
// starts like a list item, and in HTML only to a number.
inline fn Running.may_wrap(self, above: [u8], line: [u8]) -> Bool {
  match self {
    :prose => true
    :html => line[0].is_digit() and html_blocks.ends_in_prose(above)
    :table => false
  }
}

// Prose that's underlined is a heading.
inline fn read_running_text(text: [u8], lines: [Line], first: Content, margins: Margins) -> Block {
  from text, lines

  margin = margins.columns.last() else 0
  var kind = Running.opened_by(first.text)
  for at in 1..lines.size {
    if is_blank(lines[at].text) { return Block { lines: lines[..at] } }
    line = Content.of(lines[at].text)
    if margins.is_code(line) { continue }

    // A line that's left of an item's margin can go on with its text, but can't underline it.
    is_inside = line.column >= margin
    if is_inside and kind == :prose and underline_level(line, margin) is some(level) {
      title = text[lines[0].start_of(first.text)..lines[at].start].trim()
      return Block { lines: lines[..at + 1], heading: Heading { level, title } }
    }

    above = if at == 1 { first.text } else { lines[at - 1].text }
    if interrupts_text(line.text, is_inside and kind.may_wrap(above, line.text)) {
      return Block { lines: lines[..at] }
    }

    if line.text.starts_with("|") or is_table_divider(line.text) { kind = :table }
  }

  Block { lines }
}

fn interrupts_text(text: [u8], is_under_prose: Bool) -> Bool {
  // Prose may wrap just before a number that ends a sentence, so only 1 starts a list there.
  if strip_marker(text) is some(rest) {
    is_first = not text[0].is_digit() or (text[0] == '1' and not text[1].is_digit())
    return not is_under_prose or (is_first and not is_blank(rest))
  }

  is_quote(text)
    or is_rule(text)
    or hash_heading(text) is not none
    or opening_fence(text) is not none
    or html_blocks.Literal.opened_by(text) is not none
    or html_blocks.starts_with_block_tag(text)
}

// `column` is where the text starts in its line.
fn Content.of(text: [u8], column: Size = 0) -> Content {
  indent = text.skip(0, spaces)
  var end = column
  for byte in text[..indent] {
    end += if byte == '\t' { tab_width - end % tab_width } else { 1 }
  }

  Content { text: text[indent..], column: end }
}

// The margins of the items that a line is indented enough to be in.
fn Margins.around(self, line: Content) -> [Size] {
  @columns[..@columns.partition_point(column => column <= line.column)]
}

fn Margins.is_code(self, line: Content) -> Bool {
  line.column > (@around(line).last() else 0) + max_indent
}

// Returns what follows a line's indent.
fn Margins.unless_code(self, line: Line) -> [u8]? {
  from line

  content = Content.of(line.text)
  if @is_code(content) { none } else { content.text }
}

// Closes the items that a line is outside, and opens those that it starts. Returns what's after
// their markers.
fn Margins.enter(edit self, line: Content) -> Content {
  from line

  @columns.truncate(@around(line).size)

  var content = line, last_mark: u8 = 0
  while not @is_code(content) and strip_marker(content.text) is some(rest) {
    // A rule starts at the first of its marks. Testing each would take quadratic time.
    if content.text[0] != last_mark and is_rule(content.text) { break }
    last_mark = content.text[0]

    marker_end = content.column + content.text.size - rest.size
    content = Content { ..Content.of(rest, marker_end), follows_bullet: not last_mark.is_digit() }
    has_text = not content.text.is_empty() and content.column <= marker_end + 1 + max_indent
    @columns.push(if has_text { content.column } else { marker_end + 1 })
  }

  content
}

fn run_size(text: [u8], mark: u8) -> Size { text.find_where(byte => byte != mark) else text.size }

// Reads a heading such as `## Title` or `## Title ##`.
fn hash_heading(text: [u8]) -> Heading? {
  level = try Level.of(run_size(text, '#'))
  rest = text[level..].trim_end()
  if rest.get(0) is some(byte) and not spaces.has(byte) { return none }

  // Closing hashes need a space before them, so "C#" keeps its own.
  unclosed = rest.trim_end_chars("#")
  is_closed = unclosed.last() is some(byte) and spaces.has(byte)
  Heading { level, title: (if is_closed { unclosed } else { rest }).trim() }
}

// Unlike in CommonMark, dashes can't be indented, since Pandoc closes its tables with such a line.
fn underline_level(line: Content, margin: Size) -> Level? {
  text = line.text.trim_end()
  mark = try text.get(0)
  if run_size(text, mark) < text.size { return none }
  if mark == '=' { 1 } else if mark == '-' and line.column == margin { 2 } else { none }
}

// Whether the line is a horizontal rule, such as `---` or `* * *`.
fn is_rule(line: [u8]) -> Bool {
  mark = line.get(0) else return false
  mark is '-' | '*' | '_'
    and line.all(byte => byte == mark or spaces.has(byte))
    and line.count(byte => byte == mark) >= 3
}

fn is_quote(text: [u8]) -> Bool { text.starts_with(">") }

// Counts a quote's lines. Those that only go on with its prose may leave out their marks.
fn quote_size(lines: [Line], margins: Margins) -> Size {
  for at in 1..lines.size {
    if is_blank(lines[at].text) { return at }
    line = Content.of(lines[at].text)
    is_marked = is_quote(line.text) and line.column >= (margins.columns.last() else 0)
    if is_marked or margins.is_code(line) { continue }
    if interrupts_text(line.text, is_under_prose: false) { return at }
  }

  lines.size
}

// Returns a quote's lines without its marks, or those of any quote that's straight inside it. A
// line that has no mark can't start anything, and is left out.
fn unquote(opening: [u8], lines: [Line], margins: Margins) -> List<Line> {
  from opening, lines

  var inner = List<Line>()
  for at, line in lines {
    var text = if at == 0 { opening } else { margins.unless_code(line) else [] }
    if not is_quote(text) { continue }

    while (text.strip_prefix(">") else text.strip_prefix(" >")) is some(rest) {
      text = rest.strip_prefix(" ") else rest
    }

    inner.push(Line { ..line, start: line.start_of(text), text })
  }

  inner
}

// Takes a quote's lines without their marks. Returns the number of each that starts a list item, in
// order.
fn quoted_items(text: [u8], take quote: List<Line>) -> List<Size> {
  // Its items may have quotes of their own, to any depth.
  var numbers = List<Size>(), waiting: List<List<Line>> = [quote]
  while waiting.pop() is some(lines) {
    var reader = Reader { text, rest: lines }
    while reader.next() is some(block) {
      if block.starts_item { numbers.push(block.lines[0].number) }
      if block.quote is some(opening) {
        waiting.push(unquote(opening, block.lines, reader.margins))
      }
    }
  }

  numbers.sort()
  numbers
}

// Whether it's the row under a table's header, such as `--- | --:`.
fn is_table_divider(text: [u8]) -> Bool {
  text.skip(0, divider_marks) == text.size and text.has('|') and text.has('-')
}

// Whether it's a line such as `[city]: city.md "The City"`.
fn is_link_definition(text: [u8]) -> Bool {
  (_, some(rest)) = (text.strip_prefix("[") else return false).cut(']') else return false
  target = (rest.strip_prefix(":") else return false).trim()
  address_end = target.find_in(spaces) else return not target.is_empty()
  target[target.skip(address_end, spaces)] is '"' | '\'' | '('
}

// Returns what follows a list item's marker, such as `-` or `12.`.
fn strip_marker(text: [u8]) -> [u8]? {
  digit_count = text.skip(0, digits)
  mark = try text.get(digit_count)
  is_marker = if digit_count == 0 { mark is '-' | '*' | '+' } else { mark is '.' | ')' }
  rest = text[digit_count + 1..]
  if is_marker and spaces.has(rest.get(0) else ' ') { rest } else { none }
}

data Fence { mark: u8, size: Size }

fn opening_fence(text: [u8]) -> Fence? {
  mark = try text.get(0)
  size = run_size(text, mark)
  if mark is not '`' | '~' or size < 3 { return none }
  if mark == '`' and text[size..].has('`') { return none }  // This is code within a line.
  Fence { mark, size }
}

fn Fence.is_closed_by(self, line: Content, margin: Size) -> Bool {
  text = line.text.trim_end()
  text.size >= @size and run_size(text, @mark) == text.size and line.column <= margin + max_indent
}

// Returns how many lines are in the code or the comment that `first` opens.
fn literal_size(first: [u8], lines: [Line], margin: Size) -> Size? {
  if opening_fence(first) is some(fence) {
    return size_through(lines, margin, line => fence.is_closed_by(line, margin))
  }

  literal = try html_blocks.Literal.opened_by(first)
  if literal.ends_in(first) { return 1 }
  size_through(lines, margin, line => literal.ends_in(line.text))
}

// Counts a block's lines, up to the one that closes it. If none does, it ends with the last text of
// its list item or of the document, or at a line that `unquote` left out.
fn size_through(lines: [Line], margin: Size, closes: fn(Content) -> Bool) -> Size {
  var size = 1
  for at in 1..lines.size {
    if lines[at].number != lines[0].number + at { break }
    if is_blank(lines[at].text) { continue }
    line = Content.of(lines[at].text)
    if line.column < margin { break }
    size = at + 1
    if closes(line) { break }
  }

  size
}

// Front matter has to look like YAML, which tells it from text after a rule at the top of the page.
fn front_matter_size(lines: [Line]) -> Size? {
  [first, second, ..] = lines else return none
  if first.text.trim_end() != "---" or is_blank(second.text) { return none }

  end = 1 + try lines[1..].find_where(line => ends_front_matter(line.text.trim_end()))
  inside = lines[1..end]
  has_key = inside.any(line => starts_with_key(line.text.trim_start()))
  if has_key and inside.all(line => may_be_yaml(line.text)) { end + 1 } else { none }
}

fn may_be_yaml(line: [u8]) -> Bool {
  is_blank(line) or line[0] is ' ' | '\t' | '#' | '-' | ']' | '}' or starts_with_key(line)
}

fn starts_with_key(line: [u8]) -> Bool {
  (key, some(value)) = line.cut(':') else return false
  is_markup = line[0] is '#' | '-' | '*' | '>' | '|' | '[' | '!'
  not is_markup and (spaces.has(value.get(0) else ' ') or not key.has(' '))
}

fn ends_front_matter(line: [u8]) -> Bool { line == "---" or line == "..." }
