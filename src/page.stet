// All that's needed to show any of 16 sections in a row, so that a result takes one small read.
//
//   LEB128    how many ancestors the first section has
//   any size  the rows' titles, after their size
//   Numbers   a row for each ancestor, outermost first, and then for each section

import ./document { Document }
import ./numbers { Malformed, Numbers }

pub const sections_per_page = 16

// A document, and a heading of each level but the last.
const max_ancestors = 6

const max_rows = max_ancestors + sections_per_page
const column_count = 7

// These are as in a `document.Entry`, but `parent` is a row, and row 0 is the whole document.
pub type Column = parent | first_line | last_line | word_count | start | end | title_end

pub fn count(section_count: Size) -> Size { section_count.ceil_div(sections_per_page) }

// Adds the document's page with this number.
pub fn put(edit out: List<u8>, document: Document, number: Size) {
  first = number * sections_per_page
  var sections = List<Size>(), inner = first
  sections.reserve(max_rows)
  while inner > 0 {
    inner = document.sections[inner].parent
    sections.push(inner)
  }

  sections.reverse()
  ancestor_count = sections.size
  for section in first..min(first + sections_per_page, document.sections.size) {
    sections.push(section)
  }

  var cells = [Size(0); max_rows * column_count], title_end = 0
  for row, section in sections {
    entry = document.sections[section]
    parent = if entry.parent >= first {
      ancestor_count + entry.parent - first
    } else {
      sections.find(entry.parent) else panic("an earlier parent is around the first section")
    }

    title_end += entry.title_end - entry.title_start
    values: [Size; column_count] = [
      parent,
      entry.first_line,
      entry.last_line,
      entry.word_count,
      entry.start,
      entry.end,
      title_end,
    ]
    cells.chunk(row, column_count).copy_from(values)
  }

  numbers.put_size(edit out, ancestor_count)
  numbers.put_size(edit out, title_end)
  for section in sections { out.extend(document.title(document.sections[section])) }
  numbers.put(edit out, cells[..sections.size * column_count])
}

// `titles` goes on to the end of the page.
pub type Page { ancestor_count: Size, cells: Numbers, titles: [u8] }

pub fn Page.of(bytes: [u8]) -> Page {
  var at = 0
  ancestor_count = numbers.read_size(bytes, edit at)
  title_bytes = numbers.read_bytes(bytes, edit at).size
  titles = bytes[at - title_bytes..]
  Page { ancestor_count, cells: Numbers.read(bytes, edit at), titles }
}

// Takes a section's number in its document.
pub inline fn Page.row_of(self, section: Size) -> Size {
  row = @ancestor_count + section % sections_per_page
  if row >= min(max_rows, @cells.size / column_count) { fail Malformed {} }
  row
}

pub inline fn Page.get(self, row: Size, column: Column) -> Size {
  @cells.get(row * column_count + Int(column))
}

pub inline fn Page.add_title(self, row: Size, edit out: List<u8>) {
  start = if row == 0 { 0 } else { @get(row - 1, :title_end) }
  title = @titles[start..@get(row, :title_end)]

  // Copying too much and cutting it back saves branching on the size.
  if title.size <= 64 and @titles.slice(start, start + 64) is some(padded) {
    end = out.size + title.size
    out.extend(padded)
    out.truncate(end)
  } else {
    out.extend(title)
  }
}
