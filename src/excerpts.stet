// Where each of a shelf's paragraphs is in an index, so that one can be read and verified alone.
//
// This is a series of blocks, each of which has a row of numbers (numbers.stet) for 32 paragraphs.

import crc
import ./blocks { Extent, Store, Window }
import ./document { Document }
import ./numbers { Malformed, Numbers }
import ./passage { Match }
import ./series { Series }
import ./terms { Term }

const rows_per_block = 32

// The first three are the extent of the paragraph's text, up to the start of the next.
type Column = at | size | checksum | first_line

const column_count = 4

// A read costs about the same with this much more, which often has the next paragraph that's
// wanted.
const text_ahead = 2048

pub type Writer { cells: List<Size> = [], blocks: series.Writer = series.Writer() }

pub fn Writer.new() -> Writer { Writer {} }

// The document's text has been saved at `text_at`.
pub fn Writer.add(edit self, outlined: Document, text: [u8], text_at: Size) {
  for number, start in outlined.paragraph_starts {
    end = outlined.paragraph_starts.get(number + 1) else text.size
    checksum = crc.crc32c(0, text[start..end])
    row: [Size; column_count] = [
      text_at + start,
      end - start,
      checksum,
      outlined.paragraph_lines[number],
    ]
    @cells.extend(row)
    if @cells.size == rows_per_block * column_count { @end_block() }
  }
}

fn Writer.end_block(edit self) {
  @blocks.add((edit out) => numbers.put(edit out, @cells))
  @cells.clear()
}

// Leaves the writer ready for another shelf.
pub fn Writer.finish(edit self) -> Series {
  if not @cells.is_empty() { @end_block() }
  @blocks.finish()
}

pub type Reader { rows: series.Reader = series.Reader(), text: Window = Window() }

pub fn Reader.new() -> Reader { Reader {} }

pub fn Reader.first_match(
  edit self,
  store: Store,
  excerpts: Series,
  term: Term,
  paragraph: Size,
) -> Match? {
  claim never uses files except [Window.load, series.Reader.load]

  @rows.load(store, excerpts, paragraph / rows_per_block)
  var at = 0
  cells = Numbers.read(@rows.block(), edit at)
  row = paragraph % rows_per_block
  if row >= cells.size / column_count { fail Malformed {} }

  checksum = u32.of(get(cells, row, :checksum)) else fail Malformed {}
  extent = Extent { at: get(cells, row, :at), size: get(cells, row, :size), checksum }
  @text.load(store, extent, text_ahead)
  text = @text.block().utf8() else fail Malformed {}
  passage.first_match(term, text, get(cells, row, :first_line))
}

fn get(cells: Numbers, row: Size, column: Column) -> Size {
  cells.get(row * column_count + Int(column))
}
