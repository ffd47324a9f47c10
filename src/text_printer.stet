// Prints the text of an index's hits a page at a time, so that a long section needn't be in memory.

import io
import ./blocks { Window }
import ./index { Index }
import ./page { sections_per_page }
import ./ranking { Hit }
import ./report
import ./saved_pages { SavedPage }
import ./series { Ahead }

pub type TextPrinter { pages: series.Reader = series.Reader(), text: Window = Window() }

pub fn TextPrinter.new() -> TextPrinter { TextPrinter {} }

pub fn TextPrinter.print(edit self, index: Index, hit: Hit, write: fn([u8]) fails io.Error) {
  claim never uses files except [Window.load, series.Reader.load, write]

  pages = index.shelves[hit.batch].pages
  var number = hit.section / sections_per_page
  @pages.load(index.store, pages, number)
  own = SavedPage.of(@pages.block())
  row = own.sections.row_of(hit.section)
  (start, end) = (own.sections.get(row, :start), own.sections.get(row, :end))

  // `at` is where the extent's text starts in its document.
  var extent = own.text, at = own.sections.get(own.sections.row_of(0), :start)
  loop {
    left = max(end - at - extent.size, 0)
    @text.load(index.store, extent, ahead: min(left, 64 << 10))
    piece = @text.block()[max(start - at, 0)..min(end - at, extent.size)]
    report.show_text(piece, is_first: at <= start, is_last: left == 0, write)
    if left == 0 { return }

    at += extent.size
    number += 1
    @pages.load(index.store, pages, number, Ahead { entries: 64, bytes: 8 << 10 })
    extent = SavedPage.of(@pages.block()).text
  }
}
