// A shelf's pages, which are a series of blocks. Each document starts a new page.
//
//   20 bytes  the extent of the text from the page's first section up to the next page's
//   the rest  the page's sections (page.stet)

import crc
import ./blocks { Extent, extent_size }
import ./document { Document }
import ./page { Page, sections_per_page }
import ./series

pub data SavedPage { text: Extent, sections: Page }

pub inline fn SavedPage.of(block: [u8]) -> SavedPage {
  SavedPage { text: Extent.read(block[..extent_size]), sections: Page.of(block[extent_size..]) }
}

// The document's text has been saved at `text_at`.
pub fn add_document(edit pages: series.Writer, outlined: Document, text: [u8], text_at: Size) {
  for number in 0..page.count(outlined.sections.size) {
    start = outlined.sections[number * sections_per_page].start
    end = outlined.sections.get((number + 1) * sections_per_page)?.start else text.size
    pages.add((edit out) => {
      checksum = crc.crc32c(0, text[start..end])
      Extent { at: text_at + start, size: end - start, checksum }.put(edit out)
      page.put(edit out, outlined, number)
    })
  }
}
