// Writes an index that has just the documents' text, which is all that a scan reads.

import bytes
import io
import ./blocks { Extent }
import ./layout { Catalog, DocumentEntry, SectionEntry, SectionTable }
import ./sources

pub fn write_index(files: [Path], write: fn([u8]) fails io.Error) {
  var writer = blocks.Writer(), catalog = Catalog {}
  for file in files {
    source = sources.read(file)
    _ = source.words()
    text = writer.add(source.text)
    whole = SectionEntry {
      title: "",
      first_line: 1,
      last_line: 1,
      word_count: 0,
      text: Extent { ..text, at: 0 },
    }

    sections = writer.add(bytes.encode(SectionTable { sections: [whole] }))
    catalog.documents.push(DocumentEntry {
      name: source.name,
      first_section: 0,
      text_at: text.at,
      sections,
    })

    writer.flush(write)
  }

  write(writer.finish(bytes.encode(catalog)))
}
