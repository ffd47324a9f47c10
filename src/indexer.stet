// Writes an index that has just the documents' text, which is all that a scan reads.

import bytes
import file_changes
import ./blocks { Extent, Output }
import ./layout { Catalog, DocumentEntry, SectionEntry, SectionTable }
import ./sources

pub fn write_index(files: [Path], edit out: file_changes.Writer) {
  with Output = blocks.start(edit out) { blocks.finish(edit out, bytes.encode(add_texts(files))) }
}

fn add_texts(files: [Path]) -> Catalog {
  var catalog = Catalog {}
  for file in files {
    source = sources.read(file)
    _ = source.words()
    text = blocks.add(source.text)
    whole = SectionEntry {
      title: "",
      first_line: 1,
      last_line: 1,
      word_count: 0,
      text: Extent { ..text, at: 0 },
    }

    sections = blocks.add(bytes.encode(SectionTable { sections: [whole] }))
    catalog.documents.push(DocumentEntry {
      name: source.name,
      first_section: 0,
      text_at: text.at,
      sections,
    })
  }

  catalog
}
