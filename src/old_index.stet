// Searches an index of the first version, by scanning its copy of the documents.

import bytes
import ./blocks { Extent, Store, Unreadable }
import ./old_index_layout { Catalog, DocumentEntry, SectionTable }
import ./results { Query, Results }
import ./scan
import ./sources { Source }

pub const version: u32 = 1

pub fn search(store: Store, query: Query) -> Results {
  claim never uses files except [Store.read, Store.read_root]

  catalog = bytes.try_decode<Catalog>(store.read_root()) else fail Unreadable.damaged
  scan.search_all(catalog.documents.size, query, number => load(store, catalog.documents[number]))
}

fn load(store: Store, document: DocumentEntry) -> Source {
  table = bytes.try_decode<SectionTable>(store.read(document.sections)) else fail Unreadable.damaged
  whole = table.sections.first() else fail Unreadable.damaged
  var text = store.read(Extent { ..whole.text, at: document.text_at })

  // The last line has lost its ending already, so a CR that's left mustn't be taken for one.
  if text.ends_with("\r") { text.push('\r') }
  Source { name: document.name, text }
}
