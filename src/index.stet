// Answers a query from an index, by sharing out its shelves among the cores.

import bytes
import cores
import ./blocks { Store, Unreadable, Window }
import ./results { Query, Results }
import ./series
import ./shelf { Root, Shelf }
import ./shelf_corpus { ShelfCorpus }
import ./shelf_search
import ./word_list { WordList }

// With fewer places for the rarest word than this, a search is over before more cores could start.
const anchors_for_all_cores = 1500

pub type Index { pub readonly store: Store, pub readonly shelves: List<Shelf> }

pub fn Index.open(take store: Store) -> Index {
  claim never uses files except [Store.read_root]

  root = bytes.try_decode<Root>(store.read_root()) else fail Unreadable.damaged
  if root.version != blocks.version { fail Unreadable.damaged }
  Index { store, shelves: take root.shelves }
}

pub fn Index.search(self, query: Query) -> Results {
  claim never uses files except [Window.load, series.Reader.load]

  parts = if @shelves.size <= 1 or @is_quick(query) {
    List.filled_by(1, _ => shelf_search.search(@store, @shelves, 0, @shelves.size, query))
  } else {
    cores.map(@shares(), ((first, end)) => shelf_search.search(@store, @shelves, first, end, query))
  }

  var found = Results(query)
  for part in take parts {
    found.presence.merge(part.presence)
    for batch in take part.batches { found.add(batch) }
  }

  // Ruling a phrase out can take much reading, so it's left until the answer is needed. A
  // lone term that no section had is in no document.
  if found.presence is :apart(_) and not query.needs_only_lists() and query.terms.size > 1 {
    lacking = cores.map(@shares(), ((first, end)) => {
      shelf_search.missing_terms(@store, @shelves[first..end], query.terms)
    })

    for terms in lacking { found.presence.merge(:apart(terms)) }
  }

  found
}

// Judges by the first shelf.
fn Index.is_quick(self, query: Query) -> Bool {
  var corpus = ShelfCorpus(@store, @shelves[0]), list = WordList()
  query.needs_only_lists() and query.terms.any(term => {
    corpus.load_list(term.first_word(), edit list)
    list.count * @shelves.size < anchors_for_all_cores
  })
}

// Divides the shelves among the cores. Returns each share's first and end.
fn Index.shares(self) -> List<(Size, Size)> {
  count = min(cores.count(), @shelves.size)
  List.filled_by(count, part => (@shelves.size * part / count, @shelves.size * (part + 1) / count))
}
