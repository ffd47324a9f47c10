// Answers a query from an index, and reads only the blocks that it needs.
//
// A hit's batch is its shelf. Its section is numbered as if every page of that shelf were full.

import bytes
import cores
import ./blocks { Store, Unreadable, Window }
import ./contents { Contents }
import ./outline { Section }
import ./page { sections_per_page }
import ./presence { Presence }
import ./ranking { Hit, no_limit }
import ./report
import ./results { Batch, Query, Results }
import ./saved_pages { SavedPage }
import ./series { Ahead }
import ./shelf { Root, Shelf }
import ./shelf_corpus { ShelfCorpus }
import ./shortlist { Shortlist }
import ./term_finder { Found, TermFinder }
import ./terms { Term }
import ./widening

// With fewer places for the rarest word than this, a search is over before more cores could start.
const anchors_for_all_cores = 1500

// With fewer hits on a shelf than this, not many have the same length.
const hits_for_joining = 400

pub type Index { pub readonly store: Store, pub readonly shelves: List<Shelf> }

pub fn Index.open(take store: Store) -> Index {
  claim never uses files except [Store.read_root]

  root = bytes.try_decode<Root>(store.read_root()) else fail Unreadable.damaged
  if root.version != blocks.version { fail Unreadable.damaged }
  Index { store, shelves: take root.shelves }
}

pub fn Index.search(self, query: Query) -> Results {
  claim never uses files except [Window.load, series.Reader.load]

  var searcher = Searcher(self, query)
  parts = if @shelves.size <= 1 or searcher.is_quick(self, query) {
    List.filled_by(1, _ => searcher.search(self, 0, @shelves.size, query))
  } else {
    cores.map(@shares(), ((first, end)) => {
      var helper = Searcher(self, query)
      helper.search(self, first, end, query)
    })
  }

  var found = Results(query)
  for part in take parts {
    found.presence.merge(part.presence)
    for batch in take part.batches { found.add(batch) }
  }

  // Ruling a phrase out can take much reading, so it's left until the answer is needed. A
  // lone term that no section had is in no document.
  if found.presence is :apart(_) and not query.is_plain() and query.terms.size > 1 {
    lacking = cores.map(@shares(), ((first, end)) => @missing_from(first, end, query.terms))
    for terms in lacking { found.presence.merge(:apart(terms)) }
  }

  found
}

// Divides the shelves among the cores. Returns each share's first and end.
fn Index.shares(self) -> List<(Size, Size)> {
  count = min(cores.count(), @shelves.size)
  List.filled_by(count, part => (@shelves.size * part / count, @shelves.size * (part + 1) / count))
}

fn Index.missing_from(self, first: Size, end: Size, terms: [Term]) -> List<Term> {
  var corpus = ShelfCorpus(@store, @shelves[first]), window = Window(), missing = copy terms
  for from in @shelves[first..end] {
    window.load(@store, from.contents)
    count = Contents.of(window.block()).tree.paragraph_count
    corpus.shelf = from
    missing = missing.filter(term => not term_finder.has(edit corpus, term, count))
  }

  missing
}

// What a run of shelves gave. Only a plain query's terms are crossed off as they're found.
data Part { batches: List<Batch>, presence: Presence }

// One core's buffers, which it uses for shelf after shelf.
type Searcher {
  corpus: ShelfCorpus,
  pages: series.Reader = series.Reader(),
  contents: Window = Window(),
  lengths: Window = Window(),
  output: List<u8> = [],
  shortlist: Shortlist,
}

fn Searcher.new(index: read Index, query: Query) -> Searcher {
  from index

  Searcher { corpus: ShelfCorpus(index.store, index.shelves[0]), shortlist: Shortlist(query.limit) }
}

// Judges by the first shelf.
fn Searcher.is_quick(edit self, index: Index, query: Query) -> Bool {
  query.is_plain() and query.terms.any(term => {
    @corpus.list_of(term.first_word()).count * index.shelves.size < anchors_for_all_cores
  })
}

fn Searcher.search(edit self, index: Index, first: Size, end: Size, query: Query) -> Part {
  from index

  var batches = List<Batch>(), waiting = List<Batch>(), presence = Presence.apart(query.terms)
  for number in first..end {
    from = index.shelves[number]
    @corpus.shelf = from
    finder = TermFinder(edit @corpus, query)
    if presence is :apart(_) { presence.merge(:apart(finder.unseen_terms())) }
    if finder.lacks_a_word() { continue }

    @contents.load(index.store, from.contents)
    var found = finder.smallest_sections(edit @corpus, Contents.of(@contents.block()).tree)
    if found.sections.is_empty() { continue }
    presence.merge(:together)
    if query.min_words > 0 {
      found.sections = @widen(index.store, from, found.sections, query.min_words)
    }

    admitted = @admit(index, number, found, query)
    if query.limit == no_limit {
      batches.push(@show(index, admitted, query))
    } else {
      waiting.push(admitted)
    }
  }

  for edit admitted in waiting {
    admitted.hits.retain(hit => @shortlist.keeps(u8(hit.word_count)))
    batches.push(@show(index, admitted, query))
  }

  Part { batches, presence }
}

// Takes the sections that were just found in a shelf. It only reads a section's page if its length
// class leaves a doubt.
fn Searcher.widen(
  edit self,
  store: Store,
  from: Shelf,
  sections: [Section],
  min_words: Int,
) -> List<Section> {
  contents = Contents.of(@contents.block())
  @lengths.load(store, from.lengths)
  var lengths = @lengths.block().map(class => shelf.judge_class(class, min_words)), document = 0
  widening.widen(contents.tree, sections, edit lengths, number => {
    section = contents.paged_number(number, edit document)
    @pages.load(store, from.pages, section / sections_per_page)
    rows = SavedPage.of(@pages.block()).sections
    rows.get(rows.row_of(section), :word_count) >= min_words
  })
}

// Takes the sections that were just found in a shelf. Until a hit is shown, its only output is that
// of `--where`, and it has its length class in place of its word count, or 0 with no limit.
fn Searcher.admit(edit self, index: Index, number: Size, found: Found, query: Query) -> Batch {
  from = index.shelves[number]
  contents = Contents.of(@contents.block())
  has_limit = @shortlist.limit != no_limit
  if has_limit { @lengths.load(index.store, from.lengths) }

  var admitted = Batch {}, document = 0
  if not has_limit { admitted.hits.reserve(found.sections.size) }
  for each in found.sections {
    class = if has_limit { @lengths.block()[each.first] } else { 0 }
    if not @shortlist.admit(class) { continue }

    section = contents.paged_number(each.first, edit document)
    admitted.add(Hit { word_count: class, batch: number, section }, (edit out) => {
      if query.wants_where {
        found.add_matches(edit out, edit @corpus, contents.tree, query.terms, each)
      }
    })
  }

  admitted
}

// Takes the hits of one shelf.
fn Searcher.show(edit self, index: Index, take admitted: Batch, query: Query) -> Batch {
  var hits = take admitted.hits
  if hits.is_empty() { return Batch {} }
  pages = index.shelves[hits[0].batch].pages

  // A read costs as much as copying about four pages, or 200 of their extents.
  ahead = Ahead {
    entries: if hits.size * 200 >= pages.count { 400 } else { 0 },
    bytes: if hits.size * 4 >= pages.count { 32 << 10 } else { 0 },
  }

  @output.clear()
  var next = 0
  while next < hits.size {
    number = hits[next].section / sections_per_page
    @pages.load(index.store, pages, number, ahead)
    sections = SavedPage.of(@pages.block()).sections
    while next < hits.size and hits[next].section / sections_per_page == number {
      edit hit = hits[next]
      row = sections.row_of(hit.section)
      hit.word_count = sections.get(row, :word_count)
      start = @output.size
      report.add_summary(edit @output, sections, row)
      if query.wants_where { @output.extend(admitted.output[hit.start..hit.end]) }
      (hit.start, hit.end) = (start, @output.size)
      next += 1
    }
  }

  is_listing = query.limit == no_limit and not query.wants_text
  if is_listing and hits.size >= hits_for_joining { return Batch.with_ties_joined(hits, @output) }
  Batch { hits, output: @output }
}
