// Searches a run of an index's shelves on one core.
//
// A hit's batch is its shelf. Its section is numbered as if every page of that shelf were full.

import ./blocks { Store, Window }
import ./contents { Contents }
import ./outline { Section }
import ./page { sections_per_page }
import ./presence { Presence }
import ./ranking { Hit, no_limit }
import ./report
import ./results { Batch, Query }
import ./saved_pages { SavedPage }
import ./series { Ahead, Series }
import ./shelf { Shelf }
import ./shelf_corpus { ShelfCorpus }
import ./shortlist { Shortlist }
import ./span { Span }
import ./term_finder { Found }
import ./terms { Term }
import ./widening
import ./word_list { WordList }

// With fewer hits on a shelf than this, not many have the same length.
const hits_for_joining = 400

// Unless word lists answer the query, a term that `presence` calls missing may still be there, if
// never with all the others. `missing_terms` settles that.
pub data Part { batches: List<Batch>, presence: Presence }

// Searches the shelves `first..end`.
pub fn search(store: Store, shelves: [Shelf], first: Size, end: Size, query: Query) -> Part {
  var part = Part { batches: [], presence: :apart(query.terms) }
  if first == end { return part }

  var searcher = Searcher { store, query, shortlist: Shortlist(query.limit) }
  var corpus = ShelfCorpus(store, shelves[first]), lists = List<WordList>(), window = Window()
  var waiting = List<Candidates>()
  for number in first..end {
    corpus.shelf = shelves[number]
    term_finder.load_lists(edit corpus, query, edit lists)
    for at, list in lists {
      if list.count > 0 { part.presence.cross_off(query.terms[at]) }
    }

    if lists.any(list => list.count == 0) { continue }

    window.load(store, shelves[number].contents)
    opened = OpenShelf { number, shelf: shelves[number], contents: Contents.of(window.block()) }
    var found = term_finder.smallest_sections(edit corpus, opened.contents.tree, query, lists)
    if found.sections.is_empty() { continue }
    part.presence.merge(:together)
    if query.min_words > 0 { found.sections = searcher.widen(opened, found.sections) }

    // A later shelf may push these past the limit, and then their pages needn't be read.
    candidates = searcher.admit(opened, edit corpus, found)
    if query.limit == no_limit {
      part.batches.push(searcher.show(candidates))
    } else {
      waiting.push(candidates)
    }
  }

  for edit candidates in waiting {
    candidates.sections.retain(
      each => each.class is some(class) and searcher.shortlist.keeps(class)
    )
    part.batches.push(searcher.show(candidates))
  }

  part
}

// Returns just the terms that none of the shelves has, however much text it has to read.
pub fn missing_terms(store: Store, shelves: [Shelf], terms: [Term]) -> List<Term> {
  var missing = copy terms
  var corpus = ShelfCorpus(store, shelves.first() else return missing), window = Window()
  for each in shelves {
    corpus.shelf = each
    window.load(store, each.contents)
    paragraph_count = Contents.of(window.block()).tree.paragraph_count
    missing = missing.filter(term => not term_finder.has(edit corpus, term, paragraph_count))
  }

  missing
}

data OpenShelf { number: Size, shelf: read Shelf, contents: Contents }

// A section whose page hasn't been read, so its word count isn't known yet.
data Candidate {
  paged_number: Size,
  class: u8?,     // its length class, which is only read if there's a limit
  matches: Span,  // where its lines for `--where` are among the shelf's
}

// One shelf's candidates, in document order, and their lines for `--where`.
data Candidates {
  batch: Size,
  pages: Series,
  sections: List<Candidate> = [],
  matches: List<u8> = [],
}

// The last three fields are only buffers, which each method fills before it reads them.
type Searcher {
  store: read Store,
  query: read Query,
  shortlist: Shortlist,
  pages: series.Reader = series.Reader(),
  lengths: Window = Window(),
  shown: Batch = Batch {},
}

// It only reads a section's page if its length class leaves a doubt.
fn Searcher.widen(edit self, opened: OpenShelf, sections: [Section]) -> List<Section> {
  min_words = @query.min_words
  @lengths.load(@store, opened.shelf.lengths)
  var lengths = @lengths.block().map(class => shelf.judge_class(class, min_words)), document = 0
  widening.widen(opened.contents.tree, sections, edit lengths, section => {
    paged_number = opened.contents.paged_number(section, edit document)
    @pages.load(@store, opened.shelf.pages, paged_number / sections_per_page)
    rows = SavedPage.of(@pages.block()).sections
    rows.get(rows.row_of(paged_number), :word_count) >= min_words
  })
}

// Returns those of a shelf's sections that may be within the limit.
fn Searcher.admit(
  edit self,
  opened: OpenShelf,
  edit corpus: ShelfCorpus,
  found: Found,
) -> Candidates {
  var admitted = Candidates { batch: opened.number, pages: opened.shelf.pages }, document = 0
  has_limit = @query.limit != no_limit
  if has_limit {
    @lengths.load(@store, opened.shelf.lengths)
  } else {
    admitted.sections.reserve(found.sections.size)
  }

  for section in found.sections {
    class = if has_limit { some(@lengths.block()[section.first]) } else { none }
    if class is some(known) and not @shortlist.admit(known) { continue }

    start = admitted.matches.size
    if @query.wants_where {
      found.add_matches(
        edit admitted.matches,
        edit corpus,
        opened.contents.tree,
        @query.terms,
        section,
      )
    }

    admitted.sections.push(Candidate {
      paged_number: opened.contents.paged_number(section.first, edit document),
      class,
      matches: Span { start, end: admitted.matches.size },
    })
  }

  admitted
}

// Reads the candidates' pages, and makes a hit of each.
fn Searcher.show(edit self, candidates: Candidates) -> Batch {
  count = candidates.sections.size
  if count == 0 { return Batch {} }
  pages = candidates.pages

  // A read costs as much as copying about four pages, or 200 of their extents.
  ahead = Ahead {
    entries: if count * 200 >= pages.count { 400 } else { 0 },
    bytes: if count * 4 >= pages.count { 32 << 10 } else { 0 },
  }

  @shown.hits.clear()
  @shown.output.clear()
  for neighbors in candidates.sections.chunks_by(each => each.paged_number / sections_per_page) {
    @pages.load(@store, pages, neighbors[0].paged_number / sections_per_page, ahead)
    rows = SavedPage.of(@pages.block()).sections
    for each in neighbors {
      row = rows.row_of(each.paged_number)
      word_count = rows.get(row, :word_count)
      hit = Hit { word_count, batch: candidates.batch, section: each.paged_number }
      @shown.add(hit, (edit out) => {
        report.add_summary(edit out, rows, row)
        if @query.wants_where {
          out.extend(candidates.matches[each.matches.start..each.matches.end])
        }
      })
    }
  }

  is_listing = @query.limit == no_limit and not @query.wants_text
  if is_listing and count >= hits_for_joining {
    return Batch.with_ties_joined(@shown.hits, @shown.output)
  }

  @shown
}
