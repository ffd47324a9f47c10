// Searches documents that have no index, on all cores. Each gets an outline, and lists for just the
// query's terms.

import cores
import ./document { Document }
import ./leads { Leads }
import ./outline { Outline, Section, Span }
import ./page { Page, sections_per_page }
import ./passage { Match }
import ./presence { Presence }
import ./ranking { Hit, no_limit }
import ./report
import ./results { Batch, Query, Results }
import ./search
import ./sources { Source }
import ./terms { Pattern, Term }
import ./widening { Length }
import ./word_list { WordList }
import ./word_map { Finder, WordMap }

// Tells every core the results' `too_long`, so that they don't copy text that won't be printed.
type Cutoff { too_long: Int = no_limit }

fn Cutoff.get(self) -> Int { @too_long }

fn Cutoff.set(edit self, too_long: Int) { @too_long = too_long }

locked port TooLong = Cutoff { get, set }

data Scanned { batch: Batch, presence: Presence }

// `load` returns the document with a number.
pub fn search_all<E: Copy>(
  count: Size,
  query: Query,
  load: concurrent fn(Size) -> Source fails E,
) -> Results {
  with TooLong = Cutoff {} {
    cores.fold(
      List<Size>.filled_by(count, number => number),
      :in_order,
      Results(query),
      number => search_one(number, load(number), query),
      (edit found, take scanned) => {
        found.presence.merge(scanned.presence)
        found.add(take scanned.batch)
        TooLong.set(found.too_long)
      },
    )
  }
}

fn search_one(number: Size, source: Source, query: Query) -> Scanned {
  words = source.words()
  lacks_words = query.terms.filter(term => not has_words_for(term, words))

  // A phrase may be missing though its words are there, and it takes the paragraphs to show that.
  if not lacks_words.is_empty() and not query.terms.any(term => term.has_phrase()) {
    return Scanned { batch: Batch {}, presence: :apart(lacks_words) }
  }

  outlined = Document.of(source.name, words)
  var finder = TermFinder { words, outlined }
  missing = query.terms.filter(
    term => lacks_words.has(term) or (term.has_phrase() and not finder.has(term))
  )
  if not missing.is_empty() {
    return Scanned { batch: Batch {}, presence: :apart(missing) }
  }

  var nesting = outline.Builder()
  nesting.add_document(outlined)
  encoded = nesting.finish()
  tree = Outline.of(encoded)
  var sections = finder.smallest_sections(tree, query)
  if query.min_words > 0 {
    var lengths = List.filled(outlined.sections.size, Length.unknown)
    sections = widening.widen(tree, sections, edit lengths, section => {
      outlined.sections[section].word_count >= query.min_words
    })
  }

  var hits = sections.map(found => {
    Hit {
      word_count: outlined.sections[found.first].word_count,
      batch: number,
      section: found.first,
    }
  })

  ranking.shorten(edit hits, TooLong.get(), query.limit)
  batch = show(hits, outlined, source.text, query.wants_text, (hit, edit out) => {
    if not query.wants_where { return }
    section = sections[sections.partition_point(each => each.first < hit.section)]
    finder.add_matches(edit out, tree, query.terms, section)
  })

  Scanned { batch, presence: :together }
}

fn has_words_for(term: Term, words: WordMap) -> Bool {
  term.alternatives.any(phrase => phrase.all(pattern => words.has(pattern)))
}

// Finds terms in one document.
type TermFinder {
  words: read WordMap,
  outlined: read Document,
  // Each term's, unless the query is plain.
  found: List<Leads> = [],
}

fn TermFinder.has(self, term: Term) -> Bool {
  var each = @leads_of(term)
  leads.confirm(edit each, Span { start: 0, end: each.size }, paragraph => {
    @first_match(term, paragraph) is not none
  })
}

fn TermFinder.smallest_sections(edit self, tree: Outline, query: Query) -> List<Section> {
  if query.is_plain() {
    lists = query.terms.map(term => WordList.of(@paragraphs_with(term.first_word())))
    return search.smallest_sections(tree, lists)
  }

  var found = query.terms.map(term => @leads_of(term))
  sections = leads.smallest_sections(tree, edit found, (number, paragraph) => {
    @first_match(query.terms[number], paragraph) is not none
  })

  @found = found
  sections
}

// Adds the lines of `--where` for one of the sections that were found.
fn TermFinder.add_matches(
  self,
  edit out: List<u8>,
  tree: Outline,
  terms: [Term],
  section: Section,
) {
  for number, term in terms {
    first =
      leads.first_match(tree, section, @found[number], paragraph => @first_match(term, paragraph))
    report.add_match(edit out, first else panic("a result has every term"))
  }
}

fn TermFinder.first_match(self, term: Term, paragraph: Size) -> Match? {
  starts = @outlined.paragraph_starts
  text = @words.text[starts[paragraph]..starts.get(paragraph + 1) else @words.text.size]
  passage.first_match(
    term,
    text.utf8() else panic("a paragraph is whole lines of UTF-8"),
    @outlined.paragraph_lines[paragraph],
  )
}

fn TermFinder.leads_of(self, term: Term) -> Leads {
  leads.of_term(term, @outlined.paragraph_starts.size, (pattern, edit has_word) => {
    for paragraph in @paragraphs_with(pattern) { has_word[paragraph] = true }
  })
}

fn TermFinder.paragraphs_with(self, pattern: Pattern) -> List<Size> {
  paragraph_starts = @outlined.paragraph_starts
  var finder = Finder(@words, pattern), paragraphs = List<Size>(), next = 0
  while next < paragraph_starts.size and finder.next(paragraph_starts[next]) is some(at) {
    while next < paragraph_starts.size and paragraph_starts[next] <= at { next += 1 }
    paragraphs.push(next - 1)
  }

  paragraphs
}

fn show(
  hits: [Hit],
  outlined: Document,
  text: [u8],
  wants_text: Bool,
  add_matches: fn(Hit, edit List<u8>),
) -> Batch {
  var batch = Batch {}, bytes = List<u8>()
  for neighbors in hits.chunks_by(hit => hit.section / sections_per_page) {
    bytes.clear()
    page.put(edit bytes, outlined, neighbors[0].section / sections_per_page)
    sections = Page.of(bytes)
    for hit in neighbors {
      entry = outlined.sections[hit.section]
      batch.add(hit, (edit out) => {
        report.add_summary(edit out, sections, sections.row_of(hit.section))
        add_matches(hit, edit out)
        if wants_text {
          report.show_text(
            text[entry.start..entry.end],
            is_first: true,
            is_last: true,
            piece => out.extend(piece),
          )
        }
      })
    }
  }

  batch
}
