// Searches documents that have no index, on all cores. Each gets an outline, and lists for just the
// query's terms.

import cores
import ./document { Document }
import ./leads
import ./outline { Outline }
import ./page { Page, sections_per_page }
import ./ranking { Hit, no_limit }
import ./report
import ./results { Batch, Query, Results }
import ./search
import ./sources { Source }
import ./terms { Term }
import ./word_list { WordList }
import ./word_map { Finder, WordMap }

// Tells every core the results' `too_long`, so that they don't copy text that won't be printed.
type Cutoff { too_long: Int = no_limit }

fn Cutoff.get(self) -> Int { @too_long }

fn Cutoff.set(edit self, too_long: Int) { @too_long = too_long }

locked port TooLong = Cutoff { get, set }

data Scanned { batch: Batch, missing_terms: List<Term> }

// `load` returns the document with a number.
pub fn search_all<E: Copy>(
  count: Size,
  query: Query,
  load: concurrent fn(Size) -> Source fails E,
) -> Results {
  with TooLong = Cutoff {} {
    cores.fold(
      List<Size>.filled_by(count, number => number),
      :in_order,
      Results(query),
      number => search_one(number, load(number), query),
      (edit found, take scanned) => {
        found.note_missing(scanned.missing_terms)
        found.add(take scanned.batch)
        TooLong.set(found.too_long)
      },
    )
  }
}

fn search_one(number: Size, source: Source, query: Query) -> Scanned {
  words = source.words()
  missing_terms = query.terms.filter(term => not has_words_for(term, words))
  if not missing_terms.is_empty() { return Scanned { batch: Batch {}, missing_terms } }

  outlined = Document.of(source.name, words)
  starts = outlined.paragraph_starts
  var nesting = outline.Builder()
  nesting.add_document(outlined)
  encoded = nesting.finish()
  tree = Outline.of(encoded)
  sections = if query.is_plain() {
    search.smallest_sections(tree, query.terms.map(term => {
      WordList.of(paragraphs_of(Finder(words, term.first_word()), starts))
    }))
  } else {
    var found = query.terms.map(term => leads_of(term, words, starts))
    leads.smallest_sections(tree, edit found, (_, _) => true)
  }

  var hits = sections.map(found => {
    Hit {
      word_count: outlined.sections[found.first].word_count,
      batch: number,
      section: found.first,
    }
  })

  ranking.shorten(edit hits, TooLong.get(), query.limit)
  Scanned { batch: show(hits, outlined, source.text, query.wants_text), missing_terms }
}

fn has_words_for(term: Term, words: WordMap) -> Bool {
  term.alternatives.any(phrase => phrase.all(pattern => words.has(pattern)))
}

fn leads_of(term: Term, words: WordMap, paragraph_starts: [Size]) -> leads.Leads {
  leads.of_term(term, paragraph_starts.size, (pattern, edit has_word) => {
    for paragraph in paragraphs_of(Finder(words, pattern), paragraph_starts) {
      has_word[paragraph] = true
    }
  })
}

fn paragraphs_of(take finder: Finder, paragraph_starts: [Size]) -> List<Size> {
  var paragraphs = List<Size>(), next = 0
  while next < paragraph_starts.size and finder.next(paragraph_starts[next]) is some(at) {
    while next < paragraph_starts.size and paragraph_starts[next] <= at { next += 1 }
    paragraphs.push(next - 1)
  }

  paragraphs
}

fn show(hits: [Hit], outlined: Document, text: [u8], wants_text: Bool) -> Batch {
  var batch = Batch {}, bytes = List<u8>()
  for neighbors in hits.chunks_by(hit => hit.section / sections_per_page) {
    bytes.clear()
    page.put(edit bytes, outlined, neighbors[0].section / sections_per_page)
    sections = Page.of(bytes)
    for hit in neighbors {
      entry = outlined.sections[hit.section]
      batch.add(hit, (edit out) => {
        report.add_summary(edit out, sections, sections.row_of(hit.section))
        if wants_text {
          report.show_text(
            text[entry.start..entry.end],
            is_first: true,
            is_last: true,
            piece => out.extend(piece),
          )
        }
      })
    }
  }

  batch
}
