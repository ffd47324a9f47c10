// Searches documents that have no index, on all cores. Each gets an outline, and lists for just the
// query's terms.

import cores
import ./document { Document }
import ./numbers { Malformed }
import ./outline { Outline }
import ./page { Page, sections_per_page }
import ./passage { Match }
import ./presence { Presence }
import ./ranking { Hit, no_limit }
import ./report
import ./results { Batch, Query, Results }
import ./sources { Source }
import ./term_finder { Corpus }
import ./terms { Pattern, Term }
import ./widening { Length }
import ./word_list { WordList }
import ./word_map { Finder, WordMap }

// Tells every core the results' `too_long`, so that they don't copy text that won't be printed.
type Cutoff { too_long: Int = no_limit }

fn Cutoff.get(self) -> Int { @too_long }

fn Cutoff.set(edit self, too_long: Int) { @too_long = too_long }

locked port TooLong = Cutoff { get, set }

data Scanned { batch: Batch, presence: Presence }

// `load` returns the document with a number.
pub fn search_all<E: Copy>(
  count: Size,
  query: Query,
  load: concurrent fn(Size) -> Source fails E,
) -> Results {
  with TooLong = Cutoff {} {
    cores.fold(
      List<Size>.filled_by(count, number => number),
      :in_order,
      Results(query),
      number => search_one(number, load(number), query),
      (edit found, take scanned) => {
        found.presence.merge(scanned.presence)
        found.add(take scanned.batch)
        TooLong.set(found.too_long)
      },
    )
  }
}

fn search_one(number: Size, source: Source, query: Query) -> Scanned {
  words = source.words()
  lacks_words = query.terms.filter(term => not has_words_for(term, words))

  // A phrase may be missing though its words are there, and it takes the paragraphs to show that.
  if not lacks_words.is_empty() and not query.terms.any(term => term.has_phrase()) {
    return Scanned { batch: Batch {}, presence: :apart(lacks_words) }
  }

  outlined = Document.of(source.name, words)
  var corpus = DocumentCorpus { words, outlined }
  missing = query.terms.filter(term => {
    lacks_words.has(term)
      or (term.has_phrase()
        and not term_finder.has(edit corpus, term, outlined.paragraph_starts.size))
  })

  if not missing.is_empty() {
    return Scanned { batch: Batch {}, presence: :apart(missing) }
  }

  var nesting = outline.Builder()
  nesting.add_document(outlined)
  encoded = nesting.finish()
  tree = Outline.of(encoded)
  var lists = List<WordList>()
  term_finder.load_lists(edit corpus, query, edit lists)
  var found = term_finder.smallest_sections(edit corpus, tree, query, lists)
  if query.min_words > 0 {
    var lengths = List.filled(outlined.sections.size, Length.unknown)
    found.sections = widening.widen(tree, found.sections, edit lengths, section => {
      outlined.sections[section].word_count >= query.min_words
    })
  }

  var hits = found.sections.map(each => {
    Hit { word_count: outlined.sections[each.first].word_count, batch: number, section: each.first }
  })

  ranking.shorten(edit hits, TooLong.get(), query.limit)
  batch = show(hits, outlined, source.text, query.wants_text, (hit, edit out) => {
    if not query.wants_where { return }
    section = found.sections[found.sections.partition_point(each => each.first < hit.section)]
    found.add_matches(edit out, edit corpus, tree, query.terms, section) catch Malformed(_) {
      panic("a result has every term")
    }
  })

  Scanned { batch, presence: :together }
}

fn has_words_for(term: Term, words: WordMap) -> Bool {
  term.alternatives.any(phrase => phrase.all(pattern => words.has(pattern)))
}

// Lets term_finder.stet search one document.
type DocumentCorpus { words: read WordMap, outlined: read Document }

DocumentCorpus is Corpus {
  fn load_list(edit self, word: Pattern, edit list: WordList) {
    list = WordList.of(@paragraphs_with(word))
  }

  fn mark(edit self, pattern: Pattern, edit has_word: [Bool]) {
    for paragraph in @paragraphs_with(pattern) { has_word[paragraph] = true }
  }

  fn first_match(edit self, term: Term, paragraph: Size) -> Match? {
    starts = @outlined.paragraph_starts
    text = @words.text[starts[paragraph]..starts.get(paragraph + 1) else @words.text.size]
    passage.first_match(
      term,
      text.utf8() else panic("a paragraph is whole lines of UTF-8"),
      @outlined.paragraph_lines[paragraph],
    )
  }
}

fn DocumentCorpus.paragraphs_with(self, pattern: Pattern) -> List<Size> {
  paragraph_starts = @outlined.paragraph_starts
  var finder = Finder(@words, pattern), paragraphs = List<Size>(), next = 0
  while next < paragraph_starts.size and finder.next(paragraph_starts[next]) is some(at) {
    while next < paragraph_starts.size and paragraph_starts[next] <= at { next += 1 }
    paragraphs.push(next - 1)
  }

  paragraphs
}

fn show(
  hits: [Hit],
  outlined: Document,
  text: [u8],
  wants_text: Bool,
  add_matches: fn(Hit, edit List<u8>),
) -> Batch {
  var batch = Batch {}, bytes = List<u8>()
  for neighbors in hits.chunks_by(hit => hit.section / sections_per_page) {
    bytes.clear()
    page.put(edit bytes, outlined, neighbors[0].section / sections_per_page)
    sections = Page.of(bytes)
    for hit in neighbors {
      entry = outlined.sections[hit.section]
      batch.add(hit, (edit out) => {
        report.add_summary(edit out, sections, sections.row_of(hit.section))
        add_matches(hit, edit out)
        if wants_text {
          report.show_text(
            text[entry.start..entry.end],
            is_first: true,
            is_last: true,
            piece => out.extend(piece),
          )
        }
      })
    }
  }

  batch
}
