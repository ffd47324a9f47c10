// Finds terms in an index, a shelf at a time, by its word tables and then by its text.

import ./blocks { Store }
import ./excerpts
import ./leads { Leads }
import ./numbers { Malformed }
import ./outline { Outline, Section, Span }
import ./report
import ./shelf { Shelf }
import ./terms { Term }
import ./word_list { WordList }
import ./word_table

// One core's buffers.
pub type TermFinder {
  words: word_table.Reader = word_table.Reader(),
  text: excerpts.Reader = excerpts.Reader(),
  // Each term's, from the latest search.
  found: List<Leads> = [],
}

pub fn TermFinder.new() -> TermFinder { TermFinder {} }

pub fn TermFinder.smallest_sections(
  edit self,
  store: Store,
  from: Shelf,
  tree: Outline,
  terms: [Term],
) -> List<Section> {
  @found.clear()
  for term in terms {
    each = @load_leads(store, from, tree, term)
    if leads.is_nowhere(each) { return [] }
    @found.push(each)
  }

  leads.smallest_sections(tree, edit @found, (number, paragraph) => {
    @text.first_match(store, from.excerpts, terms[number], paragraph) is not none
  })
}

// Adds the lines of `--where` for one of the latest search's sections.
pub fn TermFinder.add_matches(
  edit self,
  edit out: List<u8>,
  store: Store,
  from: Shelf,
  tree: Outline,
  terms: [Term],
  section: Section,
) {
  for number, term in terms {
    first = leads.first_match(tree, section, @found[number], paragraph => {
      @text.first_match(store, from.excerpts, term, paragraph)
    })

    report.add_match(edit out, first else fail Malformed {})
  }
}

pub fn TermFinder.has(edit self, store: Store, from: Shelf, tree: Outline, term: Term) -> Bool {
  var each = @load_leads(store, from, tree, term)
  leads.confirm(edit each, Span { start: 0, end: tree.paragraph_count }, paragraph => {
    @text.first_match(store, from.excerpts, term, paragraph) is not none
  })
}

fn TermFinder.load_leads(edit self, store: Store, from: Shelf, tree: Outline, term: Term) -> Leads {
  var list = WordList()
  leads.of_term(
    term,
    tree.paragraph_count,
    (pattern, edit has_word) => for table in from.tables {
      table.each_piece(pattern, store, edit @words, piece => {
        list.clear()
        list.add_piece(table.first_paragraph, piece)
        list.mark(edit has_word)
      })
    },
  )
}
