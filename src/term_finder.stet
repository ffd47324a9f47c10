// Finds the smallest sections that have a query's terms, in a document or in an index's shelf.
//
// Loading the word lists is a step of its own, so that a shelf which lacks a word can be passed
// over before its outline is read.

import ./leads { Leads }
import ./numbers { Malformed }
import ./outline { Outline, Section }
import ./passage { Match }
import ./report
import ./results { Query }
import ./search
import ./span { Span }
import ./terms { Pattern, Term }
import ./word_list { WordList }

// The paragraphs that are searched, numbered as in their outline.
pub trait Corpus {
  type Failure

  // Replaces the list with that of the paragraphs which have a whole word.
  load_list(edit self, word: Pattern, edit list: WordList) fails Self.Failure

  // Sets the flag of each paragraph that has a word which the pattern matches.
  mark(edit self, pattern: Pattern, edit has_word: [Bool]) fails Self.Failure

  // Reads the paragraph's text.
  first_match(edit self, term: Term, paragraph: Size) -> Match? fails Self.Failure
}

// Leaves a list for each term if that's all it takes to answer the query, and otherwise none. It
// reuses the memory of the lists that it's given.
pub fn load_lists<C: Corpus>(edit corpus: C, query: Query, edit lists: List<WordList>) {
  count = if query.needs_only_lists() { query.terms.size } else { 0 }
  lists.truncate(count)
  lists.grow_to(count, WordList())
  for number, edit list in lists {
    corpus.load_list(query.terms[number].first_word(), edit list)
  }
}

// The sections are in document order. `leads` has each term's, unless lists were enough.
pub type Found { pub sections: List<Section>, leads: List<Leads> = [] }

// Takes the lists that `load_lists` gave.
pub fn smallest_sections<C: Corpus>(
  edit corpus: C,
  tree: Outline,
  query: Query,
  lists: [WordList],
) -> Found {
  if not lists.is_empty() {
    return Found { sections: search.smallest_sections(tree, lists) }
  }

  var all = List<Leads>()
  for term in query.terms {
    each = leads_of(edit corpus, term, tree.paragraph_count)
    if leads.is_nowhere(each) { return Found { sections: [] } }
    all.push(each)
  }

  sections = leads.smallest_sections(tree, edit all, (number, paragraph) => {
    corpus.first_match(query.terms[number], paragraph) is not none
  })

  Found { sections, leads: all }
}

// Adds the lines of `--where` for one of the sections, or for one that's around it.
pub fn Found.add_matches<C: Corpus>(
  self,
  edit out: List<u8>,
  edit corpus: C,
  tree: Outline,
  terms: [Term],
  section: Section,
) {
  for number, term in terms {
    first = leads.first_match(tree, section, @leads[number], paragraph => {
      corpus.first_match(term, paragraph)
    })

    report.add_match(edit out, first else fail Malformed {})
  }
}

pub fn has<C: Corpus>(edit corpus: C, term: Term, paragraph_count: Size) -> Bool {
  var each = leads_of(edit corpus, term, paragraph_count)
  leads.confirm(edit each, Span { start: 0, end: paragraph_count }, paragraph => {
    corpus.first_match(term, paragraph) is not none
  })
}

fn leads_of<C: Corpus>(edit corpus: C, term: Term, paragraph_count: Size) -> Leads {
  leads.of_term(term, paragraph_count, (pattern, edit has_word) => {
    corpus.mark(pattern, edit has_word)
  })
}
