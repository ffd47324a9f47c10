// Finds the smallest sections that have a query's terms, in a document or in an index's shelf.
//
// It takes two steps, so that a shelf which lacks a word can be passed over before its outline is
// read: make a `TermFinder`, and then give it the outline.

import ./leads { Leads }
import ./numbers { Malformed }
import ./outline { Outline, Section, Span }
import ./passage { Match }
import ./report
import ./results { Query }
import ./search
import ./terms { Pattern, Term }
import ./word_list { WordList }

// The paragraphs that are searched, numbered as in their outline.
pub trait Corpus {
  type Failure

  // Returns the paragraphs that have a whole word.
  list_of(edit self, word: Pattern) -> WordList fails Self.Failure

  // Sets the flag of each paragraph that has a word which the pattern matches.
  mark(edit self, pattern: Pattern, edit has_word: [Bool]) fails Self.Failure
  first_match(edit self, term: Term, paragraph: Size) -> Match? fails Self.Failure
}

// It has each term's list if the query needs no more than those.
pub type TermFinder { query: read Query, lists: List<WordList>? }

pub fn TermFinder.new<C: Corpus>(edit corpus: C, query: read Query) -> TermFinder {
  from query

  if not query.is_plain() { return TermFinder { query, lists: none } }
  TermFinder { query, lists: query.terms.map(term => corpus.list_of(term.first_word())) }
}

pub fn TermFinder.lacks_a_word(self) -> Bool {
  @lists is some(lists) and lists.any(list => list.count == 0)
}

// Returns the terms that the lists don't show to be there. With no lists, that's all of them.
pub fn TermFinder.unseen_terms(self) -> List<Term> {
  lists = @lists else return @query.terms
  var unseen = List<Term>()
  for number, list in lists {
    if list.count == 0 { unseen.push(@query.terms[number]) }
  }

  unseen
}

// The sections are in document order. `leads` has each term's, unless lists were enough.
pub type Found { pub sections: List<Section>, leads: List<Leads> = [] }

pub fn TermFinder.smallest_sections<C: Corpus>(self, edit corpus: C, tree: Outline) -> Found {
  if @lists is some(lists) {
    return Found { sections: search.smallest_sections(tree, lists) }
  }

  var all = List<Leads>()
  for term in @query.terms {
    each = leads_of(edit corpus, term, tree.paragraph_count)
    if leads.is_nowhere(each) { return Found { sections: [] } }
    all.push(each)
  }

  sections = leads.smallest_sections(tree, edit all, (number, paragraph) => {
    corpus.first_match(@query.terms[number], paragraph) is not none
  })

  Found { sections, leads: all }
}

// Adds the lines of `--where` for one of the sections, or for one that's around it.
pub fn Found.add_matches<C: Corpus>(
  self,
  edit out: List<u8>,
  edit corpus: C,
  tree: Outline,
  terms: [Term],
  section: Section,
) {
  for number, term in terms {
    first = leads.first_match(tree, section, @leads[number], paragraph => {
      corpus.first_match(term, paragraph)
    })

    report.add_match(edit out, first else fail Malformed {})
  }
}

pub fn has<C: Corpus>(edit corpus: C, term: Term, paragraph_count: Size) -> Bool {
  var each = leads_of(edit corpus, term, paragraph_count)
  leads.confirm(edit each, Span { start: 0, end: paragraph_count }, paragraph => {
    corpus.first_match(term, paragraph) is not none
  })
}

fn leads_of<C: Corpus>(edit corpus: C, term: Term, paragraph_count: Size) -> Leads {
  leads.of_term(term, paragraph_count, (pattern, edit has_word) => {
    corpus.mark(pattern, edit has_word)
  })
}
