// Finds the smallest sections that have every term, and reads as little text as it can.
//
// Word lists only say which paragraphs may have a phrase. So the search first takes every such lead
// to be true, and then reads the text of those in its results. If a result turns out to lack a
// term, it searches again without those leads. Each round's new results are around ones that
// failed, so there are no more rounds than levels of headings, plus two.

import ./outline { Outline, Section, Span }
import ./passage { Match }
import ./search
import ./terms { Pattern, Term }
import ./word_list { WordList }

pub type Lead = absent | possible | certain

// One term's lead for each paragraph of an outline.
pub type Leads = List<Lead>

// `mark` sets the flag of each paragraph that has a word which the pattern matches.
pub simd fn of_term<E>(
  term: Term,
  paragraph_count: Size,
  mark: fn(Pattern, edit [Bool]) fails E,
) -> Leads {
  var leads = List.filled(paragraph_count, Lead.absent)
  for phrase in term.alternatives {
    var has_all = List.filled(paragraph_count, false)
    mark(phrase[0], edit has_all)
    for pattern in phrase[1..] {
      var has_word = List.filled(paragraph_count, false)
      mark(pattern, edit has_word)
      for at, edit has in has_all { has = has & has_word[at] }
    }

    found: Lead = if phrase.size == 1 { :certain } else { :possible }
    for at, edit lead in leads {
      lead = if has_all[at] & (lead != :certain) { found } else { lead }
    }
  }

  leads
}

pub fn is_nowhere(leads: [Lead]) -> Bool { leads.all(lead => lead == :absent) }

// The paragraphs that may have the term.
fn list_of(leads: [Lead]) -> WordList {
  // Each is stored whether or not it's kept, since a branch on that can't be predicted.
  var paragraphs = List<Size>.filled(leads.size, 0), count = 0
  for paragraph, lead in leads {
    paragraphs[count] = paragraph
    count += Int(lead != :absent)
  }

  WordList.of(paragraphs[..count])
}

// Takes each term's leads, and returns the sections in document order. `has_term` takes a term's
// number and a paragraph's.
pub fn smallest_sections<E>(
  tree: Outline,
  edit leads: [Leads],
  has_term: fn(Size, Size) -> Bool fails E,
) -> List<Section> {
  var lists = leads.map(each => list_of(each))
  loop {
    sections = search.smallest_sections(tree, lists)
    spans = sections.map(section => tree.paragraphs_in(section))
    var is_settled = true
    for term in 0..leads.size {
      if not confirm_each(edit leads[term], spans, paragraph => has_term(term, paragraph)) {
        lists[term] = list_of(leads[term])
        is_settled = false
      }
    }

    if is_settled { return sections }
  }
}

// It goes on past a span that lacks the term, so that one round rules out all such spans.
fn confirm_each<E>(edit leads: [Lead], spans: [Span], has_term: fn(Size) -> Bool fails E) -> Bool {
  var are_confirmed = true
  for span in spans {
    if not confirm(edit leads, span, has_term) { are_confirmed = false }
  }

  are_confirmed
}

// Returns whether the term is in the span. It only follows leads until one is certain.
pub fn confirm<E>(edit leads: [Lead], span: Span, has_term: fn(Size) -> Bool fails E) -> Bool {
  if leads[span.start..span.end].has(:certain) { return true }
  for paragraph in span.start..span.end {
    if leads[paragraph] == :absent { continue }
    leads[paragraph] = if has_term(paragraph) { :certain } else { :absent }
    if leads[paragraph] == :certain { return true }
  }

  false
}

// Returns what `find` gives for the first of a section's paragraphs that has the term.
pub fn first_match<E>(
  tree: Outline,
  section: Section,
  leads: [Lead],
  find: fn(Size) -> Match? fails E,
) -> Match? {
  span = tree.paragraphs_in(section)
  for paragraph in span.start..span.end {
    if leads[paragraph] != :absent and find(paragraph) is some(found) { return found }
  }

  none
}
