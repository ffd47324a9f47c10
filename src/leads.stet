// Finds the smallest sections that have every term, and reads as little text as it can.
//
// Word lists only say which paragraphs may have a phrase. So the search first takes every such lead
// to be true, and then reads the text of those in its results. If a result turns out to lack a
// term, it searches again without those leads. Each round's new results are around ones that
// failed, so there are no more rounds than levels of headings, plus two.

import ./outline { Outline, Section, is_inside }
import ./passage { Match }
import ./search { is_covered, would_do }
import ./span { Span }
import ./terms { Pattern, Term }
import ./word_list { WordList }

part proofs/leads

pub type Lead = absent | possible | certain

// One term's lead for each paragraph of an outline.
pub type Leads = List<Lead>

// Whether it's one of the outline's sections, and has a certain lead for every term.
spec fn surely_does(tree: Outline, section: Section, leads: [Leads]) -> Bool {
  tree.has_section(section) and every each in leads {
    any paragraph, lead in each { lead == :certain and tree.is_in(paragraph, section) }
  }
}

// The same, with any lead that hasn't been ruled out.
spec fn might_do(tree: Outline, section: Section, leads: [Leads]) -> Bool {
  tree.has_section(section) and every each in leads {
    any paragraph, lead in each { lead != :absent and tree.is_in(paragraph, section) }
  }
}

// Whether only possible leads have changed.
spec fn is_narrowed(before: [Lead], after: [Lead]) -> Bool {
  after.size == before.size
    and every paragraph, lead in before { lead == :possible or after[paragraph] == lead }
}

spec fn is_certain_in(leads: [Lead], span: Span) -> Bool {
  any paragraph in span.start..span.end { leads.get(paragraph) == :certain }
}

// Whether the list is well formed, and has each lead that hasn't been ruled out.
spec fn has_leads(list: WordList, leads: [Lead]) -> Bool {
  list.is_well_formed()
    and every paragraph, lead in leads { lead == :absent or list.has(paragraph) }
}

// `mark` sets the flag of each paragraph that has a word which the pattern matches.
pub simd fn of_term<E>(
  term: Term,
  paragraph_count: Size,
  mark: fn(Pattern, edit [Bool]) fails E,
) -> Leads {
  var leads = List.filled(paragraph_count, Lead.absent)
  for phrase in term.alternatives {
    var has_all = List.filled(paragraph_count, false)
    mark(phrase[0], edit has_all)
    for pattern in phrase[1..] {
      var has_next = List.filled(paragraph_count, false)
      mark(pattern, edit has_next)
      for at, edit has in has_all { has = has & has_next[at] }
    }

    found: Lead = if phrase.size == 1 { :certain } else { :possible }
    for at, edit lead in leads {
      lead = if has_all[at] & (lead != :certain) { found } else { lead }
    }
  }

  leads
}

pub fn is_nowhere(leads: [Lead]) -> Bool { leads.all(lead => lead == :absent) }

// The paragraphs that may have the term.
fn list_of(leads: [Lead]) -> WordList {
  claim has_leads(result, leads)

  // Each is stored whether or not it's kept, since a branch on that can't be predicted.
  var paragraphs = List<Size>.filled(leads.size, 0), count = 0
  for paragraph, lead in leads {
    invariant every later in 0..count {
      paragraphs[later] < paragraph
        and every earlier in 0..later { paragraphs[earlier] <= paragraphs[later] }
    }

    invariant every done in 0..paragraph {
      leads[done] == :absent or any at in 0..count { paragraphs[at] == done }
    }

    paragraphs[count] = paragraph
    count += Int(lead != :absent)
  }

  WordList.of(paragraphs[..count])
}

// Takes each term's leads, and returns the sections in document order. `has_term` takes a term's
// number and a paragraph's.
pub fn smallest_sections<E>(
  tree: Outline,
  edit leads: [Leads],
  has_term: fn(Size, Size) -> Bool fails E,
) -> List<Section> {
  claim leads.size == (old leads).size
    and every term, each in leads { is_narrowed((old leads)[term], each) }

  // Every result is known to have every term, and each of its subsections is known to lack one.
  claim if succeeds and tree.is_well_formed() {
    every section in result {
      surely_does(tree, section, leads) and every inner: Section {
        not (is_inside(inner, section) and might_do(tree, inner, leads))
      }
    }
  }

  // Any other section is known to lack a term, or has a result inside it.
  claim if succeeds and tree.is_well_formed() {
    every section: Section {
      if might_do(tree, section, leads) { is_covered(section, result) }
    }
  }

  // Each section around a result is known to have every term too.
  claim if succeeds and tree.is_well_formed() {
    every section: Section {
      if tree.has_section(section) and is_covered(section, result) {
        surely_does(tree, section, leads)
      }
    }
  }

  claim if succeeds { search.are_apart(result) }

  var lists = leads.map(each => list_of(each))
  loop {
    spec searched = lists
    sections = search.smallest_sections(tree, lists)
    spans = sections.map(section => tree.paragraphs_in(section))
    var is_settled = true
    for term in 0..leads.size {
      invariant if is_settled {
        lists == searched and every done in 0..term {
          every span in spans { is_certain_in(leads[done], span) }
        }
      }

      if not confirm_each(edit leads[term], spans, paragraph => has_term(term, paragraph)) {
        lists[term] = list_of(leads[term])
        is_settled = false
      }
    }

    if is_settled {
      proof lists_have_what_leads_may(tree, lists, leads)
      return sections
    }
  }
}

// It goes on past a span that lacks the term, so that one round rules out all such spans.
fn confirm_each<E>(edit leads: [Lead], spans: [Span], has_term: fn(Size) -> Bool fails E) -> Bool {
  claim is_narrowed(old leads, leads)
  claim if succeeds and result {
    every span in spans { is_certain_in(leads, span) }
  }

  var are_confirmed = true
  for span in spans {
    if not confirm(edit leads, span, has_term) { are_confirmed = false }
  }

  are_confirmed
}

// Returns whether the term is in the span. It only follows leads until one is certain.
pub fn confirm<E>(edit leads: [Lead], span: Span, has_term: fn(Size) -> Bool fails E) -> Bool {
  claim is_narrowed(old leads, leads)
  claim if succeeds and result { is_certain_in(leads, span) }
  claim if succeeds and not result {
    every paragraph in span.start..span.end { leads[paragraph] == :absent }
  }

  if leads[span.start..span.end].has(:certain) { return true }
  for paragraph in span.start..span.end {
    if leads[paragraph] == :absent { continue }
    leads[paragraph] = if has_term(paragraph) { :certain } else { :absent }
    if leads[paragraph] == :certain { return true }
  }

  false
}

// Returns what `find` gives for the first of a section's paragraphs that has the term.
pub fn first_match<E>(
  tree: Outline,
  section: Section,
  leads: [Lead],
  find: fn(Size) -> Match? fails E,
) -> Match? {
  claim before look_in(paragraph, _) {
    if tree.is_well_formed() { tree.is_in(paragraph, section) }
  }

  claim if succeeds and result is not none { last look_in returned found and found == result }

  span = tree.paragraphs_in(section)
  for paragraph in span.start..span.end {
    if leads[paragraph] != :absent and look_in(paragraph, find) is some(found) { return found }
  }

  none
}

// A claim can't name a parameter's calls, but it can name this function's.
inline fn look_in<E>(paragraph: Size, find: fn(Size) -> Match? fails E) -> Match? {
  find(paragraph)
}
