// What the word lists can tell of where a term is. They have no words' positions, so they only say
// which paragraphs may have a phrase.

import ./outline { Outline, Section }
import ./search
import ./terms { Pattern, Term }
import ./word_list { WordList }

pub type Lead = absent | possible | certain

// One term's lead for each paragraph of an outline.
pub type Leads = List<Lead>

// `mark` sets the flag of each paragraph that has a word which the pattern matches.
pub simd fn of_term<E>(
  term: Term,
  paragraph_count: Size,
  mark: fn(Pattern, edit [Bool]) fails E,
) -> Leads {
  var leads = List.filled(paragraph_count, Lead.absent)
  for phrase in term.alternatives {
    var has_all = List.filled(paragraph_count, false)
    mark(phrase[0], edit has_all)
    for pattern in phrase[1..] {
      var has_word = List.filled(paragraph_count, false)
      mark(pattern, edit has_word)
      for at, edit has in has_all { has = has & has_word[at] }
    }

    found: Lead = if phrase.size == 1 { :certain } else { :possible }
    for at, edit lead in leads {
      lead = if has_all[at] & (lead != :certain) { found } else { lead }
    }
  }

  leads
}

pub fn is_nowhere(leads: [Lead]) -> Bool { leads.all(lead => lead == :absent) }

// The paragraphs that may have the term.
fn list_of(leads: [Lead]) -> WordList {
  var paragraphs = List<Size>()
  for paragraph, lead in leads {
    if lead != :absent { paragraphs.push(paragraph) }
  }

  WordList.of(paragraphs)
}

// Takes each term's leads, and returns the sections in document order.
pub fn smallest_sections(tree: Outline, leads: [Leads]) -> List<Section> {
  search.smallest_sections(tree, leads.map(each => list_of(each)))
}
