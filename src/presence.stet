// What some documents show of a query's terms. It's how a search that finds nothing can say why.

import ./terms { Term }

pub type Presence =
  | together                    // one document has every term, even if it's too short for a result
  | apart(missing: List<Term>)  // no document has every term, and none has any of these

// Takes in what other documents show. Those that haven't been searched yet lack every term.
pub fn Presence.merge(edit self, other: Presence) {
  claim (self is :together) == (old self is :together or other is :together)
  claim every term: Term {
    @lacks(term) == ((old self).lacks(term) and other.lacks(term))
  }

  :apart(also_missing) = other else {
    self = :together
    return
  }

  if edit self is :apart(missing) and not missing.is_empty() {
    lacking = Set.of(also_missing)
    missing.retain(term => lacking.has(term))
  }
}

// Takes a term that some document has.
pub fn Presence.cross_off(edit self, found: Term) {
  if edit self is :apart(missing) { missing.retain(term => term != found) }
}

spec fn Presence.lacks(self, term: Term) -> Bool { self is :apart(missing) and missing.has(term) }

pub fn Presence.why_nothing_matched(self) -> Text {
  match self {
    :together => "no section with all the words is long enough"
    :apart([]) => "no one document has all the words"
    :apart(missing) => "not in any document: {missing.map(term => term.spelled_out()).join(", ")}"
  }
}
