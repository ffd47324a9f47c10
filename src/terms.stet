// What a query asks for. Each of its arguments is a term, such as `sla|service level*`.

import ./words

// A whole word, or any word that begins so. Its spelling is one that `words.each_word` gave.
pub data Pattern { spelling: Text, is_beginning: Bool = false }

// A lone word is a phrase too.
pub type Phrase = List<Pattern> where it.size > 0

pub data Term { alternatives: List<Phrase> }

pub table Mistake | message: Str {
  misplaced_star  | "a * can only come at the end of a word"
  no_words        | "each side of a | needs a word"
}

pub data BadTerm { typed: Text, mistake: Mistake }

// Returns each different term once, and leaves out arguments such as `&`.
pub fn parse_all(arguments: [Text]) -> List<Term> {
  var found = List<Term>(), seen = Set<Text>()
  for typed in arguments {
    parsed = parse(typed) catch mistake { fail BadTerm { typed, mistake } }
    if parsed is some(term) and seen.add(term.spelled_out()) { found.push(term) }
  }

  found
}

fn parse(typed: Str) -> Term? {
  alternatives = typed.split('|').map(alternative => patterns_in(alternative))
  if alternatives is [only] and only.is_empty() { return none }
  Term { alternatives: alternatives.map(each => Phrase.of(each) else fail Mistake.no_words) }
}

fn patterns_in(alternative: Str) -> List<Pattern> {
  pieces = alternative.split('*').list()
  var patterns = List<Pattern>()
  for number, piece in pieces {
    if number > 0 and words.starts_with_word(piece) { fail Mistake.misplaced_star }
    words.each_word(piece, (_, word) => {
      patterns.push(Pattern { spelling: word.utf8() else panic("words are UTF-8") })
    })

    if number < pieces.size - 1 {
      if not words.ends_with_word(piece) { fail Mistake.misplaced_star }
      patterns[patterns.size - 1].is_beginning = true
    }
  }

  patterns
}

pub fn Term.is_lone_word(self) -> Bool { @alternatives is [[only]] and not only.is_beginning }

pub fn Term.has_phrase(self) -> Bool { @alternatives.any(phrase => phrase.size > 1) }

pub fn Term.first_word(self) -> read Pattern { @alternatives[0][0] }

pub fn Term.spelled_out(self) -> Text {
  @alternatives.map(phrase => phrase.map(pattern => pattern.spelled_out()).join(" ")).join("|")
}

fn Pattern.spelled_out(self) -> Text {
  if @is_beginning { "{@spelling}*" } else { @spelling }
}

// Whether the word is the pattern's, or goes on from a beginning with anything but an accent.
pub spec fn fits(pattern: Pattern, word: [u8]) -> Bool {
  opaque
  spelling = pattern.spelling.bytes
  word == spelling
    or (pattern.is_beginning
      and spelling.is_prefix_of(word)
      and not is_accent_at(word, spelling.size))
}

// In UTF-8, U+0300 to U+036F are CC 80 to CD AF.
spec fn is_accent_at(word: [u8], at: Int) -> Bool {
  (word.get(at) == 0xcc and word.get(at + 1) is some(0x80..=0xbf))
    or (word.get(at) == 0xcd and word.get(at + 1) is some(0x80..=0xaf))
}

pub inline fn Pattern.matches(self, word: [u8]) -> Bool {
  claim result == fits(self, word)

  if not @is_beginning { return word == @spelling.bytes }
  word.strip_prefix(@spelling) is some(rest) and not starts_with_accent(rest)
}

// Most accents are spelled as one character with their letter, but some, as in "x̄", can't be.
fn starts_with_accent(text: [u8]) -> Bool {
  text.decode_char(0) is some((char, _)) and char is '\u{300}'..='\u{36f}'
}
