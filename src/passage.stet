// Finds a term in one paragraph's text, a word at a time. The text is read as it's written, and
// then without its markup.

import ./markup
import ./pictures
import ./span { Span }
import ./terms { Pattern, Phrase, Term, fits }
import ./word_map { may_be_in_word }
import ./words

// The document's words that matched, spelled out, and the line that they start on. The rank is
// where they start in the text, and then the number of the alternative that they match.
pub data Match { line: Size, words: List<u8>, rank: (Size, Size) }

// It's at `at` in the text, and its spelling is `start..end` of all the spellings.
data Word { at: Size, line: Size, start: Size, end: Size }

// `spellings` starts with the text in lower case, which spells its ASCII words.
type Passage { words: List<Word> = [], spellings: List<u8> }

pub fn first_match(term: Term, text: Str, first_line: Size) -> Match? {
  // Pictures go first, since a `=` in one could decide whether the tag around it is markup.
  if pictures.removed_from(text) is some(rest) { return match_either_way(term, rest, first_line) }
  match_either_way(term, text, first_line)
}

fn match_either_way(term: Term, text: Str, first_line: Size) -> Match? {
  var passage = Passage.of(text, first_line)
  as_written = passage.first_match(term)
  pieces = if term.has_phrase() { markup.find(text) } else { [] }
  if pieces.is_empty() { return as_written }

  passage.leave_out(pieces)
  across = passage.first_match(term) else return as_written
  if as_written is some(found) and found.rank <= across.rank { found } else { across }
}

fn Passage.of(text: Str, first_line: Size) -> Passage {
  var passage = Passage { spellings: text.bytes.lower_ascii() }, line = first_line, at = 0
  passage.words.reserve(text.size / 4)
  while at < text.size {
    start = at
    var all_bits: u8 = 0
    while at < text.size and may_be_in_word(text[at]) {
      all_bits |= text[at]
      at += 1
    }

    if all_bits >= 0x80 {
      passage.spell_out(text[start..at], start, line)
    } else if at > start {
      passage.words.push(Word { at: start, line, start, end: at })
    }

    line += Int(text.get(at) == '\n')
    at += 1
  }

  passage
}

fn Passage.spell_out(edit self, text: Str, text_at: Size, line: Size) {
  words.each_word(text, (at, word) => {
    start = @spellings.size
    @spellings.extend(word)
    @words.push(Word { at: text_at + at, line, start, end: @spellings.size })
  })
}

// Drops the words that are in any of the spans, which are in order.
fn Passage.leave_out(edit self, spans: [Span]) {
  var next = 0
  @words.retain(word => {
    while next < spans.size and spans[next].end <= word.at { next += 1 }
    next == spans.size or word.at < spans[next].start
  })
}

inline fn Passage.spelling(self, word: Word) -> [u8] { @spellings[word.start..word.end] }

fn Passage.first_match(self, term: Term) -> Match? {
  (at, alternative) = try @find(term)
  matched = @words[at..at + term.alternatives[alternative].size]
  Match {
    line: @words[at].line,
    words: matched.map(word => @spelling(word)).join(" "),
    rank: (@words[at].at, alternative),
  }
}

// Returns the first word that starts a match, and the first alternative that matches from there.
fn Passage.find(self, term: Term) -> (Size, Size)? {
  claim if result is some((at, number)) {
    number < term.alternatives.size and @is_match(term.alternatives[number], at)
  }

  // Any other match starts later, or is of an alternative that was written later.
  claim every start: Size {
    every other, phrase in term.alternatives {
      if @is_match(phrase, start) {
        result is some((at, number)) and (at < start or (at == start and number <= other))
      }
    }
  }

  for at in 0..@words.size {
    for number, phrase in term.alternatives {
      if @has_at(phrase, at) { return (at, number) }
    }
  }

  none
}

// Whether the phrase's words come one after another from word `at`, with no line skipped.
spec fn Passage.is_match(self, phrase: [Pattern], at: Size) -> Bool {
  at + phrase.size <= @words.size
    and (every offset, pattern in phrase { fits(pattern, @spelling_of(at + offset)) })
    and every next in at + 1..at + phrase.size { @words[next].line - @words[next - 1].line <= 1 }
}

spec fn Passage.spelling_of(self, at: Int) -> [u8] {
  word = @words.get(at) else return []
  if word.start <= word.end <= @spellings.size { @spellings[word.start..word.end] } else { [] }
}

inline fn Passage.has_at(self, phrase: Phrase, at: Size) -> Bool {
  claim result == @is_match(phrase, at)

  if at + phrase.size > @words.size { return false }
  for offset, pattern in phrase {
    word = @words[at + offset]
    if not pattern.matches(@spelling(word)) { return false }
    if offset > 0 and word.line > @words[at + offset - 1].line + 1 { return false }
  }

  true
}
