// Finds a term in one paragraph's text, a word at a time.

import ./terms { Phrase, Term }
import ./words

// The document's words that matched, spelled out, and the line that they start on.
pub data Match { line: Size, words: List<u8> }

// Its spelling is `start..end` of all the spellings.
data Word { line: Size, start: Size, end: Size }

// A paragraph's words. Their spellings have a space after each.
type Passage { words: List<Word> = [], spellings: List<u8> = [] }

pub fn first_match(term: Term, text: Str, first_line: Size) -> Match? {
  Passage.of(text, first_line).first_match(term)
}

fn Passage.of(text: Str, first_line: Size) -> Passage {
  var passage = Passage {}
  passage.words.reserve(text.size / 4)
  passage.spellings.reserve(text.size + 1)

  var line = first_line, line_end = text.bytes.find_or_end('\n')
  words.each_word(text, (at, word) => {
    while line_end < at {
      line += 1
      line_end += 1 + text.bytes[line_end + 1..].find_or_end('\n')
    }

    start = passage.spellings.size
    passage.spellings.extend(word)
    passage.words.push(Word { line, start, end: passage.spellings.size })
    passage.spellings.push(' ')
  })

  passage
}

fn Passage.first_match(self, term: Term) -> Match? {
  (at, alternative) = try @find(term)
  (first, last) = (@words[at], @words[at + term.alternatives[alternative].size - 1])
  Match { line: first.line, words: @spellings[first.start..last.end] }
}

// Returns the first word that starts a match, and the first alternative that matches from there.
fn Passage.find(self, term: Term) -> (Size, Size)? {
  for at in 0..@words.size {
    for number, phrase in term.alternatives {
      if @has_at(phrase, at) { return (at, number) }
    }
  }

  none
}

inline fn Passage.has_at(self, phrase: Phrase, at: Size) -> Bool {
  if at + phrase.size > @words.size { return false }
  for offset, pattern in phrase {
    word = @words[at + offset]
    if not pattern.matches(@spellings[word.start..word.end]) { return false }
    if offset > 0 and word.line > @words[at + offset - 1].line + 1 { return false }
  }

  true
}
