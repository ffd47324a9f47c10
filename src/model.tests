// A slow model of the whole command, written from the spec. It makes up a tree of sections, writes
// it out as Markdown, and searches the tree itself. It calls none of the program's code.

import random
import ./model_items { Context }

// The earlier words are the more common.
pub const vocabulary: List<Text> = ["the", "salt", "ice", "über", "2027"]

// Longer words, so that a beginning finds more than its word does.
const endings: List<Text> = ["y", "é"]

pub data Node {
  title: Text,
  first_line: Int,
  lines: List<Text>,  // with those of its subsections
  runs: List<Run>,    // likewise
  children: List<Node>,
}

pub data Word { line: Int, spelling: Text, is_markup: Bool }

// Words that a phrase can run through.
pub type Run = List<Word>

// What comes before a line's words. A gap is a line with no words before that. A line that could
// run on may still be an item, if its text starts `2027. `.
table Opening | marks: Str | gap: Str? | runs_on: Bool {
  next_line   | ""         | none      | true
  bold        | "**"       | none      | true
  quote       | "> "       | none      | true
  table_row   | "| "       | none      | true
  indented    | "        " | none      | true
  paragraph   | ""         | ""        | false
  after_quote | "> "       | ">"       | false
  after_rule  | ""         | "***"     | false
  after_dots  | ""         | "..."     | false
  item        | "- "       | none      | false
  quoted_item | "> * "     | none      | false
}

// What goes around a word. The last two only look like markup.
table Wrapping | before: Str         | after: Str                  | is_markup: Bool {
  tag          | "<b>"               | "</b>"                      | true
  attributes   | "<a id='the salt'>" | "</a>"                      | true
  comment      | ""                  | "<!-- the ice -->"          | true
  link         | "["                 | "](https://the.org/(salt))" | true
  reference    | "["                 | "][the]"                    | true
  span         | "["                 | "]\{.ice}"                  | true
  footnote     | ""                  | "[^2027]"                   | true
  entity       | "&#160;"            | "&amp;"                     | true
  list_tag     | "<li>"              | "</li>"                     | false
  aside        | "["                 | "] (the)"                   | false
}

const punctuation = ascii_set_where(byte => byte is not 'a'..='z' | 'A'..='Z' | '0'..='9')

// A line's text, after any opening.
data LineText { text: Text = "", words: Run = [] }

fn LineText.add(edit self, line: Int, text: Str, is_markup: Bool = false) {
  @text.add(text)
  for word in text.replace("₂", "2").replace("—", " ").split_in(punctuation) {
    if not word.is_empty() {
      @words.push(Word { line, spelling: word.lower_ascii(), is_markup })
    }
  }
}

fn random_word(edit rng: random.Rng) -> Text {
  var word = vocabulary[rng.below(1 + rng.below(vocabulary.size))]
  if rng.below(8) == 0 { word.add(endings[rng.below(endings.size)]) }
  if rng.below(4) == 0 { word = word.replace("2", "₂") }
  if rng.below(4) == 0 { word.upper_ascii() } else { word }
}

// What's inside it looks like words, but isn't any.
fn LineText.add_picture(edit self, edit rng: random.Rng, line: Int) {
  (before, after) =
    [("![](data:png;base64,", ")"), ("<img src=data:png;base64,", ">")][rng.below(2)]
  @add(line, before, is_markup: true)
  for _ in 0..rng.below(20) {
    @text.add(["the", "SALT", "2027", "/", "+", "="][rng.below(6)])
  }

  @add(line, after)
}

fn random_line_text(edit rng: random.Rng, line: Int) -> LineText {
  var written = LineText {}
  for number in 0..=rng.below(2) {
    if number > 0 { written.add(line, [" ", ". ", "—"][rng.below(3)]) }
    if rng.below(12) == 0 {
      written.add(line, "<br>", is_markup: true)
    } else if rng.below(12) == 0 {
      written.add_picture(edit rng, line)
    } else if rng.below(4) == 0 {
      wrapping = Wrapping.all[rng.below(Wrapping.all.size)]
      written.add(line, wrapping.before, wrapping.is_markup)
      written.add(line, random_word(edit rng))
      written.add(line, wrapping.after, wrapping.is_markup)
    } else {
      written.add(line, random_word(edit rng))
    }
  }

  written
}

// A node at level 0 is a whole document.
pub fn random_node(edit rng: random.Rng, level: Int = 0, first_line: Int = 1) -> Node {
  title = random_line_text(edit rng, first_line)
  var lines = List<Text>(), runs = List<Run>(), children = List<Node>()
  if level > 0 {
    lines.push("{"#".repeat(level)} {title.text}")
    runs.push(title.words)
  }

  var context = Context {}
  for number in 0..rng.below(4) {
    opening = Opening.all[rng.below(Opening.all.size)]
    if opening.gap is some(gap) and not lines.is_empty() {
      lines.push(gap)
      _ = context.read(gap)
    }

    written = random_line_text(edit rng, first_line + lines.size)
    line = opening.marks + written.text
    if context.read(line) or number == 0 or not opening.runs_on { runs.push([]) }
    runs[runs.size - 1].extend(written.words)
    lines.push(line)
  }

  child_level = level + 1 + rng.below(2)
  for _ in 0..if child_level <= 6 { rng.below(4) } else { 0 } {
    child = random_node(edit rng, child_level, first_line + lines.size)
    lines.extend(child.lines)
    runs.extend(child.runs)
    children.push(child)
  }

  Node { title: title.text, first_line, lines, runs, children }
}

// Returns a term that's spelled out.
pub fn random_term(edit rng: random.Rng) -> Text {
  List
    .filled_by(1 + rng.below(3) / 2, _ => {
      List.filled_by(1 + rng.below(5) / 2, _ => random_pattern(edit rng)).join(" ")
    })
    .join("|")
}

fn random_pattern(edit rng: random.Rng) -> Text {
  word = vocabulary[rng.below(1 + rng.below(vocabulary.size))]
  if rng.below(2) == 0 { return word }
  "{word.first_bytes(2 + rng.below(4))}*"
}

// Returns the length of one of the node's sections, or one more.
pub fn Node.random_minimum(self, edit rng: random.Rng) -> Int {
  if @children.is_empty() or rng.below(4) == 0 { return max(@length() + rng.below(2), 1) }
  @children[rng.below(@children.size)].random_minimum(edit rng)
}

fn is_match(pattern: Str, word: Str) -> Bool {
  if pattern.strip_suffix("*") is some(beginning) {
    word.starts_with(beginning)
  } else {
    word == pattern
  }
}

// Returns the line and the words of the term's first match.
fn Node.first_match(self, term: Str) -> Text? {
  for run in @runs {
    for at, first in run {
      as_written = copy run[at..]
      without_markup = if first.is_markup {
        []
      } else {
        run[at..].filter(word => not word.is_markup)
      }

      for alternative in term.split('|') {
        found =
          match_at_start(alternative, as_written) else match_at_start(alternative, without_markup)
        if found is some(words) { return "{first.line}: {words}" }
      }
    }
  }

  none
}

fn match_at_start(alternative: Str, words: [Word]) -> Text? {
  patterns = alternative.words().list()
  found = try words.slice(0, patterns.size)
  for at, word in found {
    skips_line = at > 0 and word.line > found[at - 1].line + 1
    if skips_line or not is_match(patterns[at], word.spelling) { return none }
  }

  found.map(word => word.spelling).join(" ")
}

fn Node.has(self, term: Str) -> Bool { @first_match(term) is not none }

fn Node.has_all(self, query: [Text]) -> Bool { query.all(term => @has(term)) }

fn Node.length(self) -> Int { @runs.sum(run => run.size) }

fn Node.would_do(self, query: [Text], min_words: Int) -> Bool {
  @has_all(query) and @length() >= min_words
}

data Answer { length: Int, output: Text }

fn Node.answers(
  self,
  name: Str,
  trail: [Text],
  query: [Text],
  shows_where: Bool,
  min_words: Int,
) -> List<Answer> {
  if not @would_do(query, min_words) { return [] }
  if @children.any(child => child.would_do(query, min_words)) {
    return @children.flat_map(
      child => child.answers(name, trail + [child.title], query, shows_where, min_words)
    )
  }

  length = @length()
  place = "{name}:{@first_line}-{@first_line + @lines.size - 1}"
  unit = if length == 1 { "word" } else { "words" }
  headings = if trail.is_empty() { "(whole document)" } else { trail.join(" > ") }
  shown = if shows_where { Set.of(query).keys() } else { [] }
  matches = shown.filter_map(term => @first_match(term)).map(found => "  {found}\n").join("")
  [
    Answer {
      length,
      output: "{place} ({length} {unit}) {headings}\n{matches}{@lines.join("\n")}\n\n",
    },
  ]
}

// What `search --text` should print, given each document's name and tree.
pub fn expected_output(
  documents: [(Text, Node)],
  query: [Text],
  limit: Int = Int.max_value(),
  shows_where: Bool = false,
  min_words: Int = 0,
) -> Text {
  answers =
    documents.flat_map(((name, root)) => root.answers(name, [], query, shows_where, min_words))
  var outputs = List<Text>()
  for length in 0..=(answers.map(answer => answer.length).max() else 0) {
    for answer in answers {
      if answer.length == length { outputs.push(answer.output) }
    }
  }

  outputs.first_items(limit).join("")
}

// What a search that finds nothing should say.
pub fn expected_reason(documents: [(Text, Node)], query: [Text]) -> Text {
  if documents.any(((_, root)) => root.has_all(query)) {
    return "no section with all the words is long enough"
  }

  missing = Set.of(query).keys().filter(term => not documents.any(((_, root)) => root.has(term)))
  if missing.is_empty() { return "no one document has all the words" }
  "not in any document: {missing.join(", ")}"
}
