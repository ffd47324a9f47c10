// A slow model of the whole command, written from the spec. It makes up a tree of sections, writes
// it out as Markdown, and searches the tree itself. It calls none of the program's code.

import random

// The earlier words are the more common.
pub const vocabulary: List<Text> = ["the", "salt", "ice", "über", "2027"]

// Longer words, so that a beginning finds more than its word does.
const endings: List<Text> = ["y", "é"]

pub data Node {
  title: Text,
  first_line: Int,
  lines: List<Text>,  // with those of its subsections
  children: List<Node>,
}

fn random_phrase(edit rng: random.Rng) -> Text {
  var phrase = List<Text>()
  for _ in 0..=rng.below(2) {
    var word = vocabulary[rng.below(1 + rng.below(vocabulary.size))]
    if rng.below(8) == 0 { word.add(endings[rng.below(endings.size)]) }
    if rng.below(4) == 0 { word = word.replace("2", "₂") }
    phrase.push(if rng.below(4) == 0 { word.upper_ascii() } else { word })
  }

  phrase.join(" ")
}

// A node at level 0 is a whole document.
pub fn random_node(edit rng: random.Rng, level: Int = 0, first_line: Int = 1) -> Node {
  title = random_phrase(edit rng)
  var lines = List<Text>(), children = List<Node>()
  if level > 0 { lines.push("{"#".repeat(level)} {title}") }
  for _ in 0..rng.below(3) {
    if not lines.is_empty() and rng.below(2) == 0 { lines.push("") }
    lines.push(random_phrase(edit rng))
  }

  child_level = level + 1 + rng.below(2)
  for _ in 0..if child_level <= 6 { rng.below(4) } else { 0 } {
    child = random_node(edit rng, child_level, first_line + lines.size)
    lines.extend(child.lines)
    children.push(child)
  }

  Node { title, first_line, lines, children }
}

fn Node.words(self) -> List<Text> {
  text = @lines.join(" ").replace("#", "").replace("₂", "2")
  text.words().map(word => word.lower_ascii())
}

// Returns a term that's spelled out.
pub fn random_term(edit rng: random.Rng) -> Text {
  List.filled_by(1 + rng.below(3) / 2, _ => random_pattern(edit rng)).join("|")
}

fn random_pattern(edit rng: random.Rng) -> Text {
  word = vocabulary[rng.below(vocabulary.size)]
  if rng.below(2) == 0 { return word }
  "{word.first_bytes(2 + rng.below(4))}*"
}

fn is_match(pattern: Str, word: Str) -> Bool {
  if pattern.strip_suffix("*") is some(beginning) {
    word.starts_with(beginning)
  } else {
    word == pattern
  }
}

fn Node.has(self, term: Str) -> Bool {
  term.split('|').any(pattern => @words().any(word => is_match(pattern, word)))
}

fn Node.has_all(self, query: [Text]) -> Bool { query.all(term => @has(term)) }

data Answer { length: Int, output: Text }

fn Node.answers(self, name: Str, trail: [Text], query: [Text]) -> List<Answer> {
  if not @has_all(query) { return [] }
  if @children.any(child => child.has_all(query)) {
    return @children.flat_map(child => child.answers(name, trail + [child.title], query))
  }

  length = @words().size
  place = "{name}:{@first_line}-{@first_line + @lines.size - 1}"
  unit = if length == 1 { "word" } else { "words" }
  headings = if trail.is_empty() { "(whole document)" } else { trail.join(" > ") }
  [Answer { length, output: "{place} ({length} {unit}) {headings}\n{@lines.join("\n")}\n\n" }]
}

// What `search --text` should print, given each document's name and tree.
pub fn expected_output(
  documents: [(Text, Node)],
  query: [Text],
  limit: Int = Int.max_value(),
) -> Text {
  answers = documents.flat_map(((name, root)) => root.answers(name, [], query))
  var outputs = List<Text>()
  for length in 0..=(answers.map(answer => answer.length).max() else 0) {
    for answer in answers {
      if answer.length == length { outputs.push(answer.output) }
    }
  }

  outputs.first_items(limit).join("")
}

// What a search that finds nothing should say.
pub fn expected_reason(documents: [(Text, Node)], query: [Text]) -> Text {
  missing = Set.of(query).keys().filter(term => not documents.any(((_, root)) => root.has(term)))
  if missing.is_empty() { return "no one document has all the words" }
  "not in any document: {missing.join(", ")}"
}
