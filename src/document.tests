import random
import ./model

test "a document with a preamble and a skipped level" {
  text = "Draft plan\n# Plan\n### Staff\nOur plan, our staff.\n\n## Price\n\n# Annex\n\n"
  document = Document.of("a.md", try WordMap.of(text))
  expect document.paragraph_starts == [0, 0, 11, 18, 28, 50, 60]
  expect document.paragraph_lines == [1, 1, 2, 3, 4, 6, 8]
  expect document.sections.map(section => section.parent) == [0, 0, 1, 1, 0]
  expect document.sections.map(section => section.first_paragraph) == [0, 2, 3, 5, 6]

  summaries = document.sections.map(section => {
    title = document.title(section).utf8_lossy()
    "{title} {section.first_line}-{section.last_line} {section.word_count}"
  })

  expect summaries.join("|") == "a.md 1-8 10|Plan 2-6 7|Staff 3-4 5|Price 6-6 1|Annex 8-8 1"

  staff = document.sections[2]
  expect text[staff.start..staff.end] == "### Staff\nOur plan, our staff."
}

test "an empty document has one section and one paragraph" {
  document = Document.of("a.md", try WordMap.of(""))
  expect (document.sections.size, document.paragraph_starts.size) == (1, 1)
}

// The first line of each paragraph but the empty one that stands for the document's heading.
fn first_lines(text: Str) -> List<Size> {
  copy Document.of("a.md", WordMap.of(text) else panic("the text is UTF-8")).paragraph_lines[1..]
}

test "a paragraph ends at a blank line, a heading or a list item" {
  expect first_lines("a\n\nb\n# c\nd\n- e\n  f\n  - g\n1. h\n2. i") == [1, 3, 4, 5, 6, 8, 9, 10]
  expect first_lines("a\nb\n===\nc") == [1, 4]
}

test "a paragraph runs on through quotes, code and HTML" {
  text = each("a\n> b\n> c\nd", "    a\n    b\nc", "a\n```sh\nb\n```\nc", "a\n<p>b\n<!-- c -->\nd")
  expect first_lines(text) == [1]
}

test "no paragraph starts where the model lets a phrase run on" (seed: u64) {
  var rng = random.new(seed)
  for _ in 0..20 {
    root = model.random_node(edit rng)
    starts = Set.of(first_lines(root.lines.join("\n")))
    for run in root.runs {
      expect run.all(word => word.line == run[0].line or not starts.has(word.line))
    }
  }
}
