test "a document with a preamble and a skipped level" {
  text = "Draft plan\n# Plan\n### Staff\nOur plan, our staff.\n\n## Price\n\n# Annex\n\n"
  document = Document.of("a.md", try WordMap.of(text))
  expect document.paragraph_starts == [0, 0, 11, 18, 28, 50, 60]
  expect document.sections.map(section => section.parent) == [0, 0, 1, 1, 0]
  expect document.sections.map(section => section.first_paragraph) == [0, 2, 3, 5, 6]

  summaries = document.sections.map(section => {
    title = document.title(section).utf8_lossy()
    "{title} {section.first_line}-{section.last_line} {section.word_count}"
  })

  expect summaries.join("|") == "a.md 1-8 10|Plan 2-6 7|Staff 3-4 5|Price 6-6 1|Annex 8-8 1"

  staff = document.sections[2]
  expect text[staff.start..staff.end] == "### Staff\nOur plan, our staff."
}

test "an empty document has one section and one paragraph" {
  document = Document.of("a.md", try WordMap.of(""))
  expect (document.sections.size, document.paragraph_starts.size) == (1, 1)
}
