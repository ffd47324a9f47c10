fn as_parentheses(nesting: Bits) -> Text {
  var text = ""
  for at in 0..nesting.size {
    text.add(if ((nesting.words[at / 64] >> (at % 64)) & 1) == 1 { "(" } else { ")" })
  }

  text
}

test "a document with a preamble and a skipped level" {
  text = "Draft plan\n# Plan\n### Staff\nOur plan, our staff.\n\n## Price\n\n# Annex\n\n"
  digest = Digest.of(text)
  expect as_parentheses(digest.nesting) == "(()()(()(()())(()))(()))"
  expect digest.paragraph_count == 7

  summaries = digest.sections.map(section => {
    "{section.title} {section.first_line}-{section.last_line} {section.word_count}"
  })

  expect summaries.join("|") == " 1-8 10|Plan 2-6 7|Staff 3-4 5|Price 6-6 1|Annex 8-8 1"
  expect digest.sections[2].text == Extent.of("### Staff\nOur plan, our staff.", 18)

  expect digest.vocabulary.word(1) == "plan".bytes
  expect digest.paragraphs_with(1) == [1, 2, 4]
}

expect as_parentheses(Digest.of("").nesting) == "(())"
