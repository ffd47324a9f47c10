# Notes

## Open questions about the spec
- **What is an "outlined document"?** Taken to be Markdown in UTF-8, whose headings give the outline.
- **What is a section's length?** Taken to be its number of words, with its heading and subsections.
- **Does "prints the sections" mean their text?** A result can be a whole bid, so each is one line
  with its place and trail, and `--text` adds the text.
- **Do the headings above a section count as part of it?** Taken as no. Its own heading does.

## Rules that must always hold
1. Every result contains all the words that I asked for.
2. I never get a section when one of its own subsections would do.
3. No section that meets those two rules is left out, and none is listed twice.
4. Shorter results come first, and results of equal length are in document order.
5. A result's trail, lines and text are those of the section that matched.
6. A damaged index never gives me a wrong answer.
7. Making an index never destroys a document, or leaves half an index.
