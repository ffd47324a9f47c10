# Notes

## Rules that must always hold
1. Every result has every term that I asked for.
2. I never get a section when one of its own subsections would do. A section would do if it has
   every term, and as many words as any `--min-words` asks for.
3. No section that would do and meets rule 2 is left out, and none is listed twice.
4. Shorter results come first, and results of equal length are in document order.
5. A result's trail, lines and text are those of the section that matched, and its trail has only
   headings of my document.
6. A damaged index never gives me a wrong answer, and never tells me that a term isn't there.
7. Making an index never destroys a document, or leaves half an index.
8. An index gives the same answers as the documents that it was made from, or an error.
9. Each `--where` line points to a true match inside its result, and `--where` never changes the
   results.
10. With `--min-words N`, no result has fewer than N words.
11. Putting a link, or a tag such as `<b>`, around any of a phrase's words never hides the phrase,
    unless one of its words is then inside markup.
12. What's inside an embedded picture never changes which sections I get, their lengths or their order.

## Other rules that a user would notice
- Documents are Markdown in UTF-8. A line ends with LF or CR LF, and not with a lone CR.
- A section's length is its number of words, with its own heading and its subsections. The headings
  above it aren't part of it, for its length or for a match.
- Each result is one line, with its place and trail. `--where` adds a line for each term, with its
  first match in the section, and then `--text` adds the text. Of two alternatives that match from
  the same word, the one that I wrote first is shown.
- With `--min-words`, short matches that widen to the same section give one result. Its place in the
  list, and what `--where` and `--text` show, are those of the wider section.
- A search that finds nothing says "no section with all the words is long enough" just if some one
  document has every term.
- `--min-words` takes the same numbers as `--limit`, so one of 2^63 or more is an error.
- A whole document counts as a section, and is shown as "(whole document)". Words in different
  documents are never combined.
- Document order across files is the order on the command line, and by name within a folder. A file
  that's reached twice counts once, under its first name.
- A folder stands for its `.md` and `.markdown` files at any depth, apart from hidden ones. It's an
  error if it has none. Links to folders aren't followed, and a document that links out is an error.
- A document that can't be read, isn't UTF-8, or has a zero as its first or second byte stops the
  whole run, whether it's named, piped or found in a folder. A later zero just splits words.
- Headings are `#` to `######`, or underlined with `=` or `-`. Levels may be skipped. Nothing in
  code, a quote, front matter, or an HTML comment, `<pre>`, `<script>`, `<style>` or `<textarea>`
  that starts a line is a heading.
- Hashes straight after a bullet (`-`, `*` or `+`), at any depth, are ordinary text of that item.
  Straight after a number, or on an item's later line, they make a heading.
- Otherwise lists are as in CommonMark. An item's text is only a heading if its underline is indented
  as far as the text, and for dashes no further. Code or a comment in an item ends where the item does.
- A quote, a table or any other block of HTML needs a blank line between it and an underlined
  heading. A heading with hashes needs none.
- Front matter is between two `---` lines at the top. It has a `key:`, and no prose or blank first line.
- A title is shown as it was written, with its markup, or as "(untitled)".
- All of a document's text is searched and counted, including code, comments and links' addresses,
  apart from a picture's data. `;base64,` starts that wherever it is, but only in lower case.
- A word is a run of letters and digits. Anything else splits words, in a term too: `ISO-27001` is
  the phrase `iso 27001`, and `C++` asks for `c`.
- Each argument is one term. `|` divides it into alternatives, each of which is a word or a phrase,
  and a word with `*` straight after it is a beginning. One word of a document may serve several terms.
- A `*` that isn't straight after a word, or is straight before one, is an error, and so is an
  alternative with no words. So `*`, `a**`, `C++*` and `|` are errors. Any other argument with no
  words is ignored. A soft hyphen beside a `*` counts for nothing.
- Terms that are spelled out alike count once, so `a|b` and `b|a` are two.
- A phrase can run on to the next line, even into or out of a quote, code or HTML. It can't run past
  a line that has no words, into or out of a heading, or into a new list item.
- Markup is known by its form alone, so it counts in code too, and after a backslash. One-line comments,
  `<?…?>`, `<!…>` and CDATA are tags, as in CommonMark. A named entity has to be one of HTML's, so
  "R&D;" has none. A footnote's mark has no spaces.
- A bracket doesn't close markup if it's escaped, or in a link's quoted title or `<address>`.
- If a phrase matches from the same word both as written and across markup, `--where` shows it as written.
- A list item in a quote stops a phrase too. A line that only looks like an item doesn't: one in
  code, a comment or front matter, or prose that wraps just before `2027.`. An item's number is a word.
- That prose may be in a quote or in HTML. But `2027.` does start an item straight under a table's row, a
  line of only tags or one that ends with a block's tag, such as `</p>`. As in CommonMark, so it does if
  its own line lacks the indent of the item above, or the `>` of the quote. A quote that's straight
  inside another is read as part of it.
- A beginning can't end between a letter and its accent, even where Unicode has no one character for
  the two. So `x*` misses "x̄", as `cafe*` misses "café".
- The subscripts ₀ to ₉ are the digits 0 to 9, in documents and queries, so "H₂O" is the one word
  `h2o`. Superscript digits split words, so `encrypted` finds "encrypted¹".
- Case, ligatures and soft hyphens don't matter, but accents and endings do. Text without spaces,
  such as Chinese, is only split at punctuation.
- Control characters and direction marks are printed as U+FFFD, apart from tabs and line endings.
- `index` only replaces an index, or an empty file that isn't one of its documents. It won't give an
  index a Markdown file's name, even through a link.
- An `index` that's killed leaves a hidden file beside the index, which the next one removes.
- Searching an empty file, or a pipe that gives no bytes, is an error, since it may be an index that
  lost its bytes. An empty document is allowed in a folder, and in `index`.
- An index whose start was wiped has to be removed before `index` can use its name.
- An index from the first version still works, but a search reads all its text, as for a folder.
  Making it again gives one that's far faster, which earlier versions can't read.
- An index from the second, third or fourth version is refused with "make it again", since it was
  made by other rules. `index` can replace it.
- If `--text` comes to a damaged part of an index, the output stops with an error, maybe mid-section.
