# Notes

## Rules that must always hold
1. Every result would do. That means that it has every term that I asked for, and at least as many
   words as any `--min-words` asks for.
2. I never get a section when one of its own subsections would do.
3. No other section that would do is left out, and none is listed twice.
4. Shorter results come first, and results of equal length are in document order.
5. A result's trail, lines and text are those of the section that matched, and its trail has only
   headings of my document.
6. An index gives the same answers as the documents that it was made from, or an error. Even a damaged
   one never gives a wrong answer, or wrongly tells me that a term isn't there.
7. Making an index never destroys a document, or leaves half an index.
8. Each `--where` line points to a true match inside its result, and `--where` never changes the
   results.
9. Putting a link, or a tag such as `<b>`, around any of a phrase's words never hides the phrase,
   unless one of its words is then inside markup.
10. What's inside an embedded picture never changes which sections I get, their lengths or their order.

## Other rules that a user would notice
These are the ones that neither SPEC.md nor README.md gives.

### Files
- A line ends with LF or CR LF, and not with a lone CR.
- Document order across files is the order on the command line, and by name within a folder. A file
  that's reached twice counts once, under its first name.
- A folder with no documents is an error. So is searching an empty file, or a pipe that gives no bytes,
  since it may be an index that lost its bytes. An empty document is allowed in a folder, and in `index`.
- A document that can't be read or is refused stops the whole run, whether it's named, piped or found
  in a folder. A zero after the second byte just splits words.

### Headings
- Headings are `#` to `######`, or underlined with `=` or `-`. Levels may be skipped. Nothing in
  code, a quote, front matter, or an HTML comment, `<pre>`, `<script>`, `<style>` or `<textarea>`
  that starts a line is a heading.
- Front matter is between two `---` lines at the top. It has a `key:`, and no prose or blank first line.
- A quote, a table or any other block of HTML needs a blank line between it and an underlined
  heading. A heading with hashes needs none.
- Lists are as in CommonMark, except that hashes straight after any bullet (`-`, `*` or `+`), at any
  depth, are text. On an item's later line they make a heading. An item's text is only a heading if its
  underline is indented as far as the text. Code or a comment in an item ends where the item does.

### Words and terms
- Code is searched and counted, and so is an item's number. `;base64,` starts a picture's data wherever
  it is, but only in lower case.
- Ligatures and soft hyphens don't matter, but accents do. A beginning can't end between a letter and
  its accent, even where Unicode has no one character for the two, so `x*` misses "x̄". Text without
  spaces, such as Chinese, is only split at punctuation.
- All the subscripts ₀ to ₉ are digits, in documents and queries. Superscript digits split words, so
  `encrypted` finds "encrypted¹".
- A `*` that isn't straight after a word, or is straight before one, is an error, and so is an
  alternative with no words. So `*`, `a**`, `C++*` and `|` are errors. Any other argument with no
  words is ignored. A soft hyphen beside a `*` counts for nothing.
- Terms that are spelled out alike count once, so `a|b` and `b|a` are two. One word of a document may
  serve several terms.

### Phrases
- A phrase can run into or out of a quote, code or HTML. A list item in a quote stops it, but not a
  line that only looks like an item, in code, a comment or front matter.
- Prose may wrap just before a number such as `2027.`, in a quote or HTML too, and a phrase runs on.
  But the number starts an item straight under a table's row, a line of only tags or one that ends with a
  block's tag, such as `</p>`. As in CommonMark, so it does if its own line lacks the indent of the item
  above, or the `>` of the quote. A quote that's straight inside another is read as part of it.
- Markup is known by its form alone, so it counts in code too, and after a backslash. `<?…?>`, `<!…>`
  and CDATA are tags, as in CommonMark. A named entity has to be one of HTML's, so "R&D;" has none. A
  footnote's mark has no spaces. A bracket doesn't close markup if it's escaped, or in a link's quoted
  title or `<address>`.

### Options and output
- `--limit` and `--min-words` take whole numbers that are at least 1, and less than 2^63.
- A result's `--where` lines come before its `--text`. If a phrase matches from the same word both as
  written and across markup, `--where` shows it as written.
- A title is shown as it was written, with its markup, or as "(untitled)".
- Control characters and direction marks are printed as U+FFFD, apart from tabs and line endings.

### Indexes
- `index` only replaces an index, or an empty file that isn't one of its documents. So an index whose
  start was wiped has to be removed first. It won't give an index a Markdown file's name, even through
  a link.
- An `index` that's killed leaves a hidden file beside the index, which the next one removes.
- A search of an index from the first version reads all its text, as for a folder. Making it again gives
  one that's far faster, which earlier versions can't read. An index from the second, third or fourth
  version is refused with "make it again", since it was made by other rules. `index` can replace it.
- If `--text` comes to a damaged part of an index, the output stops with an error, maybe mid-section.
