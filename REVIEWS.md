# Reviews

## 2027-01-08, at 3ee0d5d
One bug was found. In the inputs below, `\n` ends a line.

### Bug: a phrase is missed when a link or an HTML tag comes between its words
**Input.** bid.md is:

    # Bid
    ## Security
    We hold [ISO](https://iso.org) 27001.
    ## Hosting
    We test <u>disaster</u> recovery each spring.
    ## Support
    Our disaster recovery desk is open all week, day and night.

**The right answer.** `search bid.md ISO-27001` lists Bid > Security, and
`search bid.md "disaster recovery"` lists both Hosting and Support. README.md says that a phrase finds
"those words in that order, with only punctuation or markup between", and gives no limit on that. The
ticket for phrases (cd7c056) says "Punctuation and markup between them don't matter".

**What it did.** The first search says "not in any document: iso 27001", and exits with 1. The second
lists only Support, and exits with 0, so nothing shows that Hosting was left out. An index does the
same. `ISO-27001` also misses `<b>ISO</b> 27001`, `ISO<br>27001`, `ISO&nbsp;27001` and `ISO[^1] 27001`.

NOTES.md says that links' addresses are searched and counted, so the owner may prefer to make this a
limit. But it doesn't say that they break a phrase, and README.md promises the opposite.

### For the owner to decide
Each of these was seen. None breaks a rule as it's written, but each could hurt a user.
1. **An old index answers with no warning.** Index a bid, and then change "fixed" to "hourly" in it.
   `fixed --text` prints the old terms, and `hourly` is "not in any document".
2. **`--min-words` can drop a match** (the open question in NOTES.md). With
   `# Bid\n## Hosting\n### Disaster Recovery\n### Tests\nWe test disaster recovery at both sites each spring.`,
   `"disaster recovery" -m 5` lists only Tests, and nothing that has the Disaster Recovery heading.
3. **Text that can't be reused counts towards `--min-words`.** A two-word heading above an HTML comment
   of 13 words passes `-m 10`.
4. **Ordinary content can become a heading, and spoil the trails after it.**
   - In a table of Pandoc's kind, which ends with a line of dashes, the last row is an underlined
     heading, as in CommonMark. With `# Bid\n## Team\n\n  ----------\n  Name  Role\n  ----- ----\n  Bob   Lead\n  ----------\n\n### Training`,
     `training` has the trail "Bid > Bob   Lead > Training".
   - `1. # of staff` above `## Pricing` gives "of staff > Pricing".
5. **Headings can be lost with no warning.**
   - `---\n# Harbor Bid\nClient: City\n## Scope\n- salt\n## Fees\n- fixed\n\n---` is all front matter,
     so `salt` gives the whole document.
   - `<h2>Staffing</h2>` isn't a heading, so its text is listed under the section before.
   - A file whose lines end with a lone CR is one line, and all of it is shown as one title.
6. **A word that's there can be "not in any document".** `salt` misses “Salt” at the start of UTF-16
   with no byte-order mark, `R&D` misses `R&amp;D`, and `istanbul` misses "İstanbul".
7. **A new index doesn't take on its documents' privacy.** It has all their text, but one made from a
   file of mode 600 had mode 644. Replacing an index keeps its mode.

### What was tried, and found right
- About 73,000 searches of generated documents, against a new model: every kind of term, with
  `--min-words`, `--limit`, `--where` and `--text`, on folders, indexes and indexes that the first
  version wrote. They had CR LF, byte-order marks, accents and ligatures, and some were large.
- Headings and list items against a CommonMark parser, on 240 real files and 75,000 generated ones. The
  real ones differed only in front matter. The other differences that were looked at were rules in
  NOTES.md, the parser's own quirks, or unlikely mixes of quotes, lists and links' definitions.
- Odd values of N, terms that look like options, pipes, links, repeated paths, names that aren't UTF-8,
  and an index given as a document or joined to another.
- Killing `index`, three of them at once, and searching an index while it's replaced.
- 150,000 files, a folder 300 deep, a 4.6 GB document, a 50 MB paragraph, 1,000 terms, 300 alternatives
  and Cyrillic bids. Only the 4.6 GB document took over 2 s: 7 s to search, and 22 s to index.

### What's called proved
In a scratch copy, `stet prove` still passed with all four of these slips. The tests weren't run on
them. README.md now calls each of these jobs only tested.
- `leads.confirm` records the opposite of what it read in a paragraph.
- `widening.climb` records the opposite of whether a section is long enough.
- `Passage.first_match` drops any match after a paragraph's sixth word.
- `Results.each_shortest_first` passes on no output for a result.

## 2027-01-08, second review, at 5702b13
One more bug was found, and it's a narrow one. The code hasn't changed since the review above, so that
one's bug is still there. What README.md calls proved wasn't checked again.

### Bug: prose that wraps before a year stops a phrase, in HTML and in some quotes
**Input.** bid.md is:

    # Bid
    ## Plan
    <p>We finish in March
    2027. Then we hand over.</p>

    ## Client's view
    - > They finished in March
      > 2027. We were pleased.

    ## Fees
    The last payment is due in March
    2027. Nothing is charged after that.

**The right answer.** `search bid.md "March 2027"` lists Client's view, Plan and Fees. NOTES.md says
that a phrase runs on to the next line, in a quote or HTML too, and isn't stopped by "prose that wraps
just before `2027.`". None of these three lines starts a list item in CommonMark either.

**What it did.** It lists only Fees, and exits with 0. An index does the same. The phrase is also missed
in prose that's straight under a `<div>` or `<img>` line, and in `> We finish\nin March\n> 2027. Then`.
It's found if the line starts with `2027,`, or in a plain quote that has `>` on every line.

### For the owner to decide
Each of these was seen, and none breaks a rule as it's written.
1. **Embedded pictures are searched as words.** In a bid that ends with 12 MB of pictures, as
   `[image1]: <data:image/png;base64,…>`, the last section matched `sla`, `sso` and `'iso*'` by chance.
   It only says "Call Bob.", but it had 484,579 words, passed `-m 50`, and was 16 MB with `--text`.
2. **Numbered headings with an underline are lost, with no warning.** As in CommonMark,
   `1. Scope\n--------\nsalt\n\n2. Pricing\n----------\nice` has no sections.
3. **A link to a folder is skipped with no warning.** With `bids/annex` linked to `../annex`, a word
   that's only in the annex is "not in any document".
4. **Markup inside a word hides it.** `CO2` misses `CO~2~` and `CO<sub>2</sub>`, and `backup` misses
   `**B**ackup`. So do a few characters: `25` misses "25ºC", `note` misses "ℹ️Note", and `ışık` "IŞIK".
5. **Joining bids with `cat` spoils trails.** A later bid's front matter becomes the heading
   "title: Annex author: Bob". If it starts with a byte-order mark, its first heading is lost, and its
   sections are listed under the bid before.
6. **More content that's taken for a heading:** a `# comment` in `+++` front matter, `$$\nC\n=\na + b\n$$`,
   the table header `# of staff | Cost`, and an item above an empty sub-bullet (`- Risks\n  - `).
   A fence or `<!--` that's never closed hides every later heading.
7. **`search bids/*.md salt` takes the later files' names for terms.** It usually says "not in any
   document: bids b md". If the first bid mentions the others' paths, it gives just those sections.
8. **Two harmless links stop a folder's search,** with "access is denied" and advice to edit
   package.stet: `bids/r.md` linked to `../bids/a.md`, and `bids/annex.md` linked to a folder outside.
9. **A huge title makes an index's search costly, even with `--limit 1`.** With an underlined title of
   100 KB above 4,000 equal subsections, it took 767 MB. Eight documents with a 200 KB title took 36 s,
   against 0.1 s as a folder. Real bids are unlikely to do this, but README.md only warns of indexing.

### What was tried, and found right
- 6,000 searches against a new model, on one to four cores, of documents that overflow a word table
  with different words, with paragraphs or with mentions. They had every kind of term and option.
- 64,000 searches of random mixes of markup, control characters and odd Unicode. Nothing panicked,
  no control character was printed, and each index agreed with its folder.
- Every cased letter of Unicode 14 in each case, and every letter that can be decomposed. Only `ı` failed.
- Folders of up to 150 MB of pictures, Chinese, Korean, emoji, price tables, quotes, headings or blank
  lines. No run took over 2 s.
- An index that's cut, partly wiped, half overwritten by a newer one, or copied over during a search,
  and a bid that's replaced during one. Each of 3,000 searches gave a right answer or an error.
- Pipes that pause for five minutes at either end, the program piped into itself, a terminal, a closed
  output, limits on open files and file size, Ctrl-C during `index`, and running under valgrind.
- Paths with `..`, links, hidden parents or shell characters, and each way of writing `--out`.
