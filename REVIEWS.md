# Reviews

## 2027-01-08, at 3ee0d5d
One bug was found. In the inputs below, `\n` ends a line.

### Bug: a phrase is missed when a link or an HTML tag comes between its words
**Input.** bid.md is:

    # Bid
    ## Security
    We hold [ISO](https://iso.org) 27001.
    ## Hosting
    We test <u>disaster</u> recovery each spring.
    ## Support
    Our disaster recovery desk is open all week, day and night.

**The right answer.** `search bid.md ISO-27001` lists Bid > Security, and
`search bid.md "disaster recovery"` lists both Hosting and Support. README.md says that a phrase finds
"those words in that order, with only punctuation or markup between", and gives no limit on that. The
ticket for phrases (cd7c056) says "Punctuation and markup between them don't matter".

**What it did.** The first search says "not in any document: iso 27001", and exits with 1. The second
lists only Support, and exits with 0, so nothing shows that Hosting was left out. An index does the
same. `ISO-27001` also misses `<b>ISO</b> 27001`, `ISO<br>27001`, `ISO&nbsp;27001` and `ISO[^1] 27001`.

NOTES.md says that links' addresses are searched and counted, so the owner may prefer to make this a
limit. But it doesn't say that they break a phrase, and README.md promises the opposite.

### For the owner to decide
Each of these was seen. None breaks a rule as it's written, but each could hurt a user.
1. **An old index answers with no warning.** Index a bid, and then change "fixed" to "hourly" in it.
   `fixed --text` prints the old terms, and `hourly` is "not in any document".
2. **`--min-words` can drop a match** (the open question in NOTES.md). With
   `# Bid\n## Hosting\n### Disaster Recovery\n### Tests\nWe test disaster recovery at both sites each spring.`,
   `"disaster recovery" -m 5` lists only Tests, and nothing that has the Disaster Recovery heading.
3. **Text that can't be reused counts towards `--min-words`.** A two-word heading above an HTML comment
   of 13 words passes `-m 10`.
4. **Ordinary content can become a heading, and spoil the trails after it.**
   - In a table of Pandoc's kind, which ends with a line of dashes, the last row is an underlined
     heading, as in CommonMark. With `# Bid\n## Team\n\n  ----------\n  Name  Role\n  ----- ----\n  Bob   Lead\n  ----------\n\n### Training`,
     `training` has the trail "Bid > Bob   Lead > Training".
   - `1. # of staff` above `## Pricing` gives "of staff > Pricing".
5. **Headings can be lost with no warning.**
   - `---\n# Harbor Bid\nClient: City\n## Scope\n- salt\n## Fees\n- fixed\n\n---` is all front matter,
     so `salt` gives the whole document.
   - `<h2>Staffing</h2>` isn't a heading, so its text is listed under the section before.
   - A file whose lines end with a lone CR is one line, and all of it is shown as one title.
6. **A word that's there can be "not in any document".** `salt` misses “Salt” at the start of UTF-16
   with no byte-order mark, `R&D` misses `R&amp;D`, and `istanbul` misses "İstanbul".
7. **A new index doesn't take on its documents' privacy.** It has all their text, but one made from a
   file of mode 600 had mode 644. Replacing an index keeps its mode.

### What was tried, and found right
- About 73,000 searches of generated documents, against a new model: every kind of term, with
  `--min-words`, `--limit`, `--where` and `--text`, on folders, indexes and indexes that the first
  version wrote. They had CR LF, byte-order marks, accents and ligatures, and some were large.
- Headings and list items against a CommonMark parser, on 240 real files and 75,000 generated ones. The
  real ones differed only in front matter. The other differences that were looked at were rules in
  NOTES.md, the parser's own quirks, or unlikely mixes of quotes, lists and links' definitions.
- Odd values of N, terms that look like options, pipes, links, repeated paths, names that aren't UTF-8,
  and an index given as a document or joined to another.
- Killing `index`, three of them at once, and searching an index while it's replaced.
- 150,000 files, a folder 300 deep, a 4.6 GB document, a 50 MB paragraph, 1,000 terms, 300 alternatives
  and Cyrillic bids. Only the 4.6 GB document took over 2 s: 7 s to search, and 22 s to index.

### What's called proved
In a scratch copy, `stet prove` still passed with all four of these slips. The tests weren't run on
them. README.md now calls each of these jobs only tested.
- `leads.confirm` records the opposite of what it read in a paragraph.
- `widening.climb` records the opposite of whether a section is long enough.
- `Passage.first_match` drops any match after a paragraph's sixth word.
- `Results.each_shortest_first` passes on no output for a result.
