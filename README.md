# tightest

Finds the smallest sections of Markdown proposals that have all the terms you ask for. A section
is never listed when one of its own subsections would do. The shortest results come first, and those
of equal length are in document order.

## Running it

`stet build` writes the program to `tmp/main`. Search a document or a folder:

    $ tmp/main search examples backup encrypted
    examples/city-library.md:5-6 (12 words) City Library Catalog Bid > Hosting > Disaster Recovery
    examples/harbor-bridge.md:8-15 (28 words) Harbor Bridge Maintenance Bid > Technical Approach > Data Security

For a large collection, save an index once and search that. `--limit` keeps the shortest few results,
and `--text` prints their text.

    $ tmp/main index --out tmp/bids.index examples
    indexed 2 documents
    $ tmp/main search tmp/bids.index staff training --limit 1 --text
    examples/city-library.md:13-14 (10 words) City Library Catalog Bid > Rollout > Staff Training
    ### Staff Training
    Librarians get two days of training on site.

An index holds its own copy of the text and the outline, so make it again when the documents or this
program change. Words match whole, in any case, and `CO₂` is the same word as `CO2`. The exit code is 1
if a search finds nothing, and 2 for an error.

An embedded picture's data has no words, so it's neither searched nor counted, though `--text` prints
it. That's what follows `;base64,`, as far as the first character that isn't an ASCII letter, a digit,
`+`, `/` or `=`. A line's end is such a character.

The shortest results are often a bare heading or one line. With `--min-words N`, or `-m N`, a section
with fewer than N words gives way to the one around it, and so on out to the whole document.

    $ tmp/main search examples "disaster recovery" --min-words 20
    examples/city-library.md:3-9 (21 words) City Library Catalog Bid > Hosting

A wider section is ranked and shown like any other. It isn't listed if one of its subsections has all
the terms and is long enough. **The short match then goes unlisted:** you get that subsection, and no
result has the short match in it. If only documents that are too short have the terms, the search says
"no section with all the words is long enough". N is a whole number of at least 1.

## Terms

Each argument after the source is one term. Quote any that has a space, a `*` or a `|`, or the shell
will act on it.

| Form | As you'd type it | It finds |
|-|-|-|
| A word | `backup` | "Backup", but not "backups" |
| A phrase | `"disaster recovery"`, `ISO-27001` | Those words in that order, with only punctuation or markup between, as in "**ISO** 27001" |
| A beginning | `'encrypt*'`, `'back* up'` | "encrypt" and "encrypted"; "backed up". Accents matter, so `'cafe*'` misses "café" |

Alternatives are divided by `|`, as in `'sla|service level*'`, and any one of them will do. `'*crypt'`,
`'en*ed'` and `'a|'` are errors.

`--where`, or `-w`, gives the line and the words of each term's first match in each result.

    $ tmp/main search examples "disaster recovery" 'backup*|copies' 'encrypt*' --where
    examples/city-library.md:5-6 (12 words) City Library Catalog Bid > Hosting > Disaster Recovery
      5: disaster recovery
      6: backup
      6: encrypted

A phrase can run on to the next line, but not past a line that has no words, into or out of a heading,
or into a new list item.

A phrase is found if it's there as written, or with all of this markup read as spaces:
- an HTML tag or comment, apart from the tags of `p`, `li` and `h1` to `h6`;
- an entity, such as `&nbsp;` or `&#160;`;
- a footnote's mark, such as `[^1]`;
- a `(`, `[` or `{` straight after a `]`, as far as the bracket that closes it, such as a link's address.

So `ISO-27001` finds `[ISO](https://iso.org) 27001`, and `R&D` finds `R&amp;D`. A line with only such
markup still stops a phrase. The markup's own words are searched and counted too, but `--where` shows
only the words that matched.

## Limits

- `- # of staff` is text, but `1. # of staff` can't be told from a numbered heading such as
  `1. # Scope`, so it starts a section. Write it as `1. \# of staff`.
- Dashes only underline a heading if they start at the left margin or, in a list item, exactly level
  with the item's text. That keeps the last row of Pandoc's indented tables from being a heading, but a
  title with indented dashes is plain text, and a table whose closing dashes are at the margin still
  ends in a heading. An underline of `=` may be indented by up to three spaces.
- Punctuation and symbols split words, in a term too, so `C++` is still `c`.
- A phrase can run across a full stop or a table's cells. So `"disaster recovery"` finds "after a
  disaster. Recovery is quick".
- Each piece of markup has to be on one line. A phrase can't run across a tag or a link's address that
  wraps on to the next.
- A phrase can't skip one piece of markup while it takes a word from another. So `"org 27001"` finds
  `[ISO](iso.org) 27001`, but misses `[ISO](iso.org) <b>27001</b>`. A bracket that touches the `]`
  before it is markup too, so `"recovery plan"` misses `[^1][recovery](a.md) plan`.
- An index has no words' positions, so phrases and `--where` read its text. If every term is common,
  that's no faster than searching the folder.
- Documents have to be in UTF-8. One whose first or second byte is zero is refused, which catches a
  wiped index and most UTF-16. UTF-16 with no byte-order mark can still pass for UTF-8 if it starts
  with a character such as `“`, and then its words aren't found.
- Documents and indexes aren't taken to be hostile, though what's printed is made safe for a terminal.
  A document that's made to do harm can make indexing slow or the index huge, and an index with forged
  checksums can give wrong answers or crash a search.

## How it works

| In src/ | |
|-|-|
| terms | Read the query's terms, and spell them out |
| markdown, html_blocks, document | Find a document's paragraphs and sections |
| word_map, words | Find its words, 64 bytes at a time, and spell out the few that aren't ASCII |
| pictures | Find its embedded pictures, which have no words |
| parens, outline, bits | The nesting as balanced parentheses: two bits for a section, and one for a paragraph |
| word_list | A word's paragraph numbers, with a skip point at every 128th |
| search | Start from the rarest word, jump along the other lists, and climb to the common ancestor |
| leads, passage | Search as if each paragraph with a phrase's words had the phrase, read those in the results, and repeat if one was wrong |
| markup | Find the tags, entities and links' addresses that a phrase can run across |
| widening | Climb from each result to the first section that's long enough for `--min-words` |
| scan | Search documents with no index, by making lists for just the query's words |
| indexer, vocabulary, postings, word_table | Build an index on all cores, in shelves of about 14 MB of text, with their words sorted |
| shelf, page, excerpts, series, blocks, numbers | The index's checksummed blocks |
| index, term_finder | Search an index, by reading just the blocks that are needed |
| old_index, layout | Search an index of the first version, by scanning its text |
| results, ranking, shortlist | Keep the shortest results, and sort them |
| report, printable | Show them |
| main, sources | The command line and the files |
| proofs/ | The lemmas for the module of the same name |

These are for 500 different generated bids of 300 pages (150,000 words) each, on four cores, with the
files in the system's cache. `bench/make_library.py` writes the bids, and `bench/time_load.py` times
a build on them.

| Job | Time | Memory |
|-|-|-|
| Search one bid, with no saved index | 3 ms | 3 MB |
| Search all 500, with no saved index | 90 ms | 10 to 20 MB |
| Index them (464 MB of text, a 629 MB index) | 1.2 s | 62 MB |
| Search that index for words that include a rare one | 4 ms | 3 MB |
| List all 183,000 results for the two commonest words | 50 ms | 36 MB |
| Search that index for a rare beginning, or a phrase with a rare word | 6 to 8 ms | 6 MB |
| Search it for a rare beginning and `"of the"` | 14 ms | 6 MB |
| List all 113,000 results for `'a*' "of the" --where` | 1.1 s | 31 MB |

## What's proved, and what's only tested

Each proof is about one part of the program. That a part is given the right input, and that its answer
is used and printed as it should be, is only tested. Unless it says so, a proof doesn't rule out a
crash or a hang.

### Which sections you get

These go by the search's own record of the outline, of which paragraphs have each term, and of which
sections are long enough. **That this record is true of your documents is only tested.**

- Every result has all your terms, and none of its subsections does. No such section is missed or
  found twice. That holds for words, phrases, beginnings and alternatives, with or without `--where`.
- With `--min-words`, every result has all your terms and is long enough, and none of its
  subsections meets both tests. No such section is missed or found twice.
- A search for plain words only gives up if the record has a paragraph that's outside the outline.

### Order, matches and files

| Proved | Only tested |
|-|-|
| Shorter results come first, ties are in document order, and `--limit N` keeps just the first N. | Counting a section's words. That results are gathered in document order, which is also checked at run time for those that are kept. |
| In each reading of a paragraph's words, with or without its markup, a term is found just if one of its alternatives is there, in order and with no line skipped. The earliest match wins, and then the alternative that you wrote first. | Making sense of the term that you typed, splitting the text into words and lines, finding and leaving out its markup, choosing between the two readings' matches, and stopping a phrase at a heading or a list item. |
| A beginning matches just the words that start with it, unless a combining accent (U+0300 to U+036F) comes next. | How case, ligatures and accented letters are spelled for comparing. Finding all of a beginning's words in a document or an index. |
| A `--where` line comes from a paragraph inside its result. | That it's the first paragraph with the term, and that `--where` never changes the results. |
| No words are read from a document whose first or second byte is zero. | That the run then stops with an error, and that other documents are accepted. Refusing an empty file or pipe. |
| A search only gets a block of an index if it matches its checksum. | That it asks for the right block, and stops at a damaged one. |
| A search writes to no file. | |
| An index is only saved at a path that was checked to be free, empty or an index, both before and after indexing. | The check itself. It can't see a file that's saved there in the last moment, while the index is being synced to the disk. |

### The data structures and shortcuts

| Proved | Only tested |
|-|-|
| An outline reads back with just the sections and paragraphs that were put in it. It gives each paragraph's section, and the closest section around another. | |
| A word's list has just the paragraphs that it was made from, even when it's put together from saved pieces. | That an index has the right pieces, and that they're added in order. |
| A jump along a list stops at the first paragraph at or past its target, and knows the one before. No list, however damaged, can crash a jump or the reading of its skip points. | |
| A search starts from the word with the lowest count. | That a word's count is how many paragraphs have it. |
| An index saves each section's rough length. Going by that never drops a result that's within `--limit`, and never misjudges a section for `--min-words`. | Saving and looking up the right rough length. |
| A folder search drops a section early only if it's past `--limit`, given the right cutoff from the documents before. | Passing that cutoff between cores. |
| Printing results of equal length in one piece doesn't change what's printed for that length. | That this is only done without `--limit` or `--text`. |
| The fast word finder marks just the ASCII letters and digits, and where each run of them starts. It leaves the rest of Unicode to slower code, apart from the punctuation from U+2010 to U+2027. | The slower code, finding pictures and taking their marks off, and matching your word against those that were found. |
| In indexing, two words of up to 12 ASCII letters and digits share a key just if they're the same word, in any case. Looking a key up never leaves the table. | Reading a word's letters for its key, and numbering the words. |

### The rest

Only tested:
- The whole command: each result's trail, lines, text and `--where` lines, the messages when nothing
  is found, and that an index answers as its documents do. It's compared with a slow model on
  generated documents, terms and minimums, and with a second model on 24 bids of 300 pages.
- That links and tags around a phrase's words don't hide it, and that what's inside a picture changes
  no result or length, both on generated text.
- A damaged index gives the right answer or an error. Each byte is changed in indexes with several
  pages and shelves, and a small one is also cut and wiped at each byte.
- The rest of the vector code, which finds words and lines, checks UTF-8 and makes text safe to
  print. Each part is compared with a plain version.
- A kill, a power loss or a failing disk leaves the old index or the new one.
- Searching an index of the first version, and refusing one of the second to fourth, by indexes that
  they wrote.
- The rules of Markdown, on generated documents whose headings and list items are known, and those of
  Unicode, by examples.

Checked at run time: each block of an index that a search reads has to match its checksum. That
catches accidental damage, but not an index that someone forged. Each result's word count is also
checked against `--min-words` before anything is printed.
