# tightest

Finds the smallest sections of Markdown proposals that contain all the words you ask for. A section
is never listed when one of its own subsections would do. The shortest results come first, and those
of equal length are in document order.

## Running it

`stet build` writes the program to `tmp/main`. Search a document or a folder:

    $ tmp/main search examples backup encrypted
    examples/city-library.md:5-6 (12 words) City Library Catalog Bid > Hosting > Disaster Recovery
    examples/harbor-bridge.md:8-15 (28 words) Harbor Bridge Maintenance Bid > Technical Approach > Data Security

For a large collection, save an index once and search that. `--limit` keeps the shortest few results,
and `--text` prints their text.

    $ tmp/main index --out tmp/bids.index examples
    indexed 2 documents
    $ tmp/main search tmp/bids.index staff training --limit 1 --text
    examples/city-library.md:13-14 (10 words) City Library Catalog Bid > Rollout > Staff Training
    ### Staff Training
    Librarians get two days of training on site.

An index holds its own copy of the text, so make it again when the documents change. Words match
whole, in any case. The exit code is 1 if a search finds nothing, and 2 for an error.

## How it works

| In src/ | |
|-|-|
| markdown, document | Find a document's paragraphs and sections |
| word_map, words | Find its words, 64 bytes at a time, and spell out the few that aren't ASCII |
| parens, outline, bits | The nesting as balanced parentheses: two bits for a section, and one for a paragraph |
| word_list | A word's paragraph numbers, with a skip point at every 128th |
| search | Start from the rarest word, jump along the other lists, and climb to the common ancestor |
| scan | Search documents with no index, by making lists for just the query's words |
| indexer, vocabulary, postings, word_table | Build an index on all cores, in shelves of about 14 MB of text |
| shelf, page, series, blocks, numbers | The index's checksummed blocks |
| index | Search an index, by reading just the blocks that are needed |
| old_index, layout | Search an index of the first version, by scanning its text |
| results, ranking, report, printable | Keep the shortest results, sort them and show them |
| main, sources | The command line and the files |

These are for 500 different generated bids of 300 pages (150,000 words) each, on four cores, with the
files in the system's cache. `bench/make_library.py` writes the bids, and `bench/time_load.py` times
a build on them.

| Job | Time | Memory |
|-|-|-|
| Search one bid, with no saved index | 2 ms | 4 MB |
| Search all 500, with no saved index | 55 ms | 10 to 20 MB |
| Index them (464 MB of text, a 605 MB index) | 0.5 s | 59 MB |
| Search that index for words that include a rare one | 2 ms | 3 MB |
| List all 183,000 results for the two commonest words | 30 ms | 38 MB |

## What's proved, and what's only tested

Proved:
- No two sections that a search finds in one outline overlap, so none comes twice, or along with one
  of its own subsections. Working out which subsections a section spans is only tested.
- Sorting loses no result, puts the shorter first, and keeps ties in document order. That results
  come to it in document order is checked on every call. Counting the words, dropping results that
  can't be within `--limit`, grouping ties in a long listing and printing are only tested.
- No list of paragraphs, however damaged, can crash reading its skip points or a jump along it. A
  jump that succeeds never stops short of its target.
- The word finder's quick test of a byte accepts just the ASCII letters and digits.
- A search writes to no file. An index is only saved at a path that has just passed the check for
  being free, empty or an index. That check itself is only tested.

Only tested:
- Every result has all the words, no subsection of it would do, none is missed, and its trail, lines
  and text are right. The whole command is compared with a slow model on generated documents, and the
  built program with a second model on 24 bids of 300 pages.
- The vector code that finds words and lines, checks UTF-8 and makes text safe to print. Each part is
  compared with a plain version.
- A kill, a power loss or a failing disk leaves the old index or the new one.
- An index of the first version gives the same answers as it did.
- The rules of Markdown and Unicode, by examples.

Checked at run time: each part of an index that a search reads has to match its checksum. That
catches accidental damage, but not an index that someone forged.
