# tightest

Finds the smallest sections of Markdown proposals that contain all the words you ask for. A section
is never listed when one of its own subsections would do. The shortest results come first, and those
of equal length are in document order.

## Running it

`stet build` writes the program to `tmp/main`. Search a document or a folder:

    $ tmp/main search examples backup encrypted
    examples/city-library.md:5-6 (12 words) City Library Catalog Bid > Hosting > Disaster Recovery
    examples/harbor-bridge.md:8-15 (28 words) Harbor Bridge Maintenance Bid > Technical Approach > Data Security

For a large collection, save an index once and search that. `--limit` keeps the shortest few results,
and `--text` prints their text.

    $ tmp/main index --out tmp/bids.index examples
    indexed 2 documents
    $ tmp/main search tmp/bids.index staff training --limit 1 --text
    examples/city-library.md:13-14 (10 words) City Library Catalog Bid > Rollout > Staff Training
    ### Staff Training
    Librarians get two days of training on site.

An index holds its own copy of the text, so make it again when the documents change. Words match
whole, in any case. The exit code is 1 if a search finds nothing, and 2 for an error.

## How it works

| In src/ | |
|-|-|
| markdown, words | Find a document's headings, paragraphs and words |
| parens, outline, bits | The nesting as balanced parentheses, two bits for each section or paragraph |
| word_list | A word's paragraph numbers as gaps, with a skip point at every 64th |
| search, ranking | Start from the rarest word, jump along the other lists, climb to the common ancestor, and sort |
| digest, vocabulary, indexer | Build an index on all cores |
| blocks, layout, index | The index's checksummed blocks, of which a search reads just those it needs |
| main, sources, report | The command line, the files and the output |

These times are for generated bids of 300 pages (150,000 words) each, on four cores:

| Job | Time |
|-|-|
| Search one bid, with no saved index | 0.03 s |
| Index 1,000 bids (1.1 GB of text, a 1.4 GB index, 500 MB of memory) | 5 to 7 s |
| Search that index for two rare words | 0.03 s |
| Search it for the three commonest words, with `--limit 10` | 0.3 s |

## What's proved, and what's only tested

Proved:
- No two sections that a search finds overlap, so none comes twice, or along with one of its own
  subsections. Working out which paragraphs a section spans is only tested.
- Sorting loses no result, puts the shorter first, and puts ties in document order. Counting the
  words and printing the results are only tested.
- No list of paragraphs, however damaged, can crash a jump along it. A jump that succeeds never
  stops short of its target.
- The word splitter's test of eight bytes at once agrees with testing each byte.
- A search writes to no file. An index is only saved at a path that has just passed the check for
  being free, empty or an index. That check itself is only tested.

Only tested:
- Every result has all the words, no subsection of it would do, none is missed, and its trail, lines
  and text are right. The whole command is compared with a slow model on generated documents, and the
  built program with a second model on 24 bids of 300 pages.
- A kill, a power loss or a failing disk leaves the old index or the new one.
- The rules of Markdown and Unicode, by examples.

Checked at run time: each part of an index that a search reads has to match its checksum. That
catches accidental damage, but not an index that someone forged.
