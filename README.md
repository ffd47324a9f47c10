# tightest

This command helps a proposal writer find text to reuse in earlier bids. You give it some words or
phrases, and it lists the smallest sections of your Markdown documents that have them all, each with its
trail of headings. A section is never listed when one of its own subsections would do. The shortest
results come first, and those of equal length are in document order.

## Searching

Run `stet build` in this folder, which writes the program to `tmp/main`. Then give it a document or a
folder, and what to look for. The folder `examples` has two short bids.

    $ tmp/main search examples backup encrypted
    examples/city-library.md:5-6 (12 words) City Library Catalog Bid > Hosting > Disaster Recovery
    examples/harbor-bridge.md:8-15 (28 words) Harbor Bridge Maintenance Bid > Technical Approach > Data Security

Each result gives the file, the section's lines, its length and its trail. A section has its own heading
and its subsections, but not the headings above it. A whole document counts as a section too, and is
shown as "(whole document)". Words from different documents are never combined. A folder stands for its
`.md` and `.markdown` files at any depth, apart from hidden ones.

The option `--limit N`, or `-n N`, keeps the N shortest results, and `--text`, or `-t`, prints their text.

    $ tmp/main search examples staff training --limit 1 --text
    examples/city-library.md:13-14 (10 words) City Library Catalog Bid > Rollout > Staff Training
    ### Staff Training
    Librarians get two days of training on site.

A search that finds nothing exits with 1, and says why. It names the terms that are "not in any
document", or else says that "no one document has all the words". An error exits with 2.

## Writing terms

Each argument after the document, folder or index is one term. Quote any that has a space, a `*` or a
`|`, or the shell will act on it. A word is a run of letters and digits. Words match whole and in any
case, and `CO₂` is the same word as `CO2`.

| Form | As you'd type it | It finds |
|-|-|-|
| A word | `backup` | "Backup", but not "backups" |
| A phrase | `"disaster recovery"`, `ISO-27001` | Those words in that order, with only punctuation or markup between, as in "**ISO** 27001" |
| A beginning | `'encrypt*'`, `'back* up'` | "encrypt" and "encrypted"; "backed up". Accents matter, so `'cafe*'` misses "café" |

Alternatives are divided by `|`, as in `'sla|service level*'`, and any one of them will do. `'*crypt'`,
`'en*ed'` and `'a|'` are errors.

The option `--where`, or `-w`, gives the line and the words of each term's first match in each result.

    $ tmp/main search examples "disaster recovery" 'backup*|copies' 'encrypt*' --where
    examples/city-library.md:5-6 (12 words) City Library Catalog Bid > Hosting > Disaster Recovery
      5: disaster recovery
      6: backup
      6: encrypted

A phrase can run on to the next line, but not past a line that has no words, into or out of a heading,
or into a new list item.

A phrase is found if it's there as written, or with all of this markup read as spaces:
- an HTML tag or comment, apart from the tags of `p`, `li` and `h1` to `h6`;
- an entity, such as `&nbsp;` or `&#160;`;
- a footnote's mark, such as `[^1]`;
- a `(`, `[` or `{` straight after a `]`, as far as the bracket that closes it, such as a link's address.

So `ISO-27001` finds `[ISO](https://iso.org) 27001`, and `R&D` finds `R&amp;D`. A line with only such
markup still stops a phrase. The markup's own words are searched and counted too, but `--where` shows
only the words that matched.

## Asking for longer sections

The shortest results are often a bare heading or one line. With `--min-words N`, or `-m N`, a section
with fewer than N words gives way to the one around it, and so on out to the whole document.

    $ tmp/main search examples "disaster recovery" --min-words 20
    examples/city-library.md:3-9 (21 words) City Library Catalog Bid > Hosting

A wider section is ranked and shown like any other. It isn't listed if one of its subsections has all
the terms and is long enough. **The short match then goes unlisted:** you get that subsection, and no
result has the short match in it. If some document has all the terms, but each that does is too short,
the search says "no section with all the words is long enough".

## Indexing a large collection

If you have hundreds of bids, save an index once and search that in place of the folder.

    $ tmp/main index --out tmp/bids.index examples
    indexed 2 documents
    $ tmp/main search tmp/bids.index staff training --limit 1
    examples/city-library.md:13-14 (10 words) City Library Catalog Bid > Rollout > Staff Training

An index holds its own copy of the text, and doesn't notice when you edit a document. So make it again
when the documents change, or when the program tells you to.

## Limits

### Words and phrases

- Punctuation and symbols split words, in a term too, so `C++` is just `c`.
- Markup inside a word splits it, so `CO2` misses `CO<sub>2</sub>`.
- Comments are searched and counted like any other text, so they count towards `--min-words`.
- An embedded picture's data has no words, so it's neither searched nor counted, though `--text` prints
  it. The data is what follows `;base64,`, as far as the first character that isn't an ASCII letter, a
  digit, `+`, `/` or `=`. A line's end is such a character.
- A phrase can run across a full stop or a table's cells. So `"disaster recovery"` finds "after a
  disaster. Recovery is quick".
- Each piece of markup has to be on one line. A phrase can't run across a tag or a link's address that
  wraps on to the next.
- A phrase can't skip one piece of markup while it takes a word from another. So `"org 27001"` finds
  `[ISO](iso.org) 27001`, but misses `[ISO](iso.org) <b>27001</b>`. A bracket that touches the `]`
  before it is markup too, so `"recovery plan"` misses `[^1][recovery](a.md) plan`.

### Headings

- HTML such as `<h2>Staffing</h2>` isn't a heading, so its text belongs to the section before.
- `1. Scope` with an underline at the left margin is a list item, and not a heading. Write
  `## 1. Scope` instead.
- A code fence or a comment that starts a line, and is never closed, hides the headings after it.
- `- # of staff` is text, but `1. # of staff` can't be told from a numbered heading such as
  `1. # Scope`, so it starts a section. Write it as `1. \# of staff`.
- Dashes only underline a heading if they start at the left margin or, in a list item, exactly level
  with the item's text. That keeps the last row of Pandoc's indented tables from being a heading, but a
  title with indented dashes is plain text, and a table whose closing dashes are at the margin still
  ends in a heading. An underline of `=` may be indented by up to three spaces.

### Files and indexes

- A search takes one document, folder or index. So `search bids/*.md salt` searches the first file,
  and takes the later files' names for terms. Write `search bids salt` instead.
- Inside a folder, a link to another folder is skipped with no warning, and a document that links out
  of the folder is an error.
- A new index doesn't take on its documents' permissions, though it has all their text. If they're
  private, make the index private too, as with `chmod 600`. An index that's made again keeps its own.
- An index doesn't record where in a paragraph a word is, so phrases and `--where` read its text. If
  every term is common, that's no faster than searching the folder.
- Documents have to be in UTF-8. One whose first or second byte is zero is refused, which catches a
  wiped index and most UTF-16. UTF-16 with no byte-order mark can still pass for UTF-8 if it starts
  with a character such as `“`, and then its words aren't found.
- Documents and indexes aren't taken to be hostile, though what's printed is made safe for a terminal.
  A document that's made to do harm can make indexing slow or the index huge, and an index with forged
  checksums can give wrong answers or crash a search.

[NOTES.md](NOTES.md) has the finer rules.

## What's proved, and what's only tested

Stet's compiler proves claims about the code. A proved rule holds for every input, while a tested one
has only held for those that were tried. Each proof is about one part of the program. That a part is
given the right input, and that its answer is used and printed as it should be, is only tested. Unless
it says so, a proof doesn't rule out a crash or a hang.

### Which sections you get

These go by the search's own record of the outline, of which paragraphs have each term, and of which
sections are long enough. **That this record is true of your documents is only tested.**

- Every result has all your terms, and none of its subsections does. No such section is missed or
  found twice. That holds for words, phrases, beginnings and alternatives, with or without `--where`.
- With `--min-words`, every result has all your terms and is long enough, and none of its
  subsections meets both tests. No such section is missed or found twice.
- A search for single whole words only gives up if the record has a paragraph that's outside the outline.

### Order, matches and files

| Proved | Only tested |
|-|-|
| Shorter results come first, ties are in document order, and `--limit N` keeps just the first N. | Counting a section's words. That results are gathered in document order, which is also checked at run time for those that are kept. |
| In each reading of a paragraph's words, with or without its markup, a term is found just if one of its alternatives is there, in order and with no line skipped. The earliest match wins, and then the alternative that you wrote first. | Making sense of the term that you typed, splitting the text into words and lines, finding and leaving out its markup, choosing between the two readings' matches, and stopping a phrase at a heading or a list item. |
| A beginning matches just the words that start with it, unless a combining accent (U+0300 to U+036F) comes next. | How case, ligatures and accented letters are spelled for comparing. Finding all of a beginning's words in a document or an index. |
| A `--where` line comes from a paragraph inside its result. | That it's the first paragraph with the term, and that `--where` never changes the results. |
| When two findings about your terms are combined, a term is called missing just if it was missing from both, and a document that had every term isn't forgotten. | What each document and core finds, that all their findings are combined, and the message that's printed. |
| No words are read from a document whose first or second byte is zero. | That the run then stops with an error, and that other documents are accepted. Refusing an empty file or pipe. |
| A search only gets a block of an index if it matches its checksum. | That it asks for the right block, and stops at a damaged one. |
| A search writes to no file. | |
| An index is only saved at a path that was checked to be free, empty or an index, both before and after indexing. | The check itself. It can't see a file that's saved there in the last moment, while the index is being synced to the disk. |

### The whole command

These are only tested:
- Each result's trail, lines, text and `--where` lines are right, and so are the messages when nothing
  is found. An index answers as its documents do. The command is compared with a slow model on
  generated documents, terms and minimums, and with a second model on 24 bids of 300 pages.
- Links and tags around a phrase's words don't hide it, and what's inside a picture changes no result
  or length. Both are tried on generated text.
- A damaged index gives the right answer or an error. Each byte is changed in indexes with several
  pages and shelves, and a small one is also cut and wiped at each byte.
- A kill, a power loss or a failing disk leaves the old index or the new one.
- An index of the first or the fifth (today's) version can be searched, and one of the second to fourth
  is refused. Each is tried on an index that its version wrote.
- The rules of Markdown are tried on generated documents whose headings and list items are known, and
  those of Unicode on examples.

Two things are checked on every run. Each block of an index that a search reads has to match its
checksum, which catches accidental damage, but not an index that someone forged. Each result's word
count is also checked against `--min-words` before anything is printed.

## For programmers

The program is written in Stet. Run `stet test` as you work, and `stet prove --thorough` and
`stet test --thorough --scripts` before a change lands.

### How it works

A document's nesting is kept as balanced parentheses, and each word has a list of the paragraphs that
it's in. A search starts from the rarest word, jumps along the other lists, and climbs to the common
ancestor. Without an index, it makes lists for just the query's words. An index saves every list, in
*shelves* of about 14 MB of text, each of which one core can write or search.

| In src/ | What they do |
|-|-|
| main, sources | They read the command line, and find and read the files. |
| terms | It reads the query's terms, and spells them out. |
| markdown, html_blocks, html_tags, document | They find a document's elements, and from those its paragraphs and sections. |
| word_map, words, pictures | They find its words, 64 bytes at a time, spell out the few that aren't ASCII, and leave out pictures. |
| parens, outline, bits, span | They keep the nesting, in two bits for a section and one for a paragraph. |
| word_list | It keeps a word's paragraph numbers, with a skip point at every 128th. |
| term_finder | It finds a query's sections in a document or a shelf, by `search` or by `leads`. |
| search | It finds the smallest sections that have something from each list. |
| leads, passage, markup | They search as if each paragraph with a phrase's words had the phrase, read those in the results, and repeat if one was wrong. |
| widening | It climbs from each result to the first section that's long enough for `--min-words`. |
| scan | It searches documents that have no index. |
| indexer, vocabulary, postings | They build an index on all cores. |
| shelf, contents, word_table, excerpts, saved_pages, page | They write and read the parts of an index. shelf.stet has a map of those. |
| blocks, series, numbers | They keep those parts in checksummed blocks. |
| index, shelf_search, shelf_corpus, text_printer | They share out an index's shelves, search them and print their text, reading just the blocks that are needed. |
| old_index, old_index_layout | They search an index of the first version, by scanning its text. |
| results, ranking, shortlist | They keep the shortest results, and sort them. |
| presence | It keeps track of why nothing matched. |
| report, printable | They show the results. |
| proofs/ | Each file has the lemmas for the module of the same name. |

A module's tests are beside it, in a `.tests` file. Those of the whole command are in main.tests and
command/, and its slow model is model.tests. The scripts in test/ run the built program.

### What's proved of the data structures and shortcuts

| Proved | Only tested |
|-|-|
| An outline reads back with just the sections and paragraphs that were put in it. It gives each paragraph's section, and the closest section around another. | |
| A word's list has just the paragraphs that it was made from, even when it's put together from saved pieces. | That an index has the right pieces, and that they're added in order. |
| A jump along a list stops at the first paragraph at or past its target, and knows the one before. No list, however damaged, can crash a jump or the reading of its skip points. | |
| A search starts from the word with the lowest count. | That a word's count is how many paragraphs have it. |
| An index saves each section's rough length. Going by that never drops a result that's within `--limit`, and never misjudges a section for `--min-words`. | Saving and looking up the right rough length. |
| A folder search drops a section early only if it's past `--limit`, given the right cutoff from the documents before. | Passing that cutoff between cores. |
| Printing results of equal length in one piece doesn't change what's printed for that length. | That this is only done without `--limit` or `--text`. |
| The fast word finder marks just the ASCII letters and digits, and where each run of them starts. It leaves the rest of Unicode to slower code, apart from the punctuation from U+2010 to U+2027. | The slower code, finding pictures and taking their marks off, and matching your word against those that were found. |
| In indexing, two words of up to 12 ASCII letters and digits share a key just if they're the same word, in any case. Looking a key up never leaves the table. | Reading a word's letters for its key, and numbering the words. |

The rest of the vector code, which finds words and lines, checks UTF-8 and makes text safe to print, is
only tested. Each part is compared with a simple version.

### Speed

These times are for 500 different generated bids of 300 pages (150,000 words) each, on four cores, with
the files in the system's cache. `bench/make_library.py` writes the bids, and `bench/time_load.py` times
a build on them.

| Job | Time | Memory |
|-|-|-|
| Search one bid, with no saved index | 3 ms | 3 MB |
| Search all 500, with no saved index | 90 ms | 10 to 20 MB |
| Index them (464 MB of text, a 629 MB index) | 1.2 s | 62 MB |
| Search that index for words that include a rare one | 4 ms | 3 MB |
| List all 183,000 results for the two commonest words | 50 ms | 36 MB |
| Search that index for a rare beginning, or a phrase with a rare word | 6 to 8 ms | 6 MB |
| Search it for a rare beginning and `"of the"` | 14 ms | 6 MB |
| List all 113,000 results for `'a*' "of the" --where` | 1.1 s | 31 MB |
