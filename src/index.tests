import file_changes
import io
import random
import system { FakeDisk }
import ./indexer
import ./model
import ./page { sections_per_page }
import ./presence { Presence }
import ./ranking { no_limit }
import ./terms
import ./text_printer { TextPrinter }
import ./word_list

with Fs, Disk, FileInfo, FileControl = FakeDisk.new()

fn index_of(texts: [Text], per_shelf: Size = 2) -> Index {
  var paths = List<Path>()
  for number, text in texts {
    paths.push("./{number}.md")
    io.save(paths[number], text)
  }

  runs = paths.chunks(per_shelf).map(run => run.list())
  file_changes.save_by_writer("index", (edit out) => indexer.write_shelves(runs, edit out))
  open_index()
}

fn open_index() -> Index {
  Index.open(Store.of(io.open("index")) else fail Unreadable.damaged)
}

fn Index.print_to(
  self,
  edit out: List<u8>,
  words: [Text],
  limit: Int,
  wants_where: Bool = false,
  min_words: Int = 0,
) {
  var found = @search(Query {
    terms: terms.parse_all(words),
    limit,
    wants_text: true,
    wants_where,
    min_words,
  })

  var printer = TextPrinter()
  found.each_shortest_first((hit, summary) => {
    out.extend(summary)
    printer.print(self, hit, piece => out.extend(piece))
  })
}

fn Index.printed(
  self,
  words: [Text],
  limit: Int = no_limit,
  wants_where: Bool = false,
  min_words: Int = 0,
) -> Text {
  var out = List<u8>()
  @print_to(edit out, words, limit, wants_where, min_words)
  out.into_text_lossy()
}

fn Index.presence_of(self, words: [Text], min_words: Int = 0) -> Presence {
  query = Query { terms: terms.parse_all(words), limit: no_limit, wants_text: false, min_words }
  @search(query).presence
}

// Returns five of the model's documents, and an index of them on two to five shelves.
fn random_library(edit rng: random.Rng) -> (List<(Text, model.Node)>, Index) {
  documents = List.filled_by(5, number => ("./{number}.md", model.random_node(edit rng)))
  index = index_of(documents.map(((_, root)) => root.lines.join("\n")), per_shelf: 1 + rng.below(3))
  (documents, index)
}

test "hits come from every document, with their own trails and text" {
  index = index_of(["# Bid\n## Roads\nsalt the ice", "", "# B\n## C\nIce, salt.\n## D\nice"])
  expect index.printed(["ice", "salt"])
    == "./2.md:2-3 (3 words) B > C\n## C\nIce, salt.\n\n"
      + "./0.md:2-3 (4 words) Bid > Roads\n## Roads\nsalt the ice\n\n"
}

test "words in different documents are never combined" {
  expect index_of(["salt", "ice"], per_shelf: each(1, 2)).printed(["salt", "ice"]) == ""
}

test "each word is found, and no other, in a table of any number of buckets" {
  count = each(0, 1, 7, 8, 256, 257, 600, 1500)
  index = index_of([List.filled_by(count, n => "w{2 * n}").join(" ")])
  words = List.filled_by(2 * count, n => "w{n}") + ["a", "z"]
  expect index.presence_of(words)
    == :apart(terms.parse_all(List.filled_by(count, n => "w{2 * n + 1}") + ["a", "z"]))
}

test "several shelves give just what the model does" (seed: u64) {
  var rng = random.new(seed)
  (documents, index) = random_library(edit rng)
  for size in 1..=model.vocabulary.size {
    query = model.vocabulary.last_items(size)
    for limit in [1 + rng.below(8), no_limit] {
      expect index.printed(query, limit) == model.expected_output(documents, query, limit)
    }
  }

  for size in 1..=3 {
    query = List.filled_by(size, _ => model.random_term(edit rng))
    for limit in [1 + rng.below(8), no_limit] {
      for shows_where in [false, true] {
        expect index.printed(query, limit, shows_where)
          == model.expected_output(documents, query, limit, shows_where)
      }
    }
  }
}

test "several shelves widen their results just as the model does" (seed: u64) {
  var rng = random.new(seed)
  (documents, index) = random_library(edit rng)
  for size in 1..=3 {
    for query in [
      copy model.vocabulary.last_items(size),
      List.filled_by(size, _ => model.random_term(edit rng)),
    ] {
      min_words = documents[rng.below(documents.size)].1.random_minimum(edit rng)
      limit = if rng.below(2) == 0 { no_limit } else { 1 + rng.below(8) }
      shows_where = rng.below(2) == 0
      expect index.printed(query, limit, shows_where, min_words)
        == model.expected_output(documents, query, limit, shows_where, min_words)
    }
  }
}

test "a minimum tells apart lengths that share a class, on any page of any document" {
  sections = List.filled_by(20, n => "# a\n" + "b ".repeat(60 + n * 7 % 20))
  index = index_of([sections.join("\n"), "", sections.reversed().join("\n")], per_shelf: 3)
  for min_words in 61..=80 {
    var found =
      index.search(Query { terms: terms.parse_all(["a"]), limit: 3, wants_text: false, min_words })
    var lengths = List<Int>()
    found.each_shortest_first((hit, _) => lengths.push(hit.word_count))
    expect lengths == if min_words < 80 { [min_words, min_words, min_words + 1] } else { [80, 80] }
  }
}

test "a term is only unknown if no shelf has it" {
  index = index_of(["a b", "b c\n\nd", "", "c. D", "e a"], per_shelf: each(1, 2, 5))
  expect index.presence_of(["b a", "e*", "c d", "b c d", "f*|a b", "f*"])
    == :apart(terms.parse_all(["b a", "b c d", "f*"]))
}

test "the one shelf that has the terms counts, whichever core searches it" {
  common = "# a\n".repeat(anchors_for_all_cores)
  only = each(0..5)
  texts = List.filled_by(5, n => if n == only { common + "zebra crossing" } else { common })
  index = index_of(texts, per_shelf: 1)
  for query in ["zebra-crossing", "a zebra-crossing", "a zebra crossing"] {
    expect index.presence_of(query.words().map(term => copy term), min_words: Int.max_value())
      == :together
  }
}

test "several shelves give the model's reason for finding nothing" (seed: u64) {
  var rng = random.new(seed)
  (documents, index) = random_library(edit rng)
  for size in 1..=3 {
    for query in [
      copy model.vocabulary.last_items(size),
      List.filled_by(size, _ => model.random_term(edit rng)),
    ] {
      expect index.presence_of(query, min_words: Int.max_value()).why_nothing_matched()
        == model.expected_reason(documents, query)
    }
  }
}

test "a search on all cores ranks lengths that share a class, and ties, as it should" {
  text = List
    .filled_by(1500, n => "# a\n" + "b ".repeat(if n % 500 == 7 { 33 - n / 500 } else { 34 }))
    .join("\n")
  index = index_of([text, text, text], per_shelf: 1)
  var expected = List<(Int, Text)>()
  for name in 0..3 {
    for n, body in text.split('#').list()[1..] {
      length = body.words().count()
      expected.push((length, "./{name}.md:{2 * n + 1}-{2 * n + 2} ({length} words) a\n"))
    }
  }

  expected.sort_by(each => each.0)
  for limit in [2, 5, 12, no_limit] {
    var found = index.search(Query { terms: terms.parse_all(["a"]), limit, wants_text: false })
    var out = List<u8>()
    found.each_shortest_first((_, summary) => out.extend(summary))
    expect out.into_text_lossy() == expected.first_items(limit).map(each => each.1).join("")
  }
}

test "every shelf is searched, however they divide among the cores" {
  count = each(2, 3, 5, 7)
  texts = List.filled_by(count, n => "# a\n".repeat(anchors_for_all_cores / 2) + "only{n}")
  index = index_of(texts, per_shelf: 1)
  var found =
    index.search(Query { terms: terms.parse_all(["a"]), limit: no_limit, wants_text: true })
  var shelves = List<Size>()
  found.each_shortest_first((hit, _) => if hit.word_count == 2 { shelves.push(hit.batch) })
  expect shelves == List<Size>.filled_by(count, n => n)
}

test "a shelf with several word tables is searched in all of them" {
  set_time_limit(120s)
  long = "# First\nsalt\n" + "x\n\n".repeat(word_list.piece_span) + "ice\n# Last\nsalt ice"
  index = index_of([long])
  expect index.shelves[0].tables.size == 2

  var found = index.search(Query {
    terms: terms.parse_all(each(["salt", "ice"], ["ic*", "salt x|salt ice"])),
    limit: no_limit,
    wants_text: false,
  })

  var out = ""
  found.each_shortest_first((_, summary) => out.add(summary.utf8_lossy()))
  last_line = 2 * word_list.piece_span + 5
  expect out
    == "./0.md:{last_line - 1}-{last_line} (3 words) Last\n"
      + "./0.md:1-{last_line - 2} ({word_list.piece_span + 3} words) First\n"
}

test "a byte-order mark is only dropped at the start of a result's text" {
  text = "top\n" + "# a\n".repeat(sections_per_page - 1) + "\u{feff}last\n===="
  expect index_of([text]).printed(["top", "last"]).ends_with("# a\n\u{feff}last\n====\n\n")
}

fn print_saved(edit out: List<u8>, words: [Text], limit: Int) {
  open_index().print_to(edit out, words, limit)
}

test "damage to any shelf is noticed before anything wrong is printed" {
  set_time_limit(120s)
  texts = List.filled_by(3, n => "# Bid {n}\nsalt ice\n" + "## a\nice\n".repeat(18 - n) + "melts")
  query: List<Text> = ["salt ice", "ice melts"]
  right = index_of(texts, per_shelf: 1).printed(query, limit: 3)
  expect right.count("# Bid") == 3
  lone_words: List<Text> = ["salt", "melts"]

  // This query reads every byte but the format's version, which is main's to check.
  whole = io.read("index")
  for at in blocks.header_size..whole.size {
    var altered = copy whole, out = List<u8>()
    altered[at] ^= 1 << (at % 8)
    io.save("index", altered, durable: false)
    expect print_saved(edit out, query, limit: 3) fails Unreadable.damaged
    expect right.bytes.starts_with(out)

    // Lone words don't need the excerpts.
    out.clear()
    print_saved(edit out, lone_words, limit: 3) catch Unreadable(_) {
      expect right.bytes.starts_with(out)
      continue
    }

    expect out == right.bytes
  }
}
