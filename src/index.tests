import ./indexer { Document, Indexer }

fn index_of(texts: [Text]) -> Index {
  var builder = Indexer()
  for number, text in texts { builder.add([Document { name: "{number}.md", text }]) }
  Index.open(:memory(builder.finish()))
}

test "hits come from every document, with their own trails and text" {
  var index = index_of(["# Bid\n## Roads\nsalt the ice", "", "# B\n## C\nIce, salt.\n## D\nice"])
  [short, long] = index.search(["ice", "salt"]) else panic("there are two hits")
  expect (short.word_count, long.word_count) == (3, 4)
  expect index.place(short.section)
    == Place { document: "2.md", first_line: 2, last_line: 3, trail: ["B", "C"] }
  expect index.text(short.section) == "## C\nIce, salt."
  expect index.text(long.section) == "## Roads\nsalt the ice"
}

test "words in different documents are never combined" {
  var index = index_of(["salt", "ice"])
  expect index.search(["salt", "ice"]).is_empty()
}

test "each word is found, and no other, in a dictionary of any number of pages" {
  count = each(0, 1, 256, 257, 600)
  index = index_of([List.filled_by(count, n => "w{2 * n}").join(" ")])
  for n in 0..2 * count { expect index.has_word("w{n}") == (n % 2 == 0) }
  expect not index.has_word("a") and not index.has_word("z")
}
