import random
import ./plain_outline { PlainOutline, plain_search, random_list, random_outline }

test "agrees with trying every section, for rare and common words" (seed: u64) {
  var rng = random.new(seed)
  plain = random_outline(edit rng)
  bytes = plain.encode()
  tree = Outline.of(bytes)
  var lists = List<List<Size>>()
  for _ in 0..5 {
    lists.push(random_list(edit rng, plain.owners.size))
    expect smallest_sections(tree, lists.map(list => WordList.of(list)))
      == plain_search(plain, lists)
  }
}

test "a list that names a paragraph beyond the outline is refused" {
  bytes = PlainOutline {}.encode()
  tree = Outline.of(bytes)
  expect smallest_sections(tree, [WordList.of([0])]) fails Malformed {}
}

// A paragraph beyond the outline is only refused as an anchor, which shows whose the anchors are.
test "the search starts from the rarest word, wherever it is in the query" {
  section = Section { first: 0, end: 1, depth: 0 }
  bytes = PlainOutline { sections: [section], owners: [0] }.encode()
  tree = Outline.of(bytes)
  var lists: List<WordList> = [WordList.of([0, 8, 9]), WordList.of([0, 9])]
  lists.insert(each(0..=2), WordList.of([0]))
  expect smallest_sections(tree, lists) == [section]
}

test "a forged list can't crash or hang a search" (seed: u64, forged: List<u8>) {
  var rng = random.new(seed)
  plain = random_outline(edit rng)
  bytes = plain.encode()
  tree = Outline.of(bytes)
  var pieces = List.filled_by(2, _ => {
    var paragraphs = List<u8>(), piece = List<u8>()
    paragraphs.put_le16s(random_list(edit rng, plain.owners.size), paragraph => u16(paragraph))
    word_list.put_piece(edit piece, paragraphs)
    piece
  })

  for byte in forged {
    edit piece = pieces[rng.below(2)]
    piece[rng.below(piece.size)] = byte
  }

  var lists = List.filled(2, WordList())
  for at, piece in pieces {
    lists[at].add_piece(0, piece) catch Malformed(_) { return }
  }

  _ = smallest_sections(tree, lists) catch Malformed(_) { [] }
}
