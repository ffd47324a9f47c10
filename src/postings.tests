test "every number is kept, up to the last stretch that there's room for" {
  var postings = Postings(), paragraph: u16 = 0
  ids = List.filled_by(max_stretch_words, id => u16(id))
  while postings.has_room_for_stretch() {
    postings.add(ids, paragraph)
    paragraph += 1
  }

  postings.sort(ids.reversed())
  for id in [ids[0], ids[ids.size - 1]] {
    expect postings.count(id) == paragraph
    expect postings.lists.chunk(id, 2 * paragraph).load_le16s(number => number)
      == List.filled_by(paragraph, number => u16(number))
  }

  postings.clear()
  expect postings.has_room_for_stretch() and postings.count(0) == 0
}
