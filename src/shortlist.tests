test "keeps just the classes that it takes to fill the limit" (classes: List<u8>) {
  limit = each(1, 2, 5)
  var shortlist = Shortlist(limit)
  for class in classes { _ = shortlist.admit(class) }
  for class in u8(0)..=255 {
    expect shortlist.keeps(class) == (classes.count(each => each < class) < limit)
  }
}
