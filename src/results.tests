test "gives what sorting every hit would" (batches: List<List<u8>>) {
  limit = each(1, 2, 5, no_limit)
  var results = Results(Query { terms: terms.parse_all(["a"]), limit, wants_text: false })
  var all = List<(Int, Text)>()
  for number, lengths in batches {
    var batch = Batch {}
    for section, length in lengths {
      hit = Hit { word_count: length % 8, batch: number, section }
      all.push((hit.word_count, "{number}.{section}"))
      if hit.word_count < results.too_long {
        batch.add(hit, (edit out) => out.extend("{number}.{section}"))
      }
    }

    results.add(batch)
  }

  var shown = List<Text>()
  results.each_shortest_first((_, output) => shown.push(output.utf8_lossy()))
  expect shown == all.sorted_by(each => each.0).first_items(limit).map(each => each.1)
}

test "joining ties doesn't change what's printed" (batches: List<List<u8>>) {
  query = Query { terms: terms.parse_all(["a"]), limit: no_limit, wants_text: false }
  var plain = Results(query), joined = Results(query)
  for number, lengths in batches {
    var batch = Batch {}
    for section, length in lengths {
      hit = Hit { word_count: max_joined_length - 4 + length % 6, batch: number, section }
      batch.add(hit, (edit out) => out.extend("{number}.{section} "))
    }

    joined.add(Batch.with_ties_joined(batch.hits, batch.output))
    plain.add(batch)
  }

  var expected = List<u8>(), printed = List<u8>()
  plain.each_shortest_first((_, output) => expected.extend(output))
  joined.each_shortest_first((_, output) => printed.extend(output))
  expect printed == expected
}
