// Each document is one word shorter than those well before it, or ties with them.
test "the cutoff that cores share drops no result, whatever order they run in" {
  limit = each(1, 3, 10)
  lengths = List.filled_by(24, number => 9 - number / 8)
  expected = List.filled_by(lengths.size, number => number).sorted_by(number => lengths[number])

  simulate(only: [], () => {
    query = Query { terms: terms.parse_all(["a"]), limit, wants_text: false }
    found = search_all(lengths.size, query, number => {
      Source { name: "{number}.md", text: copy "a ".repeat(lengths[number]).bytes }
    })

    var shown = List<Int>()
    found.each_shortest_first((hit, _) => shown.push(hit.batch))
    expect shown == expected.first_items(limit)
  })
}
