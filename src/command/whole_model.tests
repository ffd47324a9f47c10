// The whole command against a slow model, on generated documents and queries.

import random
import server/scenarios { CommandResult, run_command, write_file }
import ../main { stopped, with_tool }
import ../model
import ../ranking { no_limit }

// Fills the folder bids, and saves an index of it as all.
fn write_random_bids(edit rng: random.Rng) -> List<(Text, model.Node)> {
  var documents = List<(Text, model.Node)>()
  for number in 0..=rng.below(4) {
    root = model.random_node(edit rng)
    write_file("bids/{number}.md", root.lines.join(if number == 1 { "\r\n" } else { "\n" }))
    documents.push(("bids/{number}.md", root))
  }

  expect run_command("index -o all bids").exit_code == 0
  documents
}

// Searches what `write_random_bids` wrote, both as a folder and as an index.
fn check_against_model(
  documents: [(Text, model.Node)],
  query: [Text],
  limit: Int?,
  shows_where: Bool = false,
  min_words: Int? = none,
) {
  stdout =
    model.expected_output(documents, query, limit else no_limit, shows_where, min_words else 0)
  expected = if stdout.is_empty() {
    stopped(1, model.expected_reason(documents, query))
  } else {
    CommandResult { stdout }
  }

  var options = "--text"
  if limit is some(count) { options.add(" -n {count}") }
  if min_words is some(count) { options.add(" -m {count}") }
  if shows_where { options.add(" -w") }
  for source in ["bids", "all"] {
    expect run_command("search {options} {source} '{query.join("' '")}'") == expected
  }
}

test "prints just what the model does for any words" (seed: u64) with scenarios {
  with_tool(() => {
    var rng = random.new(seed), shuffled = copy model.vocabulary
    documents = write_random_bids(edit rng)
    rng.shuffle(edit shuffled)
    for size in 1..=shuffled.size {
      for limit in [none, some(1 + rng.below(4))] {
        check_against_model(documents, shuffled[..size], limit)
      }
    }
  })
}

test "prints just what the model does for any terms and minimum" (seed: u64) with scenarios {
  with_tool(() => {
    var rng = random.new(seed)
    documents = write_random_bids(edit rng)
    for size in [1, 1, 2, 2, 3] {
      query = List.filled_by(size, _ => model.random_term(edit rng))
      limit = if rng.below(2) == 0 { none } else { some(1 + rng.below(4)) }
      for shows_where in [false, true] { check_against_model(documents, query, limit, shows_where) }

      min_words = documents[rng.below(documents.size)].1.random_minimum(edit rng)
      check_against_model(documents, query, limit, shows_where: rng.below(2) == 0, min_words)
    }
  })
}
