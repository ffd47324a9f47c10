// Making an index, and what it may replace.

import server/scenarios {
  check_all_or_nothing, check_concurrent, read_file, run_command, write_file,
}
import ../main { bid, printed, stopped, with_saved_index, with_tool }

test "an index keeps documents in the order given, and each only once" with scenarios {
  with_tool(() => {
    for name in ["a.md", "b.md"] { write_file("bids/{name}", "# Salt") }
    expect run_command("index -o all bids/b.md bids ./bids/a.md")
      == printed(["indexed 2 documents"])

    write_file("bids/a.md", "This edit comes too late for the index.")
    expect run_command("search all salt")
      == printed(["bids/b.md:1-1 (1 word) Salt", "bids/a.md:1-1 (1 word) Salt"])
  })
}

test "an index only ever replaces an index" with scenarios {
  with_tool(() => {
    write_file("new.md", "# Grit")
    expect run_command("index -o bid.md new.md")
      == stopped(2, "bid.md isn't an index, so it won't be replaced")
    expect read_file("bid.md") == bid

    expect run_command("index -o all bid.md") == printed(["indexed 1 document"])
    expect run_command("index -o all new.md") == printed(["indexed 1 document"])

    // A run that fails leaves the index as it was.
    write_file("word/bid.docx", "")
    expect run_command("index -o all word") == stopped(2, "word: it has no Markdown files")
    expect run_command("index -o all bid.md all") == stopped(2, "all: it isn't UTF-8 text")
    expect run_command("search all grit") == printed(["new.md:1-1 (1 word) Grit"])
  })
}

test "an index isn't saved where it would be taken for a document" with scenarios {
  with_tool(() => {
    expect run_command("index -o all.md bid.md")
      == stopped(2, "an index can't be named like a Markdown file")
  })
}

test "whatever fails, the index is the old one or the new one" with scenarios {
  with_saved_index(() => check_all_or_nothing("index -o all bid.md", reads: ["search all salt"]))
}

table Concurrent | arguments: Str {
  search         | "search all salt"
  index_one      | "index -o all bid.md"
  index_both     | "index -o all bid.md old.md"
}

test "two commands at once act as if one ran after the other" (
  first: Concurrent,
  second: Concurrent,
) with scenarios {
  with_saved_index(() => check_concurrent(first.arguments, second.arguments))
}
