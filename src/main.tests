// These tests run the real main on a simulated machine. The rest of them are in command/, by
// subject, and share the helpers that are here.

import server/scenarios { CommandResult, read_file_bytes, run_command, start_command, write_file }

pub const bid = """
  Draft
  # Roads
  ## Winter
  We salt the ice.
  ### Depots
  Salt is kept dry.
  ## Summer
  We mow.
  # Price
  Salt is extra.
  """

pub fn with_tool(scene: fn()) {
  scenarios.run(main, autostart: false, files: [("bid.md", bid)], scene)
}

// Saves the text as bid.md, and passes `scene` that name and then the name of an index of it.
pub fn with_document(text: Str, scene: fn(Str)) {
  with_tool(() => {
    write_file("bid.md", text)
    expect run_command("index -o all bid.md").exit_code == 0
    for source in ["bid.md", "all"] { scene(source) }
  })
}

// Saves an index of old.md as all.
pub fn with_saved_index(scene: fn()) {
  with_tool(() => {
    write_file("old.md", "# Salt")
    expect run_command("index -o all old.md").exit_code == 0
    scene()
  })
}

pub fn saved_index() -> List<u8> { read_file_bytes("all") else panic("the index was saved") }

pub fn printed(lines: [Str]) -> CommandResult { CommandResult { stdout: lines.join("\n") + "\n" } }

pub fn stopped(exit_code: u8, message: Str) -> CommandResult {
  CommandResult { exit_code, stderr: "tightest: {message}\n" }
}

pub fn stopped_at_zero(name: Str) -> CommandResult {
  note = "it has a zero at its start, so it may be UTF-16 or a damaged index"
  stopped(2, "{name} ({note}): it isn't UTF-8 text")
}

test "a section is only returned if none of its subsections would do" with scenarios {
  with_tool(() => {
    expect run_command("search bid.md salt")
      == printed(["bid.md:9-10 (4 words) Price", "bid.md:5-6 (5 words) Roads > Winter > Depots"])
    expect run_command("search bid.md ice dry") == printed(["bid.md:3-6 (10 words) Roads > Winter"])
    expect run_command("search bid.md roads mow") == printed(["bid.md:2-8 (14 words) Roads"])
    expect run_command("search bid.md mow extra")
      == printed(["bid.md:1-10 (19 words) (whole document)"])
  })
}

test "a rare word may come after a common one" with scenarios {
  text = "# Bid\n\n## One\n\nThe plan.\n\nThe team.\n\n## Two\n\nThe escrow.\n\nThe fee.\n\n"
    + "## Three\n\nThe end.\n"
  with_document(text, source => {
    expect run_command("search {source} the escrow") == printed(["bid.md:9-13 (5 words) Bid > Two"])
  })
}

test "--limit keeps the shortest sections, and --text prints them" with scenarios {
  with_tool(() => {
    expect run_command("search bid.md salt --limit 1 --text")
      == printed(["bid.md:9-10 (4 words) Price", "# Price", "Salt is extra.", ""])
    expect run_command("search -n {Int.max_value()} bid.md salt")
      == run_command("search bid.md salt")
    expect run_command("search -n 0 bid.md salt").exit_code == 2
  })
}

// An index joins ties when a shelf has hundreds of hits, and drops hits by their rough lengths.
test "a long listing with many ties is right with each mix of options" with scenarios {
  with_tool(() => {
    var expected = List<(Int, Text, Text, Text)>()
    for name in ["bids/a.md", "bids/b.md"] {
      var text = ""
      for n in 0..420 {
        length = if n % 10 == 3 { 70 - n % 7 } else { 3 + n % 2 }
        section = "# Part {n}\nsalt{" x".repeat(length - 3)}\n"
        summary = "{name}:{2 * n + 1}-{2 * n + 2} ({length} words) Part {n}\n"
        expected.push((length, summary, section, "  {2 * n + 2}: salt\n"))
        text.add(section)
      }

      write_file(name, text)
    }

    expected.sort_by(each => each.0)
    expect run_command("index -o all bids").exit_code == 0

    source = each("bids", "all")
    for limit in [none, some(1), some(419), some(421), some(790), some(841)] {
      search = "search {source} salt {limit.map(n => "--limit {n}") else ""}"
      shown = expected.first_items(limit else expected.size)
      expect run_command(search).stdout == shown.map(each => each.1).join("")
      expect run_command("{search} --text").stdout
        == shown.map(each => "{each.1}{each.2}\n").join("")
      expect run_command("{search} --where").stdout == shown.map(each => each.1 + each.3).join("")
    }
  })
}

test "each way of finding nothing says why" with scenarios {
  with_tool(() => {
    expect run_command("search bid.md sal ice grit") == stopped(1, "not in any document: sal, grit")
    expect run_command("search bid.md '?!'") == stopped(2, "the query has no letters or digits")
    expect run_command("search x.md salt") == stopped(2, "x.md: no such file or folder")
    expect run_command("search bid.md").exit_code == 2

    write_file("old.md", [u8('s'), 0xe9])
    expect run_command("search old.md s") == stopped(2, "old.md: it isn't UTF-8 text")
  })
}

test "a reader that goes away ends the tool with 141" with scenarios {
  with_tool(() => {
    process = start_command("search bid.md salt")
    process.close_output()
    expect process.wait_for_exit(1m) == 141
  })
}
