// These tests run the real main on a simulated machine.
import server/scenarios { CommandResult, run_command, start_command, write_file }

const bid = """
  Draft
  # Roads
  ## Winter
  We salt the ice.
  ### Depots
  Salt is kept dry.
  ## Summer
  We mow.
  # Price
  Salt is extra.
  """

fn with_tool(scene: fn()) {
  scenarios.run(main, autostart: false, files: [("bid.md", bid)], scene)
}

fn printed(lines: [Str]) -> CommandResult { CommandResult { stdout: lines.join("\n") + "\n" } }

fn stopped(exit_code: u8, message: Str) -> CommandResult {
  CommandResult { exit_code, stderr: "tightest: {message}\n" }
}

test "a section is only returned if none of its subsections would do" with scenarios {
  with_tool(() => {
    expect run_command("search bid.md salt")
      == printed(["bid.md:9-10 (4 words) Price", "bid.md:5-6 (5 words) Roads > Winter > Depots"])
    expect run_command("search bid.md ice dry") == printed(["bid.md:3-6 (10 words) Roads > Winter"])
    expect run_command("search bid.md roads mow") == printed(["bid.md:2-8 (14 words) Roads"])
    expect run_command("search bid.md mow extra")
      == printed(["bid.md:1-10 (19 words) (whole document)"])
  })
}

test "a query is split into words as a document is" with scenarios {
  with_tool(() => {
    expect run_command("search bid.md 'DRY-ice, dry'") == run_command("search bid.md ice dry")
  })
}

test "a folder's Markdown files are searched in the order of their names" with scenarios {
  with_tool(() => {
    for name in ["b.md", "a/z.MARKDOWN", "c.txt", ".d.md", "a/.git/e.md"] {
      write_file("bids/{name}", "# Salt")
    }

    expect run_command("search bids salt")
      == printed(["bids/a/z.MARKDOWN:1-1 (1 word) Salt", "bids/b.md:1-1 (1 word) Salt"])

    write_file("bids/f.md", "ice")
    expect run_command("search bids salt ice") == stopped(1, "no one document has all the words")
  })
}

test "each way of finding nothing says why" with scenarios {
  with_tool(() => {
    expect run_command("search bid.md sal ice grit") == stopped(1, "not in any document: sal, grit")
    expect run_command("search bid.md '?!'") == stopped(2, "the query has no letters or digits")
    expect run_command("search x.md salt") == stopped(2, "x.md: no such file or folder")
    expect run_command("search bid.md").exit_code == 2

    write_file("old.md", [u8('s'), 0xe9])
    expect run_command("search old.md s") == stopped(2, "old.md: it isn't UTF-8 text")
  })
}

test "a reader that goes away ends the tool with 141" with scenarios {
  with_tool(() => {
    process = start_command("search bid.md salt")
    process.close_output()
    expect process.wait_for_exit(1m) == 141
  })
}
