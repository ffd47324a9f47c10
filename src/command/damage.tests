// A damaged index gives the right answer or an error.

import server/scenarios { CommandResult, run_command, write_file }
import ../main { printed, saved_index, stopped, with_saved_index, with_tool }
import ./phrases { recovery_bid }
import ./versions { version_1_index }

// Runs `check` with a bit flipped in each byte of the index in turn, and then mends it.
fn with_each_byte_altered(check: fn()) {
  whole = saved_index()
  for at in 0..whole.size {
    var altered = copy whole
    altered[at] ^= 1 << (at % 8)
    write_file("all", altered)
    check()
  }

  write_file("all", whole)
}

fn expect_right_or_refused(search: Str, right: CommandResult) {
  ran = run_command(search)
  expect ran == right or (ran.exit_code == 2 and ran.stdout == "")
}

// `--text` is read as it's printed, so some of the right output may come before the error.
fn expect_right_or_cut_short(search: Str, right: CommandResult) {
  ran = run_command(search)
  expect ran == right or (ran.exit_code == 2 and right.stdout.starts_with(ran.stdout))
}

test "an index that was cut short is refused, and can be made again" with scenarios {
  with_saved_index(() => {
    whole = saved_index()
    write_file("all", whole[..whole.size - 1])
    expect run_command("search all salt") == stopped(2, "the index is damaged, so make it again")
    expect run_command("index -o all old.md") == printed(["indexed 1 document"])
  })
}

fn check_damaged_rock_salt() {
  // This query reads every byte of so small an index.
  ran = run_command("search --text --limit 1 all 'rock salt'")
  expect ran.exit_code == 2
  expect "old.md:1-1 (2 words) Rock Salt\n".starts_with(ran.stdout)

  // This one doesn't read the excerpts.
  right = printed(["old.md:1-1 (2 words) Rock Salt", "# Rock Salt", ""])
  expect_right_or_cut_short("search --text --limit 1 all salt", right)
}

test "no damaged byte or cut in an index gives a wrong answer" with scenarios {
  with_tool(() => {
    write_file("old.md", "# Rock Salt")
    expect run_command("index -o all old.md").exit_code == 0
    with_each_byte_altered(() => check_damaged_rock_salt())

    whole = saved_index()
    for size in 0..whole.size {
      write_file("all", whole[..size])
      check_damaged_rock_salt()
    }

    write_file("all", "")
    expect run_command("index -o all old.md") == printed(["indexed 1 document"])
  })
}

// A failing disk, or a copy that was never finished, can leave zeros in place of a file's bytes.
test "no run of zeros in an index gives a wrong answer" with scenarios {
  with_saved_index(() => {
    whole = saved_index()
    right = run_command("search --text --limit 1 all salt")
    for at in 0..whole.size {
      for (start, end) in [(0, at), (at, whole.size), (at, min(at + 20, whole.size))] {
        var damaged = copy whole
        damaged[start..end].fill(0)
        write_file("all", damaged)
        expect_right_or_cut_short("search --text --limit 1 all salt", right)
      }
    }
  })
}

test "no damaged byte gives a wrong answer when a result's text is on several pages"
    with scenarios {
  set_time_limit(120s)
  with_tool(() => {
    items = List.filled_by(34, n => "## Item\nprice {n}").join("\n")
    write_file("bid.md", "# Roads\nsalt\n{items}\n# Annex\nsalt")
    expect run_command("index -o all bid.md").exit_code == 0

    search = "search --text --limit 2 all salt"
    right = run_command(search)
    expect right == printed([
      "bid.md:71-72 (2 words) Annex\n# Annex\nsalt\n",
      "bid.md:1-70 (104 words) Roads\n# Roads\nsalt\n{items}\n",
    ])

    // Other words' lists aren't read, so damage to them changes nothing.
    with_each_byte_altered(() => expect_right_or_cut_short(search, right))
  })
}

test "no damaged byte gives a wrong answer for terms, or a wrong line for --where" with scenarios {
  set_time_limit(120s)
  with_tool(() => {
    write_file("bid.md", recovery_bid)
    expect run_command("index -o all bid.md").exit_code == 0

    query = each("'disaster rec*|costs' recovery --where", "'flood disaster' 'disaster costs' 'z*'")
    right = run_command("search bid.md {query}")
    expect run_command("search all {query}") == right
    with_each_byte_altered(() => expect_right_or_refused("search all {query}", right))
  })
}

test "no damaged byte makes a section seem longer or shorter than it is" with scenarios {
  set_time_limit(120s)
  with_tool(() => {
    // These two lengths share a class, so it takes their page to tell them apart.
    write_file("bid.md", "# A\n{"a ".repeat(31)}\n# B\n{"a ".repeat(32)}")
    expect run_command("index -o all bid.md").exit_code == 0

    right = printed(["bid.md:3-4 (33 words) B"])
    expect run_command("search all a -m 33") == right
    with_each_byte_altered(() => expect_right_or_refused("search all a -m 33", right))
  })
}

test "no damaged byte in an index of the first version gives a wrong answer" with scenarios {
  with_tool(() => {
    write_file("all", version_1_index)
    right = run_command("search all salt --text")

    // Its word lists aren't read, so damage to them changes nothing.
    with_each_byte_altered(() => expect_right_or_refused("search all salt --text", right))
  })
}
