// Which files are searched, and which are refused.

import server/scenarios { read_file_bytes, run_command, write_file }
import ../main { printed, stopped, stopped_at_zero, with_saved_index, with_tool }

test "a folder's Markdown files are searched in the order of their names" with scenarios {
  with_tool(() => {
    for name in ["b.md", "a/z.MARKDOWN", "c.txt", ".d.md", "a/.git/e.md"] {
      write_file("bids/{name}", "# Salt")
    }

    expect run_command("search bids salt")
      == printed(["bids/a/z.MARKDOWN:1-1 (1 word) Salt", "bids/b.md:1-1 (1 word) Salt"])

    write_file("bids/f.md", "ice")
    expect run_command("search bids salt ice") == stopped(1, "no one document has all the words")
  })
}

test "a folder's other files are neither searched nor replaced" with scenarios {
  with_tool(() => {
    write_file("bids/b.md", "# Beta\nSalt spread.\n")
    write_file("bids/a/z.markdown", "# Zeta\r\nSalt stored.\r\n")
    write_file("bids/c.txt", "# Text\nSalt.\n")
    write_file("bids/.d.md", "# Hidden\nSalt.\n")
    write_file("bids/empty.md", "")
    expect run_command("search bids salt")
      == printed(["bids/a/z.markdown:1-2 (3 words) Zeta", "bids/b.md:1-2 (3 words) Beta"])
    expect run_command("search bids 'salt spread' 'stor*'")
      == stopped(1, "no one document has all the words")
    expect run_command("index --out bids/c.txt bids")
      == stopped(2, "bids/c.txt isn't an index, so it won't be replaced")
  })
}

test "the first document that can't be read is the one that's reported" with scenarios {
  with_tool(() => {
    for number in 10..40 {
      write_file("bids/{number}.md", [u8('s'), if number < 15 { 's' } else { 0xe9 }])
    }

    for command in ["search bids s", "index -o all bids"] {
      expect run_command(command) == stopped(2, "bids/15.md: it isn't UTF-8 text")
    }
  })
}

test "UTF-16 with no byte-order mark stops the search of its folder" with scenarios {
  with_tool(() => {
    write_file("bids/a.md", "# A\nstaff\n")
    write_file("bids/wide.md", "# B\nstaff\n".bytes.flat_map(byte => [byte, 0]))
    expect run_command("search bids staff") == stopped_at_zero("bids/wide.md")
  })
}

test "a document is refused just if its first or second byte is zero" with scenarios {
  with_saved_index(() => {
    saved = read_file_bytes("all")
    start = [each(u8(0), 'a'), each(u8(0), 'a'), each(u8(0), 'a')]
    text = concat([start, " salt".repeat(each(1, 40))])
    write_file("bids/a.md", "salt")
    write_file("bids/b.md", text)
    for source in ["bids/b.md", "bids"] {
      for command in ["search -n 1 {source} salt", "index -o all {source}"] {
        if start[0] == 0 or start[1] == 0 {
          expect run_command(command) == stopped_at_zero("bids/b.md")
          expect read_file_bytes("all") == saved
        } else {
          expect run_command(command).exit_code == 0
        }
      }
    }
  })
}

test "an index that was wiped is never searched, whatever is left of its size" with scenarios {
  with_tool(() => {
    for size in 1..=20 {
      write_file("all", List.filled(size, u8(0)))
      expect run_command("search all salt") == stopped_at_zero("all")
    }
  })
}

test "an empty file can't be searched alone, but may be in a folder" with scenarios {
  with_tool(() => {
    write_file("bids/a.md", "")
    expect run_command("search bids/a.md salt") == stopped(2, "bids/a.md is empty")
    expect run_command("search bids salt") == stopped(1, "not in any document: salt")
  })
}

test "a file that starts with zeros is neither searched nor replaced" with scenarios {
  with_tool(() => {
    write_file("all", concat([[u8(0); 16], "salt"]))
    expect run_command("search all salt") == stopped_at_zero("all")
    expect run_command("index -o all bid.md")
      == stopped(2, "all isn't an index, so it won't be replaced")

    write_file("all", "A \u{0}document may have a stray zero, and salt.")
    expect run_command("search all salt").exit_code == 0
  })
}
