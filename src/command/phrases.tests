// What a phrase runs across, and what stops it.

import random
import server/scenarios { run_command }
import ../main { printed, with_document }
import ../sample_text { random_text }

pub const recovery_bid =
  "# Bid\n## Wrapped\n- We test disaster\n  recovery yearly.\n## Gap\nA disaster\n\n"
    + "Recovery follows.\n## Disaster\nRecovery is quick.\n## Last\nOne disaster\n### Recovery\n## List\n"
    + "- flood disaster\n- recovery of costs\n## Order\nRecovery, disaster and recovery.\n"
    + "## Disaster Recovery\n"

test "a phrase runs on to the next line, but not past a gap, a heading or an item" with scenarios {
  with_document(recovery_bid, source => {
    expect run_command("search {source} 'disaster recovery' -w") == printed([
      "bid.md:19-19 (2 words) Bid > Disaster Recovery",
      "  19: disaster recovery",
      "bid.md:2-4 (6 words) Bid > Wrapped",
      "  3: disaster recovery",
    ])
  })
}

test "a phrase is found across markup, and --where leaves the markup out" with scenarios {
  text = "# Bid\n## Link\nWe hold [ISO](https://iso.org/a_(b)/c) 27001.\n"
    + "## Tag\n<span class=\"x\">ISO</span>\n27001\n## Space\nISO&nbsp;27001\n"
    + "## Note\nISO[^a] 27001 too\n## Label\nOur [ISO][std] 27001 badge\n"
    + "## Line\nOur own [ISO]\{.underline} 27001 badge\n"
  with_document(text, source => {
    expect run_command("search {source} ISO-27001 --where") == printed([
      "bid.md:7-8 (4 words) Bid > Space\n  8: iso 27001",
      "bid.md:9-10 (5 words) Bid > Note\n  10: iso 27001",
      "bid.md:11-12 (6 words) Bid > Label\n  12: iso 27001",
      "bid.md:4-6 (7 words) Bid > Tag\n  5: iso 27001",
      "bid.md:13-14 (7 words) Bid > Line\n  14: iso 27001",
      "bid.md:2-3 (11 words) Bid > Link\n  3: iso 27001",
    ])
  })
}

test "markup's own words are searched, and not all that's in brackets is markup" with scenarios {
  text = "# Bid\n## Hosting\nWe test <u>disaster</u> recovery each spring.\n"
    + "## List\n<ul><li>flood disaster</li><li>recovery of costs</li></ul>\n"
    + "## Gap\nA disaster\n<br>\nRecovery follows.\n"
    + "## Aside\nOur disaster (and flood) recovery plan.\n"
    + "## Sizes\nA disaster < 3 days, or > recovery time.\n"
    + "## Site\nSee [us](https://example.org).\n"
  with_document(text, source => {
    expect run_command("search {source} 'disaster recovery|example.org'")
      == printed(["bid.md:14-15 (6 words) Bid > Site", "bid.md:2-3 (9 words) Bid > Hosting"])
  })
}

test "an embedded picture is neither searched nor counted, but is printed" with scenarios {
  contact = "## Contact\nCall Bob.\n\n[image1]: <data:image/png;base64,iVBOR/sla+w0K/Gg==>\n"
  with_document("# Bid\n## Support\nOur SLA is strict.\n{contact}", source => {
    expect run_command("search {source} sla") == printed(["bid.md:2-3 (5 words) Bid > Support"])
    expect run_command("search {source} bob --text")
      == printed(["bid.md:4-7 (8 words) Bid > Contact", contact])
  })
}

test "what's inside a picture changes no answer, whatever is around it" (seed: u64) with scenarios {
  var rng = random.new(seed)
  parts = List.filled_by(4, _ => {
    // This is the first character after a picture, and can't be part of one.
    ["é", "\u{ad}", "—", ">", ")", "\n", " ", ";", "-"][rng.below(9)]
      + random_text(edit rng, 30)
      + ["", "<img src=a", "![a](", "[^a"][rng.below(4)]
  })

  var answers = Set<Text>()
  for max_size in [0, 3, 100] {
    var text = ""
    for part in parts {
      text.add("{part};base64,")
      for _ in 0..rng.below(max_size + 1) {
        text.add(["a", "The", "z9", "base64", "/", "+", "="][rng.below(7)])
      }
    }

    with_document(text, source => {
      searches = ["a", "'th*' z9", "é -m 9", "'base64 é|base64 a|the a|a the' -w"]
      found = searches.map(each => run_command("search {source} {each}"))

      // A title is shown as it's written, so the trails are left out.
      lines = found.flat_map(
        each => (each.stdout + each.stderr).lines().map(line => copy line.cut(')').0)
      )
      answers.add(lines.join("\n"))
    })
  }

  expect answers.size == 1
}

test "prose in HTML or a quote may wrap before a year, but an item stops a phrase" with scenarios {
  text = "# Bid\n## Plan\n<p>We finish in March\n2027. Then we hand over.</p>\n\n"
    + "## Praise\n- > They finished in March\n  > 2027. We were pleased.\n\n"
    + "## Promise\n> We finish\nin March\n> 2027. Then we leave.\n\n"
    + "## Years\n> 2026. Start in March\n> 2027. Finish\n"
  with_document(text, source => {
    expect run_command("search {source} 'March 2027'") == printed([
      "bid.md:6-8 (9 words) Bid > Praise",
      "bid.md:10-13 (9 words) Bid > Promise",
      "bid.md:2-4 (12 words) Bid > Plan",
    ])
  })
}

test "a year under a closed tag or outside a quote, or a touching link, stops a phrase"
    with scenarios {
  text = "# Bid\n## Closed\n<p>We start in March</p>\n2027. Then we hand over.\n\n"
    + "## Lazy\n> We finish in March\n2027. Then we leave.\n\n"
    + "## Nested\n> - > We paid in March\n>   > 2027. Thank you.\n\n"
    + "## Touching\nSee[^1][recovery](a.md) plan.\n\n"
    + "## Spaced\nSee[^1] [recovery](a.md) <!-- check --> plan.\n"
  with_document(text, source => {
    expect run_command("search {source} 'march 2027|recovery plan' --where") == printed([
      "bid.md:10-12 (8 words) Bid > Nested\n  11: march 2027",
      "bid.md:17-18 (8 words) Bid > Spaced\n  18: recovery plan",
    ])
  })
}

test "a document's first line, a zero and a quoted list don't mislead a phrase" with scenarios {
  with_document("\u{feff}rock\r\n> salt\r\n> - ice\r\n\r\n\u{0}dry\u{0}grit", source => {
    expect run_command("search {source} 'rock salt' 'salt ice|dry grit' -w")
      == printed(["bid.md:1-5 (5 words) (whole document)", "  1: rock salt", "  5: dry grit"])
  })
}
