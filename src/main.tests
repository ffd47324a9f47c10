// These tests run the real main on a simulated machine.
import random
import server/scenarios {
  CommandResult, check_all_or_nothing, check_concurrent, read_file, read_file_bytes, run_command,
  start_command, write_file,
}
import ./model
import ./sample_text { random_text }

const bid = """
  Draft
  # Roads
  ## Winter
  We salt the ice.
  ### Depots
  Salt is kept dry.
  ## Summer
  We mow.
  # Price
  Salt is extra.
  """

fn with_tool(scene: fn()) {
  scenarios.run(main, autostart: false, files: [("bid.md", bid)], scene)
}

// Saves the text as bid.md, and passes `scene` that name and then the name of an index of it.
fn with_document(text: Str, scene: fn(Str)) {
  with_tool(() => {
    write_file("bid.md", text)
    expect run_command("index -o all bid.md").exit_code == 0
    for source in ["bid.md", "all"] { scene(source) }
  })
}

fn printed(lines: [Str]) -> CommandResult { CommandResult { stdout: lines.join("\n") + "\n" } }

fn stopped(exit_code: u8, message: Str) -> CommandResult {
  CommandResult { exit_code, stderr: "tightest: {message}\n" }
}

test "a section is only returned if none of its subsections would do" with scenarios {
  with_tool(() => {
    expect run_command("search bid.md salt")
      == printed(["bid.md:9-10 (4 words) Price", "bid.md:5-6 (5 words) Roads > Winter > Depots"])
    expect run_command("search bid.md ice dry") == printed(["bid.md:3-6 (10 words) Roads > Winter"])
    expect run_command("search bid.md roads mow") == printed(["bid.md:2-8 (14 words) Roads"])
    expect run_command("search bid.md mow extra")
      == printed(["bid.md:1-10 (19 words) (whole document)"])
  })
}

test "a rare word may come after a common one" with scenarios {
  text = "# Bid\n\n## One\n\nThe plan.\n\nThe team.\n\n## Two\n\nThe escrow.\n\nThe fee.\n\n"
    + "## Three\n\nThe end.\n"
  with_document(text, source => {
    expect run_command("search {source} the escrow") == printed(["bid.md:9-13 (5 words) Bid > Two"])
  })
}

test "--limit keeps the shortest sections, and --text prints them" with scenarios {
  with_tool(() => {
    expect run_command("search bid.md salt --limit 1 --text")
      == printed(["bid.md:9-10 (4 words) Price", "# Price", "Salt is extra.", ""])
    expect run_command("search -n {Int.max_value()} bid.md salt")
      == run_command("search bid.md salt")
    expect run_command("search -n 0 bid.md salt").exit_code == 2
  })
}

// Fills the folder bids, and saves an index of it as all.
fn write_random_bids(edit rng: random.Rng) -> List<(Text, model.Node)> {
  var documents = List<(Text, model.Node)>()
  for number in 0..=rng.below(4) {
    root = model.random_node(edit rng)
    write_file("bids/{number}.md", root.lines.join(if number == 1 { "\r\n" } else { "\n" }))
    documents.push(("bids/{number}.md", root))
  }

  expect run_command("index -o all bids").exit_code == 0
  documents
}

// Searches what `write_random_bids` wrote, both as a folder and as an index.
fn check_against_model(
  documents: [(Text, model.Node)],
  query: [Text],
  limit: Int?,
  shows_where: Bool = false,
  min_words: Int? = none,
) {
  stdout =
    model.expected_output(documents, query, limit else no_limit, shows_where, min_words else 0)
  expected = if stdout.is_empty() {
    stopped(1, model.expected_reason(documents, query))
  } else {
    CommandResult { stdout }
  }

  var options = "--text"
  if limit is some(count) { options.add(" -n {count}") }
  if min_words is some(count) { options.add(" -m {count}") }
  if shows_where { options.add(" -w") }
  for source in ["bids", "all"] {
    expect run_command("search {options} {source} '{query.join("' '")}'") == expected
  }
}

test "prints just what the model does for any words" (seed: u64) with scenarios {
  with_tool(() => {
    var rng = random.new(seed), shuffled = copy model.vocabulary
    documents = write_random_bids(edit rng)
    rng.shuffle(edit shuffled)
    for size in 1..=shuffled.size {
      for limit in [none, some(1 + rng.below(4))] {
        check_against_model(documents, shuffled[..size], limit)
      }
    }
  })
}

test "prints just what the model does for any terms and minimum" (seed: u64) with scenarios {
  with_tool(() => {
    var rng = random.new(seed)
    documents = write_random_bids(edit rng)
    for size in [1, 1, 2, 2, 3] {
      query = List.filled_by(size, _ => model.random_term(edit rng))
      limit = if rng.below(2) == 0 { none } else { some(1 + rng.below(4)) }
      for shows_where in [false, true] { check_against_model(documents, query, limit, shows_where) }

      min_words = documents[rng.below(documents.size)].1.random_minimum(edit rng)
      check_against_model(documents, query, limit, shows_where: rng.below(2) == 0, min_words)
    }
  })
}

// An index joins ties when a shelf has hundreds of hits, and drops hits by their rough lengths.
test "a long listing with many ties is right with each mix of options" with scenarios {
  with_tool(() => {
    var expected = List<(Int, Text, Text, Text)>()
    for name in ["bids/a.md", "bids/b.md"] {
      var text = ""
      for n in 0..420 {
        length = if n % 10 == 3 { 70 - n % 7 } else { 3 + n % 2 }
        section = "# Part {n}\nsalt{" x".repeat(length - 3)}\n"
        summary = "{name}:{2 * n + 1}-{2 * n + 2} ({length} words) Part {n}\n"
        expected.push((length, summary, section, "  {2 * n + 2}: salt\n"))
        text.add(section)
      }

      write_file(name, text)
    }

    expected.sort_by(each => each.0)
    expect run_command("index -o all bids").exit_code == 0

    source = each("bids", "all")
    for limit in [none, some(1), some(419), some(421), some(790), some(841)] {
      search = "search {source} salt {limit.map(n => "--limit {n}") else ""}"
      shown = expected.first_items(limit else expected.size)
      expect run_command(search).stdout == shown.map(each => each.1).join("")
      expect run_command("{search} --text").stdout
        == shown.map(each => "{each.1}{each.2}\n").join("")
      expect run_command("{search} --where").stdout == shown.map(each => each.1 + each.3).join("")
    }
  })
}

test "a section that ends in unclosed code has no line past the file's last" with scenarios {
  with_tool(() => {
    write_file("bid.md", "# Grit\n```\nsalt\n")
    expect run_command("search bid.md salt") == printed(["bid.md:1-3 (2 words) Grit"])
  })
}

const staffing_bid = """
  # Bid

  ## Staffing

  Each monthly report gives:

  - # of staff on site
  - # of incidents

  The site manager signs the report.

  ## Pricing

  The fee is fixed.

  """

test "a bullet that starts with a hash stays in its section, and out of trails" with scenarios {
  with_document(staffing_bid, source => {
    expect run_command("search {source} staff manager")
      == printed(["bid.md:3-10 (17 words) Bid > Staffing"])
    expect run_command("search {source} fee") == printed(["bid.md:12-14 (5 words) Bid > Pricing"])
  })
}

test "a numbered heading keeps the bullets with hashes below it" with scenarios {
  text = "# Bid\n\n1. ## Scope\n\n   We report:\n\n   * # of visits\n   + ## of calls\n\n"
    + "2. ## Terms\n\n   We report yearly.\n"
  with_document(text, source => {
    expect run_command("search {source} report")
      == printed(["bid.md:10-12 (5 words) Bid > Terms", "bid.md:3-8 (8 words) Bid > Scope"])
  })
}

test "front matter, code and comments have no headings, and a title may be empty" with scenarios {
  text = "---\ntitle: Draft\n# salt\n---\n# Bid\n###\n```sh\n# salt grit\n```\n##### Depot\n"
    + "<!--\n# no\n-->\nSalt and grit.\n\nFees\n----\nGrit is extra, and so is salt.\n"
  with_document(text, source => {
    expect run_command("search {source} salt grit") == printed([
      "bid.md:10-14 (5 words) Bid > (untitled) > Depot",
      "bid.md:16-18 (8 words) Bid > Fees",
    ])
  })
}

const pandoc_table = "  ----------\n  Name  Role\n  ----- ----\n  Bob   Lead\n  ----------\n"

test "the last row of an indented table isn't a heading" with scenarios {
  text = "# Bid\n## Team\n\n{pandoc_table}\n### Training\n\nFees\n----\nTraining is free.\n\n"
    + "1. Terms\n   -----\n   Training is held on site.\n"
  with_document(text, source => {
    expect run_command("search {source} training") == printed([
      "bid.md:10-10 (1 word) Bid > Team > Training",
      "bid.md:12-14 (4 words) Bid > Fees",
      "bid.md:16-18 (7 words) Bid > Terms",
    ])
  })
}

test "an index of converted bids reads their markup, pictures and tables" with scenarios {
  with_tool(() => {
    write_file(
      "bids/a.md",
      "# Alpha\n## Labs\n![Map](data:image/png;base64,AA/bb+cc/dd+ee/ff==) R&amp;D staff\n"
        + "## Fees\nFixed.\n",
    )
    write_file(
      "bids/b.md",
      "# Beta\n## Team\n\n{pandoc_table}\n### Research\n"
        + "Our <b>R&D</b> staff work in two labs by the harbor.\n",
    )
    expect run_command("index --out bids.index bids") == printed(["indexed 2 documents"])
    expect run_command("search {each("bids", "bids.index")} 'R&D staff' --where") == printed([
      "bids/a.md:2-3 (10 words) Alpha > Labs\n  3: r d staff",
      "bids/b.md:10-11 (14 words) Beta > Team > Research\n  11: r d staff",
    ])
  })
}

test "CO₂ and CO2 find each other, and neither is Co." with scenarios {
  text = "# Bid\n\n## Carbon\n\nWe cut CO₂ emissions and H₂O use.\n\n## Partners\n\n"
    + "Smith & Co. audit emissions.\n\n## Fleet\n\nOur CO2 emissions are low.\n"
  with_document(text, source => {
    for carbon in ["CO₂", "CO2"] {
      expect run_command("search {source} {carbon} emissions")
        == printed(["bid.md:11-13 (6 words) Bid > Fleet", "bid.md:3-5 (8 words) Bid > Carbon"])
    }

    expect run_command("search {source} co") == printed(["bid.md:7-9 (5 words) Bid > Partners"])
  })
}

test "a footnote's mark isn't part of its word, and text is printed as written" with scenarios {
  text = "# Bid\n\n## CO₂ Records\n\nThey are encrypted¹ at rest.\n\n## Partners\n\n"
    + "Smith & Co. hold encrypted copies.\n"
  with_document(text, source => {
    expect run_command("search {source} co2 encrypted --text") == printed([
      "bid.md:3-5 (7 words) Bid > CO₂ Records",
      "## CO₂ Records\n\nThey are encrypted¹ at rest.\n",
    ])
  })
}

test "a term is split into words as a document is" with scenarios {
  with_tool(() => {
    expect run_command("search bid.md 'DRY!' '(ice),' '&' dry")
      == run_command("search bid.md ice dry")
  })
}

const recovery_bid =
  "# Bid\n## Wrapped\n- We test disaster\n  recovery yearly.\n## Gap\nA disaster\n\n"
    + "Recovery follows.\n## Disaster\nRecovery is quick.\n## Last\nOne disaster\n### Recovery\n## List\n"
    + "- flood disaster\n- recovery of costs\n## Order\nRecovery, disaster and recovery.\n"
    + "## Disaster Recovery\n"

test "a phrase runs on to the next line, but not past a gap, a heading or an item" with scenarios {
  with_document(recovery_bid, source => {
    expect run_command("search {source} 'disaster recovery' -w") == printed([
      "bid.md:19-19 (2 words) Bid > Disaster Recovery",
      "  19: disaster recovery",
      "bid.md:2-4 (6 words) Bid > Wrapped",
      "  3: disaster recovery",
    ])
  })
}

test "a phrase is found across markup, and --where leaves the markup out" with scenarios {
  text = "# Bid\n## Link\nWe hold [ISO](https://iso.org/a_(b)/c) 27001.\n"
    + "## Tag\n<span class=\"x\">ISO</span>\n27001\n## Space\nISO&nbsp;27001\n"
    + "## Note\nISO[^a] 27001 too\n## Label\nOur [ISO][std] 27001 badge\n"
    + "## Line\nOur own [ISO]\{.underline} 27001 badge\n"
  with_document(text, source => {
    expect run_command("search {source} ISO-27001 --where") == printed([
      "bid.md:7-8 (4 words) Bid > Space\n  8: iso 27001",
      "bid.md:9-10 (5 words) Bid > Note\n  10: iso 27001",
      "bid.md:11-12 (6 words) Bid > Label\n  12: iso 27001",
      "bid.md:4-6 (7 words) Bid > Tag\n  5: iso 27001",
      "bid.md:13-14 (7 words) Bid > Line\n  14: iso 27001",
      "bid.md:2-3 (11 words) Bid > Link\n  3: iso 27001",
    ])
  })
}

test "markup's own words are searched, and not all that's in brackets is markup" with scenarios {
  text = "# Bid\n## Hosting\nWe test <u>disaster</u> recovery each spring.\n"
    + "## List\n<ul><li>flood disaster</li><li>recovery of costs</li></ul>\n"
    + "## Gap\nA disaster\n<br>\nRecovery follows.\n"
    + "## Aside\nOur disaster (and flood) recovery plan.\n"
    + "## Sizes\nA disaster < 3 days, or > recovery time.\n"
    + "## Site\nSee [us](https://example.org).\n"
  with_document(text, source => {
    expect run_command("search {source} 'disaster recovery|example.org'")
      == printed(["bid.md:14-15 (6 words) Bid > Site", "bid.md:2-3 (9 words) Bid > Hosting"])
  })
}

test "an embedded picture is neither searched nor counted, but is printed" with scenarios {
  contact = "## Contact\nCall Bob.\n\n[image1]: <data:image/png;base64,iVBOR/sla+w0K/Gg==>\n"
  with_document("# Bid\n## Support\nOur SLA is strict.\n{contact}", source => {
    expect run_command("search {source} sla") == printed(["bid.md:2-3 (5 words) Bid > Support"])
    expect run_command("search {source} bob --text")
      == printed(["bid.md:4-7 (8 words) Bid > Contact", contact])
  })
}

test "what's inside a picture changes no answer, whatever is around it" (seed: u64) with scenarios {
  var rng = random.new(seed)
  parts = List.filled_by(4, _ => {
    // This is the first character after a picture, and can't be part of one.
    ["é", "\u{ad}", "—", ">", ")", "\n", " ", ";", "-"][rng.below(9)]
      + random_text(edit rng, 30)
      + ["", "<img src=a", "![a](", "[^a"][rng.below(4)]
  })

  var answers = Set<Text>()
  for max_size in [0, 3, 100] {
    var text = ""
    for part in parts {
      text.add("{part};base64,")
      for _ in 0..rng.below(max_size + 1) {
        text.add(["a", "The", "z9", "base64", "/", "+", "="][rng.below(7)])
      }
    }

    with_document(text, source => {
      searches = ["a", "'th*' z9", "é -m 9", "'base64 é|base64 a|the a|a the' -w"]
      found = searches.map(each => run_command("search {source} {each}"))

      // A title is shown as it's written, so the trails are left out.
      lines = found.flat_map(
        each => (each.stdout + each.stderr).lines().map(line => copy line.cut(')').0)
      )
      answers.add(lines.join("\n"))
    })
  }

  expect answers.size == 1
}

test "prose in HTML or a quote may wrap before a year, but an item stops a phrase" with scenarios {
  text = "# Bid\n## Plan\n<p>We finish in March\n2027. Then we hand over.</p>\n\n"
    + "## Praise\n- > They finished in March\n  > 2027. We were pleased.\n\n"
    + "## Promise\n> We finish\nin March\n> 2027. Then we leave.\n\n"
    + "## Years\n> 2026. Start in March\n> 2027. Finish\n"
  with_document(text, source => {
    expect run_command("search {source} 'March 2027'") == printed([
      "bid.md:6-8 (9 words) Bid > Praise",
      "bid.md:10-13 (9 words) Bid > Promise",
      "bid.md:2-4 (12 words) Bid > Plan",
    ])
  })
}

test "a year under a closed tag or outside a quote, or a touching link, stops a phrase"
    with scenarios {
  text = "# Bid\n## Closed\n<p>We start in March</p>\n2027. Then we hand over.\n\n"
    + "## Lazy\n> We finish in March\n2027. Then we leave.\n\n"
    + "## Nested\n> - > We paid in March\n>   > 2027. Thank you.\n\n"
    + "## Touching\nSee[^1][recovery](a.md) plan.\n\n"
    + "## Spaced\nSee[^1] [recovery](a.md) <!-- check --> plan.\n"
  with_document(text, source => {
    expect run_command("search {source} 'march 2027|recovery plan' --where") == printed([
      "bid.md:10-12 (8 words) Bid > Nested\n  11: march 2027",
      "bid.md:17-18 (8 words) Bid > Spaced\n  18: recovery plan",
    ])
  })
}

const sites =
  "# Sites\n## Bonn\nThe Straße has a café.\n## Bern\nOur cafeteria is on Strassburg Road.\n"
    + "## Basel\nStras Cafe\n## Linz\nThe Hauptstraße cafe.\n## Graz\nA STRAẞE cafe.\n"

test "a beginning ignores case and ligatures, but not accents" with scenarios {
  with_document(sites, source => {
    expect run_command("search {source} 'STRAS*' 'cafe*' --where") == printed([
      "bid.md:6-7 (3 words) Sites > Basel\n  7: stras\n  7: cafe",
      "bid.md:10-11 (4 words) Sites > Graz\n  11: strasse\n  11: cafe",
      "bid.md:4-5 (7 words) Sites > Bern\n  5: strassburg\n  5: cafeteria",
    ])
  })
}

test "--where shows each term's first match, as the document has it" with scenarios {
  text = "# Bid\n\n## Hosting\n\nOur disaster recovery plan is tested yearly.\n"
    + "All backups are encrypted before they are stored.\n\n## Floods\n\n"
    + "After a disaster, encrypted copies speed economic recovery.\n"
  with_document(text, source => {
    expect run_command("search {source} 'disaster recovery' 'backup*|copies' 'encrypt*' --where")
      == printed([
        "bid.md:3-6 (16 words) Bid > Hosting",
        "  5: disaster recovery",
        "  6: backups",
        "  6: encrypted",
      ])
  })
}

test "--where has one line for terms that are alike, and comes before the text" with scenarios {
  security = "## Security\n\nWe are certified to\n**ISO** 27001 & audited.\n"
  with_document(
    "# Bid\n\n## Quality\n\nWe hold ISO 9001, supplier 27001.\n\n{security}",
    source => {
      query = "ISO-27001 '&' 'iso 27001' 'cert*|certified to' 27001"
      expect run_command("search {source} {query} --where --text") == printed([
        "bid.md:7-10 (8 words) Bid > Security",
        "  10: iso 27001\n  9: certified\n  10: 27001",
        security,
      ])
    },
  )
}

test "any alternative will do, and a term that's nowhere is spelled out" with scenarios {
  with_tool(() => {
    write_file(
      "bids/a.md",
      "# Alpha\n\n## Support\n\n### Targets\n\nService levels are set in the SLA.\n\n"
        + "### Reports\n\nWe report monthly.\n\n## Fees\n\nThe level of service is fixed.\n",
    )
    write_file(
      "bids/b.md",
      "# Beta\n\n## Desk\n\nSLA reporting is weekly.\n\n## Field\n\nEach service level is "
        + "reported to the board in writing at the end of every calendar quarter.\n",
    )
    expect run_command("index --out all.index bids") == printed(["indexed 2 documents"])

    source = each("bids", "all.index")
    expect run_command("search {source} 'sla|service level*' 'report*' --limit 2 --where")
      == printed([
        "bids/b.md:3-5 (5 words) Beta > Desk\n  5: sla\n  5: reporting",
        "bids/a.md:3-11 (13 words) Alpha > Support\n  7: service levels\n  9: reports",
      ])

    expect run_command("search {source} 'Level-Service | Zinc*' sla 'monthly report'")
      == stopped(1, "not in any document: level service|zinc*, monthly report")
  })
}

test "a document's first line, a zero and a quoted list don't mislead a phrase" with scenarios {
  with_document("\u{feff}rock\r\n> salt\r\n> - ice\r\n\r\n\u{0}dry\u{0}grit", source => {
    expect run_command("search {source} 'rock salt' 'salt ice|dry grit' -w")
      == printed(["bid.md:1-5 (5 words) (whole document)", "  1: rock salt", "  5: dry grit"])
  })
}

const hosting_bid = """
  # Bid
  ## Hosting
  We run two sites and test recovery each spring.
  ### Disaster Recovery
  ## Support
  The help desk is open all week.
  ### Escalation
  #### Night Calls
  Ring the duty manager.
  ## Pricing
  Disaster recovery is included in the yearly fee.

  """

test "a section that's too short gives way to the nearest that's long enough" with scenarios {
  with_document(hosting_bid, source => {
    expect run_command("search {source} 'disaster recovery' --min-words 9")
      == printed(["bid.md:10-11 (9 words) Bid > Pricing", "bid.md:2-4 (12 words) Bid > Hosting"])
    expect run_command("search {source} duty manager -m 8 --text") == printed([
      "bid.md:5-9 (15 words) Bid > Support",
      "## Support\nThe help desk is open all week.\n### Escalation\n#### Night Calls",
      "Ring the duty manager.\n",
    ])
  })
}

test "--where gives each term's first match in the wider section" with scenarios {
  with_document(hosting_bid, source => {
    expect run_command("search {source} disaster 'recover*' -m 3 --where") == printed([
      "bid.md:10-11 (9 words) Bid > Pricing\n  11: disaster\n  11: recovery",
      "bid.md:2-4 (12 words) Bid > Hosting\n  4: disaster\n  3: recovery",
    ])
  })
}

test "a wider section is listed once, and not if one of its subsections would do" with scenarios {
  with_document(hosting_bid, source => {
    expect run_command("search {source} 'disaster recovery' -m 10")
      == printed(["bid.md:2-4 (12 words) Bid > Hosting"])
    expect run_command("search {source} the -m 9")
      == printed(["bid.md:10-11 (9 words) Bid > Pricing", "bid.md:5-9 (15 words) Bid > Support"])
    expect run_command("search {source} 'disaster recovery' -m 13")
      == printed(["bid.md:1-11 (37 words) Bid"])
  })

  with_document("# Bid\n## A\nsalt\n## B\nsalt the ice\n## C\nsalt\n", source => {
    expect run_command("search {source} salt -m 3") == printed(["bid.md:4-5 (4 words) Bid > B"])
  })
}

test "a short match goes unlisted if a section beside it would do" with scenarios {
  text = "# Bid\n## Hosting\n### Disaster Recovery\n### Tests\n"
    + "We test disaster recovery at both sites each spring.\n"
  with_document(text, source => {
    expect run_command("search {source} 'disaster recovery' -m 5")
      == printed(["bid.md:4-5 (10 words) Bid > Hosting > Tests"])
  })
}

test "a minimum, a limit and --where agree on lengths that are a word apart" with scenarios {
  routine = "we test each site in spring and log the fault found then"
  long = "{routine} fix it within one week {routine}"
  with_tool(() => {
    write_file(
      "bids/a.md",
      "# Alpha\n## Long\nDisaster recovery {long} fix it within.\n"
        + "## Short\nDisaster recovery {long}.\n",
    )
    write_file(
      "bids/b.md",
      "# Beta\n## Mid\nOur disaster recoveries {long} fix.\n"
        + "## Exact\nFor disaster recovery {long}.\n",
    )
    expect run_command("index --out bids.index bids") == printed(["indexed 2 documents"])

    source = each("bids", "bids.index")
    expect run_command("search {source} 'disaster recover*' --min-words 33 --limit 2 --where")
      == printed([
        "bids/b.md:4-5 (33 words) Beta > Exact\n  5: disaster recovery",
        "bids/b.md:2-3 (34 words) Beta > Mid\n  3: disaster recoveries",
      ])
  })
}

test "widening goes as far as the whole document, and then says why it stopped" with scenarios {
  with_document("Draft for review\n# Backups\nKept offsite.\n# Staff\nTwo engineers.\n", source => {
    for enough in [4, 9] {
      expect run_command("search {source} offsite --min-words {enough}")
        == printed(["bid.md:1-5 (9 words) (whole document)"])
    }

    for query in ["offsite", "'kept offsite'", "'kept off*' staff -w"] {
      for too_many in [10, Int.max_value()] {
        expect run_command("search {source} {query} --min-words {too_many}")
          == stopped(1, "no section with all the words is long enough")
      }
    }

    expect run_command("search {source} staff 'offsite kept' -m 10")
      == stopped(1, "not in any document: offsite kept")
  })
}

test "--limit counts the results that are left after widening" with scenarios {
  with_tool(() => {
    write_file(
      "bids/harbor.md",
      "# Harbor\n## Security\nGuards patrol the gate at night.\n### Backups\nAll encrypted.\n"
        + "## Fees\nFixed.\n",
    )
    write_file(
      "bids/library.md",
      "# Library\n## Data\nEach backup is encrypted and kept for a year.\n## Rooms\nThree.\n",
    )
    write_file("bids/tiny.md", "# Backup encrypted\n")
    expect run_command("index --out bids.index bids") == printed(["indexed 3 documents"])

    source = each("bids", "bids.index")
    expect run_command("search {source} 'backup*' encrypted -m 5 --limit 2") == printed([
      "bids/harbor.md:2-5 (10 words) Harbor > Security",
      "bids/library.md:2-3 (10 words) Library > Data",
    ])

    expect run_command("search {source} guards rooms -m 99")
      == stopped(1, "no one document has all the words")
  })
}

test "a minimum has to be a whole number of at least 1" with scenarios {
  with_document(hosting_bid, source => {
    for typed in ["0", "-1", "2.5", "ten", "''", ""] {
      ran = run_command("search {source} recovery --min-words {typed}")
      expect ran.exit_code == 2 and ran.stdout == "" and ran.stderr.contains("--min-words")
    }

    expect run_command("search {source} recovery -m 1") == run_command("search {source} recovery")
  })
}

test "a term with a mistake is given back as it was typed" with scenarios {
  with_document(bid, source => {
    expect run_command("search {source} salt '*crypted'")
      == stopped(2, "a * can only come at the end of a word: *crypted")
    expect run_command("search {source} 'Salt | ' ice")
      == stopped(2, "each side of a | needs a word: Salt | ")
    expect run_command("search {source} '\{\"a|'")
      == stopped(2, "each side of a | needs a word: \{\"a|")
  })
}

test "a folder's Markdown files are searched in the order of their names" with scenarios {
  with_tool(() => {
    for name in ["b.md", "a/z.MARKDOWN", "c.txt", ".d.md", "a/.git/e.md"] {
      write_file("bids/{name}", "# Salt")
    }

    expect run_command("search bids salt")
      == printed(["bids/a/z.MARKDOWN:1-1 (1 word) Salt", "bids/b.md:1-1 (1 word) Salt"])

    write_file("bids/f.md", "ice")
    expect run_command("search bids salt ice") == stopped(1, "no one document has all the words")
  })
}

test "a folder's other files are neither searched nor replaced" with scenarios {
  with_tool(() => {
    write_file("bids/b.md", "# Beta\nSalt spread.\n")
    write_file("bids/a/z.markdown", "# Zeta\r\nSalt stored.\r\n")
    write_file("bids/c.txt", "# Text\nSalt.\n")
    write_file("bids/.d.md", "# Hidden\nSalt.\n")
    write_file("bids/empty.md", "")
    expect run_command("search bids salt")
      == printed(["bids/a/z.markdown:1-2 (3 words) Zeta", "bids/b.md:1-2 (3 words) Beta"])
    expect run_command("search bids 'salt spread' 'stor*'")
      == stopped(1, "no one document has all the words")
    expect run_command("index --out bids/c.txt bids")
      == stopped(2, "bids/c.txt isn't an index, so it won't be replaced")
  })
}

test "each way of finding nothing says why" with scenarios {
  with_tool(() => {
    expect run_command("search bid.md sal ice grit") == stopped(1, "not in any document: sal, grit")
    expect run_command("search bid.md '?!'") == stopped(2, "the query has no letters or digits")
    expect run_command("search x.md salt") == stopped(2, "x.md: no such file or folder")
    expect run_command("search bid.md").exit_code == 2

    write_file("old.md", [u8('s'), 0xe9])
    expect run_command("search old.md s") == stopped(2, "old.md: it isn't UTF-8 text")
  })
}

test "a reader that goes away ends the tool with 141" with scenarios {
  with_tool(() => {
    process = start_command("search bid.md salt")
    process.close_output()
    expect process.wait_for_exit(1m) == 141
  })
}

test "an index keeps documents in the order given, and each only once" with scenarios {
  with_tool(() => {
    for name in ["a.md", "b.md"] { write_file("bids/{name}", "# Salt") }
    expect run_command("index -o all bids/b.md bids ./bids/a.md")
      == printed(["indexed 2 documents"])

    write_file("bids/a.md", "This edit comes too late for the index.")
    expect run_command("search all salt")
      == printed(["bids/b.md:1-1 (1 word) Salt", "bids/a.md:1-1 (1 word) Salt"])
  })
}

test "an index only ever replaces an index" with scenarios {
  with_tool(() => {
    write_file("new.md", "# Grit")
    expect run_command("index -o bid.md new.md")
      == stopped(2, "bid.md isn't an index, so it won't be replaced")
    expect read_file("bid.md") == bid

    expect run_command("index -o all bid.md") == printed(["indexed 1 document"])
    expect run_command("index -o all new.md") == printed(["indexed 1 document"])

    // A run that fails leaves the index as it was.
    write_file("word/bid.docx", "")
    expect run_command("index -o all word") == stopped(2, "word: it has no Markdown files")
    expect run_command("index -o all bid.md all") == stopped(2, "all: it isn't UTF-8 text")
    expect run_command("search all grit") == printed(["new.md:1-1 (1 word) Grit"])
  })
}

test "an index isn't saved where it would be taken for a document" with scenarios {
  with_tool(() => {
    expect run_command("index -o all.md bid.md")
      == stopped(2, "an index can't be named like a Markdown file")
  })
}

// The first release wrote this, from four small documents with awkward starts and ends.
const version_1_index: [u8] = embed "../test/data/version-1.index"

test "an index of the first version gives what it always did" with scenarios {
  with_tool(() => {
    write_file("all", version_1_index)
    expect run_command("search all salt --text").stdout
      == "bids/c.md:1-3 (2 words) Grit\n# Grit\n```\nsalt\u{fffd}\n\n"
        + "bids/d.md:1-2 (2 words) Sand\n# Sand\nsalt\u{fffd}\n\n"
        + "bids/a.md:5-6 (4 words) Roads > Price\n## Price\nSalt is extra.\n\n"
        + "bids/a.md:3-4 (5 words) Roads > Winter\n## Winter\nWe salt the ice.\n\n"
    expect run_command("search all draft ice")
      == printed(["bids/a.md:1-6 (11 words) (whole document)"])
    expect run_command("search all salt snow") == stopped(1, "not in any document: snow")
    expect run_command("index -o all bid.md") == printed(["indexed 1 document"])
  })
}

// The first and second versions wrote these indexes of this bid.md, when "CO₂" was the word `co`.
const fleet_bid = "# Bid\n## Fleet\n- # of vans\n\nWe cut CO₂.\n## Partners\nSmith & Co.\n"
const version_1_fleet: [u8] = embed "../test/data/version-1-fleet.index"
const version_2_fleet: [u8] = embed "../test/data/version-2-fleet.index"

// The third wrote this one, before there were phrases or beginnings.
const version_3_fleet: [u8] = embed "../test/data/version-3-fleet.index"

// The fourth wrote this one, when pictures had words.
const version_4_fleet: [u8] = embed "../test/data/version-4-fleet.index"

// This one also has wide.md, which is "CO2" in UTF-16.
const version_1_wide: [u8] = embed "../test/data/version-1-wide.index"

test "an index of the first version gives what its documents give today" with scenarios {
  with_tool(() => {
    write_file("bid.md", fleet_bid)
    write_file("all", version_1_fleet)
    for query in [
      "co2", "co", "fleet vans", "'cut co*' -w", "'vans we'", "'smith|vans' -w", "vans -m 7",
      "vans -m 99",
    ] {
      expect run_command("search all {query}") == run_command("search bid.md {query}")
    }

    write_file("all", version_1_wide)
    expect run_command("search all co2") == stopped_at_zero("wide.md")
  })
}

test "an index of the second to fourth versions is refused, and can be made again" with scenarios {
  with_tool(() => {
    write_file("bid.md", fleet_bid)
    write_file("all", each(version_2_fleet, version_3_fleet, version_4_fleet))
    expect run_command("search all co2")
      == stopped(2, "the index is from another version of this program, so make it again")
    expect run_command("index -o all bid.md") == printed(["indexed 1 document"])
    expect run_command("search all co2") == printed(["bid.md:2-5 (6 words) Bid > Fleet"])
  })
}

// An earlier build wrote this, so a change to the format fails here even if it reads itself back.
const version_5_index: [u8] = embed "../test/data/version-5.index"

test "an index of the fifth version gives what its documents give" with scenarios {
  with_tool(() => {
    depots =
      List.filled_by(18, n => "## Depot {n}\nWe keep <b>rock</b> salt{" dry".repeat(n % 5)}.\n")
    write_file("bids/a.md", "# Roads\n{depots.join("")}")
    write_file("bids/b.md", "# Fleet\n- We cut CO₂\n- Salt is extra\n")
    write_file("all", version_5_index)
    for query in ["salt", "0 17 -t", "'rock salt|co2' -w", "'dr*' -m 11 -n 3 -t", "'co2 salt' we"] {
      expect run_command("search all {query}") == run_command("search bids {query}")
    }
  })
}

test "the first document that can't be read is the one that's reported" with scenarios {
  with_tool(() => {
    for number in 10..40 {
      write_file("bids/{number}.md", [u8('s'), if number < 15 { 's' } else { 0xe9 }])
    }

    for command in ["search bids s", "index -o all bids"] {
      expect run_command(command) == stopped(2, "bids/15.md: it isn't UTF-8 text")
    }
  })
}

// Saves an index of old.md as all.
fn with_saved_index(scene: fn()) {
  with_tool(() => {
    write_file("old.md", "# Salt")
    expect run_command("index -o all old.md").exit_code == 0
    scene()
  })
}

fn saved_index() -> List<u8> { read_file_bytes("all") else panic("the index was saved") }

// Runs `check` with a bit flipped in each byte of the index in turn, and then mends it.
fn with_each_byte_altered(check: fn()) {
  whole = saved_index()
  for at in 0..whole.size {
    var altered = copy whole
    altered[at] ^= 1 << (at % 8)
    write_file("all", altered)
    check()
  }

  write_file("all", whole)
}

fn expect_right_or_refused(search: Str, right: CommandResult) {
  ran = run_command(search)
  expect ran == right or (ran.exit_code == 2 and ran.stdout == "")
}

// `--text` is read as it's printed, so some of the right output may come before the error.
fn expect_right_or_cut_short(search: Str, right: CommandResult) {
  ran = run_command(search)
  expect ran == right or (ran.exit_code == 2 and right.stdout.starts_with(ran.stdout))
}

test "an index that was cut short is refused, and can be made again" with scenarios {
  with_saved_index(() => {
    whole = saved_index()
    write_file("all", whole[..whole.size - 1])
    expect run_command("search all salt") == stopped(2, "the index is damaged, so make it again")
    expect run_command("index -o all old.md") == printed(["indexed 1 document"])
  })
}

fn check_damaged_rock_salt() {
  // This query reads every byte of so small an index.
  ran = run_command("search --text --limit 1 all 'rock salt'")
  expect ran.exit_code == 2
  expect "old.md:1-1 (2 words) Rock Salt\n".starts_with(ran.stdout)

  // This one doesn't read the excerpts.
  right = printed(["old.md:1-1 (2 words) Rock Salt", "# Rock Salt", ""])
  expect_right_or_cut_short("search --text --limit 1 all salt", right)
}

test "no damaged byte or cut in an index gives a wrong answer" with scenarios {
  with_tool(() => {
    write_file("old.md", "# Rock Salt")
    expect run_command("index -o all old.md").exit_code == 0
    with_each_byte_altered(() => check_damaged_rock_salt())

    whole = saved_index()
    for size in 0..whole.size {
      write_file("all", whole[..size])
      check_damaged_rock_salt()
    }

    write_file("all", "")
    expect run_command("index -o all old.md") == printed(["indexed 1 document"])
  })
}

// A failing disk, or a copy that was never finished, can leave zeros in place of a file's bytes.
test "no run of zeros in an index gives a wrong answer" with scenarios {
  with_saved_index(() => {
    whole = saved_index()
    right = run_command("search --text --limit 1 all salt")
    for at in 0..whole.size {
      for (start, end) in [(0, at), (at, whole.size), (at, min(at + 20, whole.size))] {
        var damaged = copy whole
        damaged[start..end].fill(0)
        write_file("all", damaged)
        expect_right_or_cut_short("search --text --limit 1 all salt", right)
      }
    }
  })
}

fn stopped_at_zero(name: Str) -> CommandResult {
  note = "it has a zero at its start, so it may be UTF-16 or a damaged index"
  stopped(2, "{name} ({note}): it isn't UTF-8 text")
}

test "UTF-16 with no byte-order mark stops the search of its folder" with scenarios {
  with_tool(() => {
    write_file("bids/a.md", "# A\nstaff\n")
    write_file("bids/wide.md", "# B\nstaff\n".bytes.flat_map(byte => [byte, 0]))
    expect run_command("search bids staff") == stopped_at_zero("bids/wide.md")
  })
}

test "a document is refused just if its first or second byte is zero" with scenarios {
  with_saved_index(() => {
    saved = read_file_bytes("all")
    start = [each(u8(0), 'a'), each(u8(0), 'a'), each(u8(0), 'a')]
    text = concat([start, " salt".repeat(each(1, 40))])
    write_file("bids/a.md", "salt")
    write_file("bids/b.md", text)
    for source in ["bids/b.md", "bids"] {
      for command in ["search -n 1 {source} salt", "index -o all {source}"] {
        if start[0] == 0 or start[1] == 0 {
          expect run_command(command) == stopped_at_zero("bids/b.md")
          expect read_file_bytes("all") == saved
        } else {
          expect run_command(command).exit_code == 0
        }
      }
    }
  })
}

test "an index that was wiped is never searched, whatever is left of its size" with scenarios {
  with_tool(() => {
    for size in 1..=20 {
      write_file("all", List.filled(size, u8(0)))
      expect run_command("search all salt") == stopped_at_zero("all")
    }
  })
}

test "an empty file can't be searched alone, but may be in a folder" with scenarios {
  with_tool(() => {
    write_file("bids/a.md", "")
    expect run_command("search bids/a.md salt") == stopped(2, "bids/a.md is empty")
    expect run_command("search bids salt") == stopped(1, "not in any document: salt")
  })
}

test "a file that starts with zeros is neither searched nor replaced" with scenarios {
  with_tool(() => {
    write_file("all", concat([[u8(0); 16], "salt"]))
    expect run_command("search all salt") == stopped_at_zero("all")
    expect run_command("index -o all bid.md")
      == stopped(2, "all isn't an index, so it won't be replaced")

    write_file("all", "A \u{0}document may have a stray zero, and salt.")
    expect run_command("search all salt").exit_code == 0
  })
}

test "no damaged byte gives a wrong answer when a result's text is on several pages"
    with scenarios {
  set_time_limit(120s)
  with_tool(() => {
    items = List.filled_by(34, n => "## Item\nprice {n}").join("\n")
    write_file("bid.md", "# Roads\nsalt\n{items}\n# Annex\nsalt")
    expect run_command("index -o all bid.md").exit_code == 0

    search = "search --text --limit 2 all salt"
    right = run_command(search)
    expect right == printed([
      "bid.md:71-72 (2 words) Annex\n# Annex\nsalt\n",
      "bid.md:1-70 (104 words) Roads\n# Roads\nsalt\n{items}\n",
    ])

    // Other words' lists aren't read, so damage to them changes nothing.
    with_each_byte_altered(() => expect_right_or_cut_short(search, right))
  })
}

test "no damaged byte gives a wrong answer for terms, or a wrong line for --where" with scenarios {
  set_time_limit(120s)
  with_tool(() => {
    write_file("bid.md", recovery_bid)
    expect run_command("index -o all bid.md").exit_code == 0

    query = each("'disaster rec*|costs' recovery --where", "'flood disaster' 'disaster costs' 'z*'")
    right = run_command("search bid.md {query}")
    expect run_command("search all {query}") == right
    with_each_byte_altered(() => expect_right_or_refused("search all {query}", right))
  })
}

test "no damaged byte makes a section seem longer or shorter than it is" with scenarios {
  set_time_limit(120s)
  with_tool(() => {
    // These two lengths share a class, so it takes their page to tell them apart.
    write_file("bid.md", "# A\n{"a ".repeat(31)}\n# B\n{"a ".repeat(32)}")
    expect run_command("index -o all bid.md").exit_code == 0

    right = printed(["bid.md:3-4 (33 words) B"])
    expect run_command("search all a -m 33") == right
    with_each_byte_altered(() => expect_right_or_refused("search all a -m 33", right))
  })
}

test "no damaged byte in an index of the first version gives a wrong answer" with scenarios {
  with_tool(() => {
    write_file("all", version_1_index)
    right = run_command("search all salt --text")

    // Its word lists aren't read, so damage to them changes nothing.
    with_each_byte_altered(() => expect_right_or_refused("search all salt --text", right))
  })
}

test "damage can't pass an index off as one of another version" with scenarios {
  with_saved_index(() => {
    current = saved_index()
    for whole in [version_1_fleet, version_2_fleet, version_3_fleet, version_4_fleet, current[..]] {
      for version in 0..=u8(blocks.version) + 1 {
        if version == whole[12] { continue }
        var altered = copy whole
        altered[12] = version
        write_file("all", altered)
        ran = run_command("search all co2")
        expect ran.exit_code == 2 and ran.stderr.ends_with("so make it again\n")
      }
    }
  })
}

test "an index of a later version is refused" with scenarios {
  with_saved_index(() => {
    var later = saved_index()
    later[12] += 1
    write_file("all", later)
    expect run_command("search all salt")
      == stopped(2, "the index is from another version of this program, so make it again")
  })
}

test "whatever fails, the index is the old one or the new one" with scenarios {
  with_saved_index(() => check_all_or_nothing("index -o all bid.md", reads: ["search all salt"]))
}

table Concurrent | arguments: Str {
  search         | "search all salt"
  index_one      | "index -o all bid.md"
  index_both     | "index -o all bid.md old.md"
}

test "two commands at once act as if one ran after the other" (
  first: Concurrent,
  second: Concurrent,
) with scenarios {
  with_saved_index(() => check_concurrent(first.arguments, second.arguments))
}
