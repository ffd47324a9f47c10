// Widening results with `--min-words`.

import server/scenarios { run_command, write_file }
import ../main { printed, stopped, with_document, with_tool }

const hosting_bid = """
  # Bid
  ## Hosting
  We run two sites and test recovery each spring.
  ### Disaster Recovery
  ## Support
  The help desk is open all week.
  ### Escalation
  #### Night Calls
  Ring the duty manager.
  ## Pricing
  Disaster recovery is included in the yearly fee.

  """

test "a section that's too short gives way to the nearest that's long enough" with scenarios {
  with_document(hosting_bid, source => {
    expect run_command("search {source} 'disaster recovery' --min-words 9")
      == printed(["bid.md:10-11 (9 words) Bid > Pricing", "bid.md:2-4 (12 words) Bid > Hosting"])
    expect run_command("search {source} duty manager -m 8 --text") == printed([
      "bid.md:5-9 (15 words) Bid > Support",
      "## Support\nThe help desk is open all week.\n### Escalation\n#### Night Calls",
      "Ring the duty manager.\n",
    ])
  })
}

test "--where gives each term's first match in the wider section" with scenarios {
  with_document(hosting_bid, source => {
    expect run_command("search {source} disaster 'recover*' -m 3 --where") == printed([
      "bid.md:10-11 (9 words) Bid > Pricing\n  11: disaster\n  11: recovery",
      "bid.md:2-4 (12 words) Bid > Hosting\n  4: disaster\n  3: recovery",
    ])
  })
}

test "a wider section is listed once, and not if one of its subsections would do" with scenarios {
  with_document(hosting_bid, source => {
    expect run_command("search {source} 'disaster recovery' -m 10")
      == printed(["bid.md:2-4 (12 words) Bid > Hosting"])
    expect run_command("search {source} the -m 9")
      == printed(["bid.md:10-11 (9 words) Bid > Pricing", "bid.md:5-9 (15 words) Bid > Support"])
    expect run_command("search {source} 'disaster recovery' -m 13")
      == printed(["bid.md:1-11 (37 words) Bid"])
  })

  with_document("# Bid\n## A\nsalt\n## B\nsalt the ice\n## C\nsalt\n", source => {
    expect run_command("search {source} salt -m 3") == printed(["bid.md:4-5 (4 words) Bid > B"])
  })
}

test "a short match goes unlisted if a section beside it would do" with scenarios {
  text = "# Bid\n## Hosting\n### Disaster Recovery\n### Tests\n"
    + "We test disaster recovery at both sites each spring.\n"
  with_document(text, source => {
    expect run_command("search {source} 'disaster recovery' -m 5")
      == printed(["bid.md:4-5 (10 words) Bid > Hosting > Tests"])
  })
}

test "a minimum, a limit and --where agree on lengths that are a word apart" with scenarios {
  routine = "we test each site in spring and log the fault found then"
  long = "{routine} fix it within one week {routine}"
  with_tool(() => {
    write_file(
      "bids/a.md",
      "# Alpha\n## Long\nDisaster recovery {long} fix it within.\n"
        + "## Short\nDisaster recovery {long}.\n",
    )
    write_file(
      "bids/b.md",
      "# Beta\n## Mid\nOur disaster recoveries {long} fix.\n"
        + "## Exact\nFor disaster recovery {long}.\n",
    )
    expect run_command("index --out bids.index bids") == printed(["indexed 2 documents"])

    source = each("bids", "bids.index")
    expect run_command("search {source} 'disaster recover*' --min-words 33 --limit 2 --where")
      == printed([
        "bids/b.md:4-5 (33 words) Beta > Exact\n  5: disaster recovery",
        "bids/b.md:2-3 (34 words) Beta > Mid\n  3: disaster recoveries",
      ])
  })
}

test "widening goes as far as the whole document, and then says why it stopped" with scenarios {
  with_document("Draft for review\n# Backups\nKept offsite.\n# Staff\nTwo engineers.\n", source => {
    for enough in [4, 9] {
      expect run_command("search {source} offsite --min-words {enough}")
        == printed(["bid.md:1-5 (9 words) (whole document)"])
    }

    for query in ["offsite", "'kept offsite'", "'kept off*' staff -w"] {
      for too_many in [10, Int.max_value()] {
        expect run_command("search {source} {query} --min-words {too_many}")
          == stopped(1, "no section with all the words is long enough")
      }
    }

    expect run_command("search {source} staff 'offsite kept' -m 10")
      == stopped(1, "not in any document: offsite kept")
  })
}

test "--limit counts the results that are left after widening" with scenarios {
  with_tool(() => {
    write_file(
      "bids/harbor.md",
      "# Harbor\n## Security\nGuards patrol the gate at night.\n### Backups\nAll encrypted.\n"
        + "## Fees\nFixed.\n",
    )
    write_file(
      "bids/library.md",
      "# Library\n## Data\nEach backup is encrypted and kept for a year.\n## Rooms\nThree.\n",
    )
    write_file("bids/tiny.md", "# Backup encrypted\n")
    expect run_command("index --out bids.index bids") == printed(["indexed 3 documents"])

    source = each("bids", "bids.index")
    expect run_command("search {source} 'backup*' encrypted -m 5 --limit 2") == printed([
      "bids/harbor.md:2-5 (10 words) Harbor > Security",
      "bids/library.md:2-3 (10 words) Library > Data",
    ])

    expect run_command("search {source} guards rooms -m 99")
      == stopped(1, "no one document has all the words")
  })
}

test "a minimum has to be a whole number of at least 1" with scenarios {
  with_document(hosting_bid, source => {
    for typed in ["0", "-1", "2.5", "ten", "''", ""] {
      ran = run_command("search {source} recovery --min-words {typed}")
      expect ran.exit_code == 2 and ran.stdout == "" and ran.stderr.contains("--min-words")
    }

    expect run_command("search {source} recovery -m 1") == run_command("search {source} recovery")
  })
}
