// Words, beginnings, alternatives and `--where`.

import server/scenarios { run_command, write_file }
import ../main { bid, printed, stopped, with_document, with_tool }

test "CO₂ and CO2 find each other, and neither is Co." with scenarios {
  text = "# Bid\n\n## Carbon\n\nWe cut CO₂ emissions and H₂O use.\n\n## Partners\n\n"
    + "Smith & Co. audit emissions.\n\n## Fleet\n\nOur CO2 emissions are low.\n"
  with_document(text, source => {
    for carbon in ["CO₂", "CO2"] {
      expect run_command("search {source} {carbon} emissions")
        == printed(["bid.md:11-13 (6 words) Bid > Fleet", "bid.md:3-5 (8 words) Bid > Carbon"])
    }

    expect run_command("search {source} co") == printed(["bid.md:7-9 (5 words) Bid > Partners"])
  })
}

test "a footnote's mark isn't part of its word, and text is printed as written" with scenarios {
  text = "# Bid\n\n## CO₂ Records\n\nThey are encrypted¹ at rest.\n\n## Partners\n\n"
    + "Smith & Co. hold encrypted copies.\n"
  with_document(text, source => {
    expect run_command("search {source} co2 encrypted --text") == printed([
      "bid.md:3-5 (7 words) Bid > CO₂ Records",
      "## CO₂ Records\n\nThey are encrypted¹ at rest.\n",
    ])
  })
}

test "a term is split into words as a document is" with scenarios {
  with_tool(() => {
    expect run_command("search bid.md 'DRY!' '(ice),' '&' dry")
      == run_command("search bid.md ice dry")
  })
}

const sites =
  "# Sites\n## Bonn\nThe Straße has a café.\n## Bern\nOur cafeteria is on Strassburg Road.\n"
    + "## Basel\nStras Cafe\n## Linz\nThe Hauptstraße cafe.\n## Graz\nA STRAẞE cafe.\n"

test "a beginning ignores case and ligatures, but not accents" with scenarios {
  with_document(sites, source => {
    expect run_command("search {source} 'STRAS*' 'cafe*' --where") == printed([
      "bid.md:6-7 (3 words) Sites > Basel\n  7: stras\n  7: cafe",
      "bid.md:10-11 (4 words) Sites > Graz\n  11: strasse\n  11: cafe",
      "bid.md:4-5 (7 words) Sites > Bern\n  5: strassburg\n  5: cafeteria",
    ])
  })
}

test "--where shows each term's first match, as the document has it" with scenarios {
  text = "# Bid\n\n## Hosting\n\nOur disaster recovery plan is tested yearly.\n"
    + "All backups are encrypted before they are stored.\n\n## Floods\n\n"
    + "After a disaster, encrypted copies speed economic recovery.\n"
  with_document(text, source => {
    expect run_command("search {source} 'disaster recovery' 'backup*|copies' 'encrypt*' --where")
      == printed([
        "bid.md:3-6 (16 words) Bid > Hosting",
        "  5: disaster recovery",
        "  6: backups",
        "  6: encrypted",
      ])
  })
}

test "--where has one line for terms that are alike, and comes before the text" with scenarios {
  security = "## Security\n\nWe are certified to\n**ISO** 27001 & audited.\n"
  with_document(
    "# Bid\n\n## Quality\n\nWe hold ISO 9001, supplier 27001.\n\n{security}",
    source => {
      query = "ISO-27001 '&' 'iso 27001' 'cert*|certified to' 27001"
      expect run_command("search {source} {query} --where --text") == printed([
        "bid.md:7-10 (8 words) Bid > Security",
        "  10: iso 27001\n  9: certified\n  10: 27001",
        security,
      ])
    },
  )
}

test "any alternative will do, and a term that's nowhere is spelled out" with scenarios {
  with_tool(() => {
    write_file(
      "bids/a.md",
      "# Alpha\n\n## Support\n\n### Targets\n\nService levels are set in the SLA.\n\n"
        + "### Reports\n\nWe report monthly.\n\n## Fees\n\nThe level of service is fixed.\n",
    )
    write_file(
      "bids/b.md",
      "# Beta\n\n## Desk\n\nSLA reporting is weekly.\n\n## Field\n\nEach service level is "
        + "reported to the board in writing at the end of every calendar quarter.\n",
    )
    expect run_command("index --out all.index bids") == printed(["indexed 2 documents"])

    source = each("bids", "all.index")
    expect run_command("search {source} 'sla|service level*' 'report*' --limit 2 --where")
      == printed([
        "bids/b.md:3-5 (5 words) Beta > Desk\n  5: sla\n  5: reporting",
        "bids/a.md:3-11 (13 words) Alpha > Support\n  7: service levels\n  9: reports",
      ])

    expect run_command("search {source} 'Level-Service | Zinc*' sla 'monthly report'")
      == stopped(1, "not in any document: level service|zinc*, monthly report")
  })
}

test "a term with a mistake is given back as it was typed" with scenarios {
  with_document(bid, source => {
    expect run_command("search {source} salt '*crypted'")
      == stopped(2, "a * can only come at the end of a word: *crypted")
    expect run_command("search {source} 'Salt | ' ice")
      == stopped(2, "each side of a | needs a word: Salt | ")
    expect run_command("search {source} '\{\"a|'")
      == stopped(2, "each side of a | needs a word: \{\"a|")
  })
}
