// Which lines of Markdown start a section.

import server/scenarios { run_command, write_file }
import ../main { printed, with_document, with_tool }

test "a section that ends in unclosed code has no line past the file's last" with scenarios {
  with_tool(() => {
    write_file("bid.md", "# Grit\n```\nsalt\n")
    expect run_command("search bid.md salt") == printed(["bid.md:1-3 (2 words) Grit"])
  })
}

const staffing_bid = """
  # Bid

  ## Staffing

  Each monthly report gives:

  - # of staff on site
  - # of incidents

  The site manager signs the report.

  ## Pricing

  The fee is fixed.

  """

test "a bullet that starts with a hash stays in its section, and out of trails" with scenarios {
  with_document(staffing_bid, source => {
    expect run_command("search {source} staff manager")
      == printed(["bid.md:3-10 (17 words) Bid > Staffing"])
    expect run_command("search {source} fee") == printed(["bid.md:12-14 (5 words) Bid > Pricing"])
  })
}

test "a numbered heading keeps the bullets with hashes below it" with scenarios {
  text = "# Bid\n\n1. ## Scope\n\n   We report:\n\n   * # of visits\n   + ## of calls\n\n"
    + "2. ## Terms\n\n   We report yearly.\n"
  with_document(text, source => {
    expect run_command("search {source} report")
      == printed(["bid.md:10-12 (5 words) Bid > Terms", "bid.md:3-8 (8 words) Bid > Scope"])
  })
}

test "front matter, code and comments have no headings, and a title may be empty" with scenarios {
  text = "---\ntitle: Draft\n# salt\n---\n# Bid\n###\n```sh\n# salt grit\n```\n##### Depot\n"
    + "<!--\n# no\n-->\nSalt and grit.\n\nFees\n----\nGrit is extra, and so is salt.\n"
  with_document(text, source => {
    expect run_command("search {source} salt grit") == printed([
      "bid.md:10-14 (5 words) Bid > (untitled) > Depot",
      "bid.md:16-18 (8 words) Bid > Fees",
    ])
  })
}

const pandoc_table = "  ----------\n  Name  Role\n  ----- ----\n  Bob   Lead\n  ----------\n"

test "the last row of an indented table isn't a heading" with scenarios {
  text = "# Bid\n## Team\n\n{pandoc_table}\n### Training\n\nFees\n----\nTraining is free.\n\n"
    + "1. Terms\n   -----\n   Training is held on site.\n"
  with_document(text, source => {
    expect run_command("search {source} training") == printed([
      "bid.md:10-10 (1 word) Bid > Team > Training",
      "bid.md:12-14 (4 words) Bid > Fees",
      "bid.md:16-18 (7 words) Bid > Terms",
    ])
  })
}

test "an index of converted bids reads their markup, pictures and tables" with scenarios {
  with_tool(() => {
    write_file(
      "bids/a.md",
      "# Alpha\n## Labs\n![Map](data:image/png;base64,AA/bb+cc/dd+ee/ff==) R&amp;D staff\n"
        + "## Fees\nFixed.\n",
    )
    write_file(
      "bids/b.md",
      "# Beta\n## Team\n\n{pandoc_table}\n### Research\n"
        + "Our <b>R&D</b> staff work in two labs by the harbor.\n",
    )
    expect run_command("index --out bids.index bids") == printed(["indexed 2 documents"])
    expect run_command("search {each("bids", "bids.index")} 'R&D staff' --where") == printed([
      "bids/a.md:2-3 (10 words) Alpha > Labs\n  3: r d staff",
      "bids/b.md:10-11 (14 words) Beta > Team > Research\n  11: r d staff",
    ])
  })
}
