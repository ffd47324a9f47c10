// Indexes that other versions wrote.

import server/scenarios { run_command, write_file }
import ../blocks
import ../main { printed, saved_index, stopped, stopped_at_zero, with_saved_index, with_tool }

// The first release wrote this, from four small documents with awkward starts and ends.
pub const version_1_index: [u8] = embed "../../test/data/version-1.index"

test "an index of the first version gives what it always did" with scenarios {
  with_tool(() => {
    write_file("all", version_1_index)
    expect run_command("search all salt --text").stdout
      == "bids/c.md:1-3 (2 words) Grit\n# Grit\n```\nsalt\u{fffd}\n\n"
        + "bids/d.md:1-2 (2 words) Sand\n# Sand\nsalt\u{fffd}\n\n"
        + "bids/a.md:5-6 (4 words) Roads > Price\n## Price\nSalt is extra.\n\n"
        + "bids/a.md:3-4 (5 words) Roads > Winter\n## Winter\nWe salt the ice.\n\n"
    expect run_command("search all draft ice")
      == printed(["bids/a.md:1-6 (11 words) (whole document)"])
    expect run_command("search all salt snow") == stopped(1, "not in any document: snow")
    expect run_command("index -o all bid.md") == printed(["indexed 1 document"])
  })
}

// The first and second versions wrote these indexes of this bid.md, when "CO₂" was the word `co`.
const fleet_bid = "# Bid\n## Fleet\n- # of vans\n\nWe cut CO₂.\n## Partners\nSmith & Co.\n"
const version_1_fleet: [u8] = embed "../../test/data/version-1-fleet.index"
const version_2_fleet: [u8] = embed "../../test/data/version-2-fleet.index"

// The third wrote this one, before there were phrases or beginnings.
const version_3_fleet: [u8] = embed "../../test/data/version-3-fleet.index"

// The fourth wrote this one, when pictures had words.
const version_4_fleet: [u8] = embed "../../test/data/version-4-fleet.index"

// This one also has wide.md, which is "CO2" in UTF-16.
const version_1_wide: [u8] = embed "../../test/data/version-1-wide.index"

test "an index of the first version gives what its documents give today" with scenarios {
  with_tool(() => {
    write_file("bid.md", fleet_bid)
    write_file("all", version_1_fleet)
    for query in [
      "co2", "co", "fleet vans", "'cut co*' -w", "'vans we'", "'smith|vans' -w", "vans -m 7",
      "vans -m 99",
    ] {
      expect run_command("search all {query}") == run_command("search bid.md {query}")
    }

    write_file("all", version_1_wide)
    expect run_command("search all co2") == stopped_at_zero("wide.md")
  })
}

test "an index of the second to fourth versions is refused, and can be made again" with scenarios {
  with_tool(() => {
    write_file("bid.md", fleet_bid)
    write_file("all", each(version_2_fleet, version_3_fleet, version_4_fleet))
    expect run_command("search all co2")
      == stopped(2, "the index is from another version of this program, so make it again")
    expect run_command("index -o all bid.md") == printed(["indexed 1 document"])
    expect run_command("search all co2") == printed(["bid.md:2-5 (6 words) Bid > Fleet"])
  })
}

// An earlier build wrote this, so a change to the format fails here even if it reads itself back.
const version_5_index: [u8] = embed "../../test/data/version-5.index"

test "an index of the fifth version gives what its documents give" with scenarios {
  with_tool(() => {
    depots =
      List.filled_by(18, n => "## Depot {n}\nWe keep <b>rock</b> salt{" dry".repeat(n % 5)}.\n")
    write_file("bids/a.md", "# Roads\n{depots.join("")}")
    write_file("bids/b.md", "# Fleet\n- We cut CO₂\n- Salt is extra\n")
    write_file("all", version_5_index)
    for query in ["salt", "0 17 -t", "'rock salt|co2' -w", "'dr*' -m 11 -n 3 -t", "'co2 salt' we"] {
      expect run_command("search all {query}") == run_command("search bids {query}")
    }
  })
}

test "damage can't pass an index off as one of another version" with scenarios {
  with_saved_index(() => {
    current = saved_index()
    for whole in [version_1_fleet, version_2_fleet, version_3_fleet, version_4_fleet, current[..]] {
      for version in 0..=u8(blocks.version) + 1 {
        if version == whole[12] { continue }
        var altered = copy whole
        altered[12] = version
        write_file("all", altered)
        ran = run_command("search all co2")
        expect ran.exit_code == 2 and ran.stderr.ends_with("so make it again\n")
      }
    }
  })
}

test "an index of a later version is refused" with scenarios {
  with_saved_index(() => {
    var later = saved_index()
    later[12] += 1
    write_file("all", later)
    expect run_command("search all salt")
      == stopped(2, "the index is from another version of this program, so make it again")
  })
}
