// Makes up Markdown from blocks of every kind, side by side and in lists, and knows its headings
// and its items.

import random

// A block that `runs_on` takes in the next line, unless that's blank or a block that `interrupts`.
table Block     | text: Str                                 | heading: Str?       | runs_on: Bool | interrupts: Bool {
  prose         | "Text"                                    | none                | true          | false
  wrapped_prose | "é\n    # no\n2027. no"                   | none                | true          | false
  hashes        | "## A"                                    | "2 A"               | false         | true
  bullet_hashes | "# of no"                                 | none                | true          | false
  equals        | "B\n==="                                  | "1 B"               | false         | false
  dashes        | "Until\n2027. C\n---"                     | "2 Until 2027. C"   | false         | false
  rule          | "---"                                     | none                | false         | true
  backticks     | "```sh\n# no\n\n    ```\nno\n---\n  ```"  | none                | false         | true
  tildes        | "~~~~\n~~~\n- # no\n~~~~"                 | none                | false         | true
  indented_code | "    # no"                                | none                | false         | false
  comment       | "<!--\n# no\n\n```\n-->"                  | none                | false         | true
  quote         | "> # no\n> no"                            | none                | true          | true
  pre           | "<PRE class=sh>\n# no\n\nno\n===\n</pre>" | none                | false         | true
  style         | "<style>a</style>"                        | none                | false         | true
  html_table    | "<table><tr>\n<td>no</td></tr></table>"   | none                | true          | true
  lone_tag      | "<img src='a.png'>"                       | none                | true          | false
  anchored      | "<a id=d></a>D\n==="                      | "1 <a id=d></a>D"   | false         | false
  piped_table   | "| a |\n|:-:|\n| no |"                    | none                | true          | false
  bare_table    | "a | b\n--- | --:\nno | no"               | none                | true          | false
  pandoc_table  | "  ---\n  a b\n  - --\n  no no\n  ---"    | none                | false         | true
  piped_title   | "E | F\n---"                              | "2 E | F"           | false         | false
  link          | "[a]: b.md 'no'"                          | none                | true          | false
  labeled       | "[G]: not a link\n---"                    | "2 [G]: not a link" | false         | false
}

const markers: List<Text> = ["- ", "*   ", "+\t", "1. ", "1)\t"]

pub data Written {
  lines: List<Text> = [],
  headings: List<Text> = [],
  item_lines: List<Size> = [],
  runs_on: Bool = false,
}

pub fn random_markdown(edit rng: random.Rng) -> Written {
  var written = random_blocks(edit rng, depth: 0, follows_bullet: false)
  for edit line in written.lines {
    if line.starts_with("    ") and rng.below(4) == 0 { line = "\t{line[4..]}" }
  }

  written
}

fn random_blocks(edit rng: random.Rng, depth: Int, follows_bullet: Bool) -> Written {
  var written = Written {}, previous: Block? = none
  for _ in 0..=rng.below(5) {
    if depth < 3 and rng.below(4) == 0 {
      written.add_item(edit rng, depth)
      previous = none
      continue
    }

    // Here the code or the table would be an item's text, and the rule would take in its marker.
    var block = Block.all[rng.below(Block.all.size)]
    if block is :indented_code | :pandoc_table and previous is none { block = :prose }
    if block == :rule and written.lines.is_empty() { block = :prose }

    // Hashes are text if they come straight after a bullet, and a heading anywhere else.
    if block is :hashes | :bullet_hashes {
      block = if follows_bullet and written.lines.is_empty() { :bullet_hashes } else { :hashes }
    }

    would_underline = block == :rule and previous is some(:prose | :wrapped_prose | :bullet_hashes)
    needs_gap = would_underline or (written.runs_on and not block.interrupts)
    if needs_gap or (not written.lines.is_empty() and rng.below(3) == 0) { written.lines.push("") }

    for line in block.text.lines() { written.lines.push(line) }
    if block.heading is some(heading) { written.headings.push(heading) }
    written.runs_on = block.runs_on
    previous = block
  }

  written
}

fn Written.add_item(edit self, edit rng: random.Rng, depth: Int) {
  marker = markers[rng.below(markers.size)]
  var item = random_blocks(edit rng, depth + 1, follows_bullet: not marker[0].is_digit())
  if rng.below(6) == 0 {
    item.lines.append(["```", "# never closed"])
    item.runs_on = false
  }

  @item_lines.push(@lines.size + 1)
  for line in item.item_lines { @item_lines.push_unique(@lines.size + line) }

  indent = " ".repeat(marker.size - 1) + marker.last_bytes(1)
  for number, line in item.lines {
    @lines.push((if number == 0 { marker } else { indent }) + line)
  }

  @headings.extend(item.headings)
  @runs_on = item.runs_on
}
