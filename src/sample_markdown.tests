// Makes up Markdown from blocks of every kind, side by side, in lists and in quotes, and knows its
// headings and its items.

import random

// A block that `runs_on` takes in the next line, unless that's blank or a block that `interrupts`.
table Block     | text: Str                                 | heading: Str?       | runs_on: Bool | interrupts: Bool {
  prose         | "Text"                                    | none                | true          | false
  wrapped_prose | "é\n    # no\n2027. no"                   | none                | true          | false
  lazy_prose    | "Until\nlazy\n2027. no"                   | none                | true          | false
  html_prose    | "<p>Until <b>no</b>\n2027. no"            | none                | true          | true
  under_tag     | "<img src=a>\nUntil\n2027. no"            | none                | true          | false
  hashes        | "## A"                                    | "2 A"               | false         | true
  bullet_hashes | "# of no"                                 | none                | true          | false
  equals        | "B\n==="                                  | "1 B"               | false         | false
  dashes        | "Until\n2027. C\n---"                     | "2 Until 2027. C"   | false         | false
  rule          | "---"                                     | none                | false         | true
  backticks     | "```sh\n# no\n\n    ```\nno\n---\n  ```"  | none                | false         | true
  tildes        | "~~~~\n~~~\n- # no\n~~~~"                 | none                | false         | true
  indented_code | "    # no"                                | none                | false         | false
  comment       | "<!--\n# no\n\n```\n-->"                  | none                | false         | true
  quote         | "> # no\n> no"                            | none                | true          | true
  pre           | "<PRE class=sh>\n# no\n\nno\n===\n</pre>" | none                | false         | true
  style         | "<style>a</style>"                        | none                | false         | true
  html_table    | "<table><tr>\n<td>no</td></tr></table>"   | none                | true          | true
  lone_tag      | "<img src='a.png'>"                       | none                | true          | false
  anchored      | "<a id=d></a>D\n==="                      | "1 <a id=d></a>D"   | false         | false
  piped_table   | "| a |\n|:-:|\n| no |"                    | none                | true          | false
  bare_table    | "a | b\n--- | --:\nno | no"               | none                | true          | false
  pandoc_table  | "  ---\n  a b\n  - --\n  no no\n  ---"    | none                | false         | true
  piped_title   | "E | F\n---"                              | "2 E | F"           | false         | false
  link          | "[a]: b.md 'no'"                          | none                | true          | false
  labeled       | "[G]: not a link\n---"                    | "2 [G]: not a link" | false         | false
}

const markers: List<Text> = ["- ", "*   ", "+\t", "1. ", "1)\t", "2027. "]

// Only a list that starts at 1 can interrupt these.
fn is_prose(block: Block?) -> Bool {
  block is some(:prose | :wrapped_prose | :lazy_prose | :bullet_hashes | :html_prose | :under_tag)
}

// What a line is straight inside.
type Container = document | bullet | number | quote

pub data Written {
  lines: List<Text> = [],
  headings: List<Text> = [],
  item_lines: List<Size> = [],
  runs_on: Bool = false,
}

pub fn random_markdown(edit rng: random.Rng) -> Written {
  var written = random_blocks(edit rng, 0, :document)
  for edit line in written.lines {
    if line.starts_with("    ") and rng.below(4) == 0 { line = "\t{line[4..]}" }
  }

  written
}

fn random_blocks(edit rng: random.Rng, depth: Int, container: Container) -> Written {
  var written = Written {}, previous: Block? = none
  for _ in 0..=rng.below(5) {
    if depth < 3 and rng.below(4) == 0 {
      // A quote that's straight inside another is read as part of it.
      is_under_prose = is_prose(previous) or (previous == :quote and container == :quote)
      written.add_item(edit rng, depth, is_under_prose)
      previous = none
      continue
    }

    if depth < 3 and container != :quote and rng.below(6) == 0 {
      if previous == :quote { written.lines.push("") }
      written.add_quote(edit rng, depth)
      previous = :quote
      continue
    }

    // Here the code or the table would be an item's text, and the rule would take in its marker.
    var block = Block.all[rng.below(Block.all.size)]
    if block is :indented_code | :pandoc_table and previous is none { block = :prose }
    if block == :rule and written.lines.is_empty() { block = :prose }

    // Hashes are text if they come straight after a bullet, and a heading anywhere else.
    if block is :hashes | :bullet_hashes {
      block = if container == :bullet and written.lines.is_empty() {
        :bullet_hashes
      } else {
        :hashes
      }
    }

    would_underline = block == :rule and is_prose(previous)
    needs_gap = would_underline or (written.runs_on and not block.interrupts)
    if needs_gap or (not written.lines.is_empty() and rng.below(3) == 0) { written.lines.push("") }

    for line in block.text.lines() { written.lines.push(line) }
    if block.heading is some(heading) { written.headings.push(heading) }
    written.runs_on = block.runs_on
    previous = block
  }

  written
}

fn Written.add_item(edit self, edit rng: random.Rng, depth: Int, is_under_prose: Bool) {
  marker = markers[rng.below(markers.size)]
  if is_under_prose and marker == "2027. " { @lines.push("") }
  var item =
    random_blocks(edit rng, depth + 1, if marker[0].is_digit() { :number } else { :bullet })
  if rng.below(6) == 0 {
    item.lines.append(["```", "# never closed"])
    item.runs_on = false
  }

  @item_lines.push(@lines.size + 1)
  @add_inside(edit rng, item, marker, " ".repeat(marker.size - 1) + marker.last_bytes(1))
  @headings.extend(item.headings)
  @runs_on = item.runs_on
}

fn Written.add_quote(edit self, edit rng: random.Rng, depth: Int) {
  quote = random_blocks(edit rng, depth + 1, :quote)
  @add_inside(edit rng, quote, "> ", "> ")
  @runs_on = true
}

// A paragraph's later line may leave out the marks and indents of what it's in.
fn Written.add_inside(edit self, edit rng: random.Rng, inner: Written, first: Str, later: Str) {
  for line in inner.item_lines { @item_lines.push_unique(@lines.size + line) }
  for number, line in inner.lines {
    is_lazy = line == "lazy" and rng.below(4) > 0
    @lines.push((if number == 0 { first } else if is_lazy { "" } else { later }) + line)
  }
}
