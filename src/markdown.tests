fn headings(text: Str) -> Text {
  paragraphs(text)
    .filter_map(each => each.heading)
    .map(each => "{each.level} {each.title}")
    .join("|")
}

fn pieces(text: Str) -> Text {
  paragraphs(text)
    .map(each => "{each.first_line}-{each.last_line} {text[each.start..each.end]}")
    .join("|")
}

expect pieces("") == ""
expect pieces("\na\nb\n \n# T\nc\n") == "2-3 a\nb|5-5 # T|6-6 c"
expect pieces("\u{feff}# T\r\n\r\na\r\nb\r\n") == "1-1 # T|3-4 a\r\nb"

test "headings with hashes" {
  expect headings("# A\ntext\n   ### B ##\n######\tC#\n#\n## ##") == "1 A|3 B|6 C#|1 |2 "
  expect headings("#tag\n####### seven\n    # code\n\t# code\n> # quoted\n\\# escaped") == ""
}

test "underlined headings" {
  expect headings("A\n===\ntext\n\nB\nand C\n--- \n***\nD\n-") == "1 A|2 B and C|2 D"
  expect headings("text\n\n---\n---\nmore\n- - -") == ""
  expect headings(each("- item", "text\n1. item", "> quote", "| a |", "    code") + "\n---") == ""
}

test "nothing in code, a comment or front matter is a heading" {
  hidden = each(
    "```sh\n# no\n\n~~~\n# no\n```",
    "text\n~~~~\n~~~\n# no\n~~~~~",
    "- ```\n  # no\n  ```",
    "10. ```\n    # no\n    ```",
    "```within a line```",
    "<!--\n# no\n\n-->",
    "<!-- one line -->",
    "---\ntitle: no\n# no\n\nyear: 2027\n---",
  )

  expect headings("{hidden}\n# Yes") == "1 Yes"
  expect headings("```\n# no") == ""
}

expect headings("---\n# Bid: roads\n\ntext\n\n---") == "1 Bid: roads"

table Sample    | text: Str {
  blank         | ""
  prose         | "é: text"
  heading       | "## é"
  dashes        | "---"
  equals        | "="
  fence         | "```"
  item          | "- ~~~"
  open_comment  | "<!--"
  close_comment | "-->"
}

test "no line is lost or repeated" (samples: List<Sample>, ending: Text) {
  text = samples.map(sample => sample.text).join("\n") + "\n" + ending
  var done = 0
  for paragraph in paragraphs(text) {
    expect done <= paragraph.start < paragraph.end
    expect text[done..paragraph.start].is_blank()
    expect paragraph.first_line == 1 + text[..paragraph.start].count("\n")
    expect paragraph.last_line == 1 + text[..paragraph.end].count("\n")
    done = paragraph.end
  }

  expect text[done..].is_blank()
}
