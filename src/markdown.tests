import random
import ./model_items { Context }
import ./sample_markdown { random_markdown }

fn headings(text: Str) -> Text {
  var found = List<Text>()
  each_element(text, element => if element.heading is some(heading) {
    var title = List<u8>()
    heading.add_title(edit title)
    found.push("{heading.level} {title.utf8_lossy()}")
  })

  found.join("|")
}

fn pieces(text: Str) -> Text {
  var found = List<Text>()
  each_element(text, each => {
    found.push("{each.first_line}-{each.last_line} {text[each.start..each.end]}")
  })

  found.join("|")
}

expect pieces("") == ""
expect pieces("\na\nb\n \n# T\nc\n") == "2-3 a\nb|5-5 # T|6-6 c"
expect pieces("\u{feff}# T\r\n\r\na\r\nb\r\n") == "1-1 # T|3-4 a\r\nb"

test "headings with hashes" {
  expect headings("# A\ntext\n   ### B ##\n######\tC#\n#\n## ##") == "1 A|3 B|6 C#|1 |2 "
  expect headings("#tag\n####### seven\n    # code\n\t# code\n> # quoted\n\\# escaped") == ""
}

test "underlined headings" {
  expect headings("A\n===\ntext\n\nB\nand C\n--- \n***\nD\n-") == "1 A|2 B and C|2 D"
  expect headings(" A \r\n\tB\t\r\n=\r\n") == "1 A B"
  expect headings("text\n\n---\n---\nmore\n- - -") == ""
  expect headings(each("- item", "text\n1. item", "> quote", "| a |", "    code") + "\n---") == ""
}

test "dashes only underline a title from its margin, but equals signs may be indented" {
  (before, margin) =
    each(("", 0), ("- ", 2), ("10.  ", 5), ("-\t", 4), ("1. a\n\n   * b\n\n     ", 5))
  indent = each(0..=3)
  start = "{before}A\n{" ".repeat(margin + indent)}"
  for size in 1..=4 {
    expect headings(start + "-".repeat(size)) == if indent == 0 { "2 A" } else { "" }
    expect headings(start + "=".repeat(size)) == "1 A"
  }
}

expect headings("  A\n---\n\n  B\n  ---") == "2 A"

test "nothing in code, a comment or front matter is a heading" {
  hidden = each(
    "```sh\n# no\n\n~~~\n# no\n```",
    "text\n~~~~\n~~~\n# no\n~~~~~",
    "- ```\n  # no\n  ```",
    "10. ```\n    # no\n    ```",
    "```within a line```",
    "<!--\n# no\n\n-->",
    "<!-- one line -->",
    "---\ntitle: no\n# no\n\nyear: 2027\n---",
  )

  expect headings("{hidden}\n# Yes") == "1 Yes"
  expect headings("```\n# no") == ""
}

test "a rule under a list doesn't make a heading of it" {
  list = each("- item\n\n  more text", "1.\titem", "-\titem", "1. a\n   - b\n\n   more text")
  expect headings("{list}\n---") == ""
}

test "code doesn't hide the headings that come after it" {
  code = each("- ```\n  x\n", "1. step\n\n    ```\n    x\n   ```", "```\n\t```\n# no\n```", "    x")
  expect headings("{code}\nYes\n===") == "1 Yes"
}

test "a heading may be numbered as a list item" {
  expect headings("1. # Scope\n\n   1. ## Roads\n\n      1. ### Salt") == "1 Scope|2 Roads|3 Salt"
}

test "the marker just before hashes decides whether they make a heading" {
  outer = each("", "   ", "- ", "1. ", "* 2) ", "text\n", "- item\n  ")
  for hashes in ["#", "# A", "###### A ##"] {
    for bullet in ["- ", "*\t", "+   "] { expect headings("{outer}{bullet}{hashes}") == "" }
    for number in ["1. ", "1)\t"] {
      expect headings("{outer}{number}{hashes}") == headings(hashes)
    }
  }
}

expect headings("- # no\n  ## A\n-\n  ## B\n- # no\n\n  ## C") == "2 A|2 B|2 C"

// Like any other text of an item, they run on to the next line, and can be underlined.
expect headings("- # no\nno\n---\n- # A\n  ---") == "2 # A"

test "a rule under a table, HTML or a link's definition doesn't make a heading of it" {
  block = each(
    "a | b\n--- | ---\n1 | 2",
    "<table>\n<tr><td>x</td></tr>\n</table>",
    "<br>",
    "[city]: https://example.org",
  )

  expect headings("{block}\n---") == ""
}

expect headings("<pre>\n# no\n</pre>\n# Yes") == "1 Yes"

test "lists of any depth are read in linear time" {
  expect headings("- ".repeat(200_000) + "x\n".repeat(200_000) + "# Yes") == "1 Yes"
}

expect headings("---\n# Bid: roads\n\ntext\n\n---") == "1 Bid: roads"
expect headings("---\n# no\ntitle: no\n---\n# Yes") == "1 Yes"
expect headings("---\nDraft: don't send\n\n# Yes\nSome text\n\n---") == "1 Yes"

table YamlLine | text: Str {
  blank        | ""
  comment      | "# no: heading"
  entry        | "due date: 2027-01-08"
  tight_entry  | "url:https://example.org"
  list         | "tags:\n- roads"
  long_text    | "\"é\": >\n  Some text"
  brackets     | "tags: [\n  roads,\n]"
}

test "lines between two rules at the top are front matter unless one is prose" (
  before: List<YamlLine>,
  after: List<YamlLine>,
) {
  start = each("title: no", "# no\n\ntitle: no")
  top = "---\n{start}\n{before.map(line => line.text).join("\n")}\n\n# Maybe\n"
  bottom = "{after.map(line => line.text).join("\n")}\n\n---\n# Yes"
  expect headings(top + bottom) == "1 Yes"
  for prose in ["Some text", "See https://example.org", "**Client:** City", "> Note: draft"] {
    expect headings("{top}{prose}\n{bottom}").contains("1 Maybe")
  }
}

test "finds just the headings that a document was written with" (seed: u64) {
  var rng = random.new(seed)
  for ending in ["\n", "\r\n"] {
    written = random_markdown(edit rng)
    expect headings(written.lines.join(ending)) == written.headings.join("|")
  }
}

fn item_lines(text: Str) -> List<Size> {
  var found = List<Size>()
  each_element(text, each => if each.starts_item { found.push(each.first_line) })
  found
}

test "finds just the list items that a document was written with" (seed: u64) {
  var rng = random.new(seed)
  written = random_markdown(edit rng)
  expect item_lines(written.lines.join(each("\n", "\r\n"))) == written.item_lines
}

test "a quote has lists as a document does" {
  lines = "a\n2027. b\n- c\n  - d\n2. e\n```\n- f\n```\n\n    - g\n* * *\n3) h".lines()
  marks = each("", "> ", " > > ", ">> ")
  expect item_lines(lines.map(line => marks + line).join("\n")) == [3, 4, 5, 12]
}

expect item_lines("> ```\n\n> - a\n- b\n  > c\n  >- d") == [3, 4, 6]
expect item_lines("---\ntags:\n- a\n---\n<!--\n- b\n-->\n-c\n\n    > - d") == []

test "in HTML, any number starts an item unless it's under prose" {
  above =
    each("<div>", "<p>a</p>", "<div><img src=a> <br>", "<div>\n<b>", "<p>a\n| b |", "<p>a\n===")
  count = above.lines().size
  expect item_lines("{above}\n2. c\n3. d") == [count + 1, count + 2]
  expect item_lines("{above}\nb\n1. c\n2. d") == [count + 2, count + 3]
}

expect item_lines("<div>\n<i>a</i><br>\n2027. b\n- c") == [4]
expect item_lines("1. <img src=a>\n   2. b") == [1, 2]

test "a line without a quote's mark only goes on with its prose" {
  expect item_lines("> a\nb\n> 2027. c\n2. d") == [4]
  expect item_lines("> {each("```", "<!--", "# a", "", "- a")}\nb\n> 2027. c").has(3)
  expect item_lines("- > a\n> 2027. b") == [1, 2]
}

expect item_lines("> > a\n> 2027. b\n> > 2028. c") == []

test "the model knows which of its lines start items" {
  marks = ["", "**", "> ", "| ", "        ", "- ", "> * "]
  texts = [
    "a", "2027. a", "2027. <br>", "2027. 2027. a", "<br>", "<br> <br>", "<li>a</li>",
    "<li>a</li> b",
  ]
  earlier = marks.flat_map(mark => texts.map(text => mark + text)) + ["", ">", "***", "..."]
  for first in earlier {
    for second in earlier {
      for last in ["2027. z", "> 2027. z", "        2027. z"] {
        var context = Context {}, expected = List<Size>()
        for at, line in [first[..], second, last] {
          if context.read(line) { expected.push(at + 1) }
        }

        expect item_lines("{first}\n{second}\n{last}") == expected
      }
    }
  }
}

test "quotes of any depth or length are read in linear time" {
  expect item_lines("> ".repeat(200_000) + "- a\n" + "> x\n".repeat(200_000)) == [1]
  expect item_lines("> - ".repeat(100_000) + "a\n" + "x\n> x\n".repeat(100_000)) == [1]
  expect item_lines("> <!--\nx\n".repeat(100_000)) == []
}

table Sample    | text: Str {
  blank         | ""
  prose         | "é: text"
  ascii_prose   | "Text"
  tag           | "#tag"
  heading       | "## é"
  dashes        | "---"
  equals        | "="
  fence         | "```"
  item          | "- ~~~"
  open_comment  | "<!--"
  close_comment | "-->"
}

test "no line is lost or repeated" (samples: List<Sample>, ending: Text) {
  text = samples.map(sample => sample.text).join("\n") + "\n" + ending
  var done = 0
  each_element(text, element => {
    expect done <= element.start < element.end
    expect text[done..element.start].is_blank()
    expect element.first_line == 1 + text[..element.start].count("\n")
    expect element.last_line == 1 + text[..element.end].count("\n")
    done = element.end
  })

  expect text[done..].is_blank()
}

test "an element starts and ends on lines that have text" (samples: List<Sample>) {
  text = samples.map(sample => sample.text + "\n").join("")
  lines = text.lines()
  each_element(text, element => {
    for number in [element.first_line, element.last_line] {
      expect lines.get(number - 1) is some(line) and not line.is_blank()
    }
  })
}

test "the shortcut agrees with the full rules" (samples: List<Sample>, start: Text) {
  text = start + samples.map(sample => sample.text).join("\n")
  lines = split_lines(text)
  for at in 0..lines.size {
    var usual_margins = Margins { columns: [2] }, margins = Margins { columns: [2] }
    if read_usual_block(lines[at..], edit usual_margins) is some(usual) {
      expect usual == read_block(text, lines[at..], edit margins)
      expect usual_margins == margins
    }
  }
}

test "lines of any length are split as the library splits them" (sizes: List<u8>) {
  text = sizes.map(size => "x".repeat(size / 4) + "\n".repeat(size % 4)).join("")
  expect split_lines(text).map(line => line.text) == text.bytes.split('\n').list()
}

expect line_ends("\n".repeat(2000)) == List<Size>.filled_by(2001, at => at)

test "a blank line is one that the library calls blank" {
  for code in 0..0x3001 {
    line = "{try Char.of(u32(code))} "
    expect is_blank(line) == line.is_blank()
  }
}
