fn pieces(text: Str) -> Text {
  find(text).map(piece => text[piece.start..piece.end]).join("|")
}

test "each kind of markup is found whole" {
  piece = each(
    "<b>",
    "</B >",
    "<br/>",
    "<pre>",
    "<h7>",
    "<my-tag a _b:c.d = 'é>' e=\"<i>\"\tf=g/h />",
    "<!-- <b> -->",
    "<!-->",
    "<!--->",
    "<?php a > b ?>",
    "<!DOCTYPE html>",
    "<![CDATA[ > ]]>",
    "&nbsp;",
    "&frac12;",
    "&#160;",
    "&#xA0;",
    "&#Xa0;",
    "[^1]",
    "[^é-b]",
  )

  expect pieces("a{piece}b\r\n{piece}{piece}") == "{piece}|{piece}|{piece}"
}

test "a bracket after a ] goes as far as the one that closes it" {
  piece = each(
    "()",
    "(a(b)[c)",
    "[a[b](]",
    "\{.a \{b} <i>}",
    "(a\\))",
    "(<a)>)",
    "(a \"b)\")",
    "(a 'b(' )",
    "(the '90s)",
    "(<5)",
  )

  expect pieces("[a]{piece} b) c] d} clients' >") == piece
}

expect pieces("[a][b]\{.c}[^1](d) (e)") == "[b]|\{.c}|[^1]|(d)"
expect pieces("[a](b [c](d) <!-- <i> <a b='&amp;") == "(d)|<i>|&amp;"

test "what only looks like markup isn't" {
  expect pieces(
    each(
      "a < b > c",
      "<3>",
      "<https://a.org>",
      "<a@b.org>",
      "<o:p>",
      "</b c>",
      "</b/>",
      "<a b=>",
      "<a b='c'd>",
      "<a 1>",
      "<a b=c=d>",
      "<!>",
      "<! a>",
      "<?>",
      "R&D; Smith&Sons;",
      "&amp",
      "&;",
      "&#;",
      "&#1a;",
      "&#x;",
      "[^]",
      "[^a b]",
      "[1]",
      "[a] (b)",
      "(a)[b]",
    )
  ) == ""
}

test "the tags of paragraphs, items and headings aren't markup" {
  name = each("p", "P", "li", "h1", "h2", "h3", "h4", "h5", "H6")
  expect pieces("<{name}><{name} class=a></{name}><{name}/>") == ""
}

test "markup has to be on one line" {
  text = each("<a|b>", "<a b='|'>", "<!--|-->", "[^a|b]", "[a](b|c)", "[a](b\\|)", "[a]|(b)")
  expect pieces(text.replace("|", each("\n", "\r\n"))) == ""
}

test "markup that's never closed is read in linear time" {
  opening = each("](", "][[", "]\{", "](<", "]( \"", "<!--", "<?", "<!a", "<a b='", "[^", "&a")
  expect pieces(opening.repeat(200_000) + "&amp;") == "&amp;"
}

const scraps = "] ] ( ) [ \{ } < > <a <!-- --> <? \\ ' \" = &amp; & [^ é a"

test "in any text, pieces are in order, on one line, and between punctuation" (choices: List<u8>) {
  all = scraps.words().list() + [" ", "\n"]
  text = choices.map(choice => all[choice % all.size]).join("")
  var done = 0
  for piece in find(text) {
    expect done <= piece.start < piece.end and not text[piece.start..piece.end].has('\n')
    expect first_bytes.has(text[piece.start]) and text[piece.end - 1] is '>' | ';' | ')' | ']' | '}'
    done = piece.end
  }
}
