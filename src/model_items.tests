// Tells the model which of its lines start a list item, by the rules in NOTES.md. It only knows the
// Markdown that the model writes, and calls none of the program's code.
//
// A line that starts `2027. ` is an item, unless it's code or the prose above wraps on to it.

const year = "2027. "
const markers: List<Text> = ["- ", "* ", year]

type Block = prose | html | table

// What the lines so far have left open.
pub data Context {
  in_quote: Bool = false,
  margins: List<Int> = [],  // where each open item's text starts
  block: Block? = none,
  above: Text = "",
}

// Takes a section's next line, and returns whether it starts an item.
pub fn Context.read(edit self, line: Str) -> Bool {
  if line == "" and not @in_quote {
    @block = none
    return false
  }

  is_quoted = line.starts_with(">")
  is_gap = line == "" or line == ">" or line == "***"

  // A line without the quote's mark goes on with the quote's prose, if it can.
  if @in_quote and not is_quoted and not is_gap and not starts_block(line) { return false }
  if is_gap or is_quoted != @in_quote { self = Context { in_quote: is_quoted } }
  not is_gap and @read_unquoted(line.trim_prefix("> "))
}

fn Context.read_unquoted(edit self, line: Str) -> Bool {
  var text = line.trim_start()
  indent = line.size - text.size
  around = @margins.filter(margin => margin <= indent)
  is_code = indent > (around.last() else 0) + 3
  is_under_prose =
    around == @margins and (@block == :prose or (@block == :html and ends_in_prose(@above)))
  @above = text
  if is_code or (text.starts_with(year) and is_under_prose) { return false }

  if @block is not none and not starts_block(text) {
    if text.starts_with("|") { @block = :table }
    return false
  }

  @margins = around
  while markers.first_where(marker => text.starts_with(marker)) is some(marker) {
    text = text[marker.size..]
    @margins.push(line.size - text.size)
  }

  is_html = text.starts_with("<li>") or (text.starts_with("<") and text.find('>') == text.size - 1)
  @block = if is_html { :html } else if text.starts_with("|") { :table } else { :prose }
  @above = text
  @margins != around
}

fn starts_block(text: Str) -> Bool {
  text.starts_with("<li>") or markers.any(marker => text.starts_with(marker))
}

fn ends_in_prose(line: Str) -> Bool {
  var text = line
  while text.ends_with(">") {
    if text.ends_with("</li>") { return false }
    text = text.cut_last('<').0.trim_end()
  }

  text.bytes.any(byte => byte.is_letter() or byte.is_digit())
}
