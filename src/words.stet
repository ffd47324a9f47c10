// Splits text into words, in the spelling by which documents and queries are compared.
//
// A word is a run of letters and digits, in any script. word_map.stet finds most of a document's
// words faster, and leaves the others to this module.

import unicode

const zero_width_space: Char = '\u{200b}'

// Passes `visit` each word's offset, and the word as UTF-8 with its case folded.
pub fn each_word(text: Str, visit: fn(Size, [u8])) {
  var word = "", start = 0, at = 0
  for char in text.chars {
    match role_of(char) {
      :letter => {
        if word.is_empty() { start = at }
        word.push_char(char.lower_ascii())
      }
      :invisible => {}
      :separator => finish_word(edit word, start, visit)
    }

    at += char.utf8_size()
  }

  finish_word(edit word, start, visit)
}

pub fn starts_with_word(text: Str) -> Bool { visible_roles(text).first() == :letter }

pub fn ends_with_word(text: Str) -> Bool { visible_roles(text).last() == :letter }

fn visible_roles(text: Str) -> List<Role> {
  text.char_list().map(role_of).into_filtered(role => role != :invisible)
}

// A digit counts as a letter. An invisible character, such as a soft hyphen, doesn't change the
// word that it's in.
type Role = letter | invisible | separator

fn role_of(char: Char) -> Role {
  if char is 'a'..='z' | 'A'..='Z' | '0'..='9' { return :letter }
  if Int(char) < 0x80 or char == zero_width_space { return :separator }
  if unicode.is_default_ignorable(char) { return :invisible }
  if is_word_char(char) { :letter } else { :separator }
}

// NFKC turns a subscript into its digit. A superscript splits words, since it may mark a footnote.
fn is_word_char(char: Char) -> Bool {
  unicode.is_letter(char)
    or char is '₀'..='₉'
    or unicode.category(char) is :decimal_number | :letter_number | :nonspacing_mark | :spacing_mark
}

fn finish_word(edit word: Text, start: Size, visit: fn(Size, [u8])) {
  if word.is_empty() { return }
  if not word.is_ascii() { word = unicode.nfkc(unicode.fold_full(unicode.nfkc(word))) }
  visit(start, word)
  word.clear()
}
