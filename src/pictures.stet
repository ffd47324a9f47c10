// Finds embedded pictures, whose data has no words. The data is what follows `;base64,`.

import ./span { Span }

const marker = ";base64,"

const data_bytes =
  ascii_set_where(byte => byte is 'a'..='z' | 'A'..='Z' | '0'..='9' | '+' | '/' | '=')

// Returns where each picture's data is, in order.
pub fn find(text: [u8]) -> List<Span> {
  var found = List<Span>(), at = 0
  while text[at..].find_bytes(marker) is some(skipped) {
    start = at + skipped + marker.size
    at = text.skip(start, data_bytes)
    found.push(Span { start, end: at })
  }

  found
}

// Returns the text without its pictures' data, or none if it has no pictures.
pub fn removed_from(text: Str) -> Text? {
  found = find(text)
  if found.is_empty() { return none }

  var kept = "", at = 0
  for picture in found {
    kept.add(text[at..picture.start])
    at = picture.end
  }

  kept + text[at..]
}
