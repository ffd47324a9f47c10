import random
import system { FakeDisk }
import ./blocks { Output }
import ./document { Document }
import ./sample_store { Unsaved, open_store, save_store }
import ./sample_text { random_text }
import ./word_list { Cursor, WordList, past_end, piece_span }
import ./words

with Fs, Disk, FileInfo, FileControl = FakeDisk.new(), Output = Unsaved {}

// Compares every `step`th word's list with one that's made a word at a time. Returns how many
// tables it took.
fn check_lists(texts: [Text], step: Size = 1) -> Size {
  var writer = Writer()
  check_lists_from(edit writer, texts, step)
}

fn check_lists_from(edit writer: Writer, texts: [Text], step: Size = 1) -> Size {
  var plain = Map<List<u8>, List<Size>>(), offset = 0
  for text in texts {
    map = WordMap.of(text) else panic("the text is UTF-8")
    starts = Document.of("", map).paragraph_starts
    writer.add(map, starts, offset)
    words.each_word(text, (at, word) => {
      paragraph = offset + starts.partition_point(start => start <= at) - 1
      edit list = plain.get_or_insert(word, [])
      if list.last() != paragraph { list.push(paragraph) }
    })

    offset += starts.size
  }

  tables = writer.finish()
  _ = save_store([Output.bytes])

  store = open_store()
  var reader = Reader()
  for neighbors in (plain.keys() + ["absent".bytes]).chunks(step) {
    var list = WordList(), target = 0
    pattern = Pattern { spelling: neighbors[0].utf8_lossy() }
    for each in tables {
      each.each_piece(
        pattern,
        store,
        edit reader,
        piece => list.add_piece(each.first_paragraph, piece),
      )
    }

    var cursor = Cursor(list)
    for paragraph in plain.get(neighbors[0]) else [] {
      cursor.seek(target)
      expect cursor.current == paragraph
      target = paragraph + 1
    }

    cursor.seek(target)
    expect cursor.current == past_end
  }

  tables.size
}

test "each word's list has just the paragraphs that it's in" (seed: u64) {
  var rng = random.new(seed)
  expect check_lists(List.filled_by(rng.below(4), _ => random_text(edit rng, 2000))) == 1
}

test "a table ends when its paragraphs run out, in a document or between two" {
  expect check_lists(["#\n".repeat(piece_span - 4000) + "# a\n".repeat(5000) + "b"]) == 2
  expect check_lists(["a\n" + "#\n".repeat(piece_span - max_stretch_paragraphs), "", "a b"]) == 2
}

test "a table ends when its words run out, even within a paragraph" {
  text = List.filled_by(vocabulary.id_count, n => "a w{n}").join(" ")
  expect check_lists([text + "\n\na w0"], step: 97) == 2
}

test "a writer starts afresh after a shelf of several tables" {
  var writer = Writer()
  expect check_lists_from(edit writer, ["#\n".repeat(piece_span) + "a b"]) == 2
  expect check_lists_from(edit writer, ["b\n\nc"]) == 1
}

// Word n is alone in paragraph n + 1, so a piece shows whose it is.
test "a beginning finds just its words, across any buckets" {
  stem = each("", "é", "longstem")
  spellings = List.filled_by(2000, n => "{stem}{n * 7 % 2000}")
  text = spellings.join("\n\n")
  var writer = Writer()
  map = WordMap.of(text) else panic("the text is UTF-8")
  writer.add(map, Document.of("", map).paragraph_starts, 0)
  tables = writer.finish()
  _ = save_store([Output.bytes])

  expect tables.size == 1 and tables[0].buckets.count > 3
  store = open_store()
  var reader = Reader()
  for spelling in List.filled_by(210, n => "{stem}{n}") + ["l", "longstem", "longstems", "é", "ü"] {
    var found = List<Text>()
    tables[0].each_piece(Pattern { spelling, is_beginning: true }, store, edit reader, piece => {
      found.push(spellings[piece.load_le16(1) - 1])
    })

    expect found == spellings.filter(word => word.starts_with(spelling)).sorted()
  }
}
