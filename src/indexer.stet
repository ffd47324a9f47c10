// Writes an index on all cores, each of which takes a shelf at a time.

import bytes
import cores
import file_changes
import io
import ./blocks { Output }
import ./contents
import ./document { Document }
import ./excerpts
import ./saved_pages
import ./series
import ./shelf { Root, Shelf, length_class }
import ./sources { DocumentFile }
import ./word_table

// A search pays a little for each shelf, and this much prose about fills one word table.
const shelf_bytes = 14 << 20

// Less than this isn't worth another core.
const min_shelf_bytes = 1 << 20

pub fn write_index(files: [DocumentFile], edit out: file_changes.Writer) {
  total = files.sum(file => file.size)
  even_count = total.ceil_div(shelf_bytes).round_up(cores.count())
  write_shelves(divide(files, max(min(even_count, total / min_shelf_bytes), 1)), edit out)
}

// Divides the files into at most `count` runs, of about the same size.
fn divide(files: [DocumentFile], count: Size) -> List<List<Path>> {
  share = files.sum(file => file.size) / count + 1
  var runs = List.filled(count, List<Path>()), before = 0
  for file in files {
    runs[(before + file.size / 2) / share].push(file.path)
    before += file.size
  }

  runs.into_filtered(run => not run.is_empty())
}

type Outcome = not_started | written(Shelf) | failed(io.Error)

// No shelf is started after a failure, and those under way are finished. So the failure that's
// reported is the first in document order.
type Progress { outcomes: List<Outcome>, next: Size = 0 }

fn Progress.start_next(edit self) -> Size? {
  if @next == @outcomes.size { return none }
  replace(edit @next, @next + 1)
}

fn Progress.record(edit self, number: Size, take outcome: Outcome) {
  if outcome is :failed(_) { @next = @outcomes.size }
  @outcomes[number] = outcome
}

fn Progress.shelves(self) -> List<Shelf> fails io.Error {
  @outcomes.map(outcome => match outcome {
    :written(written) => written
    :failed(failure) => fail failure
    :not_started => panic("a shelf is only left out after a failure")
  })
}

locked port Jobs = Progress { start_next, record, shelves }

pub fn write_shelves(runs: [List<Path>], edit out: file_changes.Writer) {
  outcomes = List.filled(runs.size, Outcome.not_started)
  with Output = blocks.start(edit out), Jobs = Progress { outcomes } {
    cores.each(min(min(cores.count(), cores.most_threads), runs.size), _ => {
      var writer = Writer {}
      while Jobs.start_next() is some(number) {
        Jobs.record(number, Outcome.written(writer.write_shelf(runs[number])) catch e {
          :failed(e)
        })
      }
    })

    blocks.finish(edit out, bytes.encode(Root { shelves: Jobs.shelves(), version: blocks.version }))
  }
}

// One core's buffers, which it uses for shelf after shelf.
type Writer {
  words: word_table.Writer = word_table.Writer(),
  excerpts: excerpts.Writer = excerpts.Writer(),
  pages: series.Writer = series.Writer(),
}

fn Writer.write_shelf(edit self, files: [Path]) -> Shelf {
  var new_contents = contents.Builder(), lengths = List<u8>()
  for file in files {
    source = sources.read(file)
    words = source.words()
    outlined = Document.of(source.name, words)

    (first_page, first_paragraph) = (@pages.count(), new_contents.paragraph_count())
    text_at = Output.append(source.text)
    saved_pages.add_document(edit @pages, outlined, source.text, text_at)
    @excerpts.add(outlined, source.text, text_at)
    @words.add(words, outlined.paragraph_starts, first_paragraph)
    new_contents.add_document(outlined, first_page)
    for section in outlined.sections { lengths.push(length_class(section.word_count)) }
  }

  Shelf {
    contents: blocks.add(new_contents.finish()),
    lengths: blocks.add(lengths),
    tables: @words.finish(),
    excerpts: @excerpts.finish(),
    pages: @pages.finish(),
  }
}
