// tightest search SOURCE WORD...
//
// Exits with 0 if it found a section, 1 if it found none, and 2 if something went wrong.

import cli
import io
import system
import ./blocks { Store, Unreadable }
import ./index { Index }
import ./report
import ./sources
import ./words

const found_nothing: u8 = 1
const went_wrong: u8 = 2

// Finds the smallest sections of Markdown documents that contain all the given words.
type Command =
  | search(source: cli.File, words: Terms)  // search a document or a folder of them

type Terms = List<Text> where it.size > 0

Command is cli.Cli

fn main() -> u8 {
  command = cli.read<Command>("tightest") catch e { return cli.report(e) }
  run(command) catch e {
    match e {
      io.Error(failure) => stop(went_wrong, failure.unquoted())
      Unreadable(reason) => stop(went_wrong, "{reason.message}, so make it again")
    }
  }
}

fn stop(exit_code: u8, message: Str) -> u8 {
  io.report(exit_code, "tightest: {system.unquoted_line(message)}")
}

fn run(command: Command) -> u8 {
  match command {
    :search(source, terms) => search(source.path(), words.distinct_words(terms.join(" ")))
  }
}

fn search(source: Path, query: [Text]) -> u8 {
  if query.is_empty() {
    return stop(went_wrong, "the query has no letters or digits")
  }

  var library = Index.open(open_store(source))
  hits = library.search(query)
  if hits.is_empty() {
    return stop(found_nothing, why_nothing_matched(library, query))
  }

  io.with_stdout(print => {
    for hit in hits {
      print(report.summary(library.place(hit.section), hit.word_count) + "\n")
    }
  })

  0
}

fn open_store(source: Path) -> Store {
  var bytes = List<u8>()
  sources.write_index(sources.find_documents([source]), piece => bytes.extend(piece))
  :memory(bytes)
}

fn why_nothing_matched(library: Index, query: [Text]) -> Text {
  unknown = query.filter(word => not library.has_word(word))
  if unknown.is_empty() { return "no one document has all the words" }
  "not in any document: {unknown.join(", ")}"
}
