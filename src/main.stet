// tightest search [--limit N] [--min-words N] [--text] [--where] SOURCE TERM...
// tightest index --out INDEX PATH...
//
// Exits with 1 if a search found nothing, and with 2 if something went wrong.

import cli
import file_changes
import io
import system
import ./blocks { Store, Unreadable }
import ./index { Index }
import ./indexer
import ./numbers { Malformed }
import ./old_index
import ./ranking { no_limit }
import ./results { Query, Results }
import ./scan
import ./sources
import ./terms { BadTerm }
import ./text_printer { TextPrinter }

const found_nothing: u8 = 1
const went_wrong: u8 = 2

const large_write_bytes = 64 << 10

// Finds the smallest sections of Markdown documents that contain all the given terms.
type Command =
  | search(source: cli.File, terms: Terms, SearchOptions)  // search a document, folder or index
  | index(paths: Paths, IndexOptions)                      // save an index of documents and folders

data SearchOptions {
  limit: Count?,      // print only the N shortest sections
  min_words: Count?,  // widen each section until it has N words
  text: Bool,         // print each section's text too
  shows_where: Bool,  // print where each term first matches in each section
}

data IndexOptions {
  out: cli.File,  // where to save the index
}

type Count = Int where it >= 1
type Terms = List<Text> where it.size > 0
type Paths = List<cli.File> where it.size > 0

Command is cli.Cli

SearchOptions is cli.Cli {
  limit as "-n --limit N",
  min_words as "-m --min-words N",
  text as "-t --text",
  shows_where as "-w --where"
}

IndexOptions is cli.Cli { out as "-o --out INDEX" }

data NotAnIndex { name: Text }
data EmptySource { name: Text }

fn main() -> u8 {
  command = cli.read<Command>("tightest") catch e { return cli.report(e) }
  run(command) catch e {
    match e {
      io.Error(failure) => stop(went_wrong, failure.unquoted())
      sources.NoDocuments(empty) => stop(went_wrong, "{empty.folder}: it has no Markdown files")
      BadTerm(bad) => stop(went_wrong, "{bad.mistake.message}: {bad.typed}")
      EmptySource(source) => stop(went_wrong, "{source.name} is empty")
      NotAnIndex(file) => stop(went_wrong, "{file.name} isn't an index, so it won't be replaced")
      Unreadable(reason) => stop(went_wrong, "{reason.message}, so make it again")
      Malformed(_) => stop(went_wrong, "{Unreadable.damaged.message}, so make it again")
    }
  }
}

fn stop(exit_code: u8, message: Str) -> u8 {
  io.report(exit_code, "tightest: {system.unquoted_line(message)}")
}

fn run(command: Command) -> u8 {
  match command {
    :search(source, typed, options) => search(source.path(), typed, options)
    :index(paths, options) => save_index(paths.map(path => path.path()), options.out.path())
  }
}

fn search(source: Path, typed: [Text], options: SearchOptions) -> u8 {
  claim never uses files except [files.read]

  wanted = terms.parse_all(typed)
  if wanted.is_empty() {
    return stop(went_wrong, "the query has no letters or digits")
  }

  query = Query {
    terms: wanted,
    limit: options.limit else no_limit,
    wants_text: options.text,
    wants_where: options.shows_where,
    min_words: options.min_words else 0,
  }

  store = open_if_index(source) else return print(search_documents(source, query))
  if store.version() == old_index.version { return print(old_index.search(store, query)) }
  if store.version() != blocks.version { fail Unreadable.other_version }

  library = Index.open(store)
  print(library.search(query), text_from: if query.wants_text { library } else { none })
}

fn search_documents(source: Path, query: Query) -> Results {
  // A wiped index may be too large to read whole, so it's refused here first.
  if sources.is_regular_file(source) {
    sources.check_start(source.display(), io.open(source).read_exact(0, sources.start_size) else [])
  }

  is_folder = io.stat(source)?.kind == :folder
  files = sources.find_documents([source])
  scan.search_all(files.size, query, number => {
    document = sources.read(files[number].path)

    // This may be an index that lost all its bytes, so "nothing found" could be a wrong answer.
    if document.text.is_empty() and not is_folder { fail EmptySource { name: document.name } }
    document
  })
}

// A scan's results come with any text that was asked for, while an index's is read as it's printed.
fn print(take found: Results, text_from: read Index? = none) -> u8 {
  if found.is_empty() {
    return stop(found_nothing, found.presence.why_nothing_matched())
  }

  var printer = TextPrinter()
  with_large_writes(write => found.each_shortest_first((hit, output) => {
    write(output)
    if text_from is some(library) { printer.print(library, hit, write) }
  }))

  0
}

// Standard output's own buffer suits a short result, but a long one is faster with a larger buffer.
fn with_large_writes<E>(fill: fn(fn([u8]) fails io.Error) fails E | io.Error) {
  io.with_stdout(write => {
    var pending = List<u8>(), total = 0
    fill(piece => {
      total += piece.size
      if total < large_write_bytes { return write(piece) }

      if pending.is_empty() { pending.reserve(2 * large_write_bytes) }
      pending.extend(piece)
      if pending.size >= large_write_bytes {
        write(pending)
        pending.clear()
      }
    })

    write(pending)
  })
}

fn open_if_index(path: Path) -> Store? {
  if not sources.is_regular_file(path) { return none }
  Store.of(io.open(path))
}

fn is_empty_file(path: Path) -> Bool {
  io.stat(path) is some(stat) and stat.kind == :file and stat.size == 0
}

fn save_index(paths: [Path], out: Path) -> u8 {
  claim before file_changes.save_by_writer(path: saved) { may_replace(saved) returned true }
  claim never uses files except [files.read, file_changes.save_by_writer, file_changes.Writer.add]

  if not may_replace(out) { fail NotAnIndex { name: out.display() } }

  // A later run would find it in its folder, and take it for a document.
  if has_markdown_name(out) {
    return stop(went_wrong, "an index can't be named like a Markdown file")
  }

  files = sources.find_documents(paths)
  if is_empty_file(out) and files.any(file => io.is_same_file(file.path, out)) {
    fail NotAnIndex { name: out.display() }
  }

  file_changes.save_by_writer(out, (edit file) => {
    // The old file is replaced when this returns, so a check from before the work won't do.
    claim if succeeds {
      after indexer.write_index returned _ { last may_replace(out) returned true }
    }

    indexer.write_index(files, edit file)
    if not may_replace(out) { fail NotAnIndex { name: out.display() } }
  })

  io.with_stdout(write => write("indexed {files.size.with_noun("document", "documents")}\n"))
  0
}

// Saving to a link replaces the file that it leads to, so that name counts too.
fn has_markdown_name(path: Path) -> Bool {
  sources.is_markdown(path.display())
    or (io.exists(path) and sources.is_markdown(io.real_path(path)))
}

// Without this, a slip such as `index --out *.md` would overwrite a proposal.
fn may_replace(path: Path) -> Bool {
  not io.exists(path) or is_empty_file(path) or open_if_index(path) is not none
}
