// Finds and reads the documents that the command line names.

import io
import ./word_map { WordMap }

pub data Source { name: Text, text: List<u8> }

pub data NoDocuments { folder: Text }

// A file stands for itself, and a folder for the Markdown files below it, sorted by name. A file
// that's reached twice is only listed the first time.
pub fn find_documents(paths: [Path]) -> List<Path> {
  var found = List<Path>(), seen = Set<Text>()
  for path in paths {
    for file in expand(path) {
      // A pipe has no real path.
      if not is_regular_file(file) or seen.add(io.real_path(file)) { found.push(file) }
    }
  }

  found
}

pub fn is_regular_file(path: Path) -> Bool { io.stat(path)?.kind == :file }

fn expand(path: Path) -> List<Path> {
  stat = io.stat(path) else fail io.error(path, :missing)
  if stat.kind != :folder { return [path] }

  entries = io.walk(path, below => not is_hidden(below))
  files = entries.filter(is_document).map(entry => entry.path)
  if files.is_empty() { fail NoDocuments { folder: path.display() } }
  files
}

fn is_document(entry: io.WalkEntry) -> Bool {
  entry.stat.kind != :folder and is_markdown(entry.name) and not is_hidden(entry.name)
}

fn is_hidden(name: Str) -> Bool { name.starts_with(".") or name.contains("/.") }

pub fn is_markdown(name: Str) -> Bool {
  name.ends_with_no_case_ascii(".md") or name.ends_with_no_case_ascii(".markdown")
}

pub fn read(file: Path) -> Source { Source { name: file.display(), text: io.read(file) } }

// This is where a document that isn't UTF-8 is refused.
pub fn Source.words(self) -> WordMap {
  WordMap.of(@text) else fail io.Error { path: @name, reason: :not_utf8 }
}
