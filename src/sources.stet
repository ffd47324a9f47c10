// Finds and reads the documents that the command line names.

import io
import ./word_map { WordMap }

pub data Source { name: Text, text: List<u8> }

pub data NoDocuments { folder: Text }

// The size is what it was when the file was found, and is only for dividing up the work.
pub data DocumentFile { path: Path, size: Size }

// A file stands for itself, and a folder for the Markdown files below it, sorted by name. A file
// that's reached twice is only listed the first time.
pub fn find_documents(paths: [Path]) -> List<DocumentFile> {
  var found = List<DocumentFile>(), by_identity = Map<(Int, Int), Size>(), real_paths = Set<Text>()
  for path in paths {
    for (file, stat) in expand(path) {
      // A real path is slow to find, so it's only asked for when two names lead to the same file.
      // Hard links do, and still count as two. A pipe has no real path.
      if stat.kind == :file {
        first = by_identity.get_or_insert((stat.device, stat.inode), found.size)
        if first < found.size {
          real_paths.add(io.real_path(found[first].path))
          if not real_paths.add(io.real_path(file)) { continue }
        }
      }

      found.push(DocumentFile { path: file, size: stat.size })
    }
  }

  found
}

pub fn is_regular_file(path: Path) -> Bool { io.stat(path)?.kind == :file }

// A link comes with the Stat of what it leads to, if that's there.
fn expand(path: Path) -> List<(Path, io.Stat)> {
  stat = io.stat(path) else fail io.error(path, :missing)
  if stat.kind != :folder { return [(path, stat)] }

  documents = io.walk(path, below => not is_hidden(below)).filter_map(entry => {
    if not is_markdown(entry.name) or is_hidden(entry.name) { return none }
    target = if entry.stat.kind == :file { entry.stat } else { io.stat(entry.path) else entry.stat }
    if target.kind == :folder { none } else { some((entry.path, target)) }
  })

  if documents.is_empty() { fail NoDocuments { folder: path.display() } }
  documents
}

fn is_hidden(name: Str) -> Bool { name.starts_with(".") or name.contains("/.") }

pub fn is_markdown(name: Str) -> Bool {
  name.ends_with_no_case_ascii(".md") or name.ends_with_no_case_ascii(".markdown")
}

pub fn read(file: Path) -> Source { Source { name: file.display(), text: io.read(file) } }

// This is where a document that isn't UTF-8 text is refused.
pub fn Source.words(self) -> WordMap {
  claim if succeeds { @text.get(0) != 0 and @text.get(1) != 0 }

  check_start(@name, @text)
  WordMap.of(@text) else fail io.Error { path: @name, reason: :not_utf8 }
}

pub const start_size = 2

// Zeros are valid UTF-8, so a wiped index or UTF-16 would pass for a document that lacks the words.
pub fn check_start(name: Str, text: [u8]) {
  if text.first_items(start_size).has(0) {
    note = "it has a zero at its start, so it may be UTF-16 or a damaged index"
    fail io.Error { path: "{name} ({note})", reason: :not_utf8 }
  }
}
