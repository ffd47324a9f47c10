// Finds and reads the documents that the command line names.

import io
import ./indexer { Document, Indexer }

// About this much text is held at a time, which is enough to keep the cores busy.
const batch_bytes = 16 << 20

pub data NoDocuments { folder: Text }

// A file stands for itself, and a folder for the Markdown files below it, sorted by name. A file
// that's reached twice is only listed the first time.
pub fn find_documents(paths: [Path]) -> List<Path> {
  var found = List<Path>(), seen = Set<Text>()
  for path in paths {
    for file in expand(path) {
      // A pipe has no real path.
      if not is_regular_file(file) or seen.add(io.real_path(file)) { found.push(file) }
    }
  }

  found
}

pub fn is_regular_file(path: Path) -> Bool { io.stat(path)?.kind == :file }

fn expand(path: Path) -> List<Path> {
  stat = io.stat(path) else fail io.error(path, :missing)
  if stat.kind != :folder { return [path] }

  entries = io.walk(path, below => not is_hidden(below))
  files = entries.filter(is_document).map(entry => entry.path)
  if files.is_empty() { fail NoDocuments { folder: path.display() } }
  files
}

fn is_document(entry: io.WalkEntry) -> Bool {
  entry.stat.kind != :folder and is_markdown(entry.name) and not is_hidden(entry.name)
}

fn is_hidden(name: Str) -> Bool { name.starts_with(".") or name.contains("/.") }

pub fn is_markdown(name: Str) -> Bool {
  name.ends_with_no_case_ascii(".md") or name.ends_with_no_case_ascii(".markdown")
}

// Passes the bytes of the documents' index to `write`, a piece at a time.
pub fn write_index(files: [Path], write: fn([u8]) fails io.Error) {
  var builder = Indexer(), batch = List<Document>(), held_bytes = 0
  for file in files {
    text = io.read_text(file)
    held_bytes += text.size
    batch.push(Document { name: file.display(), text })
    if held_bytes >= batch_bytes {
      builder.add(batch)
      builder.flush(write)
      batch.clear()
      held_bytes = 0
    }
  }

  builder.add(batch)
  write(builder.finish())
}
