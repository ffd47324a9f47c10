// Lets a test on a fake disk save some blocks as the file `index`, and open it as a store.

import file_changes
import io
import ./blocks { Extent, Output, Store, header_size }

// An `Output` that gathers blocks for `save_store([Output.bytes])`, and says where that will put
// them.
pub shared type Unsaved { pub bytes: List<u8> = [] }

pub Unsaved is Output {
  fn append(edit self, bytes: [u8]) -> Size {
    @bytes.extend(bytes)
    header_size + @bytes.size - bytes.size
  }

  fn give_back(edit self) -> file_changes.Writer { panic("it has no file") }
}

// Saves the blocks one after another, under the root "root". Returns where they went.
pub fn save_store(contents: [List<u8>]) -> List<Extent> {
  var extents = List<Extent>()
  file_changes.save_by_writer("index", (edit file) => {
    with Output = blocks.start(edit file) {
      for block in contents { extents.push(blocks.add(block)) }
      blocks.finish(edit file, "root")
    }
  })

  extents
}

pub fn open_store() -> Store {
  Store.of(io.open("index")) else panic("it has the signature")
}
