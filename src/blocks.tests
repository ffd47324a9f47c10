import system { FakeDisk }

with Fs, Disk, FileInfo, FileControl = FakeDisk.new()

fn open_store(bytes: [u8]) -> Store? {
  io.save("index", bytes)
  Store.of(io.open("index"))
}

// Returns a container's bytes, and where its blocks went.
fn write(contents: [List<u8>]) -> (List<u8>, List<Extent>) {
  var extents = List<Extent>()
  file_changes.save_by_writer("index", (edit file) => {
    with Output = start(edit file) {
      for block in contents { extents.push(add(block)) }
      finish(edit file, "root")
    }
  })

  (io.read("index"), extents)
}

test "blocks read back, however far a window reads ahead" (contents: List<List<u8>>, ahead: u8) {
  (whole, extents) = write(contents)
  store = try open_store(whole)
  expect store.version() == version
  expect store.read_root() == "root".bytes

  var window = Window()
  for at, extent in extents + extents {
    expect store.read(extent) == contents[at % contents.size]
    window.load(store, extent, ahead)
    expect window.block() == contents[at % contents.size]
  }
}

test "a change to any byte is noticed, and so is a cut at any byte" {
  (whole, [extent]) = write(["block".bytes]) else panic("there's one block")
  for at in 0..whole.size {
    var altered = copy whole, window = Window()
    altered[at] ^= 0x80
    if at < signature.size {
      expect open_store(whole[..at]) is none and open_store(altered) is none
      continue
    }

    expect (try open_store(whole[..at])).read_root() fails Unreadable.damaged

    store = try open_store(altered)
    if extent.at <= at < extent.at + extent.size {
      expect store.read(extent) fails Unreadable.damaged
      expect window.load(store, extent) fails Unreadable.damaged
    } else if at < header_size {
      expect store.version() > version
    } else {
      expect store.read_root() fails Unreadable.damaged
    }
  }
}
