import system { FakeDisk }
import ./sample_store { open_store, save_store }

with Fs, Disk, FileInfo, FileControl = FakeDisk.new()

fn store_of(bytes: [u8]) -> Store? {
  io.save("index", bytes)
  Store.of(io.open("index"))
}

test "blocks read back, however far a window reads ahead" (contents: List<List<u8>>, ahead: u8) {
  extents = save_store(contents)
  store = open_store()
  expect store.version() == version
  expect store.read_root() == "root".bytes

  var window = Window()
  for at, extent in extents + extents {
    expect store.read(extent) == contents[at % contents.size]
    window.load(store, extent, ahead)
    expect window.block() == contents[at % contents.size]
  }
}

test "a change to any byte is noticed, and so is a cut at any byte" {
  extent = save_store(["block".bytes])[0]
  whole = io.read("index")
  for at in 0..whole.size {
    var altered = copy whole, window = Window()
    altered[at] ^= 0x80
    if at < signature.size {
      expect store_of(whole[..at]) is none and store_of(altered) is none
      continue
    }

    expect (try store_of(whole[..at])).read_root() fails Unreadable.damaged

    store = try store_of(altered)
    if extent.at <= at < extent.at + extent.size {
      expect store.read(extent) fails Unreadable.damaged
      expect window.load(store, extent) fails Unreadable.damaged
    } else if at < header_size {
      expect store.version() > version
    } else {
      expect store.read_root() fails Unreadable.damaged
    }
  }
}
