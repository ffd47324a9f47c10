import io
import system { FakeDisk }
import ./sample_store { Unsaved, open_store, save_store }

with Fs, Disk, FileInfo, FileControl = FakeDisk.new(), Output = Unsaved {}

// Saves a series for each list of blocks.
fn save(all: [List<List<u8>>]) -> List<Series> {
  var writer = Writer(), saved = List<Series>()
  for contents in all {
    for block in contents { writer.add((edit out) => out.extend(block)) }
    saved.push(writer.finish())
  }

  _ = save_store([Output.bytes])
  saved
}

fn check_reads(all: [List<List<u8>>], ahead: Ahead) {
  saved = save(all)
  store = open_store()
  var reader = Reader()
  for at, series in saved {
    for number, block in all[at] {
      reader.load(store, series, number, ahead)
      expect reader.block() == block
    }

    expect reader.load(store, series, all[at].size) fails Unreadable.damaged
  }
}

test "blocks read back by their numbers" (all: List<List<List<u8>>>, entries: u8, bytes: u8) {
  check_reads(all, Ahead { entries, bytes })
}

test "a series may take several flushes" {
  check_reads([List.filled_by(7, n => List.filled(flush_size / 3 + 1, u8(n)))], Ahead {})
}

test "an entry that's altered, or copied from another place, is noticed" {
  [series, other] =
    save([["a".bytes, "b".bytes], ["c".bytes, "b".bytes]]) else panic("there are two")
  whole = io.read("index")
  var damaged = List.filled_by(extent_size, at => {
    var altered = copy whole
    altered[series.directory_at + at] ^= 1
    altered
  })

  for from in [series.directory_at + extent_size, other.directory_at] {
    var altered = copy whole
    altered.copy_items(from, series.directory_at, extent_size)
    damaged.push(altered)
  }

  for bytes in damaged {
    io.save("index", bytes)
    var reader = Reader()
    expect reader.load(open_store(), series, 0) fails Unreadable.damaged
  }
}
