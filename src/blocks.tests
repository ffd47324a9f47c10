test "blocks read back, whenever they were flushed" (steps: List<(List<u8>, Bool)>) {
  var writer = Writer(), written = List<u8>(), extents = List<Extent>()
  for (block, flushes) in steps {
    extents.push(writer.add(block))
    if flushes { writer.flush(bytes => written.extend(bytes)) }
  }

  store = Store.memory(written + writer.finish("root"))
  expect store.has_signature()
  expect store.read_root() == "root".bytes
  for at, extent in extents { expect store.read(extent) == steps[at].0 }
}

test "a change to any byte is noticed, and so is a cut at any byte" {
  var writer = Writer()
  extent = writer.add("block")
  whole = writer.finish("root")
  for at in 0..whole.size {
    expect Store.memory(copy whole[..at]).read_root() fails Unreadable.damaged

    var altered = copy whole
    altered[at] ^= 0x80
    store = Store.memory(altered)
    if extent.at <= at < extent.at + extent.size {
      expect store.read(extent) fails Unreadable.damaged
    } else if signature.size <= at < header_size {
      expect store.read_root() fails Unreadable.other_version
    } else {
      expect store.read_root() fails Unreadable.damaged
    }
  }
}
