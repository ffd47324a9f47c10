// The container that an index is kept in, which lets a search read and verify just what it needs.
//
//   12 bytes  the signature
//   4 bytes   the format's version
//   any size  blocks, in any order. The last is the root, which leads to the others
//   20 bytes  the root's extent: its offset, its size and its checksum
//
// Numbers are little-endian. A block's CRC-32C is kept by whatever refers to it, so a block that's
// misplaced is noticed as well as one that's altered.

import crc
import file_changes
import io

// This isn't UTF-8 even with one byte changed, so an index is never mistaken for a document.
const signature: List<u8> = [0xff, 't', 'i', 'g', 'h', 't', 'e', 's', 't', 0xfe, '\r', '\n']

// Raise this when the layout changes, or the rules for words, headings or which documents are read.
pub const version: u32 = 5

pub const header_size = 16
pub const extent_size = 20

pub table Unreadable | message: Str {
  damaged            | "the index is damaged"
  other_version      | "the index is from another version of this program"
}

pub data Extent { at: Size, size: Size, checksum: u32 }

pub spec fn Extent.is_of(self, block: [u8]) -> Bool {
  block.size == @size and crc.crc32c_of(0, block) == @checksum
}

pub fn Extent.put(self, edit out: List<u8>) {
  out.put_le64(u64(@at))
  out.put_le64(u64(@size))
  out.put_le32(@checksum)
}

pub fn Extent.read(bytes: [u8]) -> Extent {
  require bytes.size == extent_size

  at = Size.of(bytes.load_le64(0)) else fail Unreadable.damaged
  size = Size.of(bytes.load_le64(8)) else fail Unreadable.damaged
  Extent { at, size, checksum: bytes.load_le32(16) }
}

pub type Draft { file: file_changes.Writer }

// Returns where the bytes went.
fn Draft.append(edit self, bytes: [u8]) -> Size fails io.Error {
  at = @file.position()
  @file.add(bytes)
  at
}

fn Draft.give_back(edit self) -> file_changes.Writer { @file.take() }

// The index that's being written, which any core may add to.
pub locked port Output = Draft { append, give_back }

// Borrows the file until `finish`.
pub fn start(edit file: file_changes.Writer) -> Draft {
  file.add(concat([signature, version.le_bytes()]))
  Draft { file: file.take() }
}

pub fn add(block: [u8]) -> Extent {
  checksum = crc.crc32c(0, block)
  Extent { at: Output.append(block), size: block.size, checksum }
}

pub fn finish(edit file: file_changes.Writer, root: [u8]) {
  var footer = List<u8>()
  add(root).put(edit footer)
  file = Output.give_back()
  file.add(footer)
}

pub type Store { file: io.File, size: Size, header: List<u8> }

// Returns none unless the file starts as an index does.
pub fn Store.of(take file: io.File) -> Store? {
  size = file.size()
  header = try file.read_exact(0, min(size, header_size))
  if header.starts_with(signature) { Store { file, size, header } } else { none }
}

pub fn Store.version(self) -> u32 { @header.le32(signature.size) else fail Unreadable.damaged }

fn Store.read_unverified(self, at: Int, size: Size) -> List<u8> {
  if at < 0 or at > @size - size { fail Unreadable.damaged }
  @file.read_exact(at, size) else fail Unreadable.damaged
}

pub fn Store.read(self, extent: Extent) -> List<u8> {
  claim if succeeds { extent.is_of(result) }

  block = @read_unverified(extent.at, extent.size)
  verify(block, extent)
  block
}

fn verify(block: [u8], extent: Extent) {
  if crc.crc32c(0, block) != extent.checksum { fail Unreadable.damaged }
}

pub fn Store.read_root(self) -> List<u8> {
  claim if succeeds { last Store.read returned block and block == result }

  @read(Extent.read(@read_unverified(@size - extent_size, extent_size)))
}

// A buffer that's used for one read after another. It has the store's bytes `start..end`.
pub type Window {
  buffer: List<u8> = [],
  start: Size = 0,
  end: Size = 0,
  // Where in the buffer the latest block is.
  block_at: Size = 0,
  block_size: Size = 0,
}

pub fn Window.new() -> Window { Window {} }

// Returns the block that was loaded last.
pub fn Window.block(self) -> [u8] { @buffer[@block_at..@block_at + @block_size] }

// If the block isn't in the window yet, this also reads the `ahead` bytes that follow it.
pub fn Window.load(edit self, store: Store, extent: Extent, ahead: Size = 0) {
  claim if succeeds { extent.is_of(@block()) }

  @load_unverified(store, extent.at, extent.size, ahead)
  verify(@block(), extent)
}

pub fn Window.load_unverified(edit self, store: Store, at: Int, size: Size, ahead: Size) {
  if at < 0 or at > store.size - size { fail Unreadable.damaged }
  if at < @start or at + size > @end {
    wanted = min(size + ahead, store.size - at)
    (@start, @end) = (at, at)
    @buffer.grow_to(wanted, 0)
    @end += store.file.read_at(at, edit @buffer[..wanted])
    if @end < at + size { fail Unreadable.damaged }
  }

  (@block_at, @block_size) = (at - @start, size)
}
