// The container that an index is kept in, which lets a search read and verify just what it needs.
//
//   12 bytes  the signature
//   4 bytes   the format's version
//   any size  blocks, one after another. The last is the root, which leads to the others
//   20 bytes  the root's extent: its offset, its size and its checksum
//
// Numbers are little-endian. A block's CRC-32C is kept by whatever refers to it, so a block that's
// misplaced is noticed as well as one that's altered.

import crc
import io

// This isn't UTF-8 even with one byte changed, so an index is never mistaken for a document.
const signature: List<u8> = [0xff, 't', 'i', 'g', 'h', 't', 'e', 's', 't', 0xfe, '\r', '\n']

// Raise this when the layout changes, or the way that text is split into words.
const version: u32 = 2

const header_size = 16
const footer_size = 20

pub table Unreadable | message: Str {
  damaged            | "the index is damaged"
  other_version      | "the index is from another version of this program"
}

pub data Extent { at: Size, size: Size, checksum: u32 }

pub fn Extent.of(block: [u8], at: Size) -> Extent {
  Extent { at, size: block.size, checksum: crc.crc32c(0, block) }
}

pub type Writer { pending: List<u8>, size: Size }

pub fn Writer.new() -> Writer {
  Writer { pending: concat([signature, version.le_bytes()]), size: header_size }
}

pub fn Writer.add(edit self, block: [u8]) -> Extent {
  extent = Extent.of(block, @size)
  @pending.extend(block)
  @size += block.size
  extent
}

// Hands over what's been added since the last flush, so that it needn't stay in memory.
pub fn Writer.flush<E>(edit self, write: fn([u8]) fails E) {
  write(@pending)
  @pending.clear()
}

// Returns all the bytes that haven't been flushed.
pub fn Writer.finish(take self, root: [u8]) -> List<u8> {
  extent = @add(root)
  @pending.put_le64(u64(extent.at))
  @pending.put_le64(u64(extent.size))
  @pending.put_le32(extent.checksum)
  take @pending
}

pub type Store = file(io.File) | memory(List<u8>)

fn Store.size(self) -> Size {
  match self {
    :file(file) => file.size()
    :memory(bytes) => bytes.size
  }
}

fn Store.read_unverified(self, at: Int, size: Size) -> List<u8>? {
  if at < 0 or at > @size() - size { return none }
  match self {
    :file(file) => file.read_exact(at, size)
    :memory(bytes) => copy bytes[at..at + size]
  }
}

pub fn Store.has_signature(self) -> Bool { @read_unverified(0, signature.size) == signature }

pub fn Store.read(self, extent: Extent) -> List<u8> {
  block = @read_unverified(extent.at, extent.size) else fail Unreadable.damaged
  if Extent.of(block, extent.at) != extent { fail Unreadable.damaged }
  block
}

pub fn Store.read_root(self) -> List<u8> {
  header = @read_unverified(0, header_size) else fail Unreadable.damaged
  if not header.starts_with(signature) { fail Unreadable.damaged }
  if not (1 <= header.load_le32(signature.size) <= version) { fail Unreadable.other_version }

  footer = @read_unverified(@size() - footer_size, footer_size) else fail Unreadable.damaged
  at = Size.of(footer.load_le64(0)) else fail Unreadable.damaged
  size = Size.of(footer.load_le64(8)) else fail Unreadable.damaged
  @read(Extent { at, size, checksum: footer.load_le32(16) })
}
