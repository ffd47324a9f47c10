// Numbered blocks, any one of which can be read and verified without reading a list of them all.
//
// A series has a directory of its blocks' extents. The checksum in each is offset by an amount that
// depends on the block's number and on all the blocks, so an entry that's damaged, misplaced or
// from another series doesn't match the bytes that it leads to.

import crc
import ./blocks { Extent, Output, Store, Unreadable, Window, extent_size }

// Blocks are gathered until there are this many bytes, so that the output is seldom locked.
const flush_size = 256 << 10

pub data Series { directory_at: Size, count: Size, seal: u32 }

fn checksum_offset(seal: u32, number: Size) -> u32 { seal +% u32.wrap(number) *% 0x9e37_79b9 }

pub type Writer {
  extents: List<Extent> = [],
  pending: List<u8> = [],
  // The extents from here on count from the start of `pending`.
  flushed_count: Size = 0,
}

pub fn Writer.new() -> Writer { Writer {} }

pub fn Writer.count(self) -> Size { @extents.size }

// `fill` adds the next block to the end of a list.
pub inline fn Writer.add(edit self, fill: fn(edit List<u8>)) {
  at = @pending.size
  fill(edit @pending)
  @extents.push(Extent { at, size: @pending.size - at, checksum: crc.crc32c(0, @pending[at..]) })
  if @pending.size >= flush_size { @flush() }
}

fn Writer.flush(edit self) {
  at = Output.append(@pending)
  for edit extent in @extents[@flushed_count..] { extent.at += at }
  @flushed_count = @extents.size
  @pending.clear()
}

// Leaves the writer ready for another series.
pub fn Writer.finish(edit self) -> Series {
  @flush()
  @pending.put_le32s(@extents, extent => extent.checksum)
  seal = crc.crc32c(0, @pending)
  @pending.clear()

  for number, extent in @extents {
    Extent { ..extent, checksum: extent.checksum +% checksum_offset(seal, number) }.put(
      edit @pending
    )
  }

  series = Series { directory_at: Output.append(@pending), count: @extents.size, seal }
  @extents.clear()
  @pending.clear()
  @flushed_count = 0
  series
}

// How much to read beyond what's asked for, when later blocks will be wanted too.
pub data Ahead { entries: Size = 0, bytes: Size = 0 }

pub type Reader { directory: Window = Window(), blocks: Window = Window() }

pub fn Reader.new() -> Reader { Reader {} }

// Returns the block that was loaded last.
pub fn Reader.block(self) -> [u8] { @blocks.block() }

pub fn Reader.load(edit self, store: Store, series: Series, number: Size, ahead: Ahead = Ahead {}) {
  claim if succeeds {
    last Window.load(verified, _, _, _) returned _ and verified == @blocks
  }

  if number >= series.count { fail Unreadable.damaged }

  at = series.directory_at + number * extent_size
  later_entries = min(ahead.entries, series.count - number - 1)
  @directory.load_unverified(store, at, extent_size, later_entries * extent_size)
  var extent = Extent.read(@directory.block())
  extent.checksum = extent.checksum -% checksum_offset(series.seal, number)
  @blocks.load(store, extent, ahead.bytes)
}
