// A list of numbers that's read where it lies, with nothing to decode first.
//
//   LEB128      how many there are
//   1 byte      their width in bytes, which is just enough for the largest
//   width each  the numbers, little-endian
//   7 bytes     padding, so that each can be read as a u64

import leb128

const padding = 7

// Some part of an index isn't as this program would have written it.
pub data Malformed {}

pub type Numbers { pub readonly size: Size, bytes: [u8], width: Width, mask: u64 }

type Width = Int where 1 <= it <= 7

pub simd fn put(edit out: List<u8>, values: [Size]) {
  var all_bits: u64 = 1
  for value in values { all_bits |= u64(value) }
  width: Width = all_bits.bit_width().ceil_div(8)

  put_size(edit out, values.size)
  out.push(u8(width))
  start = out.size
  out.grow_by(values.size * width + padding, 0)
  edit packed = out[start..]
  for at, value in values { packed.store_le64(at * width, u64(value)) }
}

pub fn Numbers.read(bytes: [u8], edit at: Int) -> Numbers {
  size = read_size(bytes, edit at)
  width = Width.of(bytes.get(at) else fail Malformed {}) else fail Malformed {}
  packed = bytes.slice(at + 1, at + 1 + size * width + padding) else fail Malformed {}
  at += 1 + packed.size
  Numbers { size, bytes: packed, width, mask: (u64(1) << (8 * width)) - 1 }
}

pub spec fn Numbers.values(self) -> [Int] {
  opaque

  claim result.size == @size

  range_list(0, @size).map(index => Int((@bytes.le64(index * @width) else 0) & @mask))
}

pub inline fn Numbers.get(self, index: Size) -> Size {
  require index < @size
  claim result == @values()[index]

  Int(@bytes.load_le64(index * @width) & @mask)
}

// These write and read a single number, and a run of bytes after its size.

pub fn put_size(edit out: List<u8>, size: Size) { leb128.put(edit out, u64(size)) }

pub inline fn read_size(bytes: [u8], edit at: Int) -> Size {
  coded = leb128.read(bytes, edit at) else fail Malformed {}
  Size.of(coded) else fail Malformed {}
}

pub fn put_bytes(edit out: List<u8>, bytes: [u8]) {
  put_size(edit out, bytes.size)
  out.extend(bytes)
}

pub fn put_words(edit out: List<u8>, words: [u64]) {
  put_size(edit out, 8 * words.size)
  out.put_le64s(words, word => word)
}

pub inline fn read_bytes(bytes: [u8], edit at: Int) -> [u8] {
  size = read_size(bytes, edit at)
  run = bytes.slice(at, at + size) else fail Malformed {}
  at += size
  run
}

test "numbers of each width read back, and a cut is refused" (seeds: List<u64>) {
  shift = 64 - each(1, 8, 9, 16, 17, 32, 33, 56)
  values: List<Size> = seeds.map(seed => Size(seed >> shift))
  var bytes = List<u8>(), at = 0
  put(edit bytes, values)
  packed = Numbers.read(bytes, edit at)
  expect at == bytes.size
  expect List.filled_by(packed.size, index => packed.get(index)) == values

  at = 0
  expect Numbers.read(bytes[..bytes.size - 1], edit at) fails Malformed {}
}
