// A list of numbers that's read where it lies, with nothing to decode first.
//
//   LEB128      how many there are
//   1 byte      their width in bytes, which is just enough for the largest
//   width each  the numbers, little-endian
//   7 bytes     padding, so that each can be read as a u64

import leb128
import ./bits { run_of }

part proofs/numbers

const padding = 7

// Some part of an index isn't as this program would have written it.
pub data Malformed {}

pub type Numbers { pub readonly size: Size, bytes: [u8], width: Width, mask: u64 }
  claim @mask == mask_of(@width)

type Width = Int where 1 <= it <= 7

// What the readers below find at a position, and where that ends. Each writer claims that they find
// what it wrote, whatever is added after it.

pub spec fn size_at(bytes: [u8], at: Int) -> Int {
  opaque
  if 0 <= at <= bytes.size { leb128.first(bytes[at..]) } else { 0 }
}

pub spec fn size_end(bytes: [u8], at: Int) -> Int {
  opaque
  if 0 <= at <= bytes.size { at + leb128.end(bytes[at..], 0) } else { at }
}

pub spec fn bytes_at(bytes: [u8], at: Int) -> [u8] {
  opaque
  start = size_end(bytes, at)
  if 0 <= start <= bytes_end(bytes, at) <= bytes.size {
    bytes[start..bytes_end(bytes, at)]
  } else {
    []
  }
}

pub spec fn bytes_end(bytes: [u8], at: Int) -> Int { size_end(bytes, at) + size_at(bytes, at) }

pub spec fn numbers_at(bytes: [u8], at: Int) -> [Int] {
  opaque
  start = size_end(bytes, at) + 1
  if not 0 <= start <= numbers_end(bytes, at) <= bytes.size { return [] }
  unpacked(bytes[start..numbers_end(bytes, at)], size_at(bytes, at), width_at(bytes, at))
}

pub spec fn numbers_end(bytes: [u8], at: Int) -> Int {
  opaque
  size_end(bytes, at) + 1 + size_at(bytes, at) * width_at(bytes, at) + padding
}

pub spec fn has_size(bytes: [u8], at: Int) -> Bool {
  opaque
  0 <= at <= bytes.size and at < size_end(bytes, at) and 0 <= size_at(bytes, at) <= Size.largest()
}

pub spec fn has_bytes(bytes: [u8], at: Int) -> Bool {
  has_size(bytes, at) and bytes_end(bytes, at) <= bytes.size
}

pub spec fn has_numbers(bytes: [u8], at: Int) -> Bool {
  opaque
  has_size(bytes, at) and 1 <= width_at(bytes, at) <= 7 and numbers_end(bytes, at) <= bytes.size
}

spec fn width_at(bytes: [u8], at: Int) -> Int { Int(bytes.get(size_end(bytes, at)) else 0) }

spec fn unpacked(packed: [u8], size: Int, width: Int) -> [Int] {
  range_list(0, size).map(index => value_at(packed, index * width, width))
}

spec fn value_at(packed: [u8], at: Int, width: Int) -> Int {
  opaque
  if 1 <= width <= 7 { Int((packed.le64(at) else 0) & mask_of(width)) } else { 0 }
}

spec fn mask_of(width: Int) -> u64 {
  require 1 <= width <= 7

  (u64(1) << (8 * width)) - 1
}

pub simd fn put(edit out: List<u8>, values: [Size]) {
  claim (old out).is_prefix_of(out)
  claim every whole: List<u8> {
    if out.is_prefix_of(whole) {
      has_numbers(whole, (old out).size)
        and numbers_at(whole, (old out).size) == values
        and numbers_end(whole, (old out).size) == out.size
    }
  }

  var all_bits: u64 = 1
  for at, value in values {
    invariant every done in 0..at { values[done] <= all_bits }

    all_bits |= u64(value)
  }

  width: Width = all_bits.bit_width().ceil_div(8)

  put_size(edit out, values.size)
  spec header = out
  out.push(u8(width))
  start = out.size
  out.grow_by(values.size * width + padding, 0)
  pack(edit out[start..], values, width)
  prove (header + [u8(width)]).is_prefix_of(out)
  prove every whole: List<u8> {
    if out.is_prefix_of(whole) {
      has_numbers(whole, (old out).size)
        and numbers_at(whole, (old out).size) == values
        and numbers_end(whole, (old out).size) == out.size
    }
  } by {
    prove header.is_prefix_of(whole)
    prove width_at(whole, (old out).size) == width
  }
}

// Each store spills over the numbers that come after it, and not those before.
inline fn pack(edit packed: [u8], values: [Size], width: Width) {
  proved require every value in values { value <= mask_of(width) }
  claim unpacked(packed, values.size, width) == values

  for at, value in values {
    invariant every done in 0..at { value_at(packed, done * width, width) == values[done] }

    spec before = packed
    packed.store_le64(at * width, u64(value))
    prove every done in 0..at { value_at(packed, done * width, width) == values[done] } by {
      later_bytes_change_no_value(before, packed, done * width, width)
    }

    proof small_value_fits(u64(value), width)
  }
}

pub fn Numbers.read(bytes: [u8], edit at: Int) -> Numbers {
  claim if has_numbers(bytes, old at) { succeeds }
  claim if succeeds {
    result.values() == numbers_at(bytes, old at) and at == numbers_end(bytes, old at)
  }

  size = read_size(bytes, edit at)
  width = Width.of(bytes.get(at) else fail Malformed {}) else fail Malformed {}
  packed = bytes.slice(at + 1, at + 1 + size * width + padding) else fail Malformed {}
  at += 1 + packed.size
  Numbers { size, bytes: packed, width, mask: (u64(1) << (8 * width)) - 1 }
}

pub spec fn Numbers.values(self) -> [Int] {
  opaque

  claim result.size == @size

  unpacked(@bytes, @size, @width)
}

pub inline fn Numbers.get(self, index: Size) -> Size {
  require index < @size
  claim result == @values()[index]

  Int(@bytes.load_le64(index * @width) & @mask)
}

// These write and read a single number, and a run of bytes after its size.

pub fn put_size(edit out: List<u8>, size: Size) {
  claim (old out).is_prefix_of(out)
  claim every whole: List<u8> {
    if out.is_prefix_of(whole) {
      has_size(whole, (old out).size)
        and size_at(whole, (old out).size) == size
        and size_end(whole, (old out).size) == out.size
    }
  }

  leb128.put(edit out, u64(size))
}

pub inline fn read_size(bytes: [u8], edit at: Int) -> Size {
  claim if has_size(bytes, old at) { succeeds }
  claim if succeeds {
    result == size_at(bytes, old at) and at == size_end(bytes, old at)
  }

  coded = leb128.read(bytes, edit at) else fail Malformed {}
  Size.of(coded) else fail Malformed {}
}

pub fn put_bytes(edit out: List<u8>, bytes: [u8]) {
  put_size(edit out, bytes.size)
  out.extend(bytes)
}

pub fn put_words(edit out: List<u8>, words: [u64]) {
  claim (old out).is_prefix_of(out)
  claim every whole: List<u8> {
    if out.is_prefix_of(whole) {
      has_bytes(whole, (old out).size)
        and bytes_at(whole, (old out).size) == run_of(words)
        and bytes_end(whole, (old out).size) == out.size
    }
  }

  put_size(edit out, 8 * words.size)
  out.put_le64s(words, word => word)
}

pub inline fn read_bytes(bytes: [u8], edit at: Int) -> [u8] {
  claim if has_bytes(bytes, old at) { succeeds }
  claim if succeeds {
    result == bytes_at(bytes, old at) and at == bytes_end(bytes, old at)
  }

  size = read_size(bytes, edit at)
  run = bytes.slice(at, at + size) else fail Malformed {}
  at += size
  run
}

test "numbers of each width read back, and a cut is refused" (seeds: List<u64>) {
  shift = 64 - each(1, 8, 9, 16, 17, 32, 33, 56)
  values: List<Size> = seeds.map(seed => Size(seed >> shift))
  var bytes = List<u8>(), at = 0
  put(edit bytes, values)
  packed = Numbers.read(bytes, edit at)
  expect at == bytes.size
  expect List.filled_by(packed.size, index => packed.get(index)) == values

  at = 0
  expect Numbers.read(bytes[..bytes.size - 1], edit at) fails Malformed {}
}
