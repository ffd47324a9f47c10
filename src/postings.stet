// Gathers each word's paragraph numbers, in chains of chunks that are the size of a cache line.
//
// Word n's first chunk is chunk n. The space is fixed, and the caller empties it when it's full.

import hint
import ./vocabulary { Id, id_count, max_stretch_words }

const chunk_bytes = 64
const chunk_count = id_count + (1 << 17)

// No paragraph's number is this large.
const no_paragraph: u32 = 1 << 16

// `next` is where the word's next number goes.
data Tail { next: u32, last_paragraph: u32 = no_paragraph }

pub type Postings {
  tails: List<Tail> = List.filled_by(id_count, id => Tail { next: u32(id * chunk_bytes) }),
  chunks: List<u8> = List.filled(chunk_count * chunk_bytes, u8(0)),
  next_chunks: List<u32> = List.filled(chunk_count, u32(0)),
  used_chunks: Size = id_count,
}

pub fn Postings.new() -> Postings { Postings {} }

pub fn Postings.has_room_for_stretch(self) -> Bool {
  @used_chunks + max_stretch_words <= chunk_count
}

// Adds the paragraph to each word's list, unless it's already the last there.
pub inline fn Postings.add(edit self, ids: [Id], paragraph: u16) {
  edit tails = @tails[..id_count]
  edit chunks = @chunks[..chunk_count * chunk_bytes]
  for id in ids {
    tail = tails[id]
    chunks.store_le16(tail.next, paragraph)
    var next = tail.next + 2 * u32(tail.last_paragraph != paragraph)
    if (next ^ tail.next) >= chunk_bytes {
      hint.cold_path()
      @next_chunks[tail.next / chunk_bytes] = u32(@used_chunks)
      next = u32(@used_chunks * chunk_bytes)
      @used_chunks += 1
    }

    tails[id] = Tail { next, last_paragraph: paragraph }
  }
}

pub fn Postings.has_any(self, id: Id) -> Bool { @tails[id].last_paragraph != no_paragraph }

// Adds the word's numbers as little-endian u16s.
pub inline fn Postings.put(self, id: Id, edit out: List<u8>) {
  end = Int(@tails[id].next)
  var chunk = Int(id)
  while chunk != end / chunk_bytes {
    out.extend(@chunks.chunk(chunk, chunk_bytes))
    chunk = @next_chunks[chunk]
  }

  out.extend(@chunks[chunk * chunk_bytes..end])
}

pub fn Postings.clear(edit self) {
  for id, edit tail in @tails { tail = Tail { next: u32(id * chunk_bytes) } }
  @used_chunks = id_count
}
