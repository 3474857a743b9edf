// Looks ahead for heads, so that text which has none can be skipped. A head is "eyJ", "Bearer" or
// the first bytes of a prefix.

part proofs/heads

import masks
import ./bearer
import ./jwt
import ./prefixed { Prefix }

// Enough to tell "github_pat_" from "github.com".
pub const max_head_size = 7

// This many of a head's bytes rule out most blocks.
const glance_size = 4
const block_size = 32

pub type Heads {
  // Bit n of `sizes[at][byte & 31]` is set if a head of n bytes has that byte there. Those five
  // bits are the same in either case of a letter.
  sizes: [[u8; 32]; max_head_size] = [[0; 32]; max_head_size],
}

pub fn Heads.new(prefixes: [Prefix]) -> Heads {
  claim result.knows_all(prefixes)

  var heads = Heads {}
  heads.add(bearer.word)
  heads.add(jwt.head)
  for prefix in prefixes { heads.add(prefix) }

  heads
}

fn Heads.add(edit self, word: [u8]) {
  claim @knows(word) and @includes(old self)

  size = min(word.size, max_head_size)
  for at in 0..size { @sizes[at][word[at] & 31] |= u8(1) << size }
}

pub fn Heads.may_begin_with(self, byte: u8) -> Bool {
  claim result or every size in 3..=max_head_size { not @has(size, 0, byte & 31) }

  @sizes[0][byte & 31] != 0
}

// The first place where a whole head may be, or else the text's size. It can be wrong, as for a
// mix of two heads of one size, but that only ends a skip early.
pub simd fn Heads.find(self, text: [u8]) -> Size {
  claim result <= text.size and @are_absent(text[..result])

  var at: Size = 0
  while text.size >= block_size + max_head_size and at + max_head_size < text.size {
    decreases text.size - at

    at = min(at, text.size - max_head_size - block_size)  // The last block overlaps the one before.
    if @find_in_block(text, at, glance_size) < block_size {
      lane = @find_in_block(text, at, max_head_size)
      if lane < block_size { return at + lane }
    }

    at += block_size
  }

  for start in at..text.size - 2 {
    invariant @are_absent_up_to(text, start)

    room = min(text.size - start, max_head_size)
    if @may_be_at(text, start, room, 3) and @may_be_at(text, start, room, room) { return start }
  }

  text.size
}

// The same for one block, going by each head's first `depth` bytes.
inline fn Heads.find_in_block(self, text: [u8], at: Size, depth: Size) -> Size {
  require depth <= max_head_size, at + block_size + max_head_size <= text.size
  claim result <= block_size and every start in at..at + result {
    every size in 3..=max_head_size { not @fits(text, start, size) }
  }

  hits = masks.bitmask_x32(lane => @may_be_at(text, at + lane, max_head_size, depth))
  prove every start in at..at + hits.trailing_zeros() {
    every size in 3..=max_head_size { not @fits(text, start, size) }
  } by {
    prove not has_bit(hits, start - at)
  }

  hits.trailing_zeros()
}

// Whether a head of at most `room` bytes may be there. It has no branches, so it runs in vectors.
inline fn Heads.may_be_at(self, text: [u8], start: Size, room: Size, depth: Size) -> Bool {
  require depth <= room <= max_head_size, start + room <= text.size
  claim result or every size in 3..=room { not @fits(text, start, size) }

  var sizes = sizes_up_to(room)
  for at in 0..depth {
    invariant every size in 3..=room { has_bit(sizes, size) or not @fits(text, start, size) }

    sizes &= @sizes[at][text[start + at] & 31] | sizes_up_to(at)
  }

  sizes > sizes_up_to(0)
}

fn sizes_up_to(size: Size) -> u8 {
  require size <= max_head_size
  claim every bit in 0..8 { has_bit(result, bit) == (bit <= size) }

  u8(255) >> (max_head_size - size)
}
