// Follows tokens that are a prefix such as "ghp_", and then 20 or more token characters.

part proofs/prefixed

import ../rules/shape as rules
import ./shape { Shape, Sizes, is_longest, min_run_size }

pub type Prefix = List<u8> where is_prefix(it)

fn is_prefix(text: [u8]) -> Bool {
  3 <= text.size <= 32
    and text[0].is_letter()
    and text.all(byte => Shape.prefixed.allows(byte) or byte == '.')
}

pub const built_in = prefixes_in(
  "ghp_ gho_ ghu_ ghs_ ghr_ github_pat_ glpat- sk_live_ rk_live_ whsec_ sk-proj- sk-ant- "
    + "xoxb- xoxp- AIza"
)

fn prefixes_in(words: Str) -> List<Prefix> {
  words.words().map(word => Prefix.of(copy word.bytes) else panic("a built-in prefix is bad"))
}

export const max_added_prefixes = 32

// Why a shipper's prefixes were refused. It never has one's text, which may be a pasted token.
pub type Refusal =
  // Holds the first bad one's place in the list, from 1.
  | bad_prefix(Int)
  | too_many_prefixes

// The built-in prefixes, and then a shipper's own.
pub fn with_added(added: [[u8]]) -> List<Prefix> {
  claim succeeds == rules.may_be_added(added)
  claim if succeeds { result == built_in_and(added) }

  var prefixes = built_in
  for at, text in added {
    prefixes.push(Prefix.of(copy text) else fail Refusal.bad_prefix(at + 1))
  }

  if added.size > max_added_prefixes { fail Refusal.too_many_prefixes }
  prefixes
}

// The last `size` bytes, which agree with the prefix at `index` as far as it goes.
type Candidate { index: Size, size: Size = 0 }

pub type Prefixed {
  pub readonly prefixes: List<Prefix>,
  // The size of the longest token that the stream ends with, or 0.
  size: Size = 0,
  // Each is dropped a byte after it becomes a token, so however long that is, they don't pile up.
  candidates: List<Candidate> = [],
}
  claim every candidate in @candidates { candidate.index < @prefixes.size }

pub fn Prefixed.new(take prefixes: List<Prefix>) -> Prefixed { Prefixed { prefixes } }

// `before` is all that has been read so far. Only the proofs look at it.
pub fn Prefixed.read(edit self, byte: u8, may_start: Bool, before: ProofOnly<List<u8>>) -> Sizes {
  spec text = before + [byte]
  spec is_known = (old self).has_read(before) and may_start == rules.may_start_after(before)
  claim if is_known {
    @has_read(text)
      and is_longest(result.whole, 0, text.size, start => rules.is_prefixed(text, start, @prefixes))
      and is_longest(
        result.open,
        0,
        text.size,
        start => rules.may_be_prefixed(text, start, @prefixes),
      )
  }

  @candidates.retain(candidate => takes(@prefixes[candidate.index], candidate.size, byte))
  if may_start and byte.is_letter() { @add_candidates(byte) }

  if @size > 0 and Shape.prefixed.allows(byte) { @size += 1 } else { @size = 0 }
  spec chosen = self
  sizes = @grow_candidates()
  proof if is_known { sizes_are_right(old self, chosen, self, sizes, before, byte) }
  sizes
}

// Adds one for each prefix that starts with the byte.
fn Prefixed.add_candidates(edit self, byte: u8) {
  claim adds_starts(old @candidates, @candidates, @prefixes, byte)

  for index, prefix in @prefixes {
    if prefix[0] == byte { @candidates.push(Candidate { index }) }
  }
}

// Adds the byte that was just read to each candidate's size.
fn Prefixed.grow_candidates(edit self) -> Sizes {
  claim @has_grown(old self, result, @candidates.size)

  var open = @size
  for edit candidate in @candidates {
    candidate.size += 1
    open = max(open, candidate.size)
    if candidate.is_whole(@prefixes) { @size = max(@size, candidate.size) }
  }

  Sizes { whole: @size, open }
}

// Whether the last byte completed a token of at most `size` bytes.
pub fn Prefixed.has_new_token_within(self, size: Size) -> Bool {
  @candidates.any(candidate => candidate.is_whole(@prefixes) and candidate.size <= size)
}

fn Candidate.is_whole(self, prefixes: [Prefix]) -> Bool {
  proved require @index < prefixes.size

  @size == prefixes[@index].size + min_run_size
}

// Whether the shortest tokens with this prefix can have the byte at `at`.
fn takes(prefix: Prefix, at: Size, byte: u8) -> Bool {
  if at < prefix.size { return prefix[at] == byte }
  at < prefix.size + min_run_size and Shape.prefixed.allows(byte)
}
