part of prefixed

// Whether this is the state after reading `text`.
pub spec fn Prefixed.has_read(self, text: [u8]) -> Bool {
  is_longest(@size, 0, text.size, start => rules.is_prefixed(text, start, @prefixes))
    and are_candidates(@candidates, @prefixes, text, 0)
}

// Whether there's a candidate for all that fits a prefix and is no longer than its shortest tokens,
// and for nothing else. Their sizes leave out the text's last `lag` bytes.
spec fn are_candidates(candidates: [Candidate], prefixes: [Prefix], text: [u8], lag: Int) -> Bool {
  (every candidate in candidates {
    is_candidate(text, text.size - lag - candidate.size, prefixes, candidate.index)
  })
    and every index in 0..prefixes.size {
      every start in 0..text.size {
        if is_candidate(text, start, prefixes, index) {
          any candidate in candidates {
            candidate.index == index and candidate.size == text.size - lag - start
          }
        }
      }
    }
}

spec fn is_candidate(text: [u8], start: Int, prefixes: [Prefix], index: Int) -> Bool {
  0 <= index < prefixes.size
    and rules.fits_prefix(text, start, prefixes[index])
    and text.size - start <= prefixes[index].size + 20
}

// How one more byte changes what the rules say of each start.
pub proof fn after_byte(before: [u8], byte: u8, prefixes: [Prefix]) {
  spec text = before + [byte]
  claim every prefix in prefixes {
    rules.fits_prefix(text, before.size, prefix)
      == (rules.may_start_after(before) and byte == prefix[0])
  }

  claim every prefix in prefixes {
    every start in 0..before.size {
      rules.fits_prefix(text, start, prefix)
        == (rules.fits_prefix(before, start, prefix)
          and if before.size - start < prefix.size {
            byte == prefix[before.size - start]
          } else {
            Shape.prefixed.allows(byte)
          })
    }
  }
}

// Whether `after` has those of `before`, and a new one for each prefix that starts with the byte.
spec fn adds_starts(before: [Candidate], after: [Candidate], prefixes: [Prefix], byte: u8) -> Bool {
  before.is_prefix_of(after)
    and (every at in before.size..after.size {
      after[at].size == 0
        and after[at].index < prefixes.size
        and prefixes[after[at].index][0] == byte
    })
    and every index in 0..prefixes.size {
      if prefixes[index][0] == byte {
        any each in after { each.index == index and each.size == 0 }
      }
    }
}

// Whether the first `count` candidates are a byte longer than they were, and `sizes` takes them in.
spec fn Prefixed.has_grown(self, earlier: Prefixed, sizes: Sizes, count: Int) -> Bool {
  @prefixes == earlier.prefixes
    and 0 <= count <= @candidates.size
    and @candidates.size == earlier.candidates.size
    and (every at in 0..@candidates.size {
      @candidates[at].index == earlier.candidates[at].index
        and @candidates[at].size == earlier.candidates[at].size + Int(at < count)
    })
    and earlier.size <= @size
    and @size == sizes.whole
    and sizes.whole <= sizes.open
    and (every at in 0..count {
      @candidates[at].size <= if @is_whole_at(at) { @size } else { sizes.open }
    })
    and (@size == earlier.size
      or any at in 0..count { @is_whole_at(at) and @candidates[at].size == @size })
    and (sizes.open == earlier.size or any at in 0..count { @candidates[at].size == sizes.open })
}

spec fn Prefixed.is_whole_at(self, at: Int) -> Bool {
  @candidates.get(at) is some(each) and @prefixes.get(each.index)?.size == each.size - 20
}

proof fn sizes_are_right(
  earlier: Prefixed,
  chosen: Prefixed,
  grown: Prefixed,
  sizes: Sizes,
  before: [u8],
  byte: u8,
) {
  spec text = before + [byte]
  spec prefixes = earlier.prefixes

  require is_longest(
    earlier.size,
    0,
    before.size,
    start => rules.is_prefixed(before, start, prefixes),
  )
  require chosen.prefixes == prefixes, are_candidates(chosen.candidates, prefixes, text, 1)
  require chosen.size
    == if earlier.size > 0 and Shape.prefixed.allows(byte) { earlier.size + 1 } else { 0 }
  require grown.has_grown(chosen, sizes, grown.candidates.size)

  claim are_candidates(grown.candidates, prefixes, text, 0)
  claim is_longest(sizes.whole, 0, text.size, start => rules.is_prefixed(text, start, prefixes))
  claim is_longest(sizes.open, 0, text.size, start => rules.may_be_prefixed(text, start, prefixes))

  // What's too long to be a candidate was a token already.
  prove every index in 0..prefixes.size {
    every start in 0..text.size - chosen.size {
      if rules.fits_prefix(text, start, prefixes[index]) {
        is_candidate(text, start, prefixes, index)
      }
    }
  }
}

// A token that wasn't one a byte ago still has its candidate.
pub proof fn Prefixed.knows_new_tokens(self, before: [u8], byte: u8, size: Size) {
  spec text = before + [byte]

  require @has_read(text)
  require every start in text.size - size..before.size {
    not rules.is_prefixed(before, start, @prefixes)
  }

  claim @has_new_token_within(size)
    == any start in text.size - size..text.size { rules.is_prefixed(text, start, @prefixes) }
}

// The built-in prefixes, and then these.
pub spec fn built_in_and(added: [[u8]]) -> [Prefix] {
  require every text in added { rules.is_prefix(text) }

  if added.size == 0 { return built_in }
  last: Prefix = added[added.size - 1]
  built_in_and(added[..added.size - 1]) + [last]
}
