// Follows the ways that a log spells out a quote or a backslash: `\x22`, `\u0022` and `\x5C`.

part proofs/spelling

import ../rules/ends { ends_with }
import ../rules/spelling as rules

// How much of one the stream ends with. The last two are whole.
pub type Spelling = outside | begun | x | x2 | x5 | u | u0 | u00 | u002 | quote | backslash

const longest = `\u0022`.size

pub table spelling_after(spelling: Spelling, byte: u8) -> Spelling {
  _            | '\\' => :begun
  :begun       | 'x'  => :x
  :x           | '2'  => :x2
  :x           | '5'  => :x5
  :begun       | 'u'  => :u
  :u           | '0'  => :u0
  :u0          | '0'  => :u00
  :u00         | '2'  => :u002
  :x2 or :u002 | '2'  => :quote
  :x5          | 'C'  => :backslash
  _            | _    => :outside
}

// Whether some of a spelling's letters and digits have come, but not all.
pub fn Spelling.is_partial(self) -> Bool { self is not :outside | :begun | :quote | :backslash }

// Reads a run of bytes. Only the last few matter.
pub fn Spelling.skip(edit self, text: [u8], before: ProofOnly<List<u8>>) {
  claim if old self == spelling_in(before) { self == spelling_in(before + text) }

  from = max(text.size - longest, 0)
  if from > 0 { self = :outside }
  spec lead: [u8] = if from > 0 { [] } else { before }
  for at in from..text.size {
    invariant if old self == spelling_in(before) { self == spelling_in(lead + text[from..at]) }

    proof after_byte(lead + text[from..at], text[at])
    self = spelling_after(self, text[at])
  }
}
