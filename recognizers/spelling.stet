// Follows the ways that a log spells out a quote or a backslash: `\x22`, `\u0022` and `\x5C`.

part proofs/spelling

import ../rules/ends { ends_with }
import ../rules/spelling as rules

// How much of one the stream ends with, and the letters and digits after its backslash.
pub table Spelling | letters: Str {
  outside          | ""
  begun            | ""
  x                | "x"
  x2               | "x2"
  x22              | "x22"
  x5               | "x5"
  x5c              | "x5C"
  u                | "u"
  u0               | "u0"
  u00              | "u00"
  u002             | "u002"
  u0022            | "u0022"
}

const longest = `\u0022`.size

pub table spelling_after(spelling: Spelling, byte: u8) -> Spelling {
  _      | '\\' => :begun
  :begun | 'x'  => :x
  :x     | '2'  => :x2
  :x     | '5'  => :x5
  :begun | 'u'  => :u
  :u     | '0'  => :u0
  :u0    | '0'  => :u00
  :u00   | '2'  => :u002
  :x2    | '2'  => :x22
  :u002  | '2'  => :u0022
  :x5    | 'C'  => :x5c
  _      | _    => :outside
}

pub fn Spelling.is_quote(self) -> Bool { self is :x22 | :u0022 }

pub fn Spelling.is_backslash(self) -> Bool { self is :x5c }

pub fn Spelling.is_whole(self) -> Bool { @is_quote() or @is_backslash() }

// Whether some of its letters and digits have come, but not all.
pub fn Spelling.is_partial(self) -> Bool { self is not :outside | :begun and not @is_whole() }

// Reads a run of bytes. Only the last few matter.
pub fn Spelling.skip(edit self, text: [u8], before: ProofOnly<List<u8>>) {
  claim if old self == spelling_in(before) { self == spelling_in(before + text) }

  from = max(text.size - longest, 0)
  if from > 0 { self = :outside }
  spec lead: [u8] = if from > 0 { [] } else { before }
  for at in from..text.size {
    invariant if old self == spelling_in(before) { self == spelling_in(lead + text[from..at]) }

    proof after_byte(lead + text[from..at], text[at])
    self = spelling_after(self, text[at])
  }
}
