// What a masker has to have marked and counted, as a function of the bytes that it was fed. It goes
// a byte at a time, and knows nothing of chunks or of skipping.

import ../recognizers/prefixed { Prefix }
import ./marks { Marks }
import ./secrets { Tally }

pub spec data Progress {
  // The built-in ones, and any that were added.
  prefixes: List<Prefix>,
  // All that has been fed since the stream began, or was last finished.
  text: List<u8> = [],
  marks: Marks,
  tally: Tally = Tally {},
}

pub spec fn Progress.new(limit: Int, prefixes: [Prefix]) -> Progress {
  Progress { prefixes, marks: Marks { limit } }
}

pub spec fn Progress.after(self, chunk: [u8]) -> Progress {
  claim result.text == @text + chunk and result.prefixes == @prefixes

  byte = chunk.last() else return self
  @after(chunk[..chunk.size - 1]).after_byte(byte)
}

pub spec fn Progress.after_byte(self, byte: u8) -> Progress {
  Progress {
    prefixes: @prefixes,
    text: @text + [byte],
    marks: @marks.after(byte, secrets.ruling(@text, byte, @prefixes)),
    tally: @tally.after(@text, byte, @prefixes),
  }
}

// The end of the stream settles whatever the end of a line would.
pub spec fn Progress.finished(self) -> Progress {
  Progress {
    prefixes: @prefixes,
    marks: @marks.finished(secrets.ruling(@text, '\n', @prefixes)),
    tally: @tally.after(@text, '\n', @prefixes),
  }
}

pub proof fn Progress.after_both(self, first: [u8], second: [u8]) {
  claim @after(first).after(second) == @after(first + second)

  if second.size > 0 { @after_both(first, second[..second.size - 1]) }
}
