// What a masker has to have marked and counted, as a function of the bytes that it was fed. It goes
// a byte at a time, and knows nothing of chunks or of skipping.

import ./marks { Marks }
import ./secrets { Options, Tally }

pub spec data Progress {
  options: Options,
  // All that has been fed since the stream began, or was last finished.
  text: List<u8> = [],
  marks: Marks,
  tally: Tally = Tally {},
}

pub spec fn Progress.new(limit: Int, options: Options) -> Progress {
  Progress { options, marks: Marks { limit } }
}

pub spec fn Progress.after(self, chunk: [u8]) -> Progress {
  claim result.text == @text + chunk and result.options == @options

  byte = chunk.last() else return self
  @after(chunk[..chunk.size - 1]).after_byte(byte)
}

pub spec fn Progress.after_byte(self, byte: u8) -> Progress {
  Progress {
    options: @options,
    text: @text + [byte],
    marks: @marks.after(byte, secrets.ruling(@text, byte, @options)),
    tally: @tally.after(@text, byte, @options.prefixes),
  }
}

// The end of the stream settles whatever the end of a line would.
pub spec fn Progress.finished(self) -> Progress {
  Progress {
    options: @options,
    marks: @marks.finished(secrets.ruling(@text, '\n', @options)),
    tally: @tally.after(@text, '\n', @options.prefixes),
  }
}

pub proof fn Progress.after_both(self, first: [u8], second: [u8]) {
  claim @after(first).after(second) == @after(first + second)

  if second.size > 0 { @after_both(first, second[..second.size - 1]) }
}
