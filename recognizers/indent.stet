// Measures the indent of the line that's being read.

import ../rules/indent as rules

pub type Indent {
  // How many spaces and tabs the line starts with, and whether anything else has followed them.
  pub readonly size: Size = 0,
  pub readonly is_over: Bool = false,
}

pub fn Indent.new() -> Indent { Indent {} }

// Whether this is the state after reading `text`.
pub spec fn Indent.has_read(self, text: [u8]) -> Bool {
  @size == rules.last_indent(text) and @is_over != rules.ends_in_indent(text)
}

// `before` is all that has been read so far. Only the proofs look at it.
pub fn Indent.read(edit self, byte: u8, before: ProofOnly<List<u8>>) {
  claim if (old self).has_read(before) or byte is '\n' | '\r' { @has_read(before + [byte]) }

  match byte {
    '\n' | '\r' => self = Indent()
    ' ' | '\t' if not @is_over => @size += 1
    else => @is_over = true
  }
}

// Reads a run of bytes. Only the start of its last line matters.
pub fn Indent.skip(edit self, text: [u8], before: ProofOnly<List<u8>>) {
  claim if (old self).has_read(before) { @has_read(before + text) }

  line_feed = text.find_last('\n') else 0
  from = line_feed + (text[line_feed..].find_last('\r') else 0)
  for at in from..text.size {
    invariant if (old self).has_read(before) {
      @has_read(before + text[..at]) or text.get(at) is some('\n' | '\r')
    }

    @read(text[at], proof_only(before + text[..at]))
    if @is_over {
      proof if @has_read(before + text[..=at]) {
        rules.indent_stays(before + text, before.size + at + 1)
      }

      return
    }
  }
}
