// Measures the indent of the line that's being read.

pub type Indent {
  // How many spaces and tabs the line starts with, and whether anything else has followed them.
  pub readonly size: Size = 0,
  pub readonly is_over: Bool = false,
}

pub fn Indent.new() -> Indent { Indent {} }

pub fn Indent.read(edit self, byte: u8) {
  match byte {
    '\n' | '\r' => self = Indent()
    ' ' | '\t' if not @is_over => @size += 1
    else => @is_over = true
  }
}

// Reads a run of bytes. Only the start of its last line matters.
pub fn Indent.skip(edit self, text: [u8]) {
  line_feed = text.find_last('\n') else 0
  from = line_feed + (text[line_feed..].find_last('\r') else 0)
  for at in from..text.size {
    @read(text[at])
    if @is_over { return }
  }
}
