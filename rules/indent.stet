// How far a line is indented. This shares no code with the recognizer.

pub spec fn is_white(byte: u8) -> Bool { byte is ' ' | '\t' | '\r' | '\n' }

// How many spaces and tabs the text's last line starts with.
pub spec fn last_indent(text: [u8]) -> Int {
  if text.last() is none | some('\r' | '\n') { return 0 }
  last_indent(text[..text.size - 1]) + Int(ends_in_indent(text))
}

// Whether the text's last line has nothing else so far.
pub spec fn ends_in_indent(text: [u8]) -> Bool {
  if text.last() is none | some('\r' | '\n') { return true }
  text.last() is some(' ' | '\t') and ends_in_indent(text[..text.size - 1])
}

// Once an indent is over, the rest of its line makes no difference.
pub proof fn indent_stays(text: [u8], from: Int) {
  require 0 <= from <= text.size, not ends_in_indent(text[..from])
  require every at in from..text.size { text[at] is not '\r' | '\n' }
  claim last_indent(text) == last_indent(text[..from]) and not ends_in_indent(text)

  if from < text.size { indent_stays(text[..text.size - 1], from) }
}
