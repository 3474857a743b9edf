// What a colour code is, as NOTES.md has it. This shares no code with the recognizer.

pub spec fn ends_in_code(text: [u8]) -> Bool {
  text.last() == 'm' and ends_in_open_code(text[..text.size - 1])
}

// Whether it ends with a colour code that only lacks its "m".
pub spec fn ends_in_open_code(text: [u8]) -> Bool {
  rest = before_parameters(text)
  rest.size >= 2 and rest[rest.size - 2] == 27 and rest[rest.size - 1] == '['
}

pub spec fn before_open_code(text: [u8]) -> [u8] {
  require ends_in_open_code(text)

  text[..before_parameters(text).size - 2]
}

pub spec fn before_parameters(text: [u8]) -> [u8] {
  claim result.is_prefix_of(text)
    and every at in result.size..text.size { text[at] is '0'..='9' | ';' }

  if text.last() is some('0'..='9' | ';') { before_parameters(text[..text.size - 1]) } else { text }
}
