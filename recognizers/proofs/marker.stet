part of key

// Whether this is how far into a marker the end of the text is.
spec fn Marker.has_read(self, text: [u8], keyword: [u8]) -> Bool {
  opaque
  @describes(text[text.size - rules.marker_size(text, keyword)..], keyword)
}

spec fn Marker.describes(self, part: [u8], keyword: [u8]) -> Bool {
  from = dashes + keyword.size
  rules.opens(part, keyword) and match self {
    :opening_dashes(count) => part.size == count <= dashes
    :keyword(size) => part.size == dashes + size and 0 < size < keyword.size
    :label(size) => part.size >= from
      and rules.is_label(part, from, part.size)
      and matches_label_end(part, from, size)
    :closing_dashes(count) => 0 < count < dashes and rules.closes(part, from, count)
    :whole => rules.closes(part, from, dashes)
  }
}

spec fn matches_label_end(part: [u8], from: Int, size: Int) -> Bool {
  size <= label_end.size and every other in 1..=label_end.size {
    rules.label_ends_with(part, from, part.size, label_end.bytes[..other]) == (other == size)
  }
}

spec fn is_keyword(keyword: [u8]) -> Bool { keyword == "BEGIN ".bytes or keyword == "END ".bytes }

// A marker's start stays one if its last byte is taken away.
proof fn start_less_a_byte(part: [u8], byte: u8, keyword: [u8]) {
  require rules.starts_marker(part + [byte], keyword)
  claim rules.starts_marker(part, keyword)
}

// One marker can only start inside another at its dashes.
proof fn inner_start(part: [u8], start: Int, keyword: [u8]) {
  require is_keyword(keyword), 0 < start <= part.size
  require rules.starts_marker(part, keyword), rules.starts_marker(part[start..], keyword)
  claim part.size - start <= 5
}

// The text's marker either grows by the byte, or starts again from the last dashes.
proof fn size_after_byte(text: [u8], byte: u8, keyword: [u8]) {
  require is_keyword(keyword)

  spec size = rules.marker_size(text, keyword)
  spec next = rules.marker_size(text + [byte], keyword)
  claim if rules.starts_marker(text[text.size - size..] + [byte], keyword) {
    next == size + 1
  } else {
    next <= min(size, 6)
  }

  claim next <= size + 1

  spec start = text.size + 1 - next
  if next > 0 {
    start_less_a_byte(text[start..], byte, keyword)
    if next <= size {
      inner_start(text[text.size - size..], size + 1 - next, keyword)
    }
  }
}

// Whether a marker at this stage goes on with the byte.
spec fn Marker.takes(self, byte: u8, keyword: [u8]) -> Bool {
  match self {
    :opening_dashes(count) => if count < dashes { byte == '-' } else { keyword.get(0) == byte }
    :keyword(size) => keyword.get(size) == byte
    :label(size) => byte is 'A'..='Z' | '0'..='9' | ' '
      or (byte == '-' and (size == label_end.size or size == short_label_end.size))
    :closing_dashes(_) => byte == '-'
    :whole => false
  }
}

proof fn marker_goes_on(marker: Marker, part: [u8], byte: u8, keyword: Str) {
  require is_keyword(keyword.bytes),
    marker.describes(part, keyword.bytes),
    marker.takes(byte, keyword.bytes)
  claim marker.after(byte, keyword).describes(part + [byte], keyword.bytes)
  claim rules.starts_marker(part + [byte], keyword.bytes)
}

proof fn marker_breaks_off(marker: Marker, part: [u8], byte: u8, keyword: [u8]) {
  require is_keyword(keyword), marker.describes(part, keyword), not marker.takes(byte, keyword)
  claim not rules.starts_marker(part + [byte], keyword)
}

proof fn marker_after_byte(marker: Marker, text: [u8], byte: u8, keyword: Str) {
  require is_keyword(keyword.bytes), marker.has_read(text, keyword.bytes)
  claim marker.after(byte, keyword).has_read(text + [byte], keyword.bytes)

  spec size = rules.marker_size(text, keyword.bytes)
  spec part = text[text.size - size..]
  spec longer = text + [byte]
  spec next = rules.marker_size(longer, keyword.bytes)
  size_after_byte(text, byte, keyword.bytes)
  if marker.takes(byte, keyword.bytes) {
    marker_goes_on(marker, part, byte, keyword)
  } else {
    marker_breaks_off(marker, part, byte, keyword.bytes)
    marker_starts_again(marker, text, size, byte, next, keyword)
  }
}

proof fn marker_starts_again(
  marker: Marker,
  text: [u8],
  size: Int,
  byte: u8,
  next: Int,
  keyword: Str,
) {
  spec longer = text + [byte]

  require is_keyword(keyword.bytes), 0 <= size <= text.size, 0 <= next <= min(size, 6)
  require marker.describes(text[text.size - size..], keyword.bytes),
    not marker.takes(byte, keyword.bytes)
  require next == rules.marker_size(longer, keyword.bytes)

  claim marker.after(byte, keyword).describes(longer[longer.size - next..], keyword.bytes)

  if marker is :whole | :opening_dashes(5) {
    if byte == '-' {
      prove rules.starts_marker(longer[longer.size - 5..], keyword.bytes)
    }

    if byte == keyword[0] {
      prove rules.starts_marker(longer[longer.size - 6..], keyword.bytes)
    }
  }
}

proof fn whole_marker(marker: Marker, text: [u8], keyword: [u8]) {
  require is_keyword(keyword), marker.has_read(text, keyword)
  claim (marker is :whole) == rules.ends_with_marker(text, keyword)

  spec size = rules.marker_size(text, keyword)
  spec part = text[text.size - size..]
  if marker is :whole {} else {
    prove not rules.is_marker(part, keyword) by {
      if rules.is_marker(part, keyword) { prove part[size - 1] == '-' and part[size - 5] == '-' }
    }
  }
}
