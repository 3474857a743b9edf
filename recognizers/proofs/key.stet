part of key

// Whether this is the state after reading `text`.
pub spec fn Keys.has_read(self, text: [u8]) -> Bool {
  stretch = rules.last_stretch(text)
  @is_inside == stretch.is_key
    and if @is_inside {
      @has_read_body(stretch.text)
    } else {
      @begin.has_read(stretch.text, "BEGIN ")
        and @begin is not :whole
        and @doubt
          == min(rules.marker_size(stretch.text, "BEGIN "), stretch.text.size - stretch.shared)
    }
}

spec fn Keys.has_read_body(self, body: [u8]) -> Bool {
  @begin.has_read(body, "BEGIN ")
    and @end.has_read(body, "END ")
    and @run.describes(rules.last_run(body))
    and @line_feeds_left == max_ordinary_lines - rules.line_feeds_since_sign(body)
}

spec fn Run.describes(self, run: [u8]) -> Bool {
  @size == run.size
    and @has_capital == run.any(byte => byte is 'A'..='Z')
    and @has_small_letter == run.any(byte => byte is 'a'..='z')
}

proof fn begin_after_byte(marker: Marker, before: [u8], byte: u8) {
  require marker.has_read(before, "BEGIN "), marker is not :whole

  spec text = before + [byte]
  spec next = marker.after(byte, "BEGIN ")
  claim next.has_read(text, "BEGIN ") and (next is :whole) == rules.ends_with_marker(text, "BEGIN ")
  claim rules.marker_size(text, "BEGIN ")
    == if next is :opening_dashes(count) { count } else { rules.marker_size(before, "BEGIN ") + 1 }

  marker_after_byte(marker, before, byte, "BEGIN ")
  whole_marker(next, text, "BEGIN ")
  size_after_byte(before, byte, "BEGIN ")
  if marker.takes(byte, "BEGIN ") {
    marker_goes_on(
      marker,
      before[before.size - rules.marker_size(before, "BEGIN ")..],
      byte,
      "BEGIN ",
    )
  }
}

proof fn body_after_byte(keys: Keys, before: [u8], byte: u8) {
  require keys.has_read_body(before)

  spec body = before + [byte]
  spec begin = keys.begin.after(byte, "BEGIN ")
  spec end = keys.end.after(byte, "END ")
  claim begin.has_read(body, "BEGIN ")
    and (begin is :whole) == rules.ends_with_marker(body, "BEGIN ")
  claim end.has_read(body, "END ") and (end is :whole) == rules.ends_with_marker(body, "END ")

  marker_after_byte(keys.begin, before, byte, "BEGIN ")
  whole_marker(begin, body, "BEGIN ")

  // The END marker is followed in the same way.
  marker_after_byte(keys.end, before, byte, "END ")
}

proof fn end_leaves_dashes(body: [u8]) {
  claim if rules.ends_with_marker(body, "END ") {
    body.size >= dashes
      and rules.marker_size(body[body.size - dashes..], "BEGIN ") == dashes
      and Marker.opening_dashes(dashes).has_read(body[body.size - dashes..], "BEGIN ")
  }
}

// Whether every "-" in the text is seen not to start a marker.
pub spec fn is_quiet(text: [u8]) -> Bool {
  every at in 0..text.size {
    text[at] != '-' or (at + 1 < text.size and text[at + 1] != '-')
  }
}

pub spec fn finds_nothing(before: [u8], text: [u8]) -> Bool {
  every at, byte in text {
    rules.ruling(before + text[..at], byte).is_quiet(1)
      and not rules.begins_key(before + text[..at], byte)
  }
}

// Keys that are at rest have nothing to do when text is skipped.
pub proof fn Keys.skips(self, before: [u8], text: [u8]) {
  require @has_read(before), @is_at_rest(), is_quiet(text)
  claim @has_read(before + text) and finds_nothing(before, text)

  prove every at, byte in text {
    rules.ruling(before + text[..at], byte).is_quiet(1)
      and not rules.begins_key(before + text[..at], byte)
  } by {
    quiet_prefix(self, before, text, at)
    begin_after_byte(
      :opening_dashes(Int(text.get(at - 1) == '-')),
      rules.last_stretch(before + text[..at]).text,
      byte,
    )
  }
}

proof fn quiet_prefix(keys: Keys, before: [u8], text: [u8], size: Int) {
  require keys.has_read(before), keys.is_at_rest(), is_quiet(text), 0 <= size <= text.size

  spec stretch = rules.last_stretch(before + text[..size])
  spec count = Int(text.get(size - 1) == '-')
  claim not stretch.is_key and Marker.opening_dashes(count).has_read(stretch.text, "BEGIN ")
  claim rules.marker_size(stretch.text, "BEGIN ") == count

  if size > 0 {
    spec earlier = before + text[..size - 1]
    quiet_prefix(keys, before, text, size - 1)
    begin_after_byte(
      :opening_dashes(Int(text.get(size - 2) == '-')),
      rules.last_stretch(earlier).text,
      text[size - 1],
    )
  }
}
