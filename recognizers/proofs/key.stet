part of key

// Whether this is the state after reading `text`.
pub spec fn Keys.has_read(self, text: [u8]) -> Bool {
  stretch = rules.last_stretch(text)
  @is_inside == stretch.is_key
    and if @is_inside {
      @has_read_body(stretch.text)
    } else {
      @begin.has_read(stretch.text, "BEGIN ")
        and @begin is not :whole
        and @doubt == rules.marker_size(stretch.text, "BEGIN ")
    }
}

spec fn Keys.has_read_body(self, body: [u8]) -> Bool {
  @begin.has_read(body, "BEGIN ")
    and @end.has_read(body, "END ")
    and @run.describes(rules.last_run(body))
    and @line_feeds_left == max_ordinary_lines - rules.line_feeds_since_sign(body)
}

spec fn Run.describes(self, run: [u8]) -> Bool {
  @size == run.size
    and @has_capital == run.any(byte => byte is 'A'..='Z')
    and @has_small_letter == run.any(byte => byte is 'a'..='z')
}

proof fn begin_after_byte(marker: Marker, before: [u8], byte: u8) {
  require marker.has_read(before, "BEGIN "), marker is not :whole

  spec text = before + [byte]
  spec next = marker.after(byte, "BEGIN ")
  claim next.has_read(text, "BEGIN ") and (next is :whole) == rules.ends_with_marker(text, "BEGIN ")
  claim rules.marker_size(text, "BEGIN ")
    == if next is :opening_dashes(count) { count } else { rules.marker_size(before, "BEGIN ") + 1 }

  marker_after_byte(marker, before, byte, "BEGIN ")
  whole_marker(next, text, "BEGIN ")
  size_after_byte(before, byte, "BEGIN ")
  if marker.takes(byte, "BEGIN ") {
    marker_goes_on(
      marker,
      before[before.size - rules.marker_size(before, "BEGIN ")..],
      byte,
      "BEGIN ",
    )
  }
}

proof fn body_after_byte(keys: Keys, before: [u8], byte: u8) {
  require keys.has_read_body(before)

  spec body = before + [byte]
  spec begin = keys.begin.after(byte, "BEGIN ")
  spec end = keys.end.after(byte, "END ")
  claim begin.has_read(body, "BEGIN ")
    and (begin is :whole) == rules.ends_with_marker(body, "BEGIN ")
  claim end.has_read(body, "END ") and (end is :whole) == rules.ends_with_marker(body, "END ")

  marker_after_byte(keys.begin, before, byte, "BEGIN ")
  marker_after_byte(keys.end, before, byte, "END ")
  whole_marker(begin, body, "BEGIN ")
  whole_marker(end, body, "END ")
}
