part of field

// Whether this is the state after reading `text`.
pub spec fn Fields.has_read(self, text: [u8]) -> Bool {
  @name.has_read(text) and @readers == rules.open_values(text)
}

// A claim can only call `read` on a copy.
pub fn Reader.after(self, byte: u8) -> Reader {
  var reader = self
  _ = reader.read(byte)
  reader
}

pub fn Reader.report_on(self, byte: u8) -> Report {
  var reader = self
  reader.read(byte)
}

pub spec fn finds_nothing(before: [u8], text: [u8]) -> Bool {
  every at in 0..text.size { rules.open_values(before + text[..at]).is_empty() }
}

proof fn no_value_opens(fields: Fields, before: [u8], text: [u8], size: Int) {
  require fields.has_read(before),
    fields.is_at_rest(),
    field_name.is_quiet(text),
    0 <= size <= text.size
  claim every at in 0..=size { rules.open_values(before + text[..at]).is_empty() }

  if size > 0 {
    no_value_opens(fields, before, text, size - 1)
    fields.name.finds_nothing(before, text, size - 1)
    prove (before + text[..size])[..before.size + size - 1] == before + text[..size - 1]
    prove rules.open_values(before + text[..size]).is_empty()
  } else {
    prove before + text[..0] == before
  }
}

// After a line feed, it's as if nothing had been read.
pub proof fn Fields.forgets(self, before: [u8]) {
  require @has_read(before + ['\n'])
  claim @has_read([])

  prove (before + ['\n'])[..before.size] == before
  prove rules.open_values(before + ['\n']).is_empty()
}
