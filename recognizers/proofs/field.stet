part of field

// Whether this is the state after reading `text`.
pub spec fn Fields.has_read(self, text: [u8]) -> Bool {
  @name.has_read(text) and @readers == rules.open_values(text)
}

// A claim can only call `read` on a copy.
pub fn Reader.after(self, byte: u8) -> Reader {
  var reader = self
  _ = reader.read(byte)
  reader
}

pub fn Reader.report_on(self, byte: u8) -> Report {
  var reader = self
  reader.read(byte)
}
