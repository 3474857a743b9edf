// Recognizes the values of sensitive fields, as in `password=hunter2` or `"token": "abc"`.

import ../report { Report }
import ./field_name { Field, Name }
import ./field_value { Value }

// Each open value takes time for every byte, so a hostile line could otherwise stall the stream.
const max_open_values = 16

type Reader { value: Value, doubt: Size = 0, is_counted: Bool = false }

fn Reader.read(edit self, byte: u8) -> Report {
  claim result.follows(old @doubt, byte) and @doubt == result.doubt

  report = match @value.read(byte) {
    :clean => Report {}
    :doubtful => {
      @doubt += 1
      Report { doubt: @doubt }
    }
    :secret => Report { is_secret: true, secret_before: @doubt }
    :after_secret => Report { secret_before: @doubt }
    :doubtful_after_secret => Report { secret_before: @doubt, doubt: 1 }
  }

  @doubt = report.doubt
  report
}

pub type Fields {
  pub readonly passwords: Int = 0,
  pub readonly tokens: Int = 0,
  pub readonly doubt: Size = 0,
  name: Name = Name(),
  // A field can start inside another's value and outlast it, as in `token=a,password="b c"`.
  readers: List<Reader> = [],
}
  claim every reader in @readers { reader.doubt <= @doubt }

pub fn Fields.new() -> Fields { Fields {} }

pub fn Fields.is_at_rest(self) -> Bool { @readers.is_empty() and @name.is_at_rest() }

// Reads a run of bytes in which no value starts.
pub fn Fields.skip(edit self, text: [u8]) { @name.skip(text) }

// `before` is all that has been read so far. Only the proofs look at it.
pub fn Fields.read(edit self, byte: u8, before: ProofOnly<List<u8>>) -> Report {
  claim result.follows(old @doubt, byte) and @doubt == result.doubt

  var report = Report {}
  for edit reader in @readers {
    latest = reader.read(byte)
    report = report.merged(latest)
    if (latest.is_secret or latest.secret_before > 0) and not reader.is_counted {
      reader.is_counted = true
      match reader.value.field.kind {
        :password => @passwords += 1
        :token => @tokens += 1
      }
    }
  }

  @doubt = report.doubt
  @readers.retain(reader => not reader.value.is_over())
  if @name.read(byte, before) is some(field) { @open(field) }
  report
}

fn Fields.open(edit self, field: Field) {
  if @readers.size < max_open_values {
    @readers.push(Reader { value: Value(field) })
  } else {
    @readers = [Reader { value: Value.rest_of_line(field) }]
  }
}
