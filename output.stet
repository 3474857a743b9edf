// Turns bytes whose fate is settled into masked text.

pub const mask = "[REDACTED]"

pub data Marked { byte: u8, is_secret: Bool }

pub type Output { ready: List<u8> = [], ends_in_mask: Bool = false }

pub fn Output.new() -> Output { Output {} }

pub fn Output.write(edit self, marked: Marked) {
  if not marked.is_secret {
    @ready.push(marked.byte)
  } else if not @ends_in_mask {
    @ready.extend(mask)
  }

  @ends_in_mask = marked.is_secret
}

pub fn Output.write_clean(edit self, bytes: [u8]) {
  @ready.extend(bytes)
  @ends_in_mask = @ends_in_mask and bytes.is_empty()
}

// Returns the text that has been written since the last call.
pub fn Output.send(edit self) -> List<u8> { replace(edit @ready, []) }
