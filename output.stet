// Turns bytes whose fate is settled into masked text.

pub const mask = "[REDACTED]"

pub data Marked { byte: u8, is_secret: Bool }

// The bytes, with one mask in place of each run of secret ones.
pub spec fn masked(bytes: [Marked]) -> [u8] {
  last = bytes.last() else return []
  before = bytes[..bytes.size - 1]
  if not last.is_secret { return masked(before) + [last.byte] }
  if ends_in_secret(before) { masked(before) } else { masked(before) + mask.bytes }
}

spec fn ends_in_secret(bytes: [Marked]) -> Bool {
  bytes.size > 0 and bytes[bytes.size - 1].is_secret
}

pub spec fn clean(bytes: [u8]) -> [Marked] { bytes.map(byte => Marked { byte, is_secret: false }) }

pub type Output {
  pub readonly ready: List<u8> = [],
  ends_in_mask: Bool = false,
  // All that has ever been written, and all that `send` has returned.
  pub readonly written: ProofOnly<List<Marked>> = proof_only([]),
  pub readonly sent: ProofOnly<List<u8>> = proof_only([]),
}
  claim @sent + @ready == masked(@written)
  claim @ends_in_mask == ends_in_secret(@written)

pub fn Output.new() -> Output { Output {} }

pub fn Output.write(edit self, marked: Marked) {
  claim @written == old @written + [marked] and @sent == old @sent

  if not marked.is_secret {
    @ready.push(marked.byte)
  } else if not @ends_in_mask {
    @ready.extend(mask)
  }

  @ends_in_mask = marked.is_secret
  @written = proof_only(@written + [marked])
}

pub fn Output.write_clean(edit self, bytes: [u8]) {
  claim @written == old @written + clean(bytes) and @sent == old @sent

  proof clean_bytes_are_unchanged(@written, bytes)
  @ready.extend(bytes)
  @ends_in_mask = @ends_in_mask and bytes.is_empty()
  @written = proof_only(@written + clean(bytes))
}

// Returns the text that has been written since the last call.
pub fn Output.send(edit self) -> List<u8> {
  claim @sent == old @sent + result and @sent == masked(@written)
  claim @written == old @written

  text = @ready
  (@ready, @sent) = ([], proof_only(@sent + text))
  text
}

pub proof fn clean_bytes_are_unchanged(before: [Marked], bytes: [u8]) {
  claim masked(before + clean(bytes)) == masked(before) + bytes

  if bytes.size > 0 { clean_bytes_are_unchanged(before, bytes[..bytes.size - 1]) }
}

// Nothing can be learned of a secret byte from the masked text.
pub proof fn secrets_leave_no_trace(a: [Marked], b: [Marked]) {
  require a.size == b.size
  require every i in 0..a.size { a[i] == b[i] or (a[i].is_secret and b[i].is_secret) }
  claim masked(a) == masked(b)

  if a.size > 0 { secrets_leave_no_trace(a[..a.size - 1], b[..b.size - 1]) }
}
