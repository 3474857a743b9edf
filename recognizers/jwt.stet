// Follows a JWT: "eyJ" and then token characters and dots, with two dots before its last character.

part proofs/jwt

import ../rules/shape as rules
import ./shape { Shape, Sizes, is_longest }

pub const head = "eyJ"

// Only the first "eyJ" in a run is followed, since a later one's JWT is the end of that one's.
pub type Jwt { size: Size = 0, dots: Size = 0 }

pub fn Jwt.new() -> Jwt { Jwt {} }

// `before` is all that has been read so far. Only the proofs look at it.
pub fn Jwt.read(edit self, byte: u8, may_start: Bool, before: ProofOnly<List<u8>>) -> Sizes {
  spec text = before + [byte]
  claim every from in 0..=before.size {
    if (old self).has_read(before, from) and may_start == rules.may_start_after(before) {
      @has_read(text, from)
        and is_longest(result.whole, from, text.size, start => rules.is_jwt(text, start))
        and is_longest(result.open, from, text.size, start => rules.may_be_jwt(text, start))
    }
  }

  proof after_byte(before, byte)
  goes_on = if @size < head.size {
    @size > 0 and head[@size] == byte
  } else {
    Shape.jwt.allows(byte)
  }

  if goes_on { @size += 1 } else { self = Jwt { size: Int(may_start and byte == head[0]) } }
  if goes_on and byte == '.' { @dots += 1 }
  prove every from in 0..=before.size {
    if (old self).has_read(before, from) and may_start == rules.may_start_after(before) {
      @has_read(text, from)
    }
  }

  Sizes { whole: if @dots >= 2 and byte != '.' { @size } else { 0 }, open: @size }
}
