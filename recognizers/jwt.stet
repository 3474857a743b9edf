// Follows a JWT: "eyJ" and then token characters and dots, with two dots before its last character.

import ./shape { Shape, Sizes }

pub const head = "eyJ"

// Only the first "eyJ" in a run is followed, since a later one's JWT is the end of that one's.
pub type Jwt { size: Size = 0, dots: Size = 0 }

pub fn Jwt.new() -> Jwt { Jwt {} }

pub fn Jwt.read(edit self, byte: u8, may_start: Bool) -> Sizes {
  goes_on = if @size < head.size {
    @size > 0 and head[@size] == byte
  } else {
    Shape.jwt.allows(byte)
  }

  if goes_on { @size += 1 } else { self = Jwt { size: Int(may_start and byte == head[0]) } }
  if goes_on and byte == '.' { @dots += 1 }
  Sizes { whole: if @dots >= 2 and byte != '.' { @size } else { 0 }, open: @size }
}
