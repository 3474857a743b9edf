// Says where a shaped token may start: not after a letter or digit, unless that ends a colour code
// or an escape such as "\n", "\u003d", "%3d" or "\x22".

part proofs/boundary

import ../rules/colour as colour_rules { ends_in_open_code }
import ../rules/shape as rules
import ./colour { Code, code_after }
import ./spelling { Spelling, spelling_after, spelling_in }

const alphanumeric = ascii_set_where(byte => byte is 'a'..='z' | 'A'..='Z' | '0'..='9')

// How much of an escape has just been read. `\x22` is left to Spelling.
type Escape = nothing | backslash | lacks_hex_digits(Size) | whole

fn Escape.after(self, byte: u8) -> Escape {
  match (self, byte) {
    (_, '\\') => :backslash
    (_, '%') => :lacks_hex_digits(2)
    (:backslash, 'n' | 'r' | 't') => :whole
    (:backslash, 'u') => :lacks_hex_digits(4)
    (:lacks_hex_digits(count), '0'..='9' | 'a'..='f' | 'A'..='F') => {
      if count > 1 { :lacks_hex_digits(count - 1) } else { :whole }
    }
    else => :nothing
  }
}

pub type Boundary {
  // Whether the next byte may start a token.
  pub readonly is_here: Bool = true,
  code: Code = :outside,
  escape: Escape = :nothing,
  spelling: Spelling = :outside,
}

pub fn Boundary.new() -> Boundary { Boundary {} }

// `before` is all that has been read so far. Only the proofs look at it.
pub inline fn Boundary.read(edit self, byte: u8, before: ProofOnly<List<u8>>) {
  spec is_known =
    (old self).has_read(before) or not (byte.is_letter() or byte.is_digit() or byte is '[' | ';')
  claim if is_known { @has_read(before + [byte]) }

  proof spelling.after_byte(before, byte)
  proof spelling.is_whole(before + [byte])
  @is_here = not alphanumeric.has(byte)
  if @is_following() or byte is '\\' | '%' | colour.escape { @follow(byte) }
}

// Whether a colour code, an escape or a spelling has begun.
inline fn Boundary.is_following(self) -> Bool {
  @code is not :outside or @escape is not :nothing or @spelling is not :outside
}

fn Boundary.follow(edit self, byte: u8) {
  ends_code = @code is :in_parameters and byte == 'm'
  @code = if byte == colour.escape { :after_escape } else { code_after(@code, byte) else :outside }
  @escape = @escape.after(byte)
  @spelling = spelling_after(@spelling, byte)
  @is_here = @is_here or ends_code or @escape is :whole or @spelling.is_quote()
}
