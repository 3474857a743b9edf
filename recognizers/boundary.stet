// Says where a shaped token may start: not after a letter or digit, unless that ends a colour code
// or an escape such as "\n", "\u003d", "%3d" or "\x22".

part proofs/boundary

import ../rules/colour as colour_rules { ends_in_open_code }
import ../rules/shape as rules
import ./colour { Code, code_after }
import ./spelling { Spelling, spelling_after, spelling_in }

const alphanumeric = ascii_set_where(byte => byte is 'a'..='z' | 'A'..='Z' | '0'..='9')

// How much of an escape has just been read.
type Escape = nothing | in_spelling(Spelling) | lacks_hex_digits(Size) | whole

fn Escape.after(self, byte: u8) -> Escape {
  match (self, byte) {
    (_, '\\') => :in_spelling(:begun)
    (_, '%') => :lacks_hex_digits(2)
    (:in_spelling(:begun), 'n' | 'r' | 't') => :whole
    (:in_spelling(:begun), 'u') => :lacks_hex_digits(4)
    (:in_spelling(so_far), _) => {
      next = spelling_after(so_far, byte)
      if next.is_quote() {
        :whole
      } else if next.is_partial() {
        :in_spelling(next)
      } else {
        :nothing
      }
    }
    (:lacks_hex_digits(count), '0'..='9' | 'a'..='f' | 'A'..='F') => {
      if count > 1 { :lacks_hex_digits(count - 1) } else { :whole }
    }
    else => :nothing
  }
}

pub type Boundary {
  // Whether the next byte may start a token.
  pub readonly is_here: Bool = true,
  code: Code = :outside,
  escape: Escape = :nothing,
}

pub fn Boundary.new() -> Boundary { Boundary {} }

// `before` is all that has been read so far. Only the proofs look at it.
pub inline fn Boundary.read(edit self, byte: u8, before: ProofOnly<List<u8>>) {
  spec is_known =
    (old self).has_read(before) or not (byte.is_letter() or byte.is_digit() or byte is '[' | ';')
  claim if is_known { @has_read(before + [byte]) }

  proof spelling.after_byte(before, byte)
  proof spelling.is_whole(before + [byte])
  @is_here = not alphanumeric.has(byte)
  if @code is :outside and @escape is :nothing and byte is not '\\' | '%' | colour.escape { return }

  ends_code = @code is :in_parameters and byte == 'm'
  @code = if byte == colour.escape { :after_escape } else { code_after(@code, byte) else :outside }
  @escape = @escape.after(byte)
  @is_here = @is_here or ends_code or @escape is :whole
}
