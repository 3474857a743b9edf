// Follows a terminal's colour code: the escape byte, "[", any digits and ";", and then "m".

pub const escape = 27

// How far into a code the stream is.
pub type Code = outside | after_escape | in_parameters

// It's none if the byte breaks off a code, which then wasn't one.
pub table code_after(code: Code, byte: u8) -> Code? {
  :outside       | colour.escape    => :after_escape
  :outside       | _                => :outside
  :after_escape  | '['              => :in_parameters
  :in_parameters | '0'..='9' or ';' => :in_parameters
  :in_parameters | 'm'              => :outside
  _              | _                => none
}
