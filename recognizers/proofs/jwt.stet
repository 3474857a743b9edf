part of jwt

// Whether this is the state after reading `text` from `from` on.
pub spec fn Jwt.has_read(self, text: [u8], from: Int) -> Bool {
  0 <= from
    and is_longest(@size, from, text.size, start => rules.may_be_jwt(text, start))
    and @dots == text[text.size - @size..].count(byte => byte == '.')
}

// How one more byte changes what the rules say of each start.
pub proof fn after_byte(before: [u8], byte: u8) {
  spec text = before + [byte]
  claim rules.may_be_jwt(text, before.size) == (rules.may_start_after(before) and byte == 'e')
  claim every start in 0..before.size {
    rules.may_be_jwt(text, start)
      == (rules.may_be_jwt(before, start)
        and if before.size - start < 3 {
          byte == head[before.size - start]
        } else {
          Shape.jwt.allows(byte)
        })
  }
}
