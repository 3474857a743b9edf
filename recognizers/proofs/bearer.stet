part of bearer

// Whether this is the state after reading `text`.
pub spec fn Bearer.has_read(self, text: [u8]) -> Bool {
  @letters <= text.size
    and @size <= text.size
    and (every start in 0..text.size {
      rules.spells_bearer(text, start) == (start == text.size - @letters)
    })
    and @is_after_blanks == rules.ends_in_bearer_blanks(text)
    and (every start in 0..text.size {
      rules.may_be_bearer(text, start) == (start == text.size - @size)
    })
}

// How one more byte changes what the rules say of each start.
pub proof fn after_byte(before: [u8], byte: u8) {
  spec text = before + [byte]
  claim rules.spells_bearer(text, before.size)
    == (rules.may_start_after(before) and byte.lower_ascii() == 'b')
  claim every start in 0..before.size {
    rules.spells_bearer(text, start)
      == (rules.spells_bearer(before, start)
        and word.get(before.size - start) == byte.lower_ascii())
  }

  claim rules.ends_in_bearer_blanks(text)
    == (byte is ' ' | '\t'
      and (rules.spells_bearer(before, before.size - 6) or rules.ends_in_bearer_blanks(before)))
  claim rules.may_be_bearer(text, before.size)
    == (rules.ends_in_bearer_blanks(before) and Shape.bearer.allows(byte))
  claim every start in 0..before.size {
    rules.may_be_bearer(text, start)
      == (rules.may_be_bearer(before, start) and Shape.bearer.allows(byte))
  }
}
