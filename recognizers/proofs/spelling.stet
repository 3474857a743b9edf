part of spelling

// The state after reading `text`.
pub spec fn spelling_in(text: [u8]) -> Spelling {
  if ends_with(text, `\`) { return :begun }
  if ends_with(text, `\x`) { return :x }
  if ends_with(text, `\x2`) { return :x2 }
  if ends_with(text, `\x5`) { return :x5 }
  if ends_with(text, `\u`) { return :u }
  if ends_with(text, `\u0`) { return :u0 }
  if ends_with(text, `\u00`) { return :u00 }
  if ends_with(text, `\u002`) { return :u002 }
  if ends_with(text, `\x22`) { return :x22 }
  if ends_with(text, `\u0022`) { return :u0022 }
  if ends_with(text, `\x5C`) { :x5c } else { :outside }
}

pub proof fn after_byte(before: [u8], byte: u8) {
  claim spelling_in(before + [byte]) == spelling_after(spelling_in(before), byte)
}

pub proof fn is_whole(text: [u8]) {
  claim spelling_in(text).is_quote() == rules.ends_in_spelled_quote(text)
  claim spelling_in(text).is_backslash() == rules.ends_in_spelled_backslash(text)
}

pub proof fn letters_end(text: [u8]) {
  spec letters = spelling_in(text).letters.bytes
  claim if spelling_in(text) is not :outside {
    ends_with(text, letters) and text.get(text.size - letters.size - 1) == '\\'
  }

  claim every letter in letters { letter is '0'..='9' | 'x' | 'u' | 'C' }
}
