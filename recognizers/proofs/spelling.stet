part of spelling

// The state after reading `text`.
pub spec fn spelling_in(text: [u8]) -> Spelling {
  if ends_with(text, `\`) { return :begun }
  if ends_with(text, `\x`) { return :x }
  if ends_with(text, `\x2`) { return :x2 }
  if ends_with(text, `\x5`) { return :x5 }
  if ends_with(text, `\u`) { return :u }
  if ends_with(text, `\u0`) { return :u0 }
  if ends_with(text, `\u00`) { return :u00 }
  if ends_with(text, `\u002`) { return :u002 }
  if rules.ends_in_spelled_quote(text) { return :quote }
  if rules.ends_in_spelled_backslash(text) { :backslash } else { :outside }
}

pub proof fn after_byte(before: [u8], byte: u8) {
  claim spelling_in(before + [byte]) == spelling_after(spelling_in(before), byte)
}

pub proof fn is_whole(text: [u8]) {
  claim (spelling_in(text) is :quote) == rules.ends_in_spelled_quote(text)
  claim (spelling_in(text) is :backslash) == rules.ends_in_spelled_backslash(text)
}
