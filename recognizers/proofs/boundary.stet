part of boundary

// Whether this is the state after reading `text`.
pub spec fn Boundary.has_read(self, text: [u8]) -> Bool {
  @is_here == rules.may_start_after(text) and is_code_of(@code, text) and @escape.ends(text)
}

spec fn is_code_of(code: Code, text: [u8]) -> Bool {
  (code is :after_escape) == (text.last() == 27)
    and (code is :in_parameters) == ends_in_open_code(text)
}

spec fn Escape.ends(self, text: [u8]) -> Bool {
  lacking = if self is :lacks_hex_digits(count) { count } else { 0 }
  (self is :in_spelling(_)) == (spelling_in(text) is :begun | :x | :x2 | :x5)
    and (self is not :in_spelling(_) or self == :in_spelling(spelling_in(text)))
    and (self is :whole) == rules.ends_in_escape(text)
    and (self is :lacks_hex_digits(_)) == (1 <= lacking <= 4)
    and (lacking == 4) == rules.ends_in_unicode(text, 0)
    and (lacking == 3) == rules.ends_in_unicode(text, 1)
    and (lacking == 2) == (rules.ends_in_unicode(text, 2) or rules.ends_in_percent(text, 0))
    and (lacking == 1) == (rules.ends_in_unicode(text, 3) or rules.ends_in_percent(text, 1))
}
