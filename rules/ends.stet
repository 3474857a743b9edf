// How a text ends, for the rules and the proofs.

pub spec fn ends_with(text: [u8], end: [u8]) -> Bool { appears_at(text, end, text.size - end.size) }

pub spec fn ends_in_any_case(text: [u8], end: [u8]) -> Bool {
  end.size <= text.size
    and every at in 0..end.size { text[text.size - end.size + at].lower_ascii() == end[at] }
}
