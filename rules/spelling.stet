// How a quote or a backslash may be spelled out. This shares no code with the recognizer.

import ./ends { ends_with }

pub spec fn ends_in_spelled_quote(text: [u8]) -> Bool {
  ends_with(text, `\x22`) or ends_with(text, `\u0022`)
}

pub spec fn ends_in_spelled_backslash(text: [u8]) -> Bool { ends_with(text, `\x5C`) }

pub spec fn ends_in_spelling(text: [u8]) -> Bool {
  ends_in_spelled_quote(text) or ends_in_spelled_backslash(text)
}
