part of url

// Whether this is the state after reading `text`.
pub spec fn Urls.has_read(self, text: [u8]) -> Bool {
  @marker == marker_in(text)
    and @stage == stage_in(rules.last_address(text))
    and @doubt == rules.doubt(text)
    and if @stage is not :outside {
      @is_counted == (rules.after_user(text) is some(rest) and rules.has_password(rest))
    }
}

spec fn marker_in(text: [u8]) -> Marker {
  if rules.starts_address(text) { return :whole }
  rest = rules.before_backslashes(text)
  if rest.last() == ':' { return :colon }
  if rules.before_slash(rest)?.last() == ':' { :one_slash } else { :nothing }
}

spec fn stage_in(last_address: [u8]?) -> Stage {
  address = last_address else return :outside
  colon = address.find_where(byte => rules.ends_user(byte)) else return :user
  if address[colon] == ':' { stage_after_user(address[colon + 1..]) } else { :outside }
}

spec fn stage_after_user(rest: [u8]) -> Stage {
  if rules.has_path(rest) { return :outside }
  if rest.has('@') { return :host }
  if rest.size == 0 { :after_colon } else if rules.is_port(rest) { :port } else { :password }
}

proof fn rest_after_byte(rest: [u8], byte: u8) {
  require not rules.ends_address(byte)
  claim stage_after_user(rest + [byte]) == stage_after(stage_after_user(rest), byte)
}

proof fn address_after_byte(before: [u8], byte: u8) {
  require not rules.starts_address(before + [byte])

  spec stage = stage_in(rules.last_address(before))
  spec next = stage_after(stage, byte)
  claim stage_in(rules.last_address(before + [byte])) == next
  claim (rules.after_user(before) is none) == (stage is :outside | :user)
  claim if next is :outside | :user {
    rules.after_user(before + [byte]) is none
  } else {
    rules.after_user(before + [byte]) is some(longer)
      and longer == if rules.after_user(before) is some(rest) { rest + [byte] } else { [] }
  }

  if rules.last_address(before) is some(address) and not rules.ends_address(byte) {
    if address.find_where(each => rules.ends_user(each)) is some(colon) {
      rest_after_byte(address[colon + 1..], byte)
    }
  }
}

// Whether no ":" in the text is seen to start a "://".
pub spec fn is_quiet(text: [u8]) -> Bool {
  every at in 1..text.size { text[at - 1] != ':' or text[at] is not '/' | '\\' }
}

pub spec fn finds_nothing(before: [u8], text: [u8]) -> Bool {
  every at, byte in text {
    rules.ruling(before + text[..at], byte).is_quiet(0)
      and not rules.is_counted(before + text[..at], byte)
  }
}

spec fn is_outside(text: [u8], marker: Marker) -> Bool {
  marker_in(text) == marker
    and stage_in(rules.last_address(text)) is :outside
    and rules.after_user(text) is none
}

proof fn quiet_prefix(before: [u8], text: [u8], size: Int) {
  require is_outside(before, :nothing), is_quiet(text), 0 <= size <= text.size
  claim is_outside(before + text[..size], if text.get(size - 1) == ':' { :colon } else { :nothing })

  if size > 0 { quiet_prefix(before, text, size - 1) }
}

proof fn quiet_text(before: [u8], text: [u8]) {
  require is_outside(before, :nothing), is_quiet(text)
  claim is_outside(before + text, if text.last() == ':' { :colon } else { :nothing })
  claim finds_nothing(before, text)

  quiet_prefix(before, text, text.size)
  prove every at, byte in text {
    rules.ruling(before + text[..at], byte).is_quiet(0)
      and not rules.is_counted(before + text[..at], byte)
  } by {
    quiet_prefix(before, text, at)
  }
}

// After a line feed, it's as if nothing had been read.
pub proof fn Urls.forgets(self, before: [u8]) {
  require @has_read(before + ['\n'])
  claim @has_read([])
}
