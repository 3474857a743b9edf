// What a recognizer says about the stream, after reading one more byte of it.
pub data Report {
  // Whether this byte is secret.
  is_secret: Bool = false,
  // How many of the bytes just before it, which were in doubt, have turned out to be secret.
  secret_before: Size = 0,
  // The same for a card, if its last four digits are to be shown.
  card: Span = Span {},
  // The same for a field's value, if backslashes that are still in doubt follow it.
  value: Span = Span {},
  // How many of the last bytes, counting this one, may still turn out to be secret.
  doubt: Size = 0,
}

// The `size` bytes just before the one that was read, short of the last `spared` of them.
pub data Span { size: Size = 0, spared: Size = 0 }

// A byte is secret, or in doubt, if either report says so, even if the other spares it.
pub inline fn Report.merged(self, other: Report) -> Report {
  Report {
    is_secret: @is_secret or other.is_secret,
    secret_before: max(@secret_before, other.secret_before),
    card: @card.merged(other.card),
    value: @value.merged(other.value),
    doubt: max(@doubt, other.doubt),
  }
}

inline fn Span.merged(self, other: Span) -> Span {
  if other.size == 0 { return self }
  if @size == 0 { return other }
  Span { size: max(@size, other.size), spared: min(@spared, other.spared) }
}

pub fn Report.has_secret(self) -> Bool {
  @is_secret or @secret_before > 0 or @card.size > @card.spared or @value.size > @value.spared
}

// Whether a report keeps to what the hold needs, given how many bytes were in doubt before it.
// Only those can be called secret or stay in doubt, and a line break ends all doubt.
pub spec fn Report.follows(self, doubt: Int, byte: u8) -> Bool {
  @finds_within(doubt) and @doubt <= doubt + 1 and (byte != '\n' or @doubt == 0)
}

pub spec fn Report.finds_within(self, doubt: Int) -> Bool {
  @secret_before <= doubt and @card.size <= doubt and @value.size <= doubt
}

// What the rules in rules/ say a report should be. A stream there can be of any length, so its
// numbers have no limit.
pub spec data Ruling {
  is_secret: Bool = false,
  secret_before: Int = 0,
  card: RuledSpan = RuledSpan {},
  value: RuledSpan = RuledSpan {},
  doubt: Int = 0,
}

pub spec data RuledSpan { size: Int = 0, spared: Int = 0 }

pub spec fn Report.as_ruling(self) -> Ruling {
  Ruling {
    is_secret: @is_secret,
    secret_before: @secret_before,
    card: RuledSpan { size: @card.size, spared: @card.spared },
    value: RuledSpan { size: @value.size, spared: @value.spared },
    doubt: @doubt,
  }
}

pub spec fn Ruling.merged(self, other: Ruling) -> Ruling {
  Ruling {
    is_secret: @is_secret or other.is_secret,
    secret_before: max(@secret_before, other.secret_before),
    card: @card.merged(other.card),
    value: @value.merged(other.value),
    doubt: max(@doubt, other.doubt),
  }
}

spec fn RuledSpan.merged(self, other: RuledSpan) -> RuledSpan {
  if other.size == 0 { return self }
  if @size == 0 { return other }
  RuledSpan { size: max(@size, other.size), spared: min(@spared, other.spared) }
}

// Whether it has the byte at `at`, if the one that was read is at `later`.
pub spec fn RuledSpan.covers(self, later: Int, at: Int) -> Bool {
  later - @size <= at < later - @spared
}

// Whether nothing is secret, and no more than `doubt` bytes are in doubt.
pub spec fn Ruling.is_quiet(self, doubt: Int) -> Bool {
  not @is_secret
    and @secret_before == 0
    and @card.size == 0
    and @value.size == 0
    and @doubt <= doubt
}
