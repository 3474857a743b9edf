part of card

// Whether this is the state after reading `text`.
pub spec fn Cards.has_read(self, text: [u8]) -> Bool {
  @doubt == rules.doubt(text)
    and @knows_group(text)
    and @spelling == spelling_in(text)
    and are_candidates(@candidates, text, 0, rules.counted_to(text))
}

spec fn Cards.knows_group(self, text: [u8]) -> Bool {
  @group_size == last_digits(text)
    and @is_fraction == rules.follows_point(text, text.size - @group_size)
}

spec fn last_digits(text: [u8]) -> Int {
  claim 0 <= result <= text.size and not rules.is_digit_at(text, text.size - result - 1)
  claim every at in text.size - result..text.size { rules.is_digit_at(text, at) }

  if rules.is_digit_at(text, text.size - 1) { last_digits(text[..text.size - 1]) + 1 } else { 0 }
}

// Whether there's a candidate for all that may become a card, and for nothing else. Their sizes
// leave out the text's last `lag` bytes.
spec fn are_candidates(candidates: [Candidate], text: [u8], lag: Int, counted_to: Int) -> Bool {
  (every candidate in candidates {
    candidate.describes(text, text.size - lag - candidate.size, counted_to)
  })
    and (every start in 0..text.size {
      if rules.may_become_card(text, start) {
        any candidate in candidates { candidate.size == text.size - lag - start }
      }
    })
    and is_oldest_first(candidates)
}

spec fn is_oldest_first(candidates: [Candidate]) -> Bool {
  every i in 0..candidates.size {
    every j in i + 1..candidates.size { candidates[i].size >= candidates[j].size }
  }
}

spec fn Candidate.describes(self, text: [u8], start: Int, counted_to: Int) -> Bool {
  rules.may_become_card(text, start)
    and @first_digit == text[start] - '0'
    and @digits == rules.digit_count(text[start..])
    and @luhn.sum == rules.luhn_sum(text[start..], false) % 10
    and @luhn.other_sum == rules.luhn_sum(text[start..], true) % 10
    and @overlaps_counted_card == (start < counted_to)
}

spec fn may_start_after(text: [u8]) -> Bool {
  (last_digits(text) == 0 and not rules.follows_point(text, text.size))
    or ends_in_spelled_quote(text)
}

// How one more byte changes what the rules say of each start.
proof fn after_byte(before: [u8], byte: u8) {
  spec text = before + [byte]
  claim last_digits(text) == if byte.is_digit() { last_digits(before) + 1 } else { 0 }
  claim rules.may_become_card(text, before.size) == (byte is '1'..='9' and may_start_after(before))
  claim every start in 0..before.size {
    rules.may_become_card(text, start)
      == (rules.may_become_card(before, start)
        and rules.digit_count(before[start..]) < rules.most_digits(before[start])
        and (byte.is_digit()
          or (byte is ' ' | '-'
            and last_digits(before) >= 4
            and rules.digit_count(before[start..]) >= 4)))
  }

  claim every start in 0..=before.size { text[start..] == before[start..] + [byte] }
}

// A card's last four digits are in its last group, or in its last two.
proof fn last_four_fit(text: [u8]) {
  claim if rules.longest_card(text) > 0 {
    rules.tail_size(text, 4) == if last_digits(text) >= 4 { 4 } else { 5 }
  }

  if rules.longest_card(text) > 0 {
    prove rules.longest_card(text) >= 13
    prove rules.tail_size(text, 4) == if last_digits(text) >= 4 { 4 } else { 5 } by {
      unfold rules.tail_size(text, 4) 6
    }
  }
}

spec fn Candidate.is_after_digit(self, earlier: Candidate, digit: Int) -> Bool {
  doubled = 2 * digit / 10 + 2 * digit % 10
  @first_digit == earlier.first_digit
    and @size == earlier.size
    and @digits == earlier.digits + 1
    and @overlaps_counted_card == earlier.overlaps_counted_card
    and @luhn.sum == (earlier.luhn.other_sum + digit) % 10
    and @luhn.other_sum == (earlier.luhn.sum + doubled) % 10
}

proof fn describes_after_digit(
  earlier: Candidate,
  candidate: Candidate,
  before: [u8],
  digit: Digit,
  counted_to: Int,
) {
  require candidate.is_after_digit(earlier, digit), earlier.has_room(), counted_to <= before.size
  require earlier.describes(before, before.size - earlier.size, counted_to)
    or (earlier == Candidate { first_digit: digit } and may_start_after(before))
  claim candidate.describes(before + [u8(digit + '0')], before.size - candidate.size, counted_to)
}

proof fn after_digit(
  cards: Cards,
  opened: [Candidate],
  kept: [Candidate],
  added: [Candidate],
  before: [u8],
  digit: Digit,
) {
  require cards.has_read(before)
  require opened
    == cards.candidates
      + if cards.may_start_here() { [Candidate { first_digit: digit }] } else { [] }

  require kept == opened.filter(candidate => candidate.has_room())
  require added.size == kept.size,
    every i in 0..kept.size { added[i].is_after_digit(kept[i], digit) }
  claim are_candidates(added, before + [u8(digit + '0')], 1, rules.counted_to(before))

  spec text = before + [u8(digit + '0')]
  spec counted_to = rules.counted_to(before)
  after_byte(before, u8(digit + '0'))
  spelling.is_whole(before)

  // A new candidate goes last, and dropping some leaves the rest in order.
  prove is_oldest_first(opened)
  prove is_oldest_first(kept)
  prove every i in 0..kept.size {
    added[i].describes(text, before.size - added[i].size, counted_to)
  } by {
    describes_after_digit(kept[i], added[i], before, digit, counted_to)
  }

  prove every start in 0..text.size {
    if rules.may_become_card(text, start) {
      any candidate in kept { candidate.size == before.size - start }
    }
  }
}

proof fn after_joint(
  earlier: [Candidate],
  kept: [Candidate],
  before: [u8],
  byte: u8,
  counted_to: Int,
) {
  require are_candidates(earlier, before, 0, counted_to),
    byte is ' ' | '-',
    last_digits(before) >= 4
  require kept == earlier.filter(candidate => candidate.may_go_on())
  claim are_candidates(kept, before + [byte], 1, counted_to)

  spec text = before + [byte]
  after_byte(before, byte)
  prove is_oldest_first(kept)
  prove every candidate in kept {
    candidate.describes(text, before.size - candidate.size, counted_to)
  }

  prove every start in 0..text.size {
    if rules.may_become_card(text, start) {
      any candidate in earlier {
        candidate.size == before.size - start and candidate.may_go_on()
      }
    }
  }
}

// Whether every number in the text is seen to end too soon to be a card.
pub spec fn is_quiet(text: [u8]) -> Bool {
  every at in 0..text.size { not text[at].is_digit() or ends_soon(text, at) }
}

pub spec fn ends_soon(text: [u8], at: Int) -> Bool {
  any end in at..at + min_digits { text.get(end) is some(byte) and not may_be_in_card(byte) }
}

pub spec fn finds_nothing(before: [u8], text: [u8], shows_last_four: Bool) -> Bool {
  every at, byte in text {
    rules.ruling(before + text[..at], byte, shows_last_four).is_quiet(min_digits)
      and not rules.is_counted(before + text[..at], byte)
  }
}

proof fn no_earlier_start(before: [u8], text: [u8]) {
  require rules.doubt(before) == 0
  claim every start in 0..before.size { not rules.may_become_card(before + text, start) }

  if text.size > 0 { no_earlier_start(before, text[..text.size - 1]) }
}

proof fn quiet_prefix(before: [u8], text: [u8], size: Int) {
  require rules.doubt(before) == 0, is_quiet(text), 0 <= size <= text.size

  spec so_far = before + text[..size]
  claim rules.doubt(so_far) < if size == text.size { 1 } else { min_digits }
  claim every start in 0..so_far.size { not rules.is_card(so_far, start) }

  no_earlier_start(before, text[..size])
}

proof fn quiet_text(cards: Cards, before: [u8], text: [u8]) {
  require cards.has_read(before), cards.is_at_rest(), is_quiet(text)
  claim cards.doubt == 0 and rules.doubt(before + text) == 0 and last_digits(before + text) == 0
  claim finds_nothing(before, text, cards.shows_last_four)

  quiet_prefix(before, text, text.size)
  prove every at, byte in text {
    rules.ruling(before + text[..at], byte, cards.shows_last_four).is_quiet(min_digits)
      and not rules.is_counted(before + text[..at], byte)
  } by {
    quiet_prefix(before, text, at)
    quiet_prefix(before, text, at + 1)
  }
}

// Whether something that can't be in a card comes after the text's last digit.
pub spec fn is_settled(text: [u8]) -> Bool {
  every at in 0..text.size {
    not text[at].is_digit() or any end in at..text.size { not may_be_in_card(text[end]) }
  }
}

// After a line feed, it's as if nothing had been read.
pub proof fn Cards.forgets(self, before: [u8]) {
  require @has_read(before + ['\n'])
  claim @has_read([])
}
