// Recognizes card numbers: 13 to 19 digits with a valid check digit, written in one piece or in
// groups with a space or a hyphen between them.

part proofs/card

import ../report { Report, Span }
import ../rules/card as rules
import ../rules/spelling as spelling_rules { ends_in_spelled_quote }
import ./spelling { Spelling, spelling_after, spelling_in }

type Digit = Int where 0 <= it <= 9

pub const min_digits = 13

// Only a number's last group may be shorter, or rows of small numbers would pass for cards.
const min_group_size = 4

// The lengths that cards come in. These leave out Unix times, and times like 20270106120000.
table lengths(first_digit: Digit) -> (Int, Int) {
  0    => (0, 0)
  1    => (15, 15)
  2    => (16, 19)
  else => (min_digits, 19)
}

// Luhn's sum doubles every second digit from the right. The right end isn't known until the number
// is over, so this also keeps the sum as it would be with the other digits doubled.
type Luhn { sum: Digit = 0, other_sum: Digit = 0 }

fn Luhn.add(edit self, digit: Digit) {
  doubled = if digit < 5 { 2 * digit } else { 2 * digit - 9 }
  (@sum, @other_sum) = ((@other_sum + digit) % 10, (@sum + doubled) % 10)
}

// Text that starts at a group of digits, and could still grow into a card number.
type Candidate {
  first_digit: Digit,
  size: Size = 0,
  digits: Size = 0,
  luhn: Luhn = Luhn {},
  overlaps_counted_card: Bool = false,
}

fn Candidate.is_card(self) -> Bool {
  (shortest, longest) = lengths(@first_digit)
  shortest <= @digits <= longest and @luhn.sum == 0
}

fn Candidate.has_room(self) -> Bool { @digits < lengths(@first_digit).1 }

// Whether another group may follow. The digits of a spelled quote don't count toward the first.
fn Candidate.may_go_on(self) -> Bool { @has_room() and @digits >= min_group_size }

fn Candidate.add_digit(edit self, digit: Digit) {
  @digits += 1
  @luhn.add(digit)
}

pub type Cards {
  pub readonly shows_last_four: Bool,
  pub readonly found: Int = 0,
  pub readonly doubt: Size = 0,
  // Any group may start a card, as the second does in "1234 4111 1111 1111 1111". Oldest first.
  candidates: List<Candidate> = [],
  group_size: Size = 0,
  // Whether this group comes straight after a digit and a ".", and so can't start a card.
  is_fraction: Bool = false,
  // A card may also start partway through a group, if that's after a spelled quote.
  spelling: Spelling = :outside,
}
  claim every candidate in @candidates { candidate.size <= @doubt }

pub fn Cards.new(shows_last_four: Bool) -> Cards { Cards { shows_last_four } }

pub fn Cards.is_at_rest(self) -> Bool { @group_size == 0 and @candidates.is_empty() }

// False only if the number that starts at `at` is seen to end too soon.
pub fn may_start(text: [u8], at: Size) -> Bool {
  require at < text.size
  claim result or ends_soon(text, at)

  text[at..].first_items(min_digits).all(byte => may_be_in_card(byte))
}

fn may_be_in_card(byte: u8) -> Bool { byte is '0'..='9' | ' ' | '-' }

// The text up to any number at its end, which may still be in doubt.
pub fn settled_start(text: [u8]) -> [u8] {
  claim result.is_prefix_of(text) and is_settled(result)

  from = (text.find_last_where(byte => not may_be_in_card(byte)) else -1) + 1
  text[..from + (text[from..].find_where(byte => byte.is_digit()) else return text)]
}

// Reads a run of bytes in which no card starts, and that has no number at its end.
pub fn Cards.skip(edit self, text: [u8], before: ProofOnly<List<u8>>) {
  claim @found == old @found and @doubt == old @doubt
  claim if (old self).has_read(before) and (old self).is_at_rest() and is_quiet(text) {
    @has_read(before + text) and finds_nothing(before, text, @shows_last_four)
  }

  proof if @has_read(before) and @is_at_rest() and is_quiet(text) { quiet_text(self, before, text) }
  if not text.is_empty() { @is_fraction = text.last_items(2) is ['0'..='9', '.'] }
  @spelling.skip(text, before)
}

// `before` is all that has been read so far. Only the proofs look at it.
pub inline fn Cards.read(edit self, byte: u8, before: ProofOnly<List<u8>>) -> Report {
  claim result.follows(old @doubt, byte) and @doubt == result.doubt
  claim if (old self).has_read(before) {
    @has_read(before + [byte])
      and result.as_ruling() == rules.ruling(before, byte, @shows_last_four)
      and @found == old @found + Int(rules.is_counted(before, byte))
  }

  proof last_four_fit(before)
  proof spelling.after_byte(before, byte)
  var report = Report {}
  if byte.is_digit() {
    @add_digit(Int(byte) - '0', before)
  } else {
    if @group_size > 0 { report = @report_card(@count_card(before)) }
    @end_group(byte, before)
  }

  @spelling = spelling_after(@spelling, byte)
  @doubt = grow(edit @candidates, proof_only(before + [byte]))
  Report { ..report, doubt: @doubt }
}

// Says what's secret of a card that ends with this group. A size of 0 means that there's none.
fn Cards.report_card(self, size: Size) -> Report {
  if size == 0 or not @shows_last_four { return Report { secret_before: size } }

  // Only the last group may be short, so at most one space or hyphen is among the four digits.
  Report { card: Span { size, spared: if @group_size >= 4 { 4 } else { 5 } } }
}

fn Cards.may_start_here(self) -> Bool {
  (@group_size == 0 and not @is_fraction) or @spelling.is_quote()
}

fn Cards.add_digit(edit self, digit: Digit, before: ProofOnly<List<u8>>) {
  spec text = before + [u8(digit + '0')]
  claim if (old self).has_read(before) {
    are_candidates(@candidates, text, 1, rules.counted_to(before)) and @knows_group(text)
  }

  if @may_start_here() { @candidates.push(Candidate { first_digit: digit }) }
  @group_size += 1
  spec opened = @candidates
  @candidates.retain(candidate => candidate.has_room())
  spec kept = @candidates
  for edit candidate in @candidates { candidate.add_digit(digit) }
  proof if (old self).has_read(before) {
    after_digit(old self, opened, kept, @candidates, before, digit)
  }
}

// Returns the size of the longest card that ends here, or 0 if none does.
fn Cards.count_card(edit self, text: ProofOnly<List<u8>>) -> Size {
  proved require @group_size > 0
  spec is_new = rules.has_card_from(text, rules.counted_to(text))
  claim if (old self).has_read(text) {
    result == rules.longest_card(text)
      and @found == old @found + Int(is_new)
      and are_candidates(
        @candidates,
        text,
        0,
        if is_new { text.size } else { rules.counted_to(text) },
      )
  }

  prove if @has_read(text) {
    every candidate in @candidates {
      candidate.is_card() == rules.is_card(text, text.size - candidate.size)
    }
  }

  size = @candidates.first_where(candidate => candidate.is_card())?.size else return 0
  prove if @has_read(text) { size == rules.longest_card(text) }

  // Two cards in a row can have a third valid number across their join, which isn't another card.
  if @candidates.any(candidate => candidate.is_card() and not candidate.overlaps_counted_card) {
    @found += 1
    for edit candidate in @candidates { candidate.overlaps_counted_card = true }
  }

  size
}

fn Cards.end_group(edit self, byte: u8, before: ProofOnly<List<u8>>) {
  proved require not byte.is_digit()
  spec text = before + [byte]
  spec counted_to = rules.counted_to(text)
  claim if (old self).knows_group(before)
      and are_candidates(old @candidates, before, 0, counted_to) {
    are_candidates(@candidates, text, 1, counted_to) and @knows_group(text)
  }

  if byte is ' ' | '-' and @group_size >= min_group_size {
    @candidates.retain(candidate => candidate.may_go_on())
    proof if (old self).knows_group(before)
        and are_candidates(old @candidates, before, 0, counted_to) {
      after_joint(old @candidates, @candidates, before, byte, counted_to)
    }
  } else {
    @candidates.clear()
  }

  @is_fraction = byte == '.' and @group_size > 0
  @group_size = 0
}

// Adds the byte that was just read to each candidate's size, and returns the largest.
fn grow(edit candidates: [Candidate], text: ProofOnly<List<u8>>) -> Size {
  spec counted_to = rules.counted_to(text)
  claim if are_candidates(old candidates, text, 1, counted_to) {
    are_candidates(candidates, text, 0, counted_to) and result == rules.doubt(text)
  }

  var largest: Size = 0
  for at, edit candidate in candidates {
    invariant largest == 0 or any i in 0..at { candidates[i].size == largest }

    candidate.size += 1
    largest = max(largest, candidate.size)
  }

  prove every candidate in candidates { candidate.size <= largest }
  prove if are_candidates(old candidates, text, 1, counted_to) {
    are_candidates(candidates, text, 0, counted_to)
  }

  prove if are_candidates(candidates, text, 0, counted_to) { largest <= rules.doubt(text) }
  largest
}
