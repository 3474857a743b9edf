// Recognizes card numbers: 13 to 19 digits with a valid check digit, written in one piece or in
// groups with a space or a hyphen between them.

import ../report { Report }

type Digit = Int where 0 <= it <= 9

pub const min_digits = 13

// Only a number's last group may be shorter, or rows of small numbers would pass for cards.
const min_group_size = 4

// The lengths that cards come in. These leave out Unix times, and times like 20270106120000.
table lengths(first_digit: Digit) -> (Int, Int) {
  0    => (0, 0)
  1    => (15, 15)
  2    => (16, 19)
  else => (min_digits, 19)
}

// Luhn's sum doubles every second digit from the right. The right end isn't known until the number
// is over, so this also keeps the sum as it would be with the other digits doubled.
type Luhn { sum: Digit = 0, other_sum: Digit = 0 }

fn Luhn.add(edit self, digit: Digit) {
  doubled = if digit < 5 { 2 * digit } else { 2 * digit - 9 }
  (@sum, @other_sum) = ((@other_sum + digit) % 10, (@sum + doubled) % 10)
}

// Text that starts at a group of digits, and could still grow into a card number.
type Candidate {
  first_digit: Digit,
  size: Size = 0,
  digits: Size = 0,
  luhn: Luhn = Luhn {},
  overlaps_counted_card: Bool = false,
}

fn Candidate.is_card(self) -> Bool {
  (shortest, longest) = lengths(@first_digit)
  shortest <= @digits <= longest and @luhn.sum == 0
}

fn Candidate.has_room(self) -> Bool { @digits < lengths(@first_digit).1 }

pub type Cards {
  pub readonly found: Int = 0,
  pub readonly doubt: Size = 0,
  // Any group may start a card, as the second does in "1234 4111 1111 1111 1111". Oldest first.
  candidates: List<Candidate> = [],
  group_size: Size = 0,
  // Whether this group comes straight after a digit and a ".", and so can't start a card.
  is_fraction: Bool = false,
}
  claim every candidate in @candidates { candidate.size <= @doubt }

pub fn Cards.new() -> Cards { Cards {} }

pub fn Cards.is_at_rest(self) -> Bool { @group_size == 0 and @candidates.is_empty() }

// False only if the number that starts at `at` is seen to end too soon.
pub fn may_start(text: [u8], at: Size) -> Bool {
  require at < text.size

  text[at..].first_items(min_digits).all(byte => may_be_in_card(byte))
}

fn may_be_in_card(byte: u8) -> Bool { byte is '0'..='9' | ' ' | '-' }

// The text up to any number at its end, which may still be in doubt.
pub fn settled_start(text: [u8]) -> [u8] {
  from = (text.find_last_where(byte => not may_be_in_card(byte)) else -1) + 1
  text[..from + (text[from..].find_where(byte => byte.is_digit()) else return text)]
}

// Reads a run of bytes in which no card starts, and that has no number at its end.
pub fn Cards.skip(edit self, text: [u8]) {
  if not text.is_empty() { @is_fraction = text.last_items(2) is ['0'..='9', '.'] }
}

pub fn Cards.read(edit self, byte: u8) -> Report {
  claim result.follows(old @doubt, byte) and @doubt == result.doubt

  var secret_before: Size = 0
  if byte.is_digit() {
    @add_digit(Int(byte) - '0')
  } else {
    if @group_size > 0 { secret_before = @end_group() }
    if byte is ' ' | '-' and @group_size >= min_group_size {
      @candidates.retain(candidate => candidate.has_room())
    } else {
      @candidates.clear()
    }

    @is_fraction = byte == '.' and @group_size > 0
    @group_size = 0
  }

  @doubt = 0
  for edit candidate in @candidates {
    candidate.size += 1
    @doubt = max(@doubt, candidate.size)
  }

  Report { secret_before, doubt: @doubt }
}

fn Cards.add_digit(edit self, digit: Digit) {
  if @group_size == 0 and not @is_fraction { @candidates.push(Candidate { first_digit: digit }) }
  @group_size += 1
  @candidates.retain(candidate => candidate.has_room())
  for edit candidate in @candidates {
    candidate.digits += 1
    candidate.luhn.add(digit)
  }
}

// Returns the size of the longest card that ends here, or 0 if none does.
fn Cards.end_group(edit self) -> Size {
  size = @candidates.first_where(candidate => candidate.is_card())?.size else return 0

  // Two cards in a row can have a third valid number across their join, which isn't another card.
  if @candidates.any(candidate => candidate.is_card() and not candidate.overlaps_counted_card) {
    @found += 1
    for edit candidate in @candidates { candidate.overlaps_counted_card = true }
  }

  size
}
