// What a card is, as NOTES.md has it. This shares no code with the recognizer.

import ../report { RuledSpan, Ruling }
import ./spelling { ends_in_spelled_quote }

// A card is settled by the byte after it, unless that's another digit.
pub spec fn ruling(before: [u8], byte: u8, shows_last_four: Bool) -> Ruling {
  size = if byte.is_digit() { 0 } else { longest_card(before) }
  doubtful = Ruling { doubt: doubt(before + [byte]) }
  if size > 0 and shows_last_four {
    Ruling { ..doubtful, card: RuledSpan { size, spared: tail_size(before, 4) } }
  } else {
    Ruling { ..doubtful, secret_before: size }
  }
}

// How many bytes there are from the first of the text's last `digits` digits to its end.
pub spec fn tail_size(text: [u8], digits: Int) -> Int {
  claim 0 <= result <= text.size

  last = text.last() else return 0
  if digits <= 0 {
    0
  } else {
    1 + tail_size(text[..text.size - 1], digits - Int(last.is_digit()))
  }
}

// Whether the text ends with a card that starts at `start`.
pub spec fn is_card(text: [u8], start: Int) -> Bool {
  may_become_card(text, start)
    and is_digit_at(text, text.size - 1)
    and digit_count(text[start..]) >= fewest_digits(text[start])
    and luhn_sum(text[start..], false) % 10 == 0
}

// Whether the text from `start` on has a card's form so far, and not too many digits.
pub spec fn may_become_card(text: [u8], start: Int) -> Bool {
  starts_number(text, start)
    and (every at in start..text.size { is_digit_at(text, at) or joins_groups(text, start, at) })
    and digit_count(text[start..]) + Int(not is_digit_at(text, text.size - 1))
      <= most_digits(text[start])
}

pub spec fn is_digit_at(text: [u8], at: Int) -> Bool { 0 <= at < text.size and text[at].is_digit() }

pub spec fn starts_number(text: [u8], at: Int) -> Bool {
  is_digit_at(text, at)
    and (ends_in_spelled_quote(text[..at])
      or not (is_digit_at(text, at - 1) or follows_point(text, at)))
}

pub spec fn follows_point(text: [u8], at: Int) -> Bool {
  text.get(at - 1) == '.' and is_digit_at(text, at - 2)
}

spec fn joins_groups(text: [u8], start: Int, at: Int) -> Bool {
  text.get(at) is some(' ' | '-')
    and start <= at - 4
    and every digit in at - 4..at { is_digit_at(text, digit) }
}

pub spec fn digit_count(written: [u8]) -> Int { written.count(byte => byte.is_digit()) }

spec fn fewest_digits(first: u8) -> Int {
  if first == '1' { 15 } else if first == '2' { 16 } else { 13 }
}

pub spec fn most_digits(first: u8) -> Int {
  if first == '0' { 0 } else if first == '1' { 15 } else { 19 }
}

// Every second digit from the right is doubled, and the digits of the products are added up.
pub spec fn luhn_sum(written: [u8], doubles_last: Bool) -> Int {
  claim result >= 0

  last = written.last() else return 0
  before = written[..written.size - 1]
  if not last.is_digit() { return luhn_sum(before, doubles_last) }
  product = if doubles_last { 2 * (last - '0') } else { last - '0' }
  luhn_sum(before, not doubles_last) + product / 10 + product % 10
}

// The size of the longest card that the text ends with, or 0.
pub spec fn longest_card(text: [u8]) -> Int {
  claim 0 <= result <= text.size and (result == 0 or is_card(text, text.size - result))
  claim every start in 0..text.size - result { not is_card(text, start) }

  text.size - (range_list(0, text.size).find_where(start => is_card(text, start)) else text.size)
}

pub spec fn doubt(text: [u8]) -> Int {
  claim 0 <= result <= text.size and (result == 0 or may_become_card(text, text.size - result))
  claim every start in 0..text.size - result { not may_become_card(text, start) }

  first = range_list(0, text.size).find_where(start => may_become_card(text, start))
  text.size - (first else text.size)
}

// A card that overlaps one already counted isn't counted again.
pub spec fn is_counted(before: [u8], byte: u8) -> Bool {
  not byte.is_digit() and has_card_from(before, counted_to(before))
}

// Where the last card that was counted ends.
pub spec fn counted_to(text: [u8]) -> Int {
  claim 0 <= result <= max(text.size - 1, 0)

  last = text.last() else return 0
  before = text[..text.size - 1]
  end = counted_to(before)
  if not last.is_digit() and has_card_from(before, end) { before.size } else { end }
}

pub spec fn has_card_from(text: [u8], from: Int) -> Bool {
  any start in from..text.size { is_card(text, start) }
}
