// The rules for the four kinds of secret, taken together.

import ../report { Ruling }
import ./card
import ./field
import ./key
import ./url

// A byte is secret, or in doubt, if any of them says so.
pub spec fn ruling(before: [u8], byte: u8) -> Ruling {
  opaque
  field.ruling(before, byte)
    .merged(url.ruling(before, byte))
    .merged(card.ruling(before, byte))
    .merged(key.ruling(before, byte))
}

pub spec data Tally {
  passwords: Int = 0,
  tokens: Int = 0,
  url_passwords: Int = 0,
  cards: Int = 0,
  private_keys: Int = 0,
}

pub spec fn Tally.after(self, before: [u8], byte: u8) -> Tally {
  opaque
  Tally {
    passwords: @passwords + field.newly_counted(before, byte, :password),
    tokens: @tokens + field.newly_counted(before, byte, :token),
    url_passwords: @url_passwords + Int(url.is_counted(before, byte)),
    cards: @cards + Int(card.is_counted(before, byte)),
    private_keys: @private_keys + Int(key.begins_key(before, byte)),
  }
}
