// Runs all four recognizers side by side.

import ../report { Report }
import ./card { Cards }
import ./colour
import ./field { Fields }
import ./field_name
import ./key { Keys }
import ./url { Urls }

// Text that's skipped may have been in doubt for this many bytes, as a short number is.
pub const max_skipped_doubt = card.min_digits

pub type Recognizers {
  pub readonly fields: Fields = Fields(),
  pub readonly urls: Urls = Urls(),
  pub readonly cards: Cards = Cards(),
  pub readonly keys: Keys = Keys(),
  // All that has been read since the stream began, or was last finished.
  pub readonly text: ProofOnly<List<u8>> = proof_only([]),
}

pub fn Recognizers.new() -> Recognizers { Recognizers {} }

pub spec fn Recognizers.doubt(self) -> Int {
  max(max(@fields.doubt, @urls.doubt), max(@cards.doubt, @keys.doubt))
}

pub fn Recognizers.read(edit self, byte: u8) -> Report {
  claim result.follows((old self).doubt(), byte) and @doubt() == result.doubt

  before = @text
  @text = proof_only(before + [byte])
  @fields.read(byte, before)
    .merged(@urls.read(byte, before))
    .merged(@cards.read(byte, before))
    .merged(@keys.read(byte, before))
}

// Ends the stream, and returns how many of its last bytes that shows to be secret.
pub fn Recognizers.finish(edit self) -> Size {
  claim result <= (old self).doubt() and @doubt() == 0

  // The end of the stream settles whatever the end of a line would.
  report = @read('\n')
  @keys.finish()
  @text = proof_only([])
  report.secret_before
}

// Reads the start of a text for as long as no secret can begin, and returns how many bytes that is.
// It's much faster than `read`, as it can look ahead, and only stops at a few kinds of byte.
pub fn Recognizers.skip(edit self, text: [u8]) -> Size {
  claim result <= text.size and @doubt() == (old self).doubt()

  is_at_rest =
    @fields.is_at_rest() and @urls.is_at_rest() and @cards.is_at_rest() and @keys.is_at_rest()
  if not is_at_rest { return 0 }

  quiet = key.settled_start(card.settled_start(quiet_start(text)))
  @fields.skip(quiet, @text)
  @urls.skip(quiet, @text)
  @cards.skip(quiet, @text)
  @text = proof_only(@text + quiet)
  quiet.size
}

const possible_starts = ascii_set("0123456789-:=\u{1b}")
const digits = ascii_set("0123456789")

// The text up to the first byte that a recognizer has to see.
fn quiet_start(text: [u8]) -> [u8] {
  var at: Size = 0
  loop {
    at += text[at..].find_in(possible_starts) else return text
    may_start = match text[at] {
      '-' => key.may_start(text, at)
      ':' => url.may_start(text, at) or field_name.may_end(text, at)
      '=' | colour.escape => field_name.may_end(text, at)
      else => card.may_start(text, at)
    }

    if may_start { return text[..at] }
    at = max(at + 1, text.skip(at, digits))
  }
}
