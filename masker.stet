// Masks the secrets in a stream of log bytes, which may arrive in chunks of any size.
//
// Each recognizer reads the stream a byte at a time, and reports which bytes are secret and which
// are in doubt. The hold keeps back the doubtful ones, and the output masks the secret ones.
// For speed, text in which no secret can start is passed over in one go.

import ./hold { Hold }
import ./recognizers/card { Cards }
import ./recognizers/field { Fields }
import ./recognizers/field_name
import ./recognizers/key { Keys }
import ./recognizers/url { Urls }
import ./report { Report }

// Enough for any real password or host name in a web address, the longest thing that's in doubt.
export const default_hold_limit = 4096

// How many secrets of each kind have been masked. Finds that share a mask each count.
pub data Counts {
  // The values of fields such as "password".
  passwords: Int = 0,
  // The values of fields such as "token", "api_key" and "Authorization".
  tokens: Int = 0,
  url_passwords: Int = 0,
  cards: Int = 0,
  private_keys: Int = 0,
  // Stretches of doubtful text that were masked because they outgrew the holding limit.
  overflows: Int = 0,
}

pub data Status {
  counts: Counts,
  // How many bytes of the stream are being held back.
  held: Size,
  // Whether a private key has begun and not ended. All that's fed is masked until it does.
  is_inside_key: Bool,
}

// The state of one stream.
pub type Masker {
  hold: Hold,
  fields: Fields = Fields(),
  urls: Urls = Urls(),
  cards: Cards = Cards(),
  keys: Keys = Keys(),
}

// Makes a masker that never holds back more than `hold_limit` bytes of the stream.
export fn Masker.new(hold_limit: Size) -> Masker { Masker { hold: Hold(hold_limit) } }

// Takes the stream's next chunk, and returns the masked text that's ready to be sent.
export fn Masker.feed(edit self, chunk: [u8]) -> List<u8> {
  var at: Size = 0
  while at < chunk.size {
    if @can_skip() {
      quiet = quiet_start(chunk[at..])
      @fields.skip(quiet)
      @hold.pass(quiet)
      at += quiet.size
    }

    byte = chunk.get(at) else break
    report = @recognize(byte)
    @hold.push(byte, report)
    at += 1
  }

  @hold.send()
}

// Ends the stream, and returns the last of the masked text.
export fn Masker.finish(edit self) -> List<u8> {
  // The end of the stream settles whatever the end of a line would.
  report = @recognize('\n')
  @hold.finish(report.secret_before)
  @keys.finish()
  @hold.send()
}

export fn Masker.status(self) -> Status {
  counts = Counts {
    passwords: @fields.passwords,
    tokens: @fields.tokens,
    url_passwords: @urls.found,
    cards: @cards.found,
    private_keys: @keys.found,
    overflows: @hold.overflows,
  }

  Status { counts, held: @hold.size(), is_inside_key: @keys.is_inside }
}

fn Masker.recognize(edit self, byte: u8) -> Report {
  @fields.read(byte).merged(@urls.read(byte)).merged(@cards.read(byte)).merged(@keys.read(byte))
}

// Under a lower limit, even a number that's too short for a card may overflow and be masked.
fn Masker.can_skip(self) -> Bool {
  @hold.doubt == 0
    and @hold.limit >= card.min_digits
    and @fields.is_at_rest()
    and @urls.is_at_rest()
    and @cards.is_at_rest()
    and @keys.is_at_rest()
}

const possible_starts = ascii_set("0123456789-:=")
const digits = ascii_set("0123456789")

// The text up to the first byte that a recognizer has to see.
fn quiet_start(text: [u8]) -> [u8] {
  var at: Size = 0
  loop {
    at += text[at..].find_in(possible_starts) else return text
    may_start = match text[at] {
      '-' => key.may_start(text, at)
      ':' => url.may_start(text, at) or field_name.may_end(text, at)
      '=' => field_name.may_end(text, at)
      else => card.may_start(text, at)
    }

    if may_start { return text[..at] }
    at = max(at + 1, text.skip(at, digits))
  }
}
