// Masks the secrets in a stream of log bytes, which may arrive in chunks of any size.
//
// Each recognizer reads every byte. It says whether that byte is secret and how many of the last
// bytes it still doubts, and it may mark bytes that it doubted as secret. The hold does the rest.
// For speed, text in which no secret can start is passed over in one go.

import ./hold { Hold }
import ./recognizers/card { Cards }
import ./recognizers/field { Fields }
import ./recognizers/field_name
import ./recognizers/key { Keys }
import ./recognizers/url { Urls }

// Enough for any real password or host name in a web address, the longest thing that's in doubt.
export const default_hold_limit = 4096

// How many secrets of each kind have been masked. Finds that share a mask each count.
pub data Counts {
  // The values of fields such as "password".
  passwords: Int = 0,
  // The values of fields such as "token", "api_key" and "Authorization".
  tokens: Int = 0,
  url_passwords: Int = 0,
  cards: Int = 0,
  private_keys: Int = 0,
  // Stretches of doubtful text that were masked because they outgrew the holding limit.
  overflows: Int = 0,
}

pub data Status {
  counts: Counts,
  // How many bytes of the stream are being held back.
  held: Size,
  // Whether a private key has begun and not ended. All that's fed is masked until it does.
  is_inside_key: Bool,
}

// The state of one stream.
pub type Masker {
  hold: Hold,
  fields: Fields = Fields(),
  urls: Urls = Urls(),
  cards: Cards = Cards(),
  keys: Keys = Keys(),
}

// Makes a masker that never holds back more than `hold_limit` bytes of the stream.
export fn Masker.new(hold_limit: Size) -> Masker { Masker { hold: Hold(hold_limit) } }

// Takes the stream's next chunk, and returns the masked text that's ready to be sent.
export fn Masker.feed(edit self, chunk: [u8]) -> List<u8> {
  var out = List<u8>(), at: Size = 0
  out.reserve(chunk.size)
  while at < chunk.size {
    if @can_skip() {
      quiet = quiet_start(chunk[at..])
      @fields.skip(quiet)
      @hold.pass(quiet, edit out)
      at += quiet.size
    }

    byte = chunk.get(at) else break
    is_secret = @recognize(byte)
    @hold.push(byte, is_secret, @doubt(), edit out)
    at += 1
  }

  out
}

// Ends the stream, and returns the last of the masked text.
export fn Masker.finish(edit self) -> List<u8> {
  // The end of the stream settles whatever the end of a line would.
  _ = @recognize('\n')
  @keys.finish()

  var out = List<u8>()
  @hold.finish(edit out)
  out
}

export fn Masker.status(self) -> Status {
  counts = Counts {
    passwords: @fields.passwords,
    tokens: @fields.tokens,
    url_passwords: @urls.found,
    cards: @cards.found,
    private_keys: @keys.found,
    overflows: @hold.overflows,
  }

  Status { counts, held: @hold.size(), is_inside_key: @keys.is_inside }
}

// Shows a byte to every recognizer, and returns whether it's already known to be secret.
fn Masker.recognize(edit self, byte: u8) -> Bool {
  @urls.read(byte, edit @hold)
  @cards.read(byte, edit @hold)
  is_in_key = @keys.read(byte, edit @hold)
  is_in_value = @fields.read(byte, edit @hold)
  is_in_key or is_in_value
}

fn Masker.doubt(self) -> Size {
  max(max(@fields.doubt, @urls.doubt), max(@cards.doubt(), @keys.doubt))
}

// Under a lower limit, even a number that's too short for a card may overflow and be masked.
fn Masker.can_skip(self) -> Bool {
  @hold.doubt == 0
    and @hold.limit >= card.min_digits
    and @fields.is_at_rest()
    and @urls.is_at_rest()
    and @cards.is_at_rest()
    and @keys.is_at_rest()
}

const possible_starts = ascii_set("0123456789-:=")
const digits = ascii_set("0123456789")

// The text up to the first byte that a recognizer has to see.
fn quiet_start(text: [u8]) -> [u8] {
  var at: Size = 0
  loop {
    at += text[at..].find_in(possible_starts) else return text
    may_start = match text[at] {
      '-' => key.may_start(text, at)
      ':' => url.may_start(text, at) or field_name.may_end(text, at)
      '=' => field_name.may_end(text, at)
      else => card.may_start(text, at)
    }

    if may_start { return text[..at] }
    at = max(at + 1, text.skip(at, digits))
  }
}
