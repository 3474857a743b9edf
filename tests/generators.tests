// Makes the streams, and the parts of streams, that streams.tests tries.

import random
import ./draw { drawn_from, one_of }
import ./model

// Each stream is made of pieces from one or two of these, so that near misses and overlaps are
// common.
const vocabularies: List<List<Text>> = [
  // Card numbers.
  [
    "4111",
    "1111",
    "4242",
    "4111 1111 1111 1111",
    "0",
    "1",
    "2",
    "5",
    "18",
    " ",
    " ",
    "-",
    "-",
    "x",
    ".",
    "0.",
  ],
  // Web addresses.
  ["a://", "a://u:", `:\/\/`, ":", "@", "@", "/", "?", "#", "[", "80", "p", `\`, " ", "<", `"`],
  // A private key's markers.
  [
    "-----BEGIN ",
    "-----END ",
    "PRIVATE KEY",
    "PRIVATE KEY-----",
    "-----BEGIN PRIVATE KEY-----",
    "-----END PRIVATE KEY-----",
    " BLOCK",
    "RSA ",
    "P",
    "-----",
    "-",
    "\n",
    "x",
  ],
  // Fields of any syntax.
  [
    "pwd=",
    "token:",
    "Cookie:",
    "&pass=",
    `"secret":`,
    "api_key",
    "by",
    "=",
    ":",
    ">",
    " ",
    " ",
    "\t",
    `"`,
    `"`,
    "'",
    `\`,
    `\"`,
    `\\\"`,
    "[",
    "]",
    "\{",
    "}",
    ")",
    ",",
    "&",
    "?",
    "a",
    "7",
    "\n",
    "\r",
  ],
  // Colour codes in a field.
  [
    "pwd",
    "pwd=",
    "?token",
    "token:",
    `"secret"`,
    "name",
    "=",
    ":",
    ">",
    " ",
    `"`,
    `\`,
    "a",
    "\n",
    "\u{1b}[0m",
    "\u{1b}[0m",
    "\u{1b}[1;36m",
    "\u{1b}[m",
    "\u{1b}[",
    "\u{1b}",
    "[",
    "1;",
    "m",
  ],
  // The schemes Bearer and Basic.
  ["token=", "&secret=", "pwd=", "Bearer", "Bearer ", "bASIC ", "B", "ea", "sic", " ", "\t", "a"],
  // The scheme Token.
  ["token=", "pwd=", "secret: ", "Token ", "tOKEN", "To", "ken", "Be", " ", "a1B2c3D4e5"],
  // YAML's anchors, tags and comments.
  ["pwd: ", "pwd:", `"token":`, "=", ">", " ", "\t", "&", "!", "#", `\`, "\u{1b}[m", "a", "\n "],
  // Names that end with bypass or compass.
  ["by", "BY", "Com", "pass=", "Pass=", "PASS=", "pass", "_", ".", "2", "a", "A", " ", "="],
  // Names that have password_.
  ["password_", "PassWord", "pass", "word_", "_", ".", "2", "x", "bypass", "token", " ", "=", ":a"],
  // Brackets partway through a value.
  ["pwd=a", "Cookie:", "a", " ", " \{", "}", "(", ")", "[", "]", "\u{1b}", "\u{1b}[0m", `"`],
  // Mismatched and deep brackets.
  ["pwd=", "(", "[", "\{", ")", "]", "}", "([\{([\{([\{([\{([\{", "}])}])}])}])}])", " ", "\n a"],
  // Block markers and later lines.
  ["pwd:", "token: ", "|", ">", "-", "2", "a", " ", "'", "\n", "\n ", "\n\t ", "\r\n   ", "\r"],
  // Strings after a b or a u.
  ["pwd=", "token=", "pwd=b", "b", "u", "(", ")", "\{", "'", "'", `"`, `\`, ",", " ", "a"],
  // Escaped quotes.
  [`pwd=\"`, `pwd=\'`, `pwd=\\'`, `pwd=\\\"`, `\"`, `\'`, `\'`, `\\`, `\`, `"`, "'", "!", "a"],
  // Doubled quotes, as in a CSV cell.
  [`pwd"":`, `token""=`, `pwd"":""`, `""`, `""`, `"`, "'", `\`, " ", ",", "[", "]", "|", "b", "!"],
  // Spellings after a name.
  ["pwd", "token", "pwd=", `\x22`, `\u0022`, `\x5C`, `\x22:`, `\x2`, `\u`, `\`, `"`, ":", " ", "a"],
  // Spellings in a value.
  [`pwd=\x22`, `pwd\u0022:`, `pwd=\x5C`, `\x22`, `\x5C`, `\x5`, `\\`, `\`, `"`, "'", ",", "[", "|"],
  // Prefixed tokens.
  ["ghp_", "sk-", "ant-", "sk_live_", "AIza", "g", "a1B2c3D4e", "a1B2c3D4e5", "_", "-", ".", " "],
  // What may come before a token.
  ["xoxb-a1B2c3D4e5F6g7H8i9J0 ", `\`, `\u0`, "n", "x2", "2", "%", "3", "0D", "\u{1b}[", ";", "m"],
  // Cards after a spelled quote.
  [`\x22`, `\u0022`, `\x`, `\u00`, `\`, "x", "2", "22", "4", "42 ", "4242 ", "4242424242424242"],
  // JWTs.
  ["eyJ", "-eyJ", "eyJa.b", "e", "yJ", ".", ".", ".c", "-ghp_a1B2c3D4e5F6g7H8i9J", "a", " "],
  // Bearer tokens.
  [" Bearer ", "bEAR", "er", " ", "\t", "a1B2c3D4e", "a1B2c3D4e5", "~+/=%", "-", "eyJ..a", ","],
]

pub fn any_stream(edit rng: random.Rng) -> List<u8> {
  pieces = one_of(vocabularies, edit rng) + one_of(vocabularies, edit rng)
  var text = List<u8>()
  for _ in 0..rng.below(40) {
    if rng.below(30) == 0 {
      text.push(u8(rng.below(256)))
    } else {
      text.extend(one_of(pieces, edit rng))
    }
  }

  text
}

// Markers, runs that are key text or nearly so, and stretches of about 50 lines.
pub fn any_stream_of_keys(edit rng: random.Rng) -> List<u8> {
  var text = List<u8>()
  for _ in 0..rng.below(14) {
    match rng.below(9) {
      0 | 1 => text.extend("-----BEGIN PRIVATE KEY-----")
      2 => text.extend("-----END PRIVATE KEY" + "-".repeat(min(rng.below(12), 5)))
      3 | 4 => {
        alphabet = one_of(["Ab", `Zz9+/\`, "A0", "a+"], edit rng)
        text.extend(drawn_from(alphabet, 57 + rng.below(6), edit rng))
      }
      5 | 6 => text.extend("a\n".repeat(47 + rng.below(5)))
      7 => text.extend(drawn_from("\n\r =-", rng.below(3), edit rng))
      else => text.append(any_stream(edit rng))
    }
  }

  text
}

pub fn any_colour_codes(edit rng: random.Rng) -> Text {
  var codes = ""
  for _ in 0..rng.below(3) {
    codes.add("\u{1b}[{drawn_from("0123456789;", rng.below(12), edit rng)}m")
  }

  codes
}

// These often repeat, begin one another and lie inside one another.
pub fn any_prefixes(edit rng: random.Rng) -> List<Text> {
  List.filled_by(1 + rng.below(6), _ => "a" + drawn_from("a_.", 2 + rng.below(4), edit rng))
}

// A number of 13 to 19 digits with a valid check digit, in groups of any size that a card may have.
pub fn any_card(edit rng: random.Rng) -> Text {
  size = 13 + rng.below(7)
  var card = drawn_from("3456", 1, edit rng), group = 1
  for digit in 1..size {
    if group >= 4 and rng.below(2) == 0 {
      (card, group) = (card + drawn_from(" -", 1, edit rng), 0)
    }

    if digit < size - 1 { card.add(drawn_from("0123456789", 1, edit rng)) }
    group += 1
  }

  List.filled_by(10, check => "{card}{check}").first_where(whole => model.is_card(whole))
    else panic("one of ten check digits is valid")
}

// Cards that touch and overlap one another, and stand inside and beside other secrets.
pub fn any_stream_of_cards(edit rng: random.Rng) -> List<u8> {
  neighbours =
    " |-|,|\n|\\x22|\\u0022| 18| 4242|pwd=|a://u:|@|ghp_|Z.Q|Bearer |eyJ-|.a|abcd".split('|').list()
  var text = List<u8>()
  for _ in 0..rng.below(12) {
    match rng.below(8) {
      0 => text.append(any_stream(edit rng))
      1..=3 => text.extend(any_card(edit rng) + drawn_from(" -", rng.below(2), edit rng))
      else => text.extend(one_of(neighbours, edit rng))
    }
  }

  text
}
