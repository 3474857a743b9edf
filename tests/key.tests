import ../masker { Counts, Masker }
import ./helpers { counted, expect_unchanged, masked, released, run }

fn block(label: Str, line_break: Str = "\n") -> Text {
  ["-----BEGIN {label}-----", "bm90IGEgcmVhbCBr", "ZXk=", "-----END {label}-----"].join(line_break)
}

test "a key becomes one mask" {
  label = each(
    "PRIVATE KEY",
    "RSA PRIVATE KEY",
    "ENCRYPTED PRIVATE KEY",
    "OPENSSH PRIVATE KEY",
    "PGP PRIVATE KEY BLOCK",
  )
  key = block(label, each("\n", "\r\n", `\n`, " ", "\n12:00:01 INFO "))
  expect masked("loaded {key}\nnext\n") == "loaded █\nnext\n"
  expect counted(key) == Counts { private_keys: 1 }
}

test "other blocks pass" {
  expect_unchanged(block(each("CERTIFICATE", "PUBLIC KEY", "PRIVATE KEYS", "PRIVATE KEY B")))
}

test "a false start doesn't hide a marker" {
  start = each("-", "---------", "-----BEG", "-----BEGIN X", "-----BEGIN CERTIFICATE-----")
  expect masked(start + block("PRIVATE KEY")) == "{start}█"
  expect masked(block("PRIV PPRIVATE KEY PRIVATE KEY")) == "█"
}

test "only a private key's END marker ends a key" {
  expect masked(block("PRIVATE KEY", "\n-----END CERTIFICATE-----\n") + " a") == "█ a"
}

test "keys are counted one by one" {
  text = "{block("PRIVATE KEY")}\n{block("CERTIFICATE")}\n{block("EC PRIVATE KEY")}"
  expect masked(text) == "█\n{block("CERTIFICATE")}\n█"
  expect counted(text) == Counts { private_keys: 2 }
}

test "a key may share its first dashes with the END marker before it" {
  key = block("PRIVATE KEY")
  text = key[..key.size - each(1..=5)] + key + " a"
  expect masked(text) == "█ a"
  expect counted(text) == Counts { private_keys: 2 }
}

test "the end of the stream ends a key, and the shipper can tell while one is open" {
  var masker = Masker(64)
  expect masker.feed("a -----BEGIN PRIVATE KEY-----\nbm90\n") == "a [REDACTED]".bytes
  expect masker.feed("the next line\n").is_empty()
  expect masker.status().is_inside_key
  expect masker.finish().is_empty()
  expect not masker.status().is_inside_key
}

const begin = "-----BEGIN PRIVATE KEY-----\n"
const end = "-----END PRIVATE KEY-----\n"

fn ticks(count: Size) -> Text { "tick\n".repeat(count) }

fn stray_marker_and_lines(count: Size) -> Text {
  var text = "error: key must start with \"-----BEGIN RSA PRIVATE KEY-----\""
  for number in 1..=count { text.add("\nline {number}") }
  text
}

test "a stray marker costs the rest of its line and 50 more" {
  text = stray_marker_and_lines(51) + "\npwd=abc\n"
  expect masked(text) == "error: key must start with \"█\nline 51\npwd=█\n"
  expect counted(text) == Counts { private_keys: 1, passwords: 1 }
}

test "a key is open until the line feed of its last line" {
  var masker = Masker(4096)
  _ = masker.feed(stray_marker_and_lines(50))
  expect masker.status().is_inside_key
  expect masker.feed("\n") == "\n".bytes
  expect not masker.status().is_inside_key
}

test "key text keeps a key open, however long it is" {
  text = begin + ("Ab".repeat(32) + "\n" + ticks(49)).repeat(1000) + end + "done\n"
  outcome = run(text.bytes.chunks(each(1, 61, text.size)).list())
  expect outcome.text == "[REDACTED]\ndone\n".bytes
  expect outcome.counts == Counts { private_keys: 1 }
}

test "another BEGIN marker keeps a key open, and isn't another key" {
  text = begin + ticks(49) + begin + ticks(10) + end + "done\n"
  expect masked(text) == "█\ndone\n"
  expect counted(text) == Counts { private_keys: 1 }
}

test "lines with no capital aren't key text" {
  text = begin + ("a1".repeat(32) + "\n").repeat(50) + "done\n"
  expect masked(text) == "█\ndone\n"
  expect counted(text) == Counts { private_keys: 1 }
}

// Whether a key is still open when this is its 50th line.
fn prolongs_key(line: Str) -> Bool {
  var masker = Masker(4096)
  _ = masker.feed(begin + ticks(49) + line + "\n")
  masker.status().is_inside_key
}

test prolongs_key {
  "Ab".repeat(30)                       => true
  "Ab".repeat(29) + "A"                 => false
  "at 12:00 " + "Ab".repeat(30) + "=\r" => true
  `0+/\`.repeat(15) + "Ab"              => true
  "A1".repeat(32)                       => false
  "Ab " + "1".repeat(64)                => false
  "Ab".repeat(20) + "-Ab".repeat(20)    => false
  "-----BEGIN EC PRIVATE KEY----- a"    => true
  "-----BEGIN CERTIFICATE-----"         => false
  ""                                    => false
}

test "only a line feed ends one of a key's lines" {
  expect masked(begin + each("a\r", `a\n`).repeat(60) + "\nb") == "█"
  expect masked(begin + "a\r\n".repeat(50) + "b") == "█\nb"
}

test "a key's body isn't held, so it may be longer than the limit" {
  key = block("PRIVATE KEY", "A".repeat(100))
  expect masked(key + " a", 32) == "█ a"
  expect counted(key, 32) == Counts { private_keys: 1 }
}

test "a key is still masked whole if its marker outgrows the limit" {
  expect masked("a {block("PRIVATE KEY")} b", each(0..30)) == "a █ b"
}

test released {
  "a -------"                 => "a --"
  "a --v"                     => "a --v"
  "a -----BEGIN RSA"          => "a "
  "a -----BEGIN CERTIFICATE-" => "a -----BEGIN CERTIFICATE"
}
