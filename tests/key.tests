import ../masker { Counts, Masker }
import ./helpers { counted, expect_unchanged, masked, released }

fn block(label: Str, line_break: Str = "\n") -> Text {
  ["-----BEGIN {label}-----", "bm90IGEgcmVhbCBr", "ZXk=", "-----END {label}-----"].join(line_break)
}

test "a key becomes one mask" {
  label = each(
    "PRIVATE KEY",
    "RSA PRIVATE KEY",
    "ENCRYPTED PRIVATE KEY",
    "OPENSSH PRIVATE KEY",
    "PGP PRIVATE KEY BLOCK",
  )
  key = block(label, each("\n", "\r\n", `\n`, " ", "\n12:00:01 INFO "))
  expect masked("loaded {key}\nnext\n") == "loaded █\nnext\n"
  expect counted(key) == Counts { private_keys: 1 }
}

test "other blocks pass" {
  expect_unchanged(block(each("CERTIFICATE", "PUBLIC KEY", "PRIVATE KEYS", "PRIVATE KEY B")))
}

test "a false start doesn't hide a marker" {
  start = each("-", "---------", "-----BEG", "-----BEGIN X", "-----BEGIN CERTIFICATE-----")
  expect masked(start + block("PRIVATE KEY")) == "{start}█"
  expect masked(block("PRIV PPRIVATE KEY PRIVATE KEY")) == "█"
}

test "only a private key's END marker ends a key" {
  expect masked(block("PRIVATE KEY", "\n-----END CERTIFICATE-----\n") + " a") == "█ a"
}

test "keys are counted one by one" {
  text = "{block("PRIVATE KEY")}\n{block("CERTIFICATE")}\n{block("EC PRIVATE KEY")}"
  expect masked(text) == "█\n{block("CERTIFICATE")}\n█"
  expect counted(text) == Counts { private_keys: 2 }
}

test "a key with no end is masked to the end of the stream, and the shipper can tell" {
  var masker = Masker(64)
  expect masker.feed("a -----BEGIN PRIVATE KEY-----\nbm90\n") == "a [REDACTED]".bytes
  expect masker.feed("the next line\n").is_empty()
  expect masker.status().is_inside_key
  expect masker.finish().is_empty()
  expect not masker.status().is_inside_key
}

test "a key's body isn't held, so it may be longer than the limit" {
  key = block("PRIVATE KEY", "A".repeat(100))
  expect masked(key + " a", 32) == "█ a"
  expect counted(key, 32) == Counts { private_keys: 1 }
}

test "a key is still masked whole if its marker outgrows the limit" {
  expect masked("a {block("PRIVATE KEY")} b", each(0..30)) == "a █ b"
}

test released {
  "a -------"                 => "a --"
  "a --v"                     => "a --v"
  "a -----BEGIN RSA"          => "a "
  "a -----BEGIN CERTIFICATE-" => "a -----BEGIN CERTIFICATE"
}
