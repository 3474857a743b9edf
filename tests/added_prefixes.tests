import ../masker { Counts, Masker, default_hold_limit }
import ./helpers { run, token_body }

fn masker_with(prefixes: [Str]) -> Masker {
  Masker.with_prefixes(default_hold_limit, prefixes.map(prefix => prefix.bytes))
}

test "added prefixes belong to one masker, and last after its stream is finished" {
  text = "acme_live_a1B2c3D4e5F6g7H hvs.{token_body} acme_short ghp_{token_body}"
  cut = each(0..=text.size)
  var own = masker_with(["acme_live_", "acme_", "hvs.", "ghp_"]), plain = Masker(default_hold_limit)
  for streams in 1..=2 {
    var own_text = List<u8>(), plain_text = List<u8>()
    for chunk in [text.bytes[..cut], text.bytes[cut..]] {
      own_text.append(own.feed(chunk))
      plain_text.append(plain.feed(chunk))
    }

    expect own_text + own.finish() == "[REDACTED] [REDACTED] acme_short [REDACTED]".bytes
    expect plain_text + plain.finish()
      == "acme_live_a1B2c3D4e5F6g7H hvs.{token_body} acme_short [REDACTED]".bytes
    expect own.status().counts == Counts { shaped_tokens: 3 * streams }
    expect plain.status().counts == Counts { shaped_tokens: streams }

    // Without this, the next stream's first token would touch the last one, and share its mask.
    expect own.feed("\n") == ['\n']
  }
}

test "the first bad prefix is refused by its place" {
  expect masker_with(["acme_", "acme_{token_body}{token_body}", ""]) fails :bad_prefix(2)
  bad = each(
    "ab",
    "9ab",
    "a b",
    "",
    "_ab",
    ".ab",
    "ab\n",
    "abé",
    "a1B2c3D4e5F6g7H8i9J0a1B2c3D4e5F6g",
  )
  expect masker_with([bad]) fails :bad_prefix(1)
}

test "32 prefixes of 3 to 32 bytes are taken, and 33 are refused" {
  size = each(3, 32)
  prefixes = List.filled_by(33, number => "p{number.zero_pad(size - 1)}")
  added = prefixes.map(prefix => prefix.bytes)
  expect run(["{prefixes[31]}{token_body}".bytes], added: added[..32]).text == "[REDACTED]".bytes
  expect Masker.with_prefixes(default_hold_limit, added) fails :too_many_prefixes
}
