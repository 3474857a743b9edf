// In the texts that these helpers take and return, █ stands for a mask, ␛ for the escape byte, and
// ⑳ for the 20 characters of `token_body`.

import ../masker { Counts, Masker, default_hold_limit }

// Just enough to make a token after a prefix or "Bearer".
pub const token_body = "a1B2c3D4e5F6g7H8i9J0"

// The text as a log would have it.
pub fn raw(text: Str) -> Text { text.replace("␛", "\u{1b}").replace("⑳", token_body) }

pub fn readable(text: [u8]) -> Text {
  text.utf8_lossy().replace("[REDACTED]", "█").replace("\u{1b}", "␛").replace(token_body, "⑳")
}

pub data Outcome { text: List<u8>, counts: Counts }

// Runs a whole stream of raw bytes through a new masker, in the given chunks.
pub fn run(
  chunks: [[u8]],
  limit: Size = default_hold_limit,
  added: [[u8]] = [],
  shows_last_four: Bool = false,
) -> Outcome {
  // `with_options` would do for all, but a caller may use any of the three, so each gets tested.
  var masker = if shows_last_four {
    Masker.with_options(limit, added, shows_last_four)
  } else if added.is_empty() {
    Masker(limit)
  } else {
    Masker.with_prefixes(limit, added)
  }

  var text = List<u8>()
  for chunk in chunks {
    text.append(masker.feed(chunk))
    expect masker.status().held <= limit
  }

  text.append(masker.finish())
  Outcome { text, counts: masker.status().counts }
}

// Masks a text, and checks that it comes out the same wherever it's cut.
pub fn masked_and_counted(
  text: Str,
  limit: Size = default_hold_limit,
  added: [[u8]] = [],
  shows_last_four: Bool = false,
) -> (Text, Counts) {
  bytes = raw(text).into_bytes()
  whole = run([bytes[..]], limit, added, shows_last_four)
  for cut in 0..bytes.size {
    expect run([bytes[..cut], bytes[cut..]], limit, added, shows_last_four) == whole
  }

  expect run(bytes.chunks(1).list(), limit, added, shows_last_four) == whole
  (readable(whole.text), whole.counts)
}

pub fn masked(text: Str, limit: Size = default_hold_limit) -> Text {
  masked_and_counted(text, limit).0
}

pub fn counted(text: Str, limit: Size = default_hold_limit) -> Counts {
  run([raw(text).bytes], limit).counts
}

// What's released at once, while the stream is still open.
pub fn released(text: Str) -> Text {
  var masker = Masker(default_hold_limit)
  readable(masker.feed(raw(text)))
}

pub fn expect_unchanged(text: Str) { expect masked_and_counted(text) == (text, Counts {}) }
