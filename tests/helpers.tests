import ../masker { Counts, Masker, default_hold_limit }

pub data Outcome { text: List<u8>, counts: Counts }

// Runs a whole stream through a new masker, in the given chunks.
pub fn run(
  chunks: [[u8]],
  limit: Size = default_hold_limit,
  added: [[u8]] = [],
  shows_last_four: Bool = false,
) -> Outcome {
  var masker = if shows_last_four {
    Masker.with_options(limit, added, shows_last_four)
  } else if added.is_empty() {
    Masker(limit)
  } else {
    Masker.with_prefixes(limit, added)
  }

  var text = List<u8>()
  for chunk in chunks {
    text.append(masker.feed(chunk))
    expect masker.status().held <= limit
  }

  text.append(masker.finish())
  Outcome { text, counts: masker.status().counts }
}

// Masks a text, and checks that it comes out the same wherever it's cut. A mask is shown as █.
pub fn masked(text: Str, limit: Size = default_hold_limit) -> Text {
  whole = run([text.bytes], limit)
  for cut in 0..text.size {
    expect run([text.bytes[..cut], text.bytes[cut..]], limit) == whole
  }

  expect run(text.bytes.chunks(1).list(), limit) == whole
  whole.text.utf8_lossy().replace("[REDACTED]", "█")
}

pub fn counted(text: Str, limit: Size = default_hold_limit) -> Counts {
  run([text.bytes], limit).counts
}

// What's released at once, while the stream is still open.
pub fn released(text: Str) -> Text {
  var masker = Masker(default_hold_limit)
  masker.feed(text).utf8_lossy().replace("[REDACTED]", "█")
}

pub fn expect_unchanged(text: Str) {
  expect masked(text) == text
  expect counted(text) == Counts {}
}
