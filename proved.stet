// What a shipper can rely on for a whole stream. Nothing calls these, but they're all proved.

part proofs/proved

import ./masker { Counts, Masker }
import ./output { Marked, masked }
import ./rules/secrets
import ./rules/stream { Progress }

pub spec fn outcome(text: [u8], limit: Int) -> Progress {
  Progress.new(limit).after(text).finished()
}

// Where the chunks are cut makes no difference to the text or the counts.
pub fn mask_in_chunks(text: [u8], sizes: [Size], limit: Size) -> (List<u8>, Counts) {
  claim result.0 == masked(outcome(text, limit).marks.stream)
  claim result.1.are_those_of(outcome(text, limit))

  var masker = Masker(limit), sent = List<u8>(), at: Size = 0
  for size in sizes {
    invariant at <= text.size and masker.sent() == sent
    invariant masker.progress() == Progress.new(limit).after(text[..at])

    chunk = text[at..].first_items(size)
    proof Progress.new(limit).after_both(text[..at], chunk)
    prove text[..at] + chunk == text[..at + chunk.size]
    sent.append(masker.feed(chunk))
    at += chunk.size
  }

  proof Progress.new(limit).after_both(text[..at], text[at..])
  prove text[..at] + text[at..] == text
  sent.append(masker.feed(text[at..]))
  sent.append(masker.finish())
  (sent, masker.status().counts)
}

// Whether the bytes from `start` to `end` only go out as a mask.
pub spec fn is_masked(text: [u8], limit: Int, start: Int, end: Int) -> Bool {
  every at in start..end { outcome(text, limit).marks.stream.get(at)?.is_secret == true }
}

// Whether the rules call the byte at `at` secret, when they come to the one at `later`.
pub spec fn is_found_by(text: [u8], at: Int, later: Int) -> Bool {
  require 0 <= later <= text.size

  ruling = secrets.ruling(text[..later], text.get(later) else '\n')
  later - ruling.secret_before <= at < later or (at == later and ruling.is_secret)
}

// All that's found is masked, and nothing else is unless an overflow is counted.
pub proof fn masks_what_is_found(text: [u8], limit: Size, at: Int) {
  require 0 <= at < text.size

  spec marks = outcome(text, limit).marks
  spec is_found = any later in 0..=text.size { is_found_by(text, at, later) }
  claim marks.stream.size == text.size and marks.stream[at].byte == text[at]
  claim if is_found { marks.stream[at].is_secret }
  claim if marks.stream[at].is_secret { is_found or marks.overflows > 0 }
  claim if text.size <= limit { marks.overflows == 0 }

  marks_so_far(text, limit, text.size, at)
  prove text[..text.size] == text
  prove is_found
    == ((any later in 0..text.size { is_found_by(text, at, later) })
      or is_found_by(text, at, text.size))
}
