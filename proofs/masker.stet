part of masker

// Text in which the rules find nothing is only in doubt for a few bytes, so it can't overflow.
proof fn quiet_text_passes(progress: Progress, text: [u8]) {
  require all.finds_nothing(progress.text, text, progress.options),
    progress.marks.limit >= max_skipped_doubt
  require progress.marks.doubt == 0, not progress.marks.is_overflowing
  claim progress.after(text) == Progress {
    options: progress.options,
    text: progress.text + text,
    marks: Marks {
      ..progress.marks,
      stream: progress.marks.stream + clean(text),
      doubt: all.last_doubt(progress.text, text, progress.options),
    },
    tally: progress.tally,
  }

  if text.last() is some(byte) {
    spec front = text[..text.size - 1]
    quiet_text_passes(progress, front)
  }
}
