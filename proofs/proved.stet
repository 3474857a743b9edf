part of proved

proof fn marks_so_far(text: [u8], limit: Size, size: Int, at: Int) {
  require 0 <= size <= text.size, 0 <= at < text.size

  spec marks = Progress.new(limit).after(text[..size]).marks
  spec is_found = any later in 0..size { is_found_by(text, at, later) }
  claim marks.limit == limit
    and marks.stream.size == size
    and marks.overflows >= Int(marks.is_overflowing)
  claim if size <= limit { marks.overflows == 0 }
  claim if at < size {
    marks.stream[at].byte == text[at]
      and if marks.stream[at].is_secret { is_found or marks.overflows > 0 } else { not is_found }
  }

  if size > 0 {
    marks_so_far(text, limit, size - 1, at)
    prove text[..size][..size - 1] == text[..size - 1]
    prove is_found
      == ((any later in 0..size - 1 { is_found_by(text, at, later) })
        or is_found_by(text, at, size - 1))
  }
}
