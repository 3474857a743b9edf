fn is_boundary_after(text: Str) -> Bool {
  var boundary = Boundary()
  for byte in text.bytes { boundary.read(byte, proof_only([])) }
  boundary.is_here
}

test "a token may start after anything but a letter or digit" {
  expect is_boundary_after(each("", "a ", "a_", "a-", "a.", "%", `\`, "é"))
  expect not is_boundary_after(each("a", "Z", "7", " n"))
}

test "a token may start after a colour code" {
  expect is_boundary_after(each("\u{1b}[m", "a\u{1b}[1;35m", "\u{1b}[1\u{1b}[0m"))
  expect not is_boundary_after(each("[35m", "\u{1b}m", "\u{1b}[35", "\u{1b}[2K", "\u{1b}[mm"))
}

test "a token may start after a whole escape" {
  expect is_boundary_after(
    each(`a\n`, `\r`, `\\t`, `\u003D`, `\uabcd`, "%3d", "%%Fa", `%3\n`, `\x22`)
  )
  expect not is_boundary_after(each(`\N`, `\nn`, `\u03d`, `\u0003d`, `\U003d`, "%3", "%3g", "%3dd"))
  expect not is_boundary_after(each(`\x2`, `\x27`, `\x222`, `\x5C`, `\X22`, "x22"))
}
