// Runs a script through a hold, and returns what came out. A lower-case letter is a clean byte, a
// capital is a secret one, and a digit adds to the doubt. A `!` marks all that's in doubt as
// secret.
fn play(edit hold: Hold, script: Str) -> Text {
  var out = List<u8>()
  for byte in script.bytes {
    if byte == '!' {
      hold.mask_last(hold.doubt)
    } else {
      doubt = if byte.is_digit() { hold.doubt + 1 } else { 0 }
      hold.push(byte, byte is 'A'..='Z', doubt, edit out)
    }
  }

  out.utf8_lossy()
}

fn released(limit: Size, script: Str) -> Text {
  var hold = Hold(limit)
  play(edit hold, script)
}

test released {
  9, "abc"       => "abc"
  9, "aBCdE"     => "a[REDACTED]d[REDACTED]"
  9, "a12"       => "a"
  9, "a12b"      => "a12b"
  9, "a12!b"     => "a[REDACTED]b"
  9, "A12!Bc"    => "[REDACTED]c"
  9, "A12Bc"     => "[REDACTED]12[REDACTED]c"
  3, "a123b"     => "a123b"
  3, "a1234"     => "a[REDACTED]"
  3, "a12345b1c" => "a[REDACTED]b1c"
  0, "a1b"       => "a[REDACTED]b"
}

test "a long stretch of doubt is one overflow" {
  var hold = Hold(2)
  expect play(edit hold, "123456789a123") == "[REDACTED]a[REDACTED]"
  expect hold.overflows == 2
}

test "a secret byte isn't held, even while it's in doubt for another reason" {
  var hold = Hold(1), out = List<u8>()
  for doubt in 1..=5 { hold.push('x', true, doubt, edit out) }
  expect out == mask.bytes and hold.size() == 0 and hold.overflows == 0
}

test "clean bytes that pass in one go separate two masks, unless there are none" {
  var hold = Hold(9), out = List<u8>()
  expect play(edit hold, "A") == mask
  hold.pass("", edit out)
  expect play(edit hold, "B") == ""
  hold.pass("cd", edit out)
  expect play(edit hold, "E") == mask and out == "cd".bytes
}

test "finishing releases what was in doubt" {
  var hold = Hold(9), out = List<u8>()
  expect play(edit hold, "a12") == "a"
  hold.finish(edit out)
  expect out == "12".bytes and hold.size() == 0
}
