import ../masker { Counts }
import ./helpers { counted, masked }

test "JSON in a CSV cell has its password masked, and its other fields pass" {
  (line, value) = each(
    (`a,"{""password"":""§""}",b`, "$ecret1"),
    (`a,"{""password_hash"":""§"",""pwd"":"""",""user"":""ann""}",b`, `$2b$12$a\"",b`),
  )

  text = line.replace("§", value) + "\n"
  expect masked(text) == line.replace("§", "█") + "\n"
  expect counted(text) == Counts { passwords: 1 }
}
