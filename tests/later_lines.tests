import ../masker { Counts, Masker }
import ./helpers { counted, expect_unchanged, masked, released }

test "a YAML block is masked, apart from its indents and blank lines" {
  text = "db:\n  password: |-\n    one two\n\n    three\n  user: ann\n"
  expect masked(text) == "db:\n  password: █\n    █\n\n    █\n  user: ann\n"
  expect counted(text) == Counts { passwords: 1 }
}

test "indented JSON is masked, and the secrets inside it count" {
  text =
    "\{\n  \"credentials\": \{\n    \"key\": \"abc\",\n    \"pwd\": \"def\"\n  },\n  \"n\": 1\n}\n"
  expect masked(text) == "\{\n  \"credentials\": █\n    █\n    █\n  },\n  \"n\": 1\n}\n"
  expect counted(text) == Counts { passwords: 1, tokens: 1 }
}

test "a value may begin on a later line, or have a line break in its quotes" {
  text = "secrets:\r\n\t- abc\r\npwd: 'one\r\n  two'\r\nok\r\n"
  expect masked(text) == "secrets:\r\n\t█\r\npwd: '█\r\n  █\r\nok\r\n"
  expect counted(text) == Counts { passwords: 1, tokens: 1 }
}

test "a YAML anchor, tag or comment is masked with the value under it" {
  text = """
    credentials: &id001
      key: abc
    password: !!binary |
      aHVudGVyMg==
    secrets: # prod
      db: abc
    port: 5

    """
  expect masked(text) == "credentials: █\n  █\npassword: █\n  █\nsecrets: █\n  █\nport: 5\n"
  expect counted(text) == Counts { passwords: 1, tokens: 2 }
}

test "an anchor, tag or comment only follows a colon and a blank" {
  start = each("&", "!", "#")
  expect masked("pwd:{each("", ">", `\`)}{start}a ok\n b") == "pwd:█ ok\n b"
  expect masked("pwd: {each("a", `\`)}{start}a ok\n b") == "pwd: █ ok\n b"
  expect masked("pwd: '{start}a' ok\n b") == "pwd: '█' ok\n b"

  separator = each("=", ":=", "=>")
  expect masked("pwd {separator} {start}a ok\n b") == "pwd {separator} █ ok\n b"
}

test "a line that isn't indented further ends a value" {
  text = "failed: token=abc\n\tat Login.run\npassword:\nuser: ann\n  id: 7\n"
  expect masked(text) == "failed: token=█\n\tat Login.run\npassword:\nuser: ann\n  id: 7\n"
  expect counted(text) == Counts { tokens: 1 }
  expect_unchanged(each("  pwd:\n\t\ta\n   b", " pwd: \"\n   \n\na", "pwd:\n  "))
}

test "each kind of unfinished value goes on" {
  line = each(
    "pwd: ",
    "pwd => ",
    "pwd:␛[0m",
    `pwd="`,
    `pwd=\"a`,
    `pwd="a\"`,
    `pwd='a'\'`,
    `pwd=a"b`,
    "pwd=a(",
    "pwd=[[a]",
    "pwd: Secret \{",
    "pwd: >",
    "pwd:>",
    "pwd:>-",
    "pwd: |+2 # note",
    `"pwd=|"`,
    `\"pwd=|\" ok`,
    "?pwd=|&ok",
    "Cookie: >-",
  )

  expect masked("{line}\n a b \nok") == "{masked(line)}\n █\nok"
  counts = counted("{line}\n a\n b")
  expect counts.passwords + counts.tokens == 1
}

test "a finished value doesn't go on" {
  line = each(
    `pwd=""`,
    `pwd=>""`,
    `pwd="|"`,
    `"pwd=a"`,
    "pwd=a()",
    "pwd=a ",
    "pwd: |a",
    "pwd: ||",
    "pwd=>|",
    `pwd: |\`,
    `pwd: \|`,
    "pwd: -",
    "pwd==",
    "?pwd=&",
    "token=Bearer ",
    "pwd=␛[",
  )

  expect masked("{line}\n ok") == "{masked(line)}\n ok"
}

test "a closing quote or bracket on a later line doesn't end a value" {
  expect masked("pwd=[\n a]\n b\npwd='\n a'\n b\nok") == "pwd=█\n █\n █\npwd='\n █\n █\nok"
}

test "a carriage return by itself ends a line" {
  expect masked(" a\rpwd:\r b\rok") == " a\rpwd:\r █\rok"
}

test "values may lie inside each other to any depth" {
  var text = "", hidden = ""
  for depth in 1..=20 {
    text.add("\n{" ".repeat(depth)}pwd:")
    hidden.add("\n{" ".repeat(depth)}█")
  }

  expect masked("token:{text}\n a\nok") == "token:{hidden}\n █\nok"
  expect counted("token:{text}\n a\nok") == Counts { passwords: 19, tokens: 1 }
}

test "a line with too many open values doesn't end any of them" {
  many = "token=".repeat(20)
  expect masked("pwd:\n  {many}\n a\nok") == "pwd:\n  █\n █\nok"
  expect masked("pwd=[{many}a\n b\nok") == "pwd=█\n █\nok"
}

test "a later line is never held" {
  expect released("pwd:\n  ") == "pwd:\n  "
  expect released("pwd:\n  a\r") == "pwd:\n  █\r"
  expect masked("pwd:\r\n  a 4111 \r\nok", 0) == "pwd:\r\n  █\r\nok"
  expect counted("pwd:\n  4111 1111 1111 1111", 0) == Counts { passwords: 1, cards: 1 }
}

test "finishing the stream ends a value" {
  var masker = Masker(9)
  _ = masker.feed(each("pwd:", "pwd:\n", "pwd: |", "pwd:\n a"))
  _ = masker.finish()
  counts = masker.status().counts
  expect masker.feed("  ok\n") == "  ok\n".bytes and masker.status().counts == counts
}
