import ../masker { Counts, default_hold_limit }
import ./helpers { counted, expect_unchanged, masked, released }

// In these tests, ␛ stands for the escape byte.
fn raw(text: Str) -> Text { text.replace("␛", "\u{1b}") }

fn shown(text: Str, limit: Size = default_hold_limit) -> Text {
  masked(raw(text), limit).replace("\u{1b}", "␛")
}

test "colour codes around a separator pass, and the value is masked" {
  text = """
    ␛[36mpassword␛[0m=hunter2 ok
    ␛[1mtoken:␛[0m abc ok
    ␛[3mpwd␛[0m␛[2m=␛[0m"a b" ok
    pwd=␛[1;35mabc␛[0m ok

    """
  expect shown(text) == """
    ␛[36mpassword␛[0m=█ ok
    ␛[1mtoken:␛[0m █ ok
    ␛[3mpwd␛[0m␛[2m=␛[0m"█" ok
    pwd=␛[1;35m█ ok

    """
  expect counted(raw(text)) == Counts { passwords: 3, tokens: 1 }
}

test "a field is read as if its codes weren't there" {
  expect shown(`"pwd␛[m" ␛[1m:␛[0m ␛[2m12,"n":1`) == `"pwd␛[m" ␛[1m:␛[0m ␛[2m█,"n":1`
  expect shown("?token␛[0m=abc&page=2") == "?token␛[0m=█&page=2"
  expect shown("pwd=␛[0m>␛[0m abc ok") == "pwd=␛[0m>␛[0m █ ok"
  expect shown("pwd=␛[0m[a b] ok") == "pwd=␛[0m█ ok"
  expect shown(`pwd=␛[0m\"a b\" ok`) == `pwd=␛[0m\"█\" ok`
  expect_unchanged(raw(each("pwd=␛[0m\nok", "pwd␛[0m reset=a", "?token=␛[0m&a=1")))
}

test "once a value has begun, a code is part of it" {
  expect shown(`pwd="␛[1ma␛[0m" ok`) == `pwd="█" ok`
  expect shown("pwd=>␛[0mabc ok") == "pwd=█ ok"
  expect shown(`pwd=\␛[0m ok`) == "pwd=█ ok"
}

test "a code beside Bearer or Basic doesn't let the token out" {
  expect shown("token=␛[1mBearer␛[0m abc ok") == "token=␛[1m█ ok"
  expect shown("token=Basic ␛[1m abc␛[0m ok") == "token=█ ok"
  expect shown("token=Bearer␛[0ms ok") == "token=█ ok"
  expect shown("token=Bearer␛[2K ok") == "token=█ ok"
}

test "what only starts like a code is a value" {
  start = each("␛", "␛[", "␛[1;3", "␛[2K", "␛␛[0m")
  end = each("", " ok", "\nok", `" ok`, `\" ok`)
  expect shown("pwd={start}{end}") == "pwd=█{end}"
  expect counted(raw("pwd={start}{end}")) == Counts { passwords: 1 }
}

test "a code that's spelled out is a value with an open bracket" {
  text = `pwd=\u001b[0m` + each("", " ok", `" ok`, `\" ok`)
  end = each("", "\nok")
  expect shown(text + end) == "pwd=█{end}"
  expect counted(text + end) == Counts { passwords: 1 }
}

test "a backslash doesn't escape a quote through what only starts like a code" {
  expect shown(`pwd=\␛"a b" ok`) == "pwd=█ ok"
}

test "what only starts like a code ends a name" {
  expect_unchanged(raw(each("pwd␛=a", "pwd␛[0=a", "pwd␛[2K=a", "pwd␛␛[0m=a", `pwd\u001b[0m=a`)))
  expect shown("a␛[pwd=b") == "a␛[pwd=█"
}

test "a code's m isn't part of the word after it" {
  expect_unchanged(raw(each("␛[mbypass=1", "␛[1;36mcompass␛[0m=N")))
}

test "a code is held only while it could be the start of a value" {
  expect released(raw("pwd␛[1;")) == raw("pwd␛[1;")
  expect released(raw("pwd=␛[1;3")) == "pwd="
  expect released(raw("pwd=␛[1;3m")) == raw("pwd=␛[1;3m")
  expect shown("pwd=␛[1;35m abc ok", 3) == "pwd=█m █ ok"
}
