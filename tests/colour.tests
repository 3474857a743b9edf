import ../masker { Counts }
import ./helpers { counted, expect_unchanged, masked, released }

test "colour codes around a separator pass, and the value is masked" {
  text = """
    ␛[36mpassword␛[0m=hunter2 ok
    ␛[1mtoken:␛[0m abc ok
    ␛[3mpwd␛[0m␛[2m=␛[0m"a b" ok
    pwd=␛[1;35mabc␛[0m ok

    """
  expect masked(text) == """
    ␛[36mpassword␛[0m=█ ok
    ␛[1mtoken:␛[0m █ ok
    ␛[3mpwd␛[0m␛[2m=␛[0m"█" ok
    pwd=␛[1;35m█ ok

    """
  expect counted(text) == Counts { passwords: 3, tokens: 1 }
}

test "a field is read as if its codes weren't there" {
  expect masked(`"pwd␛[m" ␛[1m:␛[0m ␛[2m12,"n":1`) == `"pwd␛[m" ␛[1m:␛[0m ␛[2m█,"n":1`
  expect masked("?token␛[0m=abc&page=2") == "?token␛[0m=█&page=2"
  expect masked("pwd=␛[0m>␛[0m abc ok") == "pwd=␛[0m>␛[0m █ ok"
  expect masked("pwd=␛[0m[a b] ok") == "pwd=␛[0m█ ok"
  expect masked(`pwd=␛[0m\"a b\" ok`) == `pwd=␛[0m\"█\" ok`
  expect_unchanged(each("pwd=␛[0m\nok", "pwd␛[0m reset=a", "?token=␛[0m&a=1"))
}

test "once a value has begun, a code is part of it" {
  expect masked(`pwd="␛[1ma␛[0m" ok`) == `pwd="█" ok`
  expect masked("pwd=>␛[0mabc ok") == "pwd=█ ok"
  expect masked(`pwd=\␛[0m ok`) == "pwd=█ ok"
}

test "a code beside a scheme doesn't let the token out" {
  expect masked("token=␛[1mBearer␛[0m abc ok") == "token=␛[1m█ ok"
  expect masked("token=Basic ␛[1m abc␛[0m ok") == "token=█ ok"
  expect masked("token=Bearer␛[0ms ok") == "token=█ ok"
  expect masked("token=Bearer␛[2K ok") == "token=█ ok"
}

test "what only starts like a code is a value" {
  start = each("␛", "␛[", "␛[1;3", "␛[2K", "␛␛[0m")
  end = each("", " ok", "\nok", `" ok`, `\" ok`)
  expect masked("pwd={start}{end}") == "pwd=█{end}"
  expect counted("pwd={start}{end}") == Counts { passwords: 1 }
}

test "a code that's spelled out is a value with an open bracket" {
  text = `pwd=\u001b[0m` + each("", " ok", `" ok`, `\" ok`)
  end = each("", "\nok")
  expect masked(text + end) == "pwd=█{end}"
  expect counted(text + end) == Counts { passwords: 1 }
}

test "a backslash doesn't escape a quote through what only starts like a code" {
  expect masked(`pwd=\␛"a b" ok`) == "pwd=█ ok"
}

test "what only starts like a code ends a name" {
  expect_unchanged(each("pwd␛=a", "pwd␛[0=a", "pwd␛[2K=a", "pwd␛␛[0m=a", `pwd\u001b[0m=a`))
  expect masked("a␛[pwd=b") == "a␛[pwd=█"
}

test "a code's m isn't part of the word after it" {
  expect_unchanged(each("␛[mbypass=1", "␛[1;36mcompass␛[0m=N"))
}

test "a code is held only while it could be the start of a value" {
  expect released("pwd␛[1;") == "pwd␛[1;"
  expect released("pwd=␛[1;3") == "pwd="
  expect released("pwd=␛[1;3m") == "pwd=␛[1;3m"
  expect masked("pwd=␛[1;35m abc ok", 3) == "pwd=█m █ ok"
}
