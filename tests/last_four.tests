import ../masker { Counts, Masker, default_hold_limit }
import ./helpers { masked_and_counted, readable, run }

fn shown(text: Str, limit: Size = default_hold_limit, added: [[u8]] = []) -> (Text, Counts) {
  masked_and_counted(text, limit, added, shows_last_four: true)
}

test "a card's last four digits show only if they're asked for" {
  text = "paid by 4012 8888 8888 1881 ok\n"
  expect shown(text) == ("paid by █1881 ok\n", Counts { cards: 1 })
  expect shown("paid by 4012 8888 8888 1881.").0 == "paid by █1881."
  expect masked_and_counted(text) == ("paid by █ ok\n", Counts { cards: 1 })
}

test "they're shown as they were written, in cards of each length and grouping" {
  expect shown(`{"old":"5105-1051-0510-5100","new":"378282246310005"}` + "\n")
    == (`{"old":"█5100","new":"█0005"}` + "\n", Counts { cards: 2 })
  expect shown("3782 822463 10005,4222 2222 2222 2,6212-3456-7890-1238-453\n")
    == ("█0005,█222 2,█8-453\n", Counts { cards: 3 })
  expect shown("3056 9309 0259 04") == ("█59 04", Counts { cards: 1 })
}

test "what isn't a card still passes" {
  text = "id 4012888888881882 took 0.[REDACTED] s\n"
  expect shown(text) == (text, Counts {})
}

test "the setting goes with added prefixes and other secrets" {
  expect shown("password=hunter2 card=[REDACTED] by acme_⑳\n", added: ["acme_".bytes])
    == ("password=█ card=█1881 by █\n", Counts { passwords: 1, cards: 1, shaped_tokens: 1 })
  expect Masker.with_options(9, ["ab".bytes], shows_last_four: true) fails :bad_prefix(1)
}

test "the setting belongs to one masker, and lasts after its stream is finished" {
  var on = Masker.with_options(default_hold_limit, [], shows_last_four: true)
  var off = Masker.with_options(default_hold_limit, [], shows_last_four: false)
  (on_start, off_start) = (on.feed("card [REDACTED]"), off.feed("card [REDACTED]"))
  expect readable(on_start + on.finish()) == "card █1881"
  expect readable(off_start + off.finish()) == "card █"
  expect readable(on.feed("then 5555555555554444\n")) == "then █4444\n"
  expect readable(off.feed("then 5555555555554444\n")) == "then █\n"
  expect on.status().counts == Counts { cards: 2 } and off.status() == on.status()
}

test "digits that are part of another secret stay hidden" {
  (text, expected) = each(
    ("password=§ ok", "password=█ ok"),
    (`"token": "a § b"`, `"token": "█"`),
    ("pwd:\n  §\nok", "pwd:\n  █\nok"),
    ("db://ann:§@host", "db://ann:█@host"),
    ("db://ann:§-and-more@host", "db://ann:█@host"),
    ("ghp_abc§d", "█"),
    ("Bearer §.and.more ok", "Bearer █ ok"),
    ("eyJ-§.a.b", "█"),
    ("-----BEGIN PRIVATE KEY-----\n§\n-----END PRIVATE KEY-----", "█"),
    ("-----BEGIN § PRIVATE KEY-----", "█"),
  )
  expect shown(text.replace("§", "[REDACTED]")).0 == expected
}

test "they show between spelled quotes, unless those are a value's" {
  expect shown(`\x22[REDACTED]\x22 pwd=\x225555555555554444\x22` + "\n")
    == (`\x22█1881\x22 pwd=\x22█\x22` + "\n", Counts { passwords: 1, cards: 2 })
}

test "they show on a line where a value's mask stops short of a backslash" {
  expect shown(`{\"m\":\"pwd=\x5C\",\"card\":\"[REDACTED]\"}` + "\n")
    == (`{\"m\":\"pwd=█\",\"card\":\"█1881\"}` + "\n", Counts { passwords: 1, cards: 1 })
}

test "digits that only might have been part of another secret show" {
  expect shown("db://ann:[REDACTED]-a ok").0 == "db://ann:█1881-a ok"
  expect shown("Bearer [REDACTED] ok").0 == "Bearer █1881 ok"
  expect shown("pwd=4012 8888 8888 1881").0 == "pwd=█1881"
  expect shown("pwd=4222-2222-2222 2").0 == "pwd=█ 2"
}

test "each of several overlapping cards is masked up to its own last four" {
  expect shown("4242 4242 4242 4242 4242") == ("█4242", Counts { cards: 1 })
  expect shown("[REDACTED] 18") == ("█81 18", Counts { cards: 1 })
  expect shown("[REDACTED] 17") == ("█1881 17", Counts { cards: 1 })
  expect shown("4111111111111111 5500000000000004") == ("█1111 █0004", Counts { cards: 2 })
}

test "the digits are held only while they could be part of a longer card" {
  var masker = Masker.with_options(default_hold_limit, [], shows_last_four: true)
  expect readable(masker.feed("[REDACTED] ")) == "█" and masker.status().held == 5
  expect readable(masker.feed("ok [REDACTED],")) == "1881 ok █1881,"
  expect masker.status().held == 0
}

test "a card shows its digits if it fits the limit, and is masked whole if it doesn't" {
  (card, last) = each(("[REDACTED]", "1881"), ("6212-3456-7890-1238-453", "8-453"))
  limit = each(0..=24)
  (text, counts) = shown("a {card}, b", limit)
  expect counts.cards == 1
  expect (text, counts.overflows)
    == if card.size <= limit { ("a █{last}, b", 0) } else { ("a █, b", 1) }
}

test "held digits count toward the limit" {
  text = "db://ann:[REDACTED]-abcdefghijklm ok"
  expect shown(text, 18) == ("db://ann:█1881-abcdefghijklm ok", Counts { cards: 1 })
  expect shown(text, 17) == ("db://ann:█ ok", Counts { cards: 1, overflows: 1 })
  expect run([text.bytes], 17).counts == Counts { cards: 1 }
}
