// Tries the rules in NOTES.md on generated streams, which are cut at random.

import random
import ../masker { Counts, Masker }
import ./draw { drawn_from, one_of }
import ./generators {
  any_card, any_colour_codes, any_prefixes, any_stream, any_stream_of_cards, any_stream_of_keys,
}
import ./helpers { Outcome, readable, run }
import ./model

const streams_per_seed = 25

fn run_in_chunks(
  text: [u8],
  limit: Size,
  edit rng: random.Rng,
  added: [[u8]] = [],
  shows_last_four: Bool = false,
) -> Outcome {
  var chunks = List<[u8]>(), at = 0
  while at < text.size {
    end = min(at + rng.below(12), text.size)
    chunks.push(text[at..end])
    at = end
  }

  run(chunks, limit, added, shows_last_four)
}

fn modeled(text: [u8], added: [[u8]] = [], shows_last_four: Bool = false) -> Outcome {
  finds = model.finds(text, added)
  counts = Counts {
    passwords: model.count(finds, :password),
    tokens: model.count(finds, :token),
    url_passwords: model.count(finds, :url_password),
    cards: model.count(finds, :card),
    private_keys: model.count(finds, :private_key),
    shaped_tokens: model.count_shapes(text, added),
  }

  hidden = if shows_last_four { model.without_last_four(text, finds) } else { finds }
  Outcome { text: model.masked(text, hidden), counts }
}

// Whether what lies between the masks of `text` can all be found between those of `other`, in
// order.
fn shows_no_more_than(text: [u8], other: [u8]) -> Bool {
  var at = 0
  for piece in text.split_bytes("[REDACTED]") {
    at += (other[at..].find_bytes(piece) else return false) + piece.size
  }

  true
}

// Whatever a limit masks beyond the model's finds is counted as an overflow.
fn expect_only_more_masked(
  text: [u8],
  limit: Size,
  edit rng: random.Rng,
  shows_last_four: Bool = false,
) {
  actual = run([text], limit, shows_last_four: shows_last_four)
  expected = modeled(text, shows_last_four: shows_last_four)
  expect run_in_chunks(text, limit, edit rng, shows_last_four: shows_last_four) == actual
  expect Counts { ..actual.counts, overflows: 0 } == expected.counts
  expect shows_no_more_than(actual.text, expected.text)
  expect actual.counts.overflows > 0 or actual.text == expected.text
  expect not actual.text.contains("[REDACTED][REDACTED]")
}

// These are about all kinds of secret together.

test "the text and the counts are the model's, wherever the chunks are cut" (seed: Int) {
  var rng = random.new(seed)
  for _ in 0..streams_per_seed {
    text = any_stream(edit rng)
    expected = modeled(text)
    expect (text, run([text[..]])) == (text, expected)
    expect (text, run_in_chunks(text, 4096, edit rng)) == (text, expected)
  }
}

test "any bytes at all agree with the model" (text: [u8]) {
  expect run([text], text.size) == modeled(text)
}

test "a small limit only masks more, and is counted when it does" (seed: Int) {
  var rng = random.new(seed)
  for _ in 0..streams_per_seed {
    expect_only_more_masked(any_stream(edit rng), rng.below(24), edit rng)
    expect_only_more_masked(
      any_stream_of_cards(edit rng),
      rng.below(32),
      edit rng,
      shows_last_four: true,
    )
  }
}

test "skipping quiet text changes nothing, even before the stream ends" (seed: Int) {
  var rng = random.new(seed)
  for _ in 0..streams_per_seed {
    (text, limit) = (any_stream(edit rng), rng.below(24))
    var whole = Masker(limit), bytewise = Masker(limit), out = List<u8>()
    for byte in text { out.append(bytewise.feed([byte])) }
    expect (text, whole.feed(text), whole.status()) == (text, out, bytewise.status())
  }
}

test "a finished line never waits" (seed: Int) {
  var rng = random.new(seed), masker = Masker(4096)
  for _ in 0..streams_per_seed {
    _ = masker.feed(any_stream(edit rng) + ['\n'])
    expect masker.status().held == 0
  }
}

// This one doesn't rest on the model. A § stands for the secret, which is all Z and Q and symbols.
test "no part of a planted secret gets out, whatever came before it" (seed: Int) {
  var rng = random.new(seed)
  for _ in 0..streams_per_seed {
    form = one_of(
      [
        " password=§ ",
        `"api_key": "§ §"`,
        `\"token\":\"§ §\"`,
        " Authorization: Basic §\n",
        " db://ann:§@host ",
        " -----BEGIN PRIVATE KEY-----\n§\n§\n-----END PRIVATE KEY-----",
      ],
      edit rng,
    )

    secret = "Z" + drawn_from("ZQ!#$%&()*+,-./:;=?@[]^_\{|}~", rng.below(30), edit rng)
    if secret.contains("://") { continue }  // That would start another address.

    // A "/" after an "@" would start an address's path.
    if form.contains("://") and secret.cut('@').1?.has('/') == true { continue }

    before = any_stream(edit rng).filter(byte => byte is not 'Z' | 'Q')
    text = concat([before, form.replace("§", secret + "Q")])
    out = run_in_chunks(text, rng.below(40), edit rng).text
    expect (text, out.count(byte => byte is 'Z' | 'Q')) == (text, 0)
  }
}

// These are about fields.

// Each field is made of just a few kinds of piece, so that rare orders of them come up.
test "the model agrees on a field that mixes the ways to write a quote" (seed: Int) {
  names = `pwd= pwd: token"": token\x22: pwd\u0022= pwd""\x22: pwd\x5C\x22\x5C: pwd`.words().list()
  quotes = `\x22 \u0022 \x5C \ \\ " "" ' \' \"`.words().list()
  others = "\\x;\\x2;\\u;\\u00;2;C;b; ;,;[;];|;>;:;!;\u{1b}[m;\u{1b};\n a".split(';').list()
  var rng = random.new(seed)
  for _ in 0..4 * streams_per_seed {
    var pieces = List<Str>(), text: Text = one_of(names, edit rng)
    for _ in 0..=rng.below(4) { pieces.push(one_of(quotes, edit rng)) }
    for _ in 0..rng.below(4) { pieces.push(one_of(others, edit rng)) }
    for _ in 0..rng.below(14) { text.add(one_of(pieces, edit rng)) }
    expect (text, run_in_chunks(text, 4096, edit rng)) == (text, modeled(text))
  }
}

test "the model agrees on a line with about 16 open values" {
  text = each(`pwd=\"`, "token=", "pwd: !").repeat(each(15..36)) + each("", `\" ok`, "\n a")
  expect run([text.bytes]) == modeled(text)
}

test "following a later bracket never releases a byte or loses a count" (seed: Int) {
  var rng = random.new(seed)
  for _ in 0..streams_per_seed {
    text = any_stream(edit rng)
    finds = model.field_values(text)
    for short in model.field_values(text, follows_later_brackets: false) {
      expect finds.any(
        find => find.kind == short.kind and find.start == short.start and find.end >= short.end
      )
    }
  }
}

// A ~ stands for a place where codes may be, and a § for the value.
test "colour codes before a value pass, and the value alone is masked" (seed: Int) {
  var rng = random.new(seed)
  for _ in 0..streams_per_seed {
    form = one_of(
      [
        "~password~=~§ ok",
        "~db.pwd~ ~:~\t~ ~§ ok",
        `~"api_key~"~ ~:~ ~"§"~, ok`,
        `~"token"~:~§,ok`,
        `~\"secret~\"~:~\"§\" ok`,
        "user[pass~]~ ~=~>~ ~'§' ok",
        "/a?token~=~§&ok",
        "~Authorization~:~ ~§\nok",
      ],
      edit rng,
    )

    var line = ""
    for part in form.split('~') { line.add(part + any_colour_codes(edit rng)) }
    text = line.replace("§", drawn_from("Zm7;", 1 + rng.below(9), edit rng))
    outcome = run_in_chunks(text, 4096, edit rng)
    expect (text, outcome.text.utf8_lossy()) == (text, line.replace("§", "[REDACTED]"))
    expect outcome.counts.passwords + outcome.counts.tokens == 1
    expect run([text.bytes]) == outcome
  }
}

test "the token after a scheme doesn't get out, in any field that holds tokens" (seed: Int) {
  var rng = random.new(seed)
  for name in "{model.token_names} {model.header_names}".words() {
    var scheme = ""
    for letter in one_of(["bearer", "basic", "token"], edit rng).bytes {
      scheme.push(one_of([letter, letter.upper_ascii()], edit rng))
    }

    form = one_of(["x-~: §\n", "~=§\n", "/a?~=§&ok", `{"~":§}`, `"~ => §",`, "~='§' ok"], edit rng)
    line = form.replace("~", name + any_colour_codes(edit rng))

    // The second byte of a "=>" or ":=" is masked with a value that it touches.
    touches_separator = form.contains("=§") or form.contains(":§")
    var value = if touches_separator { drawn_from("=>", rng.below(2), edit rng) } else { "" }
    value.add(scheme + any_colour_codes(edit rng))
    for _ in 0..=rng.below(3) {
      value.add(drawn_from(" \t", 1, edit rng) + any_colour_codes(edit rng))
    }

    text = line.replace("§", value + drawn_from("Zq7._-+/", 1 + rng.below(30), edit rng))
    outcome = run_in_chunks(text, 4096, edit rng)
    expect (text, outcome.text.utf8_lossy()) == (text, line.replace("§", "[REDACTED]"))
    expect outcome.counts == Counts { tokens: 1, shaped_tokens: model.count_shapes(text) }
  }
}

// This one doesn't rest on the model.
test "only the indents and line endings of a value's later lines get out" (seed: Int) {
  var rng = random.new(seed)
  for _ in 0..streams_per_seed {
    (first, shown) = one_of(
      [
        ("pwd:", "pwd:"),
        ("pwd: |-", "pwd: █"),
        (`"secrets": [`, `"secrets": █`),
        ("token='a", "token='█"),
        ("pwd=Login(a,", "pwd=█"),
      ],
      edit rng,
    )

    indent = drawn_from(" \t", rng.below(4), edit rng)
    var text = concat([indent, first]), expected = indent + shown
    for _ in 0..rng.below(8) {
      var gap = ""
      for _ in 0..rng.below(3) { gap.add("\r\n" + drawn_from(" \t", rng.below(6), edit rng)) }
      gap.add("\n" + drawn_from(" \t", indent.size + 1 + rng.below(3), edit rng))

      // A private key would hide the line endings too.
      rest = any_stream(edit rng).filter(byte => byte is not '\r' | '\n' | 'K')
      text.extend(concat([gap, "Z", rest]))
      expected.add("{gap}█")
    }

    last = "\n{indent}ok\n{indent}  ok"
    limit = rng.below(40)
    out = run_in_chunks(concat([text, last]), limit, edit rng).text

    // An "s" could start a prefix.
    if limit == 0 { expected = expected.replace("secrets", "█ecrets") }
    expect (text, readable(out)) == (text, expected + last)
  }
}

// These are about cards.

test "with the last four digits shown or not, the text and the counts are the model's" (seed: Int) {
  var rng = random.new(seed)
  added = ["Z.Q".bytes]
  for _ in 0..streams_per_seed {
    (text, shows_last_four) = (any_stream_of_cards(edit rng), rng.below(4) > 0)
    actual = run_in_chunks(text, 4096, edit rng, added, shows_last_four)
    expect (text, actual) == (text, modeled(text, added, shows_last_four))
  }
}

test "timings printed in full pass unchanged and uncounted" (seed: Int) {
  var rng = random.new(seed)
  for _ in 0..streams_per_seed {
    form = one_of([`{"took":§}`, "took=§s", "-§e-05", "[§,§]", "§ §"], edit rng)
    text = form.replace("§", "{rng.float() * F64(1 + rng.below(1000))}")
    unchanged = Outcome { text: copy text.bytes, counts: Counts {} }

    // Only the digits before the point need room to be held.
    limit = 3 + rng.below(20)
    expect run([text.bytes], limit) == unchanged
    expect run_in_chunks(text, limit, edit rng) == unchanged
  }
}

test "a card or a token is hidden just the same, however its quotes are written" (seed: Int) {
  var rng = random.new(seed)
  for _ in 0..streams_per_seed {
    quote = one_of([`\x22`, `\u0022`, `\\x22`, `\\u0022`, `\x5C\x22`], edit rng)
    form = one_of(["§", "ghp_§", "eyJ§.a.b", "Bearer §"], edit rng)
    secret = if form == "§" { any_card(edit rng) } else { form.replace("§", "Zq".repeat(10)) }
    (line, shows_last_four) = ("[~{secret}~, ~ok~]", rng.below(2) == 0)
    plain = run([line.replace("~", `"`).bytes], shows_last_four: shows_last_four)
    text = line.replace("~", quote)
    actual = run_in_chunks(text, 4096, edit rng, shows_last_four: shows_last_four)
    expect (text, actual.counts) == (text, plain.counts)
    expect (text, shows_no_more_than(actual.text, plain.text.replace(`"`, quote))) == (text, true)
  }
}

// These are about shaped tokens.

test "added prefixes find what the model does, and only ever more" (seed: Int) {
  var rng = random.new(seed)
  for _ in 0..streams_per_seed {
    prefixes = any_prefixes(edit rng)
    added = prefixes.map(prefix => prefix.bytes)
    var text = any_stream(edit rng)
    for _ in 0..rng.below(8) {
      text.extend(drawn_from(" .-", rng.below(2), edit rng) + one_of(prefixes, edit rng))
      text.extend(drawn_from("a_", rng.below(24), edit rng))
    }

    text.append(any_stream(edit rng))
    (actual, plain) = (run_in_chunks(text, 4096, edit rng, added), run([text[..]]))
    expect (text, actual) == (text, modeled(text, added))
    expect shows_no_more_than(actual.text, plain.text)
    expect Counts { ..actual.counts, shaped_tokens: plain.counts.shaped_tokens } == plain.counts
  }
}

test "no part of a planted token gets out, whatever is around it and whatever the limit" (
  seed: Int,
) {
  var rng = random.new(seed)
  for _ in 0..streams_per_seed {
    lead = one_of([" ", "_", `\n`, `\u00e9`, "%2F", "\u{1b}[1m"], edit rng)
    form = one_of(["ghp_§", "Z.Q§", "eyJ§.§.§", "BeaRer \t§+§"], edit rng)
    token = form.replace("§", drawn_from("ZQ_-", 20 + rng.below(30), edit rng))
    around = any_stream(edit rng).filter(byte => byte is not 'Z' | 'Q')
    text = concat([around, lead, token, around])
    out = run_in_chunks(text, rng.below(40), edit rng, ["Z.Q".bytes]).text
    expect (text, out.count(byte => byte is 'Z' | 'Q')) == (text, 0)
  }
}

// These are about private keys.

test "keys end where the model's do, wherever the chunks are cut" (seed: Int) {
  var rng = random.new(seed)
  for _ in 0..streams_per_seed {
    text = any_stream_of_keys(edit rng)
    expect (text, run_in_chunks(text, 4096, edit rng)) == (text, modeled(text))
  }
}

test "whatever came before, the log is back after 50 ordinary lines" (seed: Int) {
  var rng = random.new(seed)
  for _ in 0..streams_per_seed {
    text = concat([any_stream_of_keys(edit rng), any_stream(edit rng), "\n", "ok\n".repeat(50)])
    var masker = Masker(rng.below(40))
    _ = masker.feed(text)
    expect (text, masker.status().is_inside_key) == (text, false)
    expect masker.feed("back\n") == "back\n".bytes
  }
}

test "no line of a key gets out, even with other lines among them" (seed: Int) {
  var rng = random.new(seed)
  before = any_stream_of_keys(edit rng).filter(byte => byte is not 'Z' | 'Q')
  last = "-----END PRIVATE KEY----- "
  var text = concat([before, last[..rng.below(last.size + 1)], "-----BEGIN PRIVATE KEY-----\n"])
  for _ in 0..rng.below(120) {
    text.extend("ok\n".repeat(one_of([0, 0, 1, 49], edit rng)))
    text.extend("12:00 Zq{drawn_from("ZQq7+/", 58 + rng.below(20), edit rng)}\r\n")
  }

  text.extend("ZQ==\n-----END PRIVATE KEY-----")
  expect not run_in_chunks(text, rng.below(40), edit rng).text.any(byte => byte is 'Z' | 'Q')
}
