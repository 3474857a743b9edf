// A slow, plain masker that sees the whole text at once and looks ahead as it likes. It follows
// the rules in NOTES.md, has no holding limit, and shares no code with the library.

pub type Kind = password | token | url_password | card | private_key | shaped_token

// A field's value may have parts on later lines too, each with a start and an end.
pub data Find { kind: Kind, start: Int, end: Int, later_parts: List<(Int, Int)> = [] }

pub fn finds(text: [u8], added: [[u8]]) -> List<Find> {
  cards(text)
    + url_passwords(text)
    + private_keys(text)
    + field_values(text)
    + shapes(text, added).map(shape => shape.find)
}

// Each card ends just before the first of its last four digits. Other finds are as they were.
pub fn without_last_four(text: [u8], finds: [Find]) -> List<Find> {
  finds.map(find => {
    if find.kind != :card { return find }
    places =
      List.filled_by(find.end - find.start, at => find.start + at).filter(at => text[at].is_digit())
    Find { ..find, end: places[places.size - 4] }
  })
}

pub fn masked(text: [u8], finds: [Find]) -> List<u8> {
  var is_secret = List.filled(text.size, false), out = List<u8>()
  for find in finds {
    is_secret[find.start..find.end].fill(true)
    for (start, end) in find.later_parts { is_secret[start..end].fill(true) }
  }

  for at, byte in text {
    if not is_secret[at] {
      out.push(byte)
    } else if at == 0 or not is_secret[at - 1] {
      out.extend("[REDACTED]")
    }
  }

  out
}

// Cards that overlap one that was counted aren't counted.
pub fn count(finds: [Find], kind: Kind) -> Int {
  var count = 0, counted_to = 0
  for find in finds.filter(find => find.kind == kind).sorted_by(find => find.end) {
    if kind != :card or find.start >= counted_to { (count, counted_to) = (count + 1, find.end) }
  }

  count
}

fn is_one_of(text: [u8], at: Int, bytes: Str) -> Bool {
  text.get(at) is some(byte) and bytes.bytes.has(byte)
}

// Where the run of these bytes that starts at `from` ends.
fn run_end(text: [u8], from: Int, belongs: fn(u8) -> Bool) -> Int {
  from + (text[from..].find_where(byte => not belongs(byte)) else text.size - from)
}

// Where the run of these bytes that ends at `to` starts.
fn run_start(text: [u8], to: Int, belongs: fn(u8) -> Bool) -> Int {
  (text[..to].find_last_where(byte => not belongs(byte)) else -1) + 1
}

const spelled_quotes = [`\x22`, `\u0022`]
const spellings = [`\x22`, `\u0022`, `\x5C`]

fn has_spelled_quote(text: [u8]) -> Bool { spelled_quotes.any(quote => text.contains(quote)) }

fn ends_with_spelled_quote(text: [u8]) -> Bool {
  spelled_quotes.any(quote => text.ends_with(quote))
}

const digits = "0123456789"

fn cards(text: [u8]) -> List<Find> {
  var found = List<Find>()
  for start in 0..text.size {
    if not is_one_of(text, start, digits) { continue }
    if is_one_of(text, start - 1, digits) and not ends_with_spelled_quote(text[..start]) {
      continue
    }

    if is_one_of(text, start - 1, ".") and is_one_of(text, start - 2, digits) { continue }
    for end in start + 13..=min(start + 30, text.size) {
      if not is_one_of(text, end, digits) and is_card(text[start..end]) {
        found.push(Find { kind: :card, start, end })
      }
    }
  }

  found
}

pub fn is_card(written: [u8]) -> Bool {
  spaced = written.replace("-", " ")
  groups = spaced.split(' ').list()
  if not groups.all(group => group.size > 0 and group.all(byte => byte.is_digit())) { return false }
  if groups[..groups.size - 1].any(group => group.size < 4) { return false }

  number = written.filter(byte => byte.is_digit()).map(byte => Int(byte - '0'))
  var sum = 0
  for place, digit in number.reversed() {
    product = digit * (1 + place % 2)
    sum += product / 10 + product % 10
  }

  sum % 10 == 0 and match number[0] {
    0 => false
    1 => number.size == 15
    2 => 16 <= number.size <= 19
    else => 13 <= number.size <= 19
  }
}

fn url_passwords(text: [u8]) -> List<Find> {
  var starts = List<Int>(), found = List<Find>()
  for colon in text.find_all_bytes(":") {
    first = run_end(text, colon + 1, byte => byte == '\\')
    if not is_one_of(text, first, "/") { continue }
    second = run_end(text, first + 1, byte => byte == '\\')
    if is_one_of(text, second, "/") { starts.push(second + 1) }
  }

  for index, start in starts {
    before_next = text[..starts.get(index + 1) else text.size]
    address = text[..run_end(before_next, start, byte => byte > ' ' and not `"<>`.bytes.has(byte))]
    if url_password(address, start) is some(find) { found.push(find) }
  }

  found
}

fn url_password(text: [u8], user: Int) -> Find? {
  colon = run_end(text, user, byte => not ":/?#[".bytes.has(byte))
  if not is_one_of(text, colon, ":") { return none }

  start = colon + 1
  port_end = run_end(text, start, byte => byte.is_digit() or byte == '\\')
  if is_one_of(text, start, digits) and is_one_of(text, port_end, "/?#") { return none }

  first_at = start + try text[start..].find('@')
  path = run_end(text, first_at, byte => byte != '/')
  end = try text[..path].find_last('@')
  if end > start { Find { kind: :url_password, start, end } } else { none }
}

fn private_keys(text: [u8]) -> List<Find> {
  var found = List<Find>(), at = 0
  while key_marker(text, at, "-----BEGIN ") is some((start, body)) {
    latest_end = unfinished_key_end(text, start)
    end = key_marker(text[..latest_end], body, "-----END ")?.1
    found.push(Find { kind: :private_key, start, end: end else latest_end })

    // The next key may share the END marker's last dashes.
    at = end.map(after => after - 5) else latest_end
  }

  found
}

// Where the key that starts at `start` ends, if it has no END marker.
fn unfinished_key_end(text: [u8], start: Int) -> Int {
  lines = text[start..].split('\n').list()
  is_of_key =
    lines.map(line => has_key_text(line) or key_marker(line, 0, "-----BEGIN ") is not none)
  for count in 50..=lines.size {
    if not is_of_key[count - 50..count].has(true) {
      return start + lines[..count].sum(line => line.size + 1) - 1
    }
  }

  text.size
}

fn has_key_text(line: [u8]) -> Bool {
  line.split_where(byte => not is_alphanumeric(byte) and not `+/\`.bytes.has(byte)).any(run => {
    run.size >= 60 and run.any(byte => byte is 'A'..='Z') and run.any(byte => byte is 'a'..='z')
  })
}

fn key_marker(text: [u8], from: Int, opening: Str) -> (Int, Int)? {
  for start in from..text.size {
    if not text[start..].starts_with(opening) { continue }
    end = run_end(text, start + opening.size, byte => byte is 'A'..='Z' | '0'..='9' | ' ')
    is_private = ["PRIVATE KEY", "PRIVATE KEY BLOCK"].any(words => text[..end].ends_with(words))
    if is_private and text[end..].starts_with("-----") { return (start, end + 5) }
  }

  none
}

const password_names =
  "password passwords passwordconfirmation passwordhash passwd passphrase pass pwd"

pub const header_names = "authorization cookie"
pub const token_names = "token secret secrets secretkey secretkeybase apikey apikeys accesskey privatekey encryptionkey signingkey credential credentials sessionid"

fn ends_with_any(letters: [u8], names: Str) -> Bool {
  names.words().any(name => letters.ends_with(name))
}

// What a field's name and separator say about where its value ends.
data Rules {
  stops: Text,
  has_colon: Bool,
  is_header: Bool,
  may_have_scheme: Bool,
  follows_later_brackets: Bool,
}

// Without `follows_later_brackets`, only a bracket at a value's start is followed.
pub fn field_values(text: [u8], follows_later_brackets: Bool = true) -> List<Find> {
  var found = List<Find>(), open_ends = List<Int>()
  for at, separator in text {
    if separator is not '=' | ':' { continue }
    spelled_start = gap_start(text, at, spellings)
    is_spelled = has_spelled_quote(text[spelled_start..at])
    name_end = if is_spelled { spelled_start } else { gap_start(text, at, []) }
    name_start = start_of_name(text[..name_end])
    name = text[name_start..name_end]
    letters = name.filter(byte => byte.is_letter()).lower_ascii()
    is_header = ends_with_any(letters, header_names)
    is_token = is_header or ends_with_any(letters, token_names)
    is_harmless = "bypass compass".words().any(word => last_word(name) == word.bytes)
    after_dots = name[run_start(name, name.size, byte => byte != '.')..].lower_ascii()
    is_password = (ends_with_any(letters, password_names) and not is_harmless)
      or after_dots.contains("password_")
    if not is_token and not is_password { continue }

    is_quoted = is_spelled or text[name_end..at].any(byte => is_quote(byte))
    is_query = separator == '=' and not is_quoted and is_one_of(text, name_start - 1, "?&")
    stops = if is_query { "&" } else if separator == ':' and is_quoted { ",}]" } else { "" }
    line = text[..run_end(text, at, byte => byte is not '\n' | '\r')]
    rules = Rules {
      stops,
      has_colon: separator == ':',
      is_header,
      may_have_scheme: is_token and not is_header,
      follows_later_brackets,
    }

    open_ends.retain(end => end > at)
    is_crowded = open_ends.size == 16
    (start, end, is_unfinished) = if is_crowded {
      (at + 1, line.size, true)
    } else {
      written_value(line, text[name_end..at], at + 1, rules)
    }

    if is_crowded { open_ends.clear() }
    open_ends.push(end)

    later_parts = if is_unfinished { indented_lines(text, line.size) } else { [] }
    if end > start or not later_parts.is_empty() {
      found.push(Find { kind: if is_token { :token } else { :password }, start, end, later_parts })
    }
  }

  found
}

// What follows the indent in the next lines, while that's further than in the one that ends here.
fn indented_lines(text: [u8], line_end: Int) -> List<(Int, Int)> {
  line_start = run_start(text, line_end, byte => byte is not '\n' | '\r')
  indent = run_end(text, line_start, byte => byte is ' ' | '\t') - line_start
  var parts = List<(Int, Int)>(), at = line_end + 1
  while at < text.size {
    start = run_end(text, at, byte => byte is ' ' | '\t')
    end = run_end(text, start, byte => byte is not '\n' | '\r')
    if end > start {
      if start - at <= indent { break }
      parts.push((start, end))
    }

    at = end + 1
  }

  parts
}

// The end of a colour code isn't part of the name after it.
fn start_of_name(text: [u8]) -> Int {
  start = run_start(text, text.size, byte => is_alphanumeric(byte) or "_-.".bytes.has(byte))
  escape = text.find_last(27) else return start
  max(start, code_end(text, escape) else 0)
}

fn last_word(name: [u8]) -> List<u8> {
  var start = run_start(name, name.size, byte => byte.is_letter())
  for at in start + 1..name.size {
    if name[at - 1] is 'a'..='z' and name[at] is 'A'..='Z' { start = at }
  }

  name[start..].lower_ascii()
}

// Where the colour code that starts at `at` ends, if one does.
fn code_end(text: [u8], at: Int) -> Int? {
  if not text[at..].starts_with("\u{1b}[") { return none }
  last = run_end(text, at + 2, byte => byte.is_digit() or byte == ';')
  if is_one_of(text, last, "m") { last + 1 } else { none }
}

// Where the blanks, quotes, colour codes and the like that come before a separator start.
fn gap_start(text: [u8], separator: Int, allowed: [Str]) -> Int {
  var at = separator
  loop {
    at = run_start(text, at, byte => "\"' \t\\]".bytes.has(byte))
    if allowed.first_where(spelling => text[..at].ends_with(spelling)) is some(spelling) {
      at -= spelling.size
      continue
    }

    escape = text[..at].find_last(27) else return at
    if code_end(text, escape) != at { return at }
    at = escape
  }
}

// A byte as a field reads it, and where in the text it was written.
data Letter { byte: u8, place: Int }

// Finds the value in what the field reads of its line, and says whether it's unfinished.
fn written_value(line: [u8], gap: [u8], after_separator: Int, rules: Rules) -> (Int, Int, Bool) {
  var letters = List.filled_by(line.size - after_separator, at => Letter {
    byte: line[after_separator + at],
    place: after_separator + at,
  })

  is_doubled = gap.contains(`""`)
  if has_spelled_quote(gap) or opens_with_spelling(line, letters) {
    letters = unspelled(line, letters, is_doubled)
  }

  letters = as_read(line, letters, is_doubled)
  plain = letters.map(letter => letter.byte)
  places = letters.map(letter => letter.place) + [line.size]
  (start, end) = value(plain, rules)
  last = end else return (places[start], line.size, true)
  is_bare = not is_one_of(plain, start - 1, "\"'")
  is_unfinished = start == plain.size or (is_bare and is_block_marker(plain[start..last]))
  (places[start], places[last], is_unfinished)
}

// What's left of the letters once the value or its opening quote has come.
fn from_opening(letters: [Letter]) -> List<Letter> {
  plain = without_codes(letters)
  copy plain[before_value_size(plain.map(letter => letter.byte))..]
}

fn opens_with_spelling(line: [u8], letters: [Letter]) -> Bool {
  var at = (from_opening(letters).first() else return false).place - 1
  while line[at..].starts_with(`\`) {
    if spelled_quotes.any(quote => line[at..].starts_with(quote)) { return true }
    at += if line[at..].starts_with(`\x5C`) { 4 } else { 1 }
  }

  false
}

// Each spelled quote becomes `\"` and each `\x5C` becomes `\\`, unless it's the string's own text.
fn unspelled(line: [u8], letters: [Letter], is_doubled: Bool) -> List<Letter> {
  var kept = List<Letter>(), at = 0
  while letters.get(at) is some(letter) {
    kept.push(letter)
    at += 1
    spelling = spellings.first_where(each => line[letter.place..].starts_with(each)) else continue
    if ends_with_own_backslash(as_read(line, kept, is_doubled).map(other => other.byte)) {
      continue
    }

    kept.push(Letter { byte: if spelling == `\x5C` { '\\' } else { '"' }, place: letter.place + 1 })
    at += spelling.size - 1
  }

  kept
}

// Whether a value so far is in a `"` string, and ends with a whole number of its backslashes.
fn ends_with_own_backslash(so_far: [u8]) -> Bool {
  var opening = before_value_size(so_far)
  if not is_one_of(so_far, opening, "\"'") {
    loop {
      opening = run_end(so_far, opening, byte => not is_quote(byte))
      if opening == so_far.size { return false }
      opening = 1 + (closing_quote(so_far, opening, opening) else break)
    }
  }

  so_far[opening] == '"'
    and backslashes_before(so_far, so_far.size) % (2 * backslashes_before(so_far, opening) + 2) == 0
}

fn as_read(line: [u8], letters: [Letter], is_doubled: Bool) -> List<Letter> {
  if is_doubled { undoubled(line, without_codes(letters)) } else { without_codes(letters) }
}

// Leaves out the colour codes that come before the value.
fn without_codes(letters: [Letter]) -> List<Letter> {
  bytes = letters.map(letter => letter.byte)
  var kept = List<Letter>(), at = 0
  while at < letters.size {
    if code_end(bytes, at) is some(end) and is_before_value(kept.map(letter => letter.byte)) {
      at = end
    } else {
      kept.push(letters[at])
      at += 1
    }
  }

  kept
}

// Each `""` becomes one quote and a lone one becomes text, unless the value opens with a lone one.
fn undoubled(line: [u8], letters: [Letter]) -> List<Letter> {
  var kept = List<Letter>(), at = 0
  while letters.get(at) is some(letter) {
    is_pair = line[letter.place..].starts_with(`""`)
    is_lone = line[letter.place] == '"' and not is_pair
    if is_lone and is_before_value(kept.map(other => other.byte)) { return copy letters }

    kept.push(if is_lone { Letter { ..letter, byte: '*' } } else { letter })
    at += if is_pair { 2 } else { 1 }
  }

  kept
}

fn is_block_marker(value: [u8]) -> Bool {
  is_one_of(value, 0, "|>") and value[1..].all(byte => byte is '+' | '-' | '0'..='9')
}

// Whether a value or its opening quote could still come after this text.
fn is_before_value(text: [u8]) -> Bool { before_value_size(text) == text.size }

fn before_value_size(text: [u8]) -> Int {
  blanks_end = run_end(text, Int(is_one_of(text, 0, "=>")), byte => byte is ' ' | '\t')
  run_end(text, blanks_end, byte => byte == '\\')
}

fn is_alphanumeric(byte: u8) -> Bool { byte.is_letter() or byte.is_digit() }

fn is_quote(byte: u8) -> Bool { byte is '"' | '\'' }

fn backslashes_before(line: [u8], at: Int) -> Int { at - run_start(line, at, byte => byte == '\\') }

// Finds the value in what follows a separator. It has no end if a quote or bracket is left open.
fn value(line: [u8], rules: Rules) -> (Int, Int?) {
  blanks = Int(is_one_of(line, 0, "=>"))
  first = run_end(line, blanks, byte => byte is ' ' | '\t')
  opening = run_end(line, first, byte => byte == '\\')
  if is_one_of(line, opening, "\"'") { return (opening + 1, quoted_end(line, opening)) }
  if rules.has_colon and is_one_of(line, 0, " \t") and is_one_of(line, first, "&!#") {
    return (first, none)
  }

  start = if first == blanks { 0 } else { first }
  word_end = run_end(line, start, byte => is_alphanumeric(byte))
  from = if is_one_of(line, opening, "[\{(") {
    brackets_end(line, opening) else return (start, none)
  } else if rules.may_have_scheme and scheme_end(line, first) is some(token) {
    token
  } else if rules.follows_later_brackets
      and word_end > start
      and line[word_end..].starts_with(" \{") {
    word_end + 1
  } else {
    first
  }

  has_spaces = rules.is_header and not is_one_of(line, opening, "[\{")
  stops = rules.stops + if has_spaces { "" } else { " \t" }
  (start, bare_end(line, first, from, Rules { ..rules, stops }))
}

// Where the blanks and colour codes end, if they follow a scheme and include a blank.
fn scheme_end(line: [u8], start: Int) -> Int? {
  word_end = run_end(line, start, byte => byte.is_letter())
  is_scheme =
    ["bearer", "basic", "token"].any(word => line[start..word_end].equals_no_case_ascii(word))
  var at = word_end
  loop {
    at = run_end(line, at, byte => byte is ' ' | '\t')
    at = code_end(line, at) else break
  }

  if is_scheme and line[word_end..at].any(byte => byte is ' ' | '\t') { at } else { none }
}

// The next quote after `from` that's like the one at `opening`, and is escaped as deeply.
fn closing_quote(line: [u8], opening: Int, from: Int) -> Int? {
  escapes = backslashes_before(line, opening)
  for at in from + 1..line.size {
    extra = backslashes_before(line, at) - escapes
    if line[at] == line[opening] and extra >= 0 and extra % (2 * escapes + 2) == 0 { return at }
  }

  none
}

fn quoted_end(line: [u8], opening: Int) -> Int? {
  escapes = backslashes_before(line, opening)
  written = line[opening - escapes..=opening]
  var at = opening
  while closing_quote(line, opening, at) is some(quote) {
    next = line.get(quote + 1) else ' '
    middle = run_end(line, quote + 1, byte => byte is '\\' | '"')
    if is_alphanumeric(next) {
      at = quote + 1
    } else if line[quote + 1..].starts_with(written) {
      at = quote + written.size
    } else if line[quote] == '\'' and is_apostrophe(line, middle, escapes) {
      at = run_end(line, middle + 1, byte => byte is '\\' | '"')
    } else {
      return quote - escapes
    }
  }

  none
}

// Whether there's a "'" that's in a line whose quotes have this many backslashes, and doesn't end
// it.
fn is_apostrophe(line: [u8], at: Int, escapes: Int) -> Bool {
  if not is_one_of(line, at, "'") { return false }
  backslashes = backslashes_before(line, at)
  backslashes >= escapes and (escapes % 2, backslashes % 2) != (1, 0)
}

fn brackets_end(line: [u8], opening: Int) -> Int? {
  (openers, closers) = if line[opening] == '(' { ("([\{", ")]}") } else { ("[\{", "]}") }
  var awaited = List<u8>(), at = opening
  while at < line.size and awaited.size <= 32 {
    if is_quote(line[at]) { at = try closing_quote(line, at, at) }
    if openers.find(line[at]) is some(kind) { awaited.push(closers[kind]) }
    if awaited.last() == line[at] { _ = awaited.pop() }
    at += 1
    if awaited.is_empty() { return at }
  }

  none
}

// Whether a quote after this much of a bare value can only open a string.
fn leads_to_string(so_far: [u8]) -> Bool {
  plain = concat(["(", so_far.filter(byte => byte != '\\')])
  ["(", "(b", "(u", "\{", "\{b", "\{u"].any(lead => plain.ends_with(lead))
}

fn bare_end(line: [u8], start: Int, from: Int, rules: Rules) -> Int? {
  var at = from
  while at < line.size and not is_one_of(line, at, rules.stops) {
    opens = is_one_of(line, at, "[\{(") and not line[..=at].ends_with("\u{1b}[")
    if opens and rules.follows_later_brackets {
      at = try brackets_end(line, at)
      continue
    }

    if is_quote(line[at]) {
      is_last = at + 1 == line.size or is_one_of(line, at + 1, " \t,}])")
      if is_last and not leads_to_string(line[start..at]) {
        return at - backslashes_before(line, at)
      }

      at = try closing_quote(line, at, at)
    }

    at += 1
  }

  at
}

pub const built_in_prefixes = "ghp_ gho_ ghu_ ghs_ ghr_ github_pat_ glpat- sk_live_ rk_live_ whsec_ sk-proj- sk-ant- xoxb- xoxp- AIza"

// A shaped token, and how much of the text it takes to recognize it.
data Shape { find: Find, known_by: Int }

fn Shape.new(start: Int, known_by: Int, end: Int) -> Shape {
  Shape { find: Find { kind: :shaped_token, start, end }, known_by }
}

fn shapes(text: [u8], added: [[u8]]) -> List<Shape> {
  prefixes = built_in_prefixes.bytes.words().list() + added
  var found = List<Shape>()
  for start in 0..text.size {
    if not text[start].is_letter() or not may_start_shape(text[..start]) { continue }
    for prefix in prefixes {
      if not text[start..].starts_with(prefix) { continue }
      body = start + prefix.size
      end = token_end(text, body, "")
      if end - body >= 20 { found.push(Shape(start, body + 20, end)) }
    }

    if jwt(text, start) is some(shape) { found.push(shape) }
    if bearer(text, start) is some(shape) { found.push(shape) }
  }

  found
}

fn jwt(text: [u8], start: Int) -> Shape? {
  if not text[start..].starts_with("eyJ") { return none }
  end = run_start(text, token_end(text, start, "."), byte => byte == '.')
  second_dot = start + try text[start..end].find_all_bytes(".").get(1)
  Shape(start, run_end(text, second_dot, byte => byte == '.') + 1, end)
}

fn bearer(text: [u8], word: Int) -> Shape? {
  if not text[word..].first_items(6).equals_no_case_ascii("Bearer") { return none }
  start = run_end(text, word + 6, byte => byte is ' ' | '\t')
  end = token_end(text, start, ".~+/=%")
  if start > word + 6 and end - start >= 20 { Shape(start, start + 20, end) } else { none }
}

// Where the run of token characters and these others that starts at `from` ends.
fn token_end(text: [u8], from: Int, others: Str) -> Int {
  run_end(text, from, byte => is_alphanumeric(byte) or byte is '_' | '-' or others.bytes.has(byte))
}

fn may_start_shape(before: [u8]) -> Bool {
  not is_alphanumeric(before.last() else ' ')
    or (before.find_last(27) is some(escape) and code_end(before, escape) == before.size)
    or [`\n`, `\r`, `\t`].any(escape => before.ends_with(escape))
    or ends_with_spelled_quote(before)
    or ends_with_hex(before, `\u`, 4)
    or ends_with_hex(before, "%", 2)
}

fn ends_with_hex(text: [u8], lead: Str, count: Size) -> Bool {
  text.size >= count
    and text[..text.size - count].ends_with(lead)
    and text.last_items(count).all(byte => byte.to_digit(16) is not none)
}

// Shapes are counted as they're recognized, the longest first, unless they overlap one that was.
pub fn count_shapes(text: [u8], added: [[u8]] = []) -> Int {
  var counted = List<Find>()
  for shape in shapes(text, added).sorted_by(shape => (shape.known_by, -shape.find.end)) {
    find = shape.find
    if counted.all(other => other.end <= find.start or find.end <= other.start) {
      counted.push(find)
    }
  }

  counted.size
}
