# Log Secret Masker

A library for a Go log shipper. It takes a log stream in chunks of any size, and returns it with each secret replaced by `[REDACTED]`, along with a count for each kind.

| Counted as | In | Out |
|-|-|-|
| `passwords` | `DB_PASSWORD=hunter2 ok` | `DB_PASSWORD=[REDACTED] ok` |
| `tokens` | `{"api_key": "a b"}` | `{"api_key": "[REDACTED]"}` |
| `tokens` | `X-Auth-Token: Bearer abc.def ok` | `X-Auth-Token: [REDACTED] ok` |
| `url_passwords` | `postgres://ann:p@ss@db/orders` | `postgres://ann:[REDACTED]@db/orders` |
| `cards` | `paid by 4111 1111 1111 1111.` | `paid by [REDACTED].` |
| `private_keys` | All from `-----BEGIN RSA PRIVATE KEY-----` to its END marker | `[REDACTED]` |
| `overflows` | Doubtful text that outgrew the holding limit | `[REDACTED]` |
| `shaped_tokens` | `bad key ghp_a1B2c3D4e5F6g7H8i9J0.` | `bad key [REDACTED].` |

Text is held back only while it could still turn out to be secret, as `4111 1111` could. [NOTES.md](NOTES.md) has the exact rules, and what they miss.

**Masked JSON may no longer parse.** A bare value such as `null` gets a mask with no quotes, and `{"url":"/a?token=","n":1}` gives `{"url":"/a?token="[REDACTED]":1}`.

### Other ways to write a quote
| As in | In | Out |
|-|-|-|
| A JSON string | `pwd=\"ab\"\"cd\"` | `pwd=\"[REDACTED]\"` |
| An access log | `{\x22pwd\x22:\x22a b\x22}` | `{\x22pwd\x22:\x22[REDACTED]\x22}` |
| Some JSON loggers | `pwd=\u0022a b\u0022` | `pwd=\u0022[REDACTED]\u0022` |
| A CSV cell | `"{""pwd"":""$a b""}"` | `"{""pwd"":""[REDACTED]""}"` |

A card or a shaped token may also start straight after `\x22` or `\u0022`. A CSV cell is only known by the `""` after a name, so `a,"pwd=""$a"""` looks like an empty value, and passes.

**JSON that's inside a string is only safe if it has nothing but spaces around its `:`.** An escaped tab or line break there isn't a blank, so `"{\"password\":\t\" a\"}"` lets out the `a`.

### A card's last four digits
To show them, run `logmask -last4`, or in Go:

```go
m, err := masker.NewWithOptions(masker.DefaultHoldLimit, masker.Options{ShowLastFour: true})
```

A card's mask then stops just before the first of those digits, and they follow as they were written. So `4012 8888 8888 1881` gives `[REDACTED]1881`, and `4222 2222 2222 2` gives `[REDACTED]222 2`. The setting belongs to that masker alone, and lasts after `Finish`. `Options.Prefixes` adds prefixes to the same masker.

**The digits stay hidden if something else masks them:** another secret, as in `password=4012888888881881`, a card that overlaps theirs, or doubt that has outgrown the holding limit. The longest card needs a limit of 23. They may be held for longer than a masked card would be, so `overflows` can differ.

### Tokens with a shape
These are found wherever they stand, even inside other secrets. Token characters are ASCII letters, digits, `_` and `-`.
- **Prefixed:** a prefix and all the token characters after it, if there are at least 20. The prefix is masked too, and its case matters. Built in are `ghp_`, `gho_`, `ghu_`, `ghs_`, `ghr_`, `github_pat_`, `glpat-`, `sk_live_`, `rk_live_`, `whsec_`, `sk-proj-`, `sk-ant-`, `xoxb-`, `xoxp-` and `AIza`.
- **JWT:** `eyJ` and all the token characters and dots after it, less any dots at the end, if that leaves at least two dots.
- **Bearer:** after `Bearer`, in any mix of cases, and one or more blanks, the whole run of token characters and `.~+/=%`, if it's at least 20 long.

A prefix, `eyJ` or `Bearer` doesn't count straight after a letter or digit, unless that ends a colour code, `\n`, `\r`, `\t`, `\x22`, `\u` and four hex digits, or `%` and two. A shape that overlaps one already counted is masked, but isn't counted again.

**A token passes if it has no known shape or is cut too short, and so does its tail if a line break or any other byte splits it.** And a holding limit of a few bytes masks the starts of ordinary words, since they could become tokens.

To add prefixes for your own tokens, run `logmask -prefix acme_ -prefix hvs.`, or in Go:

```go
m, err := masker.NewWithPrefixes(masker.DefaultHoldLimit, "acme_", "hvs.")
```

They belong to that masker alone, and last after `Finish`. There may be up to 32. Each is 3 to 32 token characters or dots, and starts with a letter. Otherwise no masker is made, and the error gives the first bad one's place, from 1, but never its text. The command then writes no log, and exits with 2.

### Values on later lines
A value that's unfinished on its line, as after `password:`, `password: |`, `"credentials": {` or `pwd: 'one`, goes on through the following lines that are indented further than its field's line. Indent is the number of leading spaces and tabs. Each such line keeps its indent and its line ending, and the rest is masked. Empty and all-blank lines pass, and the first other line ends the value. A YAML anchor, tag or comment, as in `password: !!binary |`, is masked to the end of its line, and the value goes on in the same way.
- **Lines that aren't indented further still get out,** as when each starts with a timestamp or a colour code, or a YAML list's dashes are level with its name.
- **An indented stack trace after `bad token:` is hidden.**
- **So are right-aligned lines, without bound.** After `ERROR bad token: can't parse`, every line such as ` INFO ok` is hidden until one starts with no blank.

### Coloured logs
A colour code is the escape byte (27, shown here as `␛`), `[`, any digits and `;`, and then `m`. Codes may stand between a field's name and its `=` or `:`, and between that and the value or its opening quote. They pass unchanged, and the field is read as if they weren't there, so `␛[36mpassword␛[0m=hunter2` gives `␛[36mpassword␛[0m=[REDACTED]`. Once a value has begun, a code is part of it.

Only the raw byte starts a code, and not a spelling such as `\u001b`. So a coloured line that has been escaped, as in JSON, can still leak.

### A key with no END marker
It ends with the 50th line in a row that has neither key text nor a private key's BEGIN marker. Key text is a run of 60 or more letters, digits, `+`, `/` or `\` that has both a capital and a small letter. Lines end at a line feed. `Status().InsideKey` says whether a key is open.
- **A stray marker costs** the rest of its line and the next 50 lines.
- **That's prolonged** by each line with key text or another BEGIN marker, which starts the 50 again. A long token, base64 data or a long path can be key text, so a log that has such a line in every 50 stays hidden.
- **A key could get out** if 50 lines in a row have no key text before it's over: if it's wrapped at fewer than 60 characters, or written in hex of one case, or if 50 other lines come between two of its own. What's left of it then passes, as it does after another key's END marker if two keys' lines are mixed. A key's short last line isn't key text, but is masked as one of the 50.

## Running it
You need Stet, Go 1.24 or later, and a C compiler for cgo. [logmask](go/cmd/logmask/main.go) is a small shipper that writes the masked text to standard output, and the counts to standard error. Its `-hold` flag sets the holding limit, which is 4096 bytes by default. The largest limit, here or in Go, is 2^56 (72,057,594,037,927,936), so `math.MaxInt` is refused.

```sh
stet release masker.stet --lib c -o go/masker/lib
(cd go && go build -o ../tmp/logmask ./cmd/logmask)
echo 'login password=hunter2 card=4111-1111-1111-1111' | tmp/logmask
```
```text
login password=[REDACTED] card=[REDACTED]
{"passwords":1,"tokens":0,"url_passwords":0,"cards":1,"private_keys":0,"overflows":0,"shaped_tokens":0}
```

In your own shipper, make one `Masker` from [go/masker](go/masker/masker.go) for each stream. Send what `Feed` returns for each chunk, and what `Finish` returns at the end. `Status` gives the counts at any time, and `Close` frees the memory. [example_test.go](go/masker/example_test.go) is a whole caller to start from.

On one core it masks about 115 MB of ordinary log lines a second, in 64 KiB chunks. Many short added prefixes make it several times slower.

## What's proved
[rules/](rules) says which bytes are secret, which are in doubt and what's counted. The library is proved to follow it, and [proved.stet](proved.stet) has what that means for a whole stream. A secret that the rules miss still gets out, and where a field's value ends is [mostly just tested](#where-the-proofs-stop).

For any input, chunks, limit and added prefixes, with a card's last four digits shown or not:
- **Cuts make no difference** to the text or the counts, and nor does the skipping that makes it fast.
- **All that the rules find is masked,** with one mask for each run of such bytes. Every other byte passes unchanged and in order, unless it's doubtful text that outgrew the limit, which is counted as an overflow. A mask is the same whatever it replaces, and nothing that has been sent turns out later to be secret.
- **Cards, passwords in web addresses, private keys and sensitive field names are found exactly as NOTES.md says.** That includes fractions, a card after a spelled quote, where a key ends, and colour codes and spelled quotes between a name and its `=` or `:`.
- **Showing a card's last four digits lets out nothing else,** even under a small limit, and the six kinds are counted the same.
- **Those digits do show,** unless an overflow, another secret or another card's mask covers them. A number after a card can make that other card by chance, so `4012888888881881 18` gives `[REDACTED]81 18`.
- **Shapes add the bytes of their tokens to what's found, and nothing else.** No part of such a token gets out, however long it is. More prefixes only find more, and neither shapes nor prefixes change the counts of the five other kinds.
- **Added prefixes are refused exactly when** one is bad or there are more than 32.
- **An unfinished value's later lines are masked as above,** however many there are, and however deeply such values are nested.
- **The counts are the rules' counts.** A field's value counts once, under its name's kind, if any of it is found to be secret.
- **Only doubtful text is held,** from its first byte that isn't masked anyway. Between calls that's no more than the limit, and nothing after a line feed.
- **Feeding always ends,** and no index or sum can panic.

As a check on the rules themselves, it's also proved that these never get out, whatever text is around them:
- A prefixed token, a JWT, or the token after `Bearer` and a space, if no letter or digit comes before the prefix, `eyJ` or `Bearer`.
- A card that has no digit after it, and neither a digit nor a digit and a `.` before it. If its last four digits are shown, that's all of it before them.
- The password in `://user:password@`. Neither part may have whitespace, a control byte or any of `"<>/`, and the user name may not have any of `:[?#`. The password may not start like a port, with digits and then `?` or `#`.
- A key of any length, from its BEGIN marker to its END marker, if it never has 50 lines in a row without key text or a BEGIN marker, and no other key is open when it begins.
- A sensitive field's quoted value, at least up to its next such quote, backslash or line break, if only blanks come between the `=` or `:` and the opening quote.
- A sensitive field's bare value, at least up to its first blank, line break, quote, backslash or any of `&,}]`. Only blanks may come between the `=` or `:` and the value, and it may not start with `=`, `>` or the escape byte.
- The lines under a sensitive field, but for their indents and endings, for as long as they're indented further than its line. After the `=` or `:` and any blanks, the field's own line has to have just one of these: nothing, one opening bracket, a `|` or `>` and any of `+`, `-` and digits, or a string that's still open and has no backslash or second such quote.
- A value that starts with `&`, `!` or `#` after a `:` and blanks, at least up to a backslash or the end of its line. If it has no backslash, that goes for the lines under it too, as above.

These are proved too:
- Any BEGIN marker leaves a key open, whatever came before it. No key is still open after 51 line feeds with no key text or BEGIN marker among them.
- A name of letters that's sensitive by itself stays so with other words before it, as in `STANDBY_PASS`.
- Any name that has `password_` with no `.` after it is sensitive.
- A sensitive name stays so with `\x22` or `\u0022` before its `=` or `:`.

### Where the proofs stop
- **The rules leave it to [the code](recognizers/extent.stet) to say where a field's value starts and ends on its own line,** whether it's unfinished, and which of its bytes are in doubt. So a slip there would be in the rules too, and could mask too little or too much. For the plain forms above, it's proved not to mask too little.
- **That rules/ says what NOTES.md does is for a reader to judge.** Even the checks above take from rules/ what a card, a key's marker, key text and a sensitive name are. The tests' model was written apart from it, and agrees with the library.
- A whole stream runs from a new masker to its first `Finish`. The library still follows the rules after that, but a secret that `Finish` cuts in two isn't recognized, and one that follows straight on from the last stream's mask gets no mask of its own.
- The proofs cover the Stet library, and none of the Go. They suppose that a stream is under 2^56 bytes, and that memory doesn't run out.

## What's only tested
- The rest of the rules for a field's value: where it ends, which other values are unfinished, escapes, doubled quotes, a shell's apostrophes, prefixes such as `b'`, brackets, `Secret {`, headers, `=>`, `Bearer`, `Basic` and `Token`, colour codes after the `=` or `:`, the rest of a line after 16 open values, and when its doubt ends.
- How a value is read in a CSV cell or with spelled quotes. So it's only tested that a password in JSON stays hidden there, or in a JSON string, whatever is in it.
- Which prefixes are built in, and the place that a refusal gives.
- That following a bracket partway through a value never ends it sooner.
- That ordinary text is skipped, and that a byte's work doesn't grow with its line, on hostile lines of 8 MiB.
- The Go package and the command, including use from several goroutines.

The tests compare generated streams, cut at random, with a [plain model](tests/model.tests) that sees the whole text. They also plant secrets after random text and look for any part of them in the output, and check that the log comes back after any text and that printed fractions pass. [Others](tests/printed.tests) quote random passwords as Go, Python, Rust, shells, SQL, YAML, CSV and access logs do, and expect just the value to be masked.
