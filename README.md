# Log Secret Masker

Services sometimes print secrets that they shouldn't. This library lets a log shipper that's written in Go mask them before the log leaves the machine. It takes a stream in chunks of any size, and returns it with each secret replaced by `[REDACTED]`. It also keeps a count of each of six kinds of secret.

| Counted as | In | Out |
|-|-|-|
| `passwords` | `DB_PASSWORD=hunter2 ok` | `DB_PASSWORD=[REDACTED] ok` |
| `tokens` | `X-Auth-Token: Bearer abc.def ok` | `X-Auth-Token: [REDACTED] ok` |
| `url_passwords` | `postgres://ann:p@ss@db/orders` | `postgres://ann:[REDACTED]@db/orders` |
| `cards` | `paid by 4111 1111 1111 1111.` | `paid by [REDACTED].` |
| `private_keys` | All from `-----BEGIN RSA PRIVATE KEY-----` to its END marker | `[REDACTED]` |
| `shaped_tokens` | `bad key ghp_a1B2c3D4e5F6g7H8i9J0.` | `bad key [REDACTED].` |

It finds passwords and tokens by their field's name, in plain text, JSON, YAML, CSV, access logs and coloured logs. It can't find every secret, so read [what gets out](#what-gets-out) before you rely on it. [NOTES.md](NOTES.md) has the exact rules.

## Masking a stream
You need Stet, Go 1.24 or later, and a C compiler for cgo. Run the commands below from the top of this repository, and start by building the library.

```sh
stet release masker.stet --lib c -o go/masker/lib
```

### With the command
[logmask](go/cmd/logmask/main.go) is a small shipper. It writes the masked text to standard output, and then the counts to standard error. If it can't read its input, it drops any text that it's holding back, and exits with 1.

```sh
(cd go && go build -o ../tmp/logmask ./cmd/logmask)
echo 'login password=hunter2 card=4111-1111-1111-1111' | tmp/logmask
```
```text
login password=[REDACTED] card=[REDACTED]
{"passwords":1,"tokens":0,"url_passwords":0,"cards":1,"private_keys":0,"overflows":0,"shaped_tokens":0}
```

### From Go
Make one `Masker` from [go/masker](go/masker/masker.go) for each stream. Send what `Feed` returns for each chunk, and what `Finish` returns at the end. `Status` gives the counts at any time, and `Close` frees the memory. To try it, save this program as tmp/example.go.

```go
package main

import (
	"fmt"
	"log"
	"os"

	"logmask/masker"
)

func main() {
	m := must(masker.New(masker.DefaultHoldLimit))
	defer m.Close()

	for _, chunk := range []string{"login pass", "word=hun", "ter2 ok\n"} {
		os.Stdout.Write(must(m.Feed([]byte(chunk))))
	}
	os.Stdout.Write(must(m.Finish()))
	fmt.Println("passwords:", must(m.Status()).Counts.Passwords)
}

// After an error, never fall back on sending the raw chunk.
func must[T any](value T, err error) T {
	if err != nil {
		log.Fatal(err)
	}
	return value
}
```
```sh
(cd go && go run ../tmp/example.go)
```
```text
login password=[REDACTED] ok
passwords: 1
```

On one core it masks about 115 MB of ordinary log lines a second, in 64 KiB chunks. Many short added prefixes make it several times slower.

### Settings
A masker has three settings, which belong to it alone and last after `Finish`. In Go, make it with `masker.NewWithOptions(holdLimit, masker.Options{…})`.

**The holding limit** is `-hold`, or `holdLimit` in Go. Text is held back only while it's in doubt, as `4111 1111` is until more comes. If doubtful text outgrows the limit, it's masked and counted under `overflows`. The limit is 4096 bytes by default, and may be from 0 to 2^56. There's no way to say "no limit", and a larger number such as `math.MaxInt` is refused in the compiler's words.

**A card's last four digits** are shown with `-last4`, or `ShowLastFour: true`. Then `4012 8888 8888 1881` gives `[REDACTED]1881`.

**Prefixes for your own tokens** are added with `-prefix acme_ -prefix hvs.`, or `Prefixes: []string{"acme_", "hvs."}`. `masker.NewWithPrefixes` takes them too. There may be up to 32, counting repeats. Each is 3 to 32 ASCII letters, digits, `_`, `-` or `.`, and starts with a letter. Otherwise no masker is made, and the error gives the first bad one's place, from 1, or the 33rd's if none is bad. The command then writes no log, and exits with 2.

## What gets out
These limits are known, and the owner has accepted them. In the examples, `█` is the mask, `⏎` is a line feed and `␛` is the escape byte.

**Some fields are missed altogether.**
- Names that aren't in NOTES.md's list pass, such as `auth` and `password[0]`. So do `--password hunter2`, XML elements, percent-encoded names, and a name that's itself a value, as in `{"name":"DB_PASSWORD","value":"hunter2"}`.
- A CSV cell is only known by the `""` after a name, so `a,"pwd=""$a"""` looks like an empty value. So does a value that starts with a symbol in a cell that has been escaped again, as in `\"\"pwd\"\":\"\"$a\"\"`.
- A colour code that's spelled out, as with `\u001b`, isn't read as one, so a coloured line that has been escaped in JSON can leak. Nor are `password\u003da` and grep's `password␛[m␛[K=a` read as fields.

**Some values are only partly masked, though they're counted.**
- JSON that's inside a string is only safe if it has nothing but spaces around its `:`. An escaped tab or line break there isn't a blank, so `"{\"password\":\t\" a\"}"` lets out the `a`.
- A quote with a symbol after it can end a value, so the `cd` gets out of `password=ab',cd` and `password="ab"!cd"`. Python's escaped apostrophe does the same in a JSON string, so `{"msg":"pwd='a\\'!b\"c'"}` gives `{"msg":"pwd='█'!b\"c'"}`.
- Only the start of a spaced or split value is masked, as with `password: correct horse battery`, `PASSWORD=ab\ cd`, and the quoted pieces that Python's `pprint` puts on later lines.
- In these, the mask falls beside the secret:
  - YAML in a JSON string: `{"cfg":"password:\n  hunter2"}`.
  - Node: `password: <Buffer 68 75 6e>` and `credentials: [Object: null prototype] { key: 'abc' }`.
  - PHP: `["password"]=> string(7) "hunter2"` and `[credentials] => Array⏎  (⏎    [key] => abc`.
  - Ruby, after an `=`: `credentials=#<Creds key="abc">`.
  - Any scheme but `Bearer`, `Basic` and `Token`: `X-Api-Key: Digest hunter2`.

**A value's later lines get out unless they're indented further than its field's line.** They aren't when each starts with a timestamp or a colour code, or a YAML list's dashes are level with its name. Even indented lines get out after a coloured `pwd: |␛[0m`, a header's `Cookie: | # note`, or a line that ends with `pwd :=`, `pwd=\` or `token: Bearer`.

**A token with no field's name passes if it has no known shape or is cut too short,** even as the user name in `https://abc123@host`. So does its tail, if a line break or any other byte splits it.

**An address's password that isn't escaped may be taken for a path or the address's end.** All of it gets out of `db://ann:12/ab@host` and `db://ann:a<b@host`, and the end of it from `db://ann:a@b/c@host`. One that has a colour code in it passes too, and so does the one in `ann:a@tcp(db)`.

**Other spellings aren't read.** The cards in `%204111111111111111` and `4111+1111+1111+1111` pass, and so does a card or a token after rsyslog's `#011` or `#012`. SSH2 keys, PuTTY keys and percent-encoded keys, as in `-----BEGIN%20PRIVATE%20KEY-----`, pass too.

**The end of a private key gets out if 50 lines in a row don't look like a key's.** That happens if a long key is wrapped at fewer than 60 characters or written in hex of one case, or if 50 other lines come between two of its own. If two keys are printed at once, the first END marker ends both, and the rest of the other gets out.

**`Finish` isn't a flush.** Feeding may go on after it, but a secret that it cuts in two isn't recognized. And a secret that follows straight on from the last stream's mask is dropped with no mask of its own.

## What's masked by mistake
- **Masked JSON may no longer parse.** A bare value such as `null` gets a mask with no quotes. And the quote after an empty value at the end of a string opens a value, so `{"url":"/a?token=","n":1}` gives `{"url":"/a?token="█":1}`.
- **Indented lines can be taken for a value,** as a stack trace is after `bad token:`. So can right-aligned lines, without bound. After `ERROR bad token: can't parse`, every line such as ` INFO ok` is hidden until one starts with no blank.
- **A stray BEGIN marker hides the rest of its line and the next 50 lines.** Another marker, a long token, base64 data or a long path can start the 50 again, so a log that has such a line in every 50 stays hidden. `Status().InsideKey` says whether a key is open.
- **A number after a card often makes a longer card by chance,** which hides the last four digits or shows others. With `-last4`, `4012888888881881 26.50` gives `█81 26.50`.
- **A holding limit of a few bytes masks the starts of ordinary words,** since they could become tokens. With a limit of 0, `go` gives `█o`.

## What's proved
[rules/](rules) says which bytes are secret, which are in doubt and what's counted. The library is proved to follow it, and [proved.stet](proved.stet) has what that means for a whole stream. A secret that the rules miss still gets out, and where a field's value ends is [mostly just tested](#where-the-proofs-stop).

For any input, chunks, limit and added prefixes, with a card's last four digits shown or not:
- **Cuts make no difference** to the text or the counts, and nor does the skipping that makes it fast.
- **All that the rules find is masked,** with one mask for each run of such bytes. Every other byte passes unchanged and in order, unless it's doubtful text that outgrew the limit, which is counted as an overflow. A mask is the same whatever it replaces, and nothing that has been sent turns out later to be secret.
- **Cards, passwords in web addresses, private keys and sensitive field names are found exactly as NOTES.md says.** That includes fractions, a card after a spelled quote, where a key ends, and colour codes and spelled quotes between a name and its `=` or `:`.
- **Showing a card's last four digits lets out nothing else,** even under a small limit, and the six kinds are counted the same.
- **Those digits do show,** unless an overflow, another secret or another card's mask covers them.
- **Shapes add the bytes of their tokens to what's found, and nothing else.** No part of such a token gets out, however long it is. More prefixes only find more, and neither shapes nor prefixes change the counts of the five other kinds.
- **Added prefixes are refused exactly when** one is bad or there are more than 32.
- **An unfinished value's later lines are masked as NOTES.md says,** however many there are, and however deeply such values are nested.
- **The counts are the rules' counts.** A field's value counts once, under its name's kind, if any of it is found to be secret.
- **Only doubtful text is held,** from its first byte that isn't masked anyway. Between calls that's no more than the limit, and nothing after a line feed.
- **Feeding always ends,** and no index or sum can panic.

As a check on the rules themselves, it's also proved that these never get out, whatever text is around them:
- A prefixed token, a JWT, or the token after `Bearer` and a space, if no letter or digit comes before the prefix, `eyJ` or `Bearer`.
- A card that has no digit after it, and neither a digit nor a digit and a `.` before it. If its last four digits are shown, that's all of it before them.
- The password in `://user:password@`. Neither part may have whitespace, a control byte or any of `"<>/`, and the user name may not have any of `:[?#`. The password may not start like a port, with digits and then `?` or `#`.
- A key of any length, from its BEGIN marker to its END marker, if it never has 50 lines in a row without key text or a BEGIN marker, and no other key is open when it begins.
- A sensitive field's quoted value, at least up to its next such quote, backslash or line break, if only blanks come between the `=` or `:` and the opening quote.
- A sensitive field's bare value, at least up to its first blank, line break, quote, backslash or any of `&,}]`. Only blanks may come between the `=` or `:` and the value, and it may not start with `=`, `>` or the escape byte.
- The lines under a sensitive field, but for their indents and endings, for as long as they're indented further than its line. After the `=` or `:` and any blanks, the field's own line has to have just one of these: nothing, one opening bracket, a `|` or `>` and any of `+`, `-` and digits, or a string that's still open and has no backslash or second such quote.
- A value that starts with `&`, `!` or `#` after a `:` and blanks, at least up to a backslash or the end of its line. If it has no backslash, that goes for the lines under it too, as above.

These are proved too:
- Any BEGIN marker leaves a key open, whatever came before it. No key is still open after 51 line feeds with no key text or BEGIN marker among them.
- A name of letters that's sensitive by itself stays so with other words before it, as in `STANDBY_PASS`.
- Any name that has `password_` with no `.` after it is sensitive.
- A sensitive name stays so with `\x22` or `\u0022` before its `=` or `:`.

### Where the proofs stop
- **The rules leave it to the code, in [field_value.stet](recognizers/field_value.stet) and [extent.stet](recognizers/extent.stet), to say where a field's value starts and ends on its own line,** whether it's unfinished, and which of its bytes are in doubt. So a slip there would be in the rules too, and could mask too little or too much. For the plain forms above, it's proved not to mask too little.
- **That rules/ says what NOTES.md does is for a reader to judge.** Even the checks above take from rules/ what a card, a key's marker, key text and a sensitive name are. The tests' model was written apart from it, and agrees with the library.
- A whole stream runs from a new masker to its first `Finish`. The library still follows the rules after that, but the claims that a secret never gets out are only about such a stream.
- The proofs cover the Stet library, and none of the Go. They suppose that a stream is under 2^56 bytes, and that memory doesn't run out.

## What's only tested
These are tested, and not proved:
- The rest of the rules for a field's value: where it ends, which other values are unfinished, escapes, doubled quotes, a shell's apostrophes, prefixes such as `b'`, brackets, `Secret {`, headers, `=>`, `Bearer`, `Basic` and `Token`, colour codes after the `=` or `:`, the rest of a line after 16 open values, and when its doubt ends.
- How a value is read in a CSV cell or with spelled quotes. So it's only tested that a password in JSON stays hidden there, or in a JSON string, whatever is in it.
- Which prefixes are built in, and the place that a refusal gives.
- That following a bracket partway through a value never ends it sooner.
- That ordinary text is skipped, and that a byte's work doesn't grow with its line, on hostile lines of 8 MiB.
- The Go package and the command, including use from several goroutines, and the Go example above.

The tests compare generated streams, cut at random, with a [plain model](tests/model.tests) that sees the whole text. They also plant secrets after random text and look for any part of them in the output, and check that the log comes back after any text and that printed fractions pass. [Others](tests/printed.tests) quote random passwords as Go, Python, Rust, shells, SQL, YAML, CSV and access logs do, and expect just the value to be masked.
