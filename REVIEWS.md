# Reviews

In these, `█` is the mask, `⏎` is a line feed, and `␛` is the escape byte.

## 2027-01-07, a second look (01eb26a)
**Two bugs found.** Both let out part or all of a field's value, against a rule in NOTES.md. They're with the default settings, on a release build.

### Bugs, worst first
1. **A doubled quote ends a value if its quotes are escaped, as they are in any JSON or logfmt message.** The first three inputs are as Go's `slog` writes a connection string and a line of TOML. The last is as Python's `repr` writes some SQL.

   | In | Right answer | What it gave |
   |-|-|-|
   | `{"msg":"password = \"\"\"hunter2\"\"\""}` | `{"msg":"password = \"█\""}` | The input unchanged, with no count |
   | `{"msg":"Server=db;Password=\"ab\"\"cd;ef\";Pooling=true"}` | `{"msg":"Server=db;Password=\"█\";Pooling=true"}` | `{"msg":"Server=db;Password=\"█\"\"cd;ef\";Pooling=true"}` |
   | `msg="password = \"\"\"hunter2\"\"\""` | `msg="password = \"█\""` | The input unchanged, with no count |
   | `'UPDATE "user" SET password=\'it\'\'s me\''` | `'UPDATE "user" SET password=\'█\''` | `'UPDATE "user" SET password=\'█\'\'s me\''` |

   Each should count 1 password. NOTES.md says that a value's quotes "may be escaped to any depth", and that a quote doesn't close it if it's doubled. Unescaped, `password = """hunter2"""`, `Password="ab""cd;ef"` and `password='it''s'` are masked whole. The same rule's shell apostrophe fails in this way too: `PASSWORD=\'it\'\\\'\'s ok\'` should give `PASSWORD=\'█\'`, and gave `PASSWORD=\'█\'\\\'\'s ok\'`.
2. **A closing bracket of the wrong kind is taken for the match, and the rest of the value gets out.** The second input is as Go's `%+v` prints a struct.

   | In | Right answer | What it gave |
   |-|-|-|
   | `credentials=Login(pin=x7]q, key=hunter2) ok` | `credentials=█ ok` | `credentials=█ key=hunter2) ok` |
   | `{Credentials:{Pin:x7]q Key:hunter2} Port:5}` | `{Credentials:█ Port:5}` | `{Credentials:█ Key:hunter2} Port:5}` |
   | `credentials=Login(pin=x7]q,⏎  key=hunter2)` | `credentials=█⏎  █` | `credentials=█⏎  key=hunter2)` |

   Each counts 1 token, so the line looks dealt with. NOTES.md says that a `[`, `{` or `(` "is followed to its match", and a `]` isn't the match of a `(` or a `{`. A `}` closes a `[` likewise. Without the `]`, such values are masked whole. With 20,000 random pins of 16 printable characters, none a brace or a quote, the Go struct let out its key 13% of the time.

tests/model.tests reads both cases as the library does, so comparing with it can't show either.

### What else was tried
- **Values:** each rule in NOTES.md against the code, and 1.9 million short values of quotes, backslashes and brackets, both plain and in a JSON string. Only bug 1 and gap 2 let out the end of one in JSON alone.
- **Chunks:** 200,000 mixed streams with odd bytes, eight limits and added prefixes, placed against unreadable pages and cut in two or into bytes. All agreed. One chunk of over 4 GiB came out right.
- **Time:** 288 repetitive lines of 4 MiB, most with a secret or doubt left open, under limits of 4096 and 2^30. None took over 1.2 s.
- **Go:** `Close` while other goroutines feed, under the race detector, the package's tests under cgo's strictest pointer checks, and a chunk that lies in a struct with pointers.
- **logmask:** a full disk, bad flags, being killed halfway through a card, and running out of memory with text in doubt. None let out held text.

### More gaps for the owner to decide, worst first
1. **One error can hide the log until the next error, if the levels are right-aligned.** After `ERROR bad token: can't parse`, all of 100,000 lines that start with ` INFO` were masked. The apostrophe leaves the value unfinished, and the space is an indent. That follows the rules, but README.md only warns of a stack trace, and there's no bound like a key's 50 lines.
2. **Python's escaped apostrophe ends a value in a JSON string, if a symbol follows.** `{"msg":"pwd='a\\'!b\"c'"}` gives `{"msg":"pwd='█'!b\"c'"}`. Outside JSON, `pwd='a\'!b"c'` is masked whole.
3. **More forms get a mask and a count while the secret passes beside it.**

   | Source | In | Out |
   |-|-|-|
   | A Node buffer | `password: <Buffer 68 75 6e>` | `password: █ 68 75 6e>` |
   | A Node object | `credentials: [Object: null prototype] { key: 'abc' }` | `credentials: █ { key: 'abc' }` |
   | Ruby's `inspect` | `credentials: #<Creds key="abc">` | `credentials: █ key="abc">` |
   | PHP's `print_r` | `[credentials] => Array⏎  (⏎    [key] => abc` | `[credentials] => █⏎  (⏎    [key] => abc` |
   | A YAML comment | `credentials: # prod⏎  key: abc` | `credentials: █ prod⏎  key: abc` |
   | A shell's escaped space | `PASSWORD=ab\ cd` | `PASSWORD=█ cd` |
4. **More spellings pass whole.** .NET writes a quote as `\u0022`, which lets out a quoted field's value and a quoted card. After rsyslog's `#011` and `#012`, a card or a `ghp_` token passes. So does a percent-encoded key, as in `key=-----BEGIN%20PRIVATE%20KEY-----%0AMIIE`.

## 2027-01-07, after the last four digits (cfb411f)
**No bug found.** No answer broke a rule in README.md or NOTES.md, but the gaps at the end could hurt a user.

### What was tried
All of it was on a release build, through logmask or the Go package.
- **Cards:** 30,000 cards and short numbers run together, with the setting on and off and limits of 23 and 4096. The text matched a model written for this review. Also cards inside other secrets, and masked text masked again.
- **Values:** about 150 lines by hand, and 3,000 random passwords in each of 30 or so real spellings, such as nested JSON, Python, YAML, shell, SQL, CSV and logfmt. Colour codes around the separator changed nothing in 100,000 generated fields.
- **Keys:** four kinds from openssl, as they are, twice, with CRLF, in JSON, behind timestamps and cut short.
- **Time:** 130,000 repetitive inputs of 64 KiB, none of which took over 0.1 s, and a log of 285 MB with `-last4`, which came out right in 13 s.
- **Go:** odd limits and prefixes, feeding after `Finish`, 16 goroutines on one masker, and 20,000 maskers open at once. Memory stayed flat over 5 million calls.

### Gaps for the owner to decide, worst first
The limits that NOTES.md lists as accepted aren't repeated, unless they cost more than it shows.

1. **JSON in a CSV log lets out a whole password that starts with a symbol.** `a,"{""password"":""$ecret1""}",b` passes unchanged, with no count, since the doubled quote is read as an empty value. So does every bcrypt hash, as in `""password_hash"":""$2b$12$…""`. With `secret1` it's masked. NOTES.md accepts that a quote and a symbol end a value, but its examples only lose a tail.
2. **Something else is masked and counted, and the secret gets out beside it.** The line looks safe, and so do the counts.

   | Source | In | Out |
   |-|-|-|
   | YAML in a JSON string | `{"cfg":"password:\n  hunter2"}` | `{"cfg":"password:█  hunter2"}` |
   | A YAML anchor, from PyYAML | `credentials: &id001⏎  key: hunter2` | `credentials: █⏎  key: hunter2` |
   | A YAML tag, from PyYAML | `password: !!binary \|⏎  aHVudGVyMg==` | `password: █ \|⏎  aHVudGVyMg==` |
   | PHP's `var_dump` on one line | `["password"]=> string(7) "hunter2"` | `["password"]=> █ "hunter2"` |
   | A scheme but `Bearer` or `Basic` | `X-Api-Key: Token hunter2` | `X-Api-Key: █ hunter2` |
3. **The rest of a long or spaced value gets out.** `password: correct horse battery`, which is plain YAML, gives `password: █ horse battery`. Python's `pprint` splits a long value into quoted pieces on indented lines, and only the first is masked.
4. **A number after a card often hides its last four digits, or shows what look like others.** The two make a longer card by chance. With `-last4`, `4012888888881881 26.50` gives `█81 26.50`, and `4619 9562 0634 6288 2027-01-07` gives `█2027-01-07`. Support then can't find the payment, which is what the ticket is for. NOTES.md has the rule, but not how often it bites. Of 20,000 random cards, it was 10% before ` 200 OK`, and for cards in groups, 7% before ` 12/27` and 22% before ` 2027-01-07`. A comma between them stops it.
5. **Gaps that README.md or NOTES.md names, and that the owner isn't recorded as accepting.** Each lets a secret out, as they say:
   - `--password hunter2` and `<password>hunter2</password>`.
   - Later lines that aren't indented further: `secrets:⏎- hunter2`, and `10:00 password: |⏎10:00   hunter2`.
   - An escaped colour code: `\u001b[36mpassword\u001b[0m=hunter2`.
   - A token that a line break splits.
   - The end of a long key that's wrapped at under 60 characters, even with its END marker: 3,200 characters wrapped at 48 were masked for only 50 lines.
6. **Two common spellings that neither page names pass whole.** One is nginx's `\x22` for a quote, as in `{\x22password\x22:\x22hunter2\x22}`, which also lets out a card or a `ghp_` token straight after it. The other is a name and a value in separate fields, as in Kubernetes' `{"name":"DB_PASSWORD","value":"hunter2"}`.
7. **A masker that's used again after `Finish` can drop a secret with no mask in its place,** since finds that touch across it share one. After a stream `token=a`, a stream that's just a `ghp_` token gives no text at all. After `pwd=a`, `4012888888881881 paid` gives `1881 paid` with the setting on. The counts are right.
8. **`math.MaxInt` can't be used to mean "no limit".** Any limit over 2^56 is refused, with the compiler's words: `Where at masker.stet:85: the host's value isn't a valid Size`. No page gives that bound.
