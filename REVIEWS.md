# Reviews

In these, `█` is the mask, `⏎` is a line feed, and `␛` is the escape byte.

## 2027-01-07, after the last four digits (cfb411f)
**No bug found.** No answer broke a rule in README.md or NOTES.md, but the gaps at the end could hurt a user.

### What was tried
All of it was on a release build, through logmask or the Go package.
- **Cards:** 30,000 cards and short numbers run together, with the setting on and off and limits of 23 and 4096. The text matched a model written for this review. Also cards inside other secrets, and masked text masked again.
- **Values:** about 150 lines by hand, and 3,000 random passwords in each of 30 or so real spellings, such as nested JSON, Python, YAML, shell, SQL, CSV and logfmt. Colour codes around the separator changed nothing in 100,000 generated fields.
- **Keys:** four kinds from openssl, as they are, twice, with CRLF, in JSON, behind timestamps and cut short.
- **Time:** 130,000 repetitive inputs of 64 KiB, none of which took over 0.1 s, and a log of 285 MB with `-last4`, which came out right in 13 s.
- **Go:** odd limits and prefixes, feeding after `Finish`, 16 goroutines on one masker, and 20,000 maskers open at once. Memory stayed flat over 5 million calls.

### Gaps for the owner to decide, worst first
The limits that NOTES.md lists as accepted aren't repeated, unless they cost more than it shows.

1. **JSON in a CSV log lets out a whole password that starts with a symbol.** `a,"{""password"":""$ecret1""}",b` passes unchanged, with no count, since the doubled quote is read as an empty value. So does every bcrypt hash, as in `""password_hash"":""$2b$12$…""`. With `secret1` it's masked. NOTES.md accepts that a quote and a symbol end a value, but its examples only lose a tail.
2. **Something else is masked and counted, and the secret gets out beside it.** The line looks safe, and so do the counts.

   | Source | In | Out |
   |-|-|-|
   | YAML in a JSON string | `{"cfg":"password:\n  hunter2"}` | `{"cfg":"password:█  hunter2"}` |
   | A YAML anchor, from PyYAML | `credentials: &id001⏎  key: hunter2` | `credentials: █⏎  key: hunter2` |
   | A YAML tag, from PyYAML | `password: !!binary \|⏎  aHVudGVyMg==` | `password: █ \|⏎  aHVudGVyMg==` |
   | PHP's `var_dump` on one line | `["password"]=> string(7) "hunter2"` | `["password"]=> █ "hunter2"` |
   | A scheme but `Bearer` or `Basic` | `X-Api-Key: Token hunter2` | `X-Api-Key: █ hunter2` |
3. **The rest of a long or spaced value gets out.** `password: correct horse battery`, which is plain YAML, gives `password: █ horse battery`. Python's `pprint` splits a long value into quoted pieces on indented lines, and only the first is masked.
4. **A number after a card often hides its last four digits, or shows what look like others.** The two make a longer card by chance. With `-last4`, `4012888888881881 26.50` gives `█81 26.50`, and `4619 9562 0634 6288 2027-01-07` gives `█2027-01-07`. Support then can't find the payment, which is what the ticket is for. NOTES.md has the rule, but not how often it bites. Of 20,000 random cards, it was 10% before ` 200 OK`, and for cards in groups, 7% before ` 12/27` and 22% before ` 2027-01-07`. A comma between them stops it.
5. **Gaps that README.md or NOTES.md names, and that the owner isn't recorded as accepting.** Each lets a secret out, as they say:
   - `--password hunter2` and `<password>hunter2</password>`.
   - Later lines that aren't indented further: `secrets:⏎- hunter2`, and `10:00 password: |⏎10:00   hunter2`.
   - An escaped colour code: `\u001b[36mpassword\u001b[0m=hunter2`.
   - A token that a line break splits.
   - The end of a long key that's wrapped at under 60 characters, even with its END marker: 3,200 characters wrapped at 48 were masked for only 50 lines.
6. **Two common spellings that neither page names pass whole.** One is nginx's `\x22` for a quote, as in `{\x22password\x22:\x22hunter2\x22}`, which also lets out a card or a `ghp_` token straight after it. The other is a name and a value in separate fields, as in Kubernetes' `{"name":"DB_PASSWORD","value":"hunter2"}`.
7. **A masker that's used again after `Finish` can drop a secret with no mask in its place,** since finds that touch across it share one. After a stream `token=a`, a stream that's just a `ghp_` token gives no text at all. After `pwd=a`, `4012888888881881 paid` gives `1881 paid` with the setting on. The counts are right.
8. **`math.MaxInt` can't be used to mean "no limit".** Any limit over 2^56 is refused, with the compiler's words: `Where at masker.stet:85: the host's value isn't a valid Size`. No page gives that bound.
