# Notes

## What must always hold
1. No part of a recognized secret is released. That includes a token of a known shape, whatever its length and the holding limit, a key of any length whose lines are key text, and a value of any number of lines, of whose later lines only the indents, blank lines and line endings get out. The one exception is a card's last four digits, and any space or hyphen among them, if the masker was made to show them.
2. Where the chunks are cut makes no difference to the text or the counts.
3. Finds that overlap become one mask, and every other byte passes unchanged and in order.
4. Text is held only while it's in doubt, so a finished line never waits.
5. No more than the holding limit is ever held. Doubtful text that outgrows it is masked.
6. Each secret is counted once, under its kind.
7. No input crashes the shipper.
8. A shape or an added prefix only ever finds more. Every byte that's found to be secret without it still is, and the five other kinds of secret are counted the same.
9. The error for a refused prefix never holds its text.
10. Showing a card's last four digits lets out nothing else, and the six kinds of secret are counted the same.
11. Whatever printable characters a password has, none of it gets out if it's a sensitive field's string in valid JSON that's then put in a JSON string or a CSV cell, or has its quotes spelled `\x22` or `\u0022`. This is about JSON that has nothing but spaces around its `:`, since an escaped tab or line break isn't a blank.

## Other rules
Where text can be read two ways, these lean toward masking more.

**Masks and counts**
- Finds that touch share a mask too. Each find counts, so `password=4111111111111111` is a password and a card. A card that overlaps one already counted isn't counted again.
- The limit counts held bytes, and may be 0. Bytes that are already known to be secret aren't held, so a value or a key can be any length.
- Doubt that outgrows the limit is masked to its end and counts as one overflow, as well as any secret that it turns out to be.
- `Finish` settles doubt as a line break would. Feeding may go on after it, but a secret that it cuts in two isn't recognized as one, and finds that touch across it share a mask.
- If logmask can't read its input, it drops what's still in doubt and exits with 1.

**Field names**
- A name is letters, digits, `_`, `-` and `.`. It's sensitive if its letters alone, in either case, end with one of these:
  - Passwords: password, passwords, passwordconfirmation, passwordhash, passwd, passphrase, pwd and pass. But a name isn't sensitive if it ends with the whole word bypass or compass, as `cacheBypass` does and `STANDBY_PASS` doesn't. Words are runs of letters, and a capital after a small letter starts one.
  - Tokens: token, secret, secrets, secretkey, secretkeybase, apikey, apikeys, accesskey, privatekey, encryptionkey, signingkey, credential, credentials, sessionid, and the headers authorization and cookie.
- A name that's not otherwise sensitive is a password's if it has `password_`, in any mix of cases, with no `.` anywhere after that. So `password_policy` is masked, and `password_reset.log:42` isn't.
- It's followed by `=` or `:`, perhaps after quotes, backslashes, blanks or `]`. A quote there may be spelled `\x22` or `\u0022`, and if one is, a backslash may be `\x5C`. An `=` or `>` just after that is part of the separator if a blank or a quote follows.
- A colour code ends a name, so `pass␛[0mword=a` is missed. A code between a `?` or `&` and a name makes it an ordinary field, whose value doesn't end at `&`.

**Field values**
- A value starts after any blanks. An empty one isn't a find. In `password= user=ann`, the value is `user=ann`.
- What starts like a colour code before a value is in doubt until its `m`. If it's broken off, as `␛[2K` is, it's the start of a bare value. A code after a `>`, `=` or backslash that turns out to start the value is part of the value.
- A quoted value keeps its quotes, which may be escaped to any depth. A quote doesn't close it if it's escaped further, doubled, or followed by a letter or digit. Nor does a `'` that has backslashes or `"` and then another `'` after it, which is how a shell writes an apostrophe: `'it'\''s'`. Both hold at any depth, so long as the second quote isn't escaped less than the value's own: `\"a\"\"b\"` is one value, and `\"a\"` ends before a plain `"`.
- A field that has `\x22` or `\u0022` between its name and its `=` or `:`, or opening its value, is read as if each were `\"`, and each `\x5C` were `\\`. So `\x5C\x22` may open a value too. The capital `C` matters.
- But in such a field's double-quoted strings, a spelling is plain text if its backslash completes an escaped one of the string, as in `\u0022a\\\\x5C\u0022`. Otherwise a password could close its own string, against rule 11.
- If `""` stands between a name and its `=` or `:`, as in a CSV cell, the field is read as if each `""` were one quote and a lone `"` were ordinary text. But a value that opens with a lone `"` is read as any other is.
- A bare value ends at a blank, unless it's a header's. It also ends at `&` if its name follows `?` or `&`, and at `,`, `}` or `]` if its name is quoted and followed by `:`. A bare JSON value such as `null` gets a mask with no quotes.
- If a token field's bare value starts with the word `Bearer`, `Basic` or `Token`, in any mix of cases, and a blank follows, it goes on through those blanks and then ends as a bare value does. The word may touch a `=>` or `:=`, and colour codes may come after it and among the blanks. All of that is masked even if no token follows. A password field's value doesn't go on. Only `Bearer` starts a shape.
- A quote in a bare value ends it if a blank, `,`, `}`, `]`, `)` or the line's end follows. Any other opens a string that's part of the value. So does any quote inside its brackets, or after a `b` or `u` that starts the value, as in `Some(",a")` and `b')a'`.
- A `[`, `{` or `(` anywhere in a bare value is followed to its match, and the value then goes on under the rules that it had before. So `pwd=a(b` hides the rest of its line. A `[` straight after the escape byte doesn't start this, though it counts inside brackets. Parentheses only count there if the outermost bracket is one. A closing bracket that doesn't match the innermost open one is ordinary text. With more than 32 open at once, the value takes the rest of its line and is unfinished. A header's value that starts with `[` or `{` ends at a blank after the match.
- A bare value of only letters and digits also takes in one space and a `{` straight after it, which is followed likewise. That space is in doubt until the next byte.
- If a field starts while 16 values are still open, the rest of the line is masked, and is taken for an unfinished value. Values from earlier lines aren't among the 16.

**Values on later lines**
- For a field, a line ends at a line feed or a carriage return.
- A value is unfinished if its line ends before it begins, or while a quote or bracket of it is open. So is a bare value that's just `|` or `>` and then any of `+`, `-` and digits, whatever else is on its line.
- After a `:` and one or more blanks, a bare value that starts with `&`, `!` or `#` takes the rest of its line and is unfinished. That's so in a header or JSON too, but not after `:=`.
- It goes on as README.md says. Nothing else ends it but `Finish`, not even a closing quote or bracket.
- It counts once, if any of it is masked. Secrets inside it count as usual, and a private key there hides its indents and line endings too.

**Web addresses**
- An address starts at each `://` or `:\/\/`, and ends at a space, a byte below 32, `"`, `<`, `>` or the next address.
- Its password runs from the first `:` to the last `@` before the path, which starts at the first `/` after an `@`. So it may hold `?` and `#`, and in `db://ann:a@host?user=b@c` it takes in the host. But digits followed by `/`, `?` or `#` are a port, even with backslashes between. There's no password if one of those or a `[` comes before the `:`. Text after the `:` or an `@` is in doubt until that's settled.
- A user name passes, even if it's a token of no known shape, as in `https://abc123@host`.

**Cards**
- A card has 13 to 19 digits. None starts with 0, one that starts with 1 has 15, and one that starts with 2 has at least 16.
- It's made of whole runs of digits, joined by single spaces or hyphens, and each run but the last has at least four.
- A run also starts straight after `\x22` or `\u0022`, whether or not that backslash is escaped.
- A run of digits that comes straight after a digit and a `.` never starts a card, so the card in `v1.4111111111111111` passes. A later run may start one, and a card may be followed by a `.` and digits. Nothing else around it matters, so digits in a hex id are sometimes masked.

**A card's last four digits**
- They stay hidden if something else masks them, since rules 1 and 5 come first: another secret, as in `password=4012888888881881`, a card that overlaps theirs, or doubt that has outgrown the limit.
- Each of several overlapping cards is masked up to its own last four, whether or not it's counted. So `4242 4242 4242 4242 4242` gives `█4242`. A number after a card can make a longer card by chance: `4012888888881881 18` gives `█81 18`.
- The setting doesn't change what's in doubt, and a card is in doubt until the byte after it. So one that outgrows the limit is masked whole. The longest card takes 23 bytes.
- The four digits are held while their card could grow or they could be part of another, and count toward the limit. So there can be overflows that there wouldn't be with the setting off.

**Private keys**
- A marker is `-----BEGIN ` or `-----END `, then a label of capitals, digits and spaces that ends with `PRIVATE KEY` or `PRIVATE KEY BLOCK`, then `-----`. The two labels needn't match, and a BEGIN marker may share dashes with the END marker before it. Certificates and public keys pass.
- A key with no END marker ends as README.md says. Its last line is masked, with any carriage return, and that line's line feed passes. A BEGIN marker inside an open key isn't counted as another key.

**Tokens with a shape**
- README.md gives the three shapes, where they start, and what an added prefix may be. The blanks after `Bearer` are spaces and tabs.
- An escape lets a shape start even if its backslash is escaped too, as in `\\nghp_…`.
- Text is in doubt from a prefix's first letter, the `e` of `eyJ` or the first byte after `Bearer`'s blanks, until it's a token or can't become one. Dots after a whole JWT are a new stretch of doubt.
- Of overlapping shapes, the first to be recognized as the stream is read is counted, or the one that goes on further if that's a tie. A shape that only overlaps ones that weren't counted is counted.
- Repeats are among a masker's 32 added prefixes. A list that's too long is refused for its first bad prefix, or for its 33rd if none is bad.

**Limits that the owner has accepted**

In these, `█` is the mask, `⏎` is a line feed, and `␛` is the escape byte.
- Other names, such as `auth` and `password[0]`, pass.
- A quote with a symbol after it ends a value as above, so the `cd` gets out of `password=ab',cd` and `password="ab"!cd"`.
- An address's password that isn't escaped may be taken for a path or the address's end. All of it gets out of `db://ann:12/ab@host` and `db://ann:a<b@host`, and the end of it from `db://ann:a@b/c@host`.
- Other spellings aren't read, so these pass: the card in `%204111111111111111` and `4111+1111+1111+1111`, `password\u003da`, grep's `password␛[m␛[K=a`, an address's password with a colour code in it, `ann:a@tcp(db)`, and SSH2 and PuTTY keys.
- The first END marker ends two keys that are printed at once, and the rest of the other gets out.
- The quote after an empty value at the end of a JSON string opens a value, so `{"url":"/a?token=","n":1}` gives `{"url":"/a?token="█":1}`.
- The space after a word is in doubt, since `pwd: Secret {` takes it in. So with a limit of 0, `pwd=abc ok` gives `pwd=█ok` and counts an overflow.
- These values aren't unfinished, so their later lines get out: a coloured `pwd: |␛[0m`, a header's `Cookie: | # note`, and a line that ends with `pwd :=`, `pwd=\` or `token: Bearer`.
- A line with more than 16 open values always goes on, so the lines under it that are indented further are masked even if none was unfinished.
- A limit of a few bytes masks the starts of ordinary words as overflows, since they could become tokens. With a limit of 0, `go` gives `█o`.
- `--password hunter2`, XML elements and percent-encoded names are missed. So is a name that's itself a value, as in `{"name":"DB_PASSWORD","value":"hunter2"}`.
- `a,"pwd=""$a"""` looks like an empty value, and passes. So does a value that starts with a symbol in a CSV cell that has been escaped again, as in `\"\"pwd\"\":\"\"$a\"\"`.
- Python's escaped apostrophe ends a value in a JSON string if a symbol follows, so `{"msg":"pwd='a\\'!b\"c'"}` gives `{"msg":"pwd='█'!b\"c'"}`.
- These get a mask and a count while the secret passes beside it:
  - YAML in a JSON string: `{"cfg":"password:\n  hunter2"}`.
  - Node: `password: <Buffer 68 75 6e>` and `credentials: [Object: null prototype] { key: 'abc' }`.
  - PHP: `["password"]=> string(7) "hunter2"` and `[credentials] => Array⏎  (⏎    [key] => abc`.
  - Ruby, after an `=`: `credentials=#<Creds key="abc">`.
  - Any other scheme: `X-Api-Key: Digest hunter2`.
- Only the start of a spaced or split value is masked: `password: correct horse battery`, `PASSWORD=ab\ cd`, and the quoted pieces that Python's `pprint` puts on later lines.
- A card or a token passes after rsyslog's `#011` or `#012`, and so does a percent-encoded key, as in `-----BEGIN%20PRIVATE%20KEY-----`.
- These get out, as README.md says: later lines that aren't indented further, a value after an escaped colour code, the tail of a token that a line break splits, and the end of a long key that's wrapped at under 60 characters.
- An unfinished value hides right-aligned lines such as ` INFO ok` without bound.
- A number after a card often makes a longer card by chance, which hides the last four digits or shows others: `4012888888881881 26.50` gives `█81 26.50`.
- After `Finish`, a secret that follows straight on from the last stream's mask is dropped with no mask of its own.
- No holding limit means "no limit". One over 2^56, such as Go's `math.MaxInt`, is refused in the compiler's words.
