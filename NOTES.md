# Notes

## What must always hold
1. No part of a recognized secret is released, whatever its length and the holding limit. That includes a token of a known shape, a key whose lines are key text, and a value of any number of lines, of whose later lines only the indents, blank lines and line endings get out.
2. Where the chunks are cut makes no difference to the text or the counts.
3. Finds that overlap or touch become one mask, and every other byte passes unchanged and in order.
4. Text is held only while it's in doubt, so a finished line never waits, and nor does a byte that's known to be secret.
5. No more than the holding limit is ever held. Doubtful text that outgrows it is masked.
6. Each secret is counted once, under its kind.
7. No input crashes the shipper.
8. A shape or an added prefix only ever finds more. Every byte that's found to be secret without it still is, and the five other kinds of secret are counted the same.
9. The error for a refused prefix never holds its text.
10. Showing a card's last four digits is the one exception to rule 1. It lets out nothing but those and any space or hyphen among them, and the six kinds of secret are counted the same.
11. Whatever printable characters a password has, none of it gets out if it's a sensitive field's string in valid JSON that's then put in a JSON string or a CSV cell, or has its quotes spelled `\x22` or `\u0022`. This is about JSON that has nothing but spaces around its `:`, since an escaped tab or line break isn't a blank.

## Other rules
Where text can be read two ways, these lean toward masking more. In the examples, `█` is the mask and `␛` is the escape byte (27). A blank is a space or a tab.

**Masks and counts**
- Each find counts, even if it shares a mask or lies inside another, so `password=4111111111111111` is a password and a card.
- Doubt that outgrows the limit is masked to its end and counts as one overflow, as well as any secret that it turns out to be.
- `Finish` settles doubt as a line break would, and ends any open key or value.

**Field names**
- A name is letters, digits, `_`, `-` and `.`. It's sensitive if its letters alone, in either case, end with one of these:
  - Passwords: password, passwords, passwordconfirmation, passwordhash, passwd, passphrase, pwd and pass. But a name isn't sensitive if it ends with the whole word bypass or compass, as `cacheBypass` does and `STANDBY_PASS` doesn't. Words are runs of letters, and a capital after a small letter starts one.
  - Tokens: token, secret, secrets, secretkey, secretkeybase, apikey, apikeys, accesskey, privatekey, encryptionkey, signingkey, credential, credentials, sessionid, and the headers authorization and cookie.
- A name that's not otherwise sensitive is a password's if it has `password_`, in any mix of cases, with no `.` anywhere after that. So `password_policy` is masked, and `password_reset.log:42` isn't.
- It's followed by `=` or `:`, perhaps after quotes, backslashes, blanks or `]`. An `=` or `>` just after that is part of the separator if a blank or a quote follows.

**Field values**
- A value starts after any blanks. An empty one isn't a find. In `password= user=ann`, the value is `user=ann`.
- A quoted value keeps its quotes, which may be escaped to any depth. A quote doesn't close it if it's escaped further, doubled, or followed by a letter or digit. Nor does a `'` that has backslashes or `"` and then another `'` after it, which is how a shell writes an apostrophe: `'it'\''s'`. Both hold at any depth, so long as the second quote isn't escaped less than the value's own: `\"a\"\"b\"` is one value, and `\"a\"` ends before a plain `"`.
- A bare value ends at a blank, unless it's a header's. It also ends at `&` if its name follows `?` or `&`, and at `,`, `}` or `]` if its name is quoted and followed by `:`.
- If a token field's bare value starts with a scheme, which is the word `Bearer`, `Basic` or `Token` in any mix of cases, and a blank follows, it goes on through those blanks and then ends as a bare value does. The word may touch a `=>` or `:=`, and colour codes may come after it and among the blanks. All of that is masked even if no token follows.
- A quote in a bare value ends it if a blank, `,`, `}`, `]`, `)` or the line's end follows. Any other opens a string that's part of the value. So does any quote inside its brackets, or after a `b` or `u` that starts the value, as in `Some(",a")` and `b')a'`.
- A `[`, `{` or `(` anywhere in a bare value is followed to its match, and the value then goes on under the rules that it had before. So `pwd=a(b` hides the rest of its line. A `[` straight after the escape byte doesn't start this, though it counts inside brackets. Parentheses only count there if the outermost bracket is one. A closing bracket that doesn't match the innermost open one is ordinary text. A header's value that starts with `[` or `{` ends at a blank after the match.
- A bare value of only letters and digits also takes in one space and a `{` straight after it, which is followed likewise. That space is in doubt until the next byte, so with a limit of 0, `pwd=abc ok` gives `pwd=█ok` and counts an overflow.

**Other ways to write a field's quotes**
- A field that has `\x22` or `\u0022` between its name and its `=` or `:`, or opening its value, is read as if each were `\"`, and each `\x5C` were `\\`. So `\x5C\x22` may open a value too. A `\x5C` may only stand before the `=` or `:` if a spelled quote does. The capital `C` matters.
- But in such a field's double-quoted strings, a spelling is plain text if its backslash completes an escaped one of the string, as in `\u0022a\\\\x5C\u0022`. Otherwise a password could close its own string, against rule 11.
- If `""` stands between a name and its `=` or `:`, as in a CSV cell, the field is read as if each `""` were one quote and a lone `"` were ordinary text. But a value that opens with a lone `"` is read as any other is.

**Colour codes in a field**
- A colour code is the raw escape byte, `[`, any digits and `;`, and then `m`.
- Codes may stand between a name and its `=` or `:`, and between that and the value or its opening quote. They pass unchanged, and the field is read as if they weren't there, so `␛[36mpassword␛[0m=hunter2` gives `␛[36mpassword␛[0m=█`.
- A code ends a name, so `pass␛[0mword=a` is missed. One between a `?` or `&` and a name makes it an ordinary field, whose value doesn't end at `&`.
- Once a value has begun, a code is part of it. So is one after a `>`, `=` or backslash that turns out to start the value.
- What starts like a code before a value is in doubt until its `m`. If it's broken off, as `␛[2K` is, it's the start of a bare value.

**Values on later lines**
- For a field, a line ends at a line feed or a carriage return, and its indent is the number of blanks that it starts with.
- A value is unfinished if its line ends before it begins, or while a quote or bracket of it is open. So is a bare value that's just `|` or `>` and then any of `+`, `-` and digits, whatever else is on its line.
- These take the rest of their line, and are unfinished too:
  - A bare value that starts with `&`, `!` or `#` after a `:` and one or more blanks, as YAML's anchor, tag or comment does in `password: !!binary |`. That's so in a header or JSON too, but not after `:=`.
  - A value with more than 32 brackets open at once.
  - The value of a field that starts while 16 others on its line are still open, even if none of those would have been unfinished.
- An unfinished value goes on through the following lines that are indented further than its field's line. Each keeps its indent and its line ending, unless a private key hides those, and the rest is masked. Empty and all-blank lines pass. The first other line ends the value, and a closing quote or bracket doesn't.
- It's counted if any of it is masked.

**Web addresses**
- An address starts at each `://` or `:\/\/`, and ends at a space, a byte below 32, `"`, `<`, `>` or the next address.
- Its password runs from the first `:` to the last `@` before the path, which starts at the first `/` after an `@`. So it may hold `?` and `#`, and in `db://ann:a@host?user=b@c` it takes in the host. But digits followed by `/`, `?` or `#` are a port, even with backslashes between. There's no password if one of those or a `[` comes before the `:`. Text after the `:` or an `@` is in doubt until that's settled.

**Cards**
- A card has 13 to 19 digits. None starts with 0, one that starts with 1 has 15, and one that starts with 2 has at least 16.
- It's made of whole runs of digits, joined by single spaces or hyphens, and each run but the last has at least four. A run also starts straight after `\x22` or `\u0022`, whether or not that backslash is escaped.
- A run of digits that comes straight after a digit and a `.` never starts a card, so the card in `v1.4111111111111111` passes. A later run may start one, and a card may be followed by a `.` and digits. Nothing else around it matters, so digits in a hex id are sometimes masked.
- A card is in doubt until the byte after it. One that overlaps a card already counted isn't counted again.

**Showing a card's last four digits**
- The card's mask stops just before the first of them, and they follow as they were written, so `4222 2222 2222 2` gives `█222 2`.
- They stay hidden if something else masks them, since rules 1 and 5 come first: another secret, as in `password=4012888888881881`, a card that overlaps theirs, or doubt that has outgrown the limit. The longest card needs a limit of 23.
- Each of several overlapping cards is masked up to its own last four, whether or not it's counted. So `4242 4242 4242 4242 4242` gives `█4242`.
- The four digits are held while their card could grow or they could be part of another, and count toward the limit. So there can be overflows that there wouldn't be with the setting off.

**Private keys**
- A marker is `-----BEGIN ` or `-----END `, then a label of capitals, digits and spaces that ends with `PRIVATE KEY` or `PRIVATE KEY BLOCK`, then `-----`. So certificates and public keys pass. The two labels needn't match, and a BEGIN marker may share dashes with the END marker before it. A BEGIN marker inside an open key isn't counted as another key.
- A key with no END marker ends with the 50th line in a row that has neither key text nor a BEGIN marker. For a key, a line ends at a line feed. That last line is masked, with any carriage return, and its line feed passes.
- Key text is a run of 60 or more letters, digits, `+`, `/` or `\` that has both a capital and a small letter. A key's short last line isn't key text, but is masked as one of the 50.

**Tokens with a shape**
- These are found wherever they stand, even inside other secrets. Token characters are ASCII letters, digits, `_` and `-`.
  - Prefixed: a prefix and all the token characters after it, if there are at least 20. The prefix is masked too, and its case matters. Built in are `ghp_`, `gho_`, `ghu_`, `ghs_`, `ghr_`, `github_pat_`, `glpat-`, `sk_live_`, `rk_live_`, `whsec_`, `sk-proj-`, `sk-ant-`, `xoxb-`, `xoxp-` and `AIza`.
  - JWT: `eyJ` and all the token characters and dots after it, less any dots at the end, if that leaves at least two dots.
  - Bearer: after `Bearer`, in any mix of cases, and one or more blanks, the whole run of token characters and `.~+/=%`, if it's at least 20 long.
- A prefix, `eyJ` or `Bearer` doesn't count straight after a letter or digit, unless that ends a colour code, `\n`, `\r`, `\t`, `\x22`, `\u` and four hex digits, or `%` and two. That's so even if the escape's backslash is escaped too, as in `\\nghp_…`.
- Text is in doubt from a prefix's first letter, the `e` of `eyJ` or the first byte after `Bearer`'s blanks, until it's a token or can't become one. Dots after a whole JWT are a new stretch of doubt.
- A shape is counted unless it overlaps one that already was. They're taken in the order that they're recognized as the stream is read, and in a tie the one that goes on further comes first.
