#!/bin/sh
# Builds the library for Go, and runs the Go tests and the command. It runs in the project's folder.
set -e

stet build --lib c masker.stet -o go/masker/lib
cd go
go vet ./...
go test -count=1 ./...

go build -o ../tmp/logmask ./cmd/logmask
cd ..
printf 'paid by 4111 1111 1111 1111\n' | tmp/logmask > tmp/sent 2> tmp/counts
test "$(cat tmp/sent)" = 'paid by [REDACTED]'
grep -q '"cards":1' tmp/counts

# Each kind comes a different number of times, so a count under the wrong name is noticed.
lines() { yes -- "$2" | head -n "$1"; }
{
  lines 1 'pwd=a'
  lines 2 'token=a'
  lines 3 'db://ann:a@host'
  lines 4 '4111111111111111'
  lines 5 '-----BEGIN PRIVATE KEY----- a -----END PRIVATE KEY-----'
  lines 7 'ghp_a1B2c3D4e5F6g7H8i9J0'
  lines 6 'db://ann:longer-than-the-limit-of-thirty-bytes'
} | tmp/logmask -hold 30 > tmp/sent 2> tmp/counts
test "$(cat tmp/counts)" = \
  '{"passwords":1,"tokens":2,"url_passwords":3,"cards":4,"private_keys":5,"overflows":6,"shaped_tokens":7}'
test "$(tail -n 1 tmp/sent)" = 'db://ann:[REDACTED]'

# A folder can't be read as input.
status=0
tmp/logmask < tmp > tmp/sent 2> tmp/counts || status=$?
test "$status" = 1

body=a1B2c3D4e5F6g7H8i9J0
echo "acme_$body hvs.$body" | tmp/logmask -prefix acme_ -prefix hvs. > tmp/sent 2> tmp/counts
test "$(cat tmp/sent)" = '[REDACTED] [REDACTED]'

printf 'acme_%s paid by 4012 8888 8888 1881' "$body" |
  tmp/logmask -last4 -hold 30 -prefix acme_ > tmp/sent 2> tmp/counts
test "$(cat tmp/sent)" = '[REDACTED] paid by [REDACTED]1881'
grep -q '"cards":1' tmp/counts

# A refused prefix is named by its place alone, and no log is written.
status=0
echo ok | tmp/logmask -prefix acme_ -prefix "acme_$body$body" > tmp/sent 2> tmp/error || status=$?
test "$status" = 2
test ! -s tmp/sent
grep -q 'prefix 2 ' tmp/error
test "$(grep -c "$body" tmp/error)" = 0

# README.md's Go program prints what's shown under it.
block() { sed -n '/^### From Go/,$p' README.md | sed '1,/^```'"$1"'$/d' | sed '/^```$/,$d'; }
block go > tmp/example.go
(cd go && go run ../tmp/example.go) > tmp/sent
block text | cmp - tmp/sent
