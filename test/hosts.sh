#!/bin/sh
# Builds the library for Go, and runs the Go tests and the command. It runs in the project's folder.
set -e

stet build --lib c masker.stet -o go/masker/lib
cd go
go vet ./...
go test -count=1 ./...

go build -o ../tmp/logmask ./cmd/logmask
cd ..
printf 'paid by 4111 1111 1111 1111\n' | tmp/logmask > tmp/sent 2> tmp/counts
test "$(cat tmp/sent)" = 'paid by [REDACTED]'
grep -q '"cards":1' tmp/counts
