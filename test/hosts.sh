#!/bin/sh
# Builds the library for Go, and runs the Go tests. It runs in the project's folder.
set -e

stet build --lib c masker.stet -o go/masker/lib
cd go
go vet ./...
go test -count=1 ./...
