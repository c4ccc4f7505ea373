#!/bin/sh
# Builds the library for Go, and runs the Go tests.
set -e

stet build --lib c linksizer.stet -o go/lib
cd go
go vet ./...
go test -count=1 ./...
