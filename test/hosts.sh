#!/bin/sh
# Builds the library for Go, and runs the Go tests against it. It runs in the package's folder.
set -e

stet build quietpeer.stet --lib c -o hosts/go/lib
cd hosts/go
go vet ./...
go test -race -count=1 ./...
