#!/bin/sh
# Builds the library for Go, and runs the Go tests against it. It runs in the package's folder.
set -e

stet build quietpeer.stet --lib c -o hosts/go/lib
cd hosts/go
go vet ./...

# Most of the parallel tests just sleep, so they needn't wait for a processor each.
go test -race -count=1 -parallel 16 ./...
