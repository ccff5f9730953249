#!/bin/sh
# Builds the library for Go, and runs the Go tests against it. It runs in the package's folder.
set -e

stet build quietpeer.stet --lib c -o hosts/go/lib
cd hosts/go
go vet ./...

# All of watch's tests in made-up time. The tag leaves out the two files that wait on the real clock.
go test -count=1 -tags simulated ./cmd/watch

# Every test under the race detector, except those that call longSimulation, which -short skips.
# Most of the parallel tests just sleep, so they needn't wait for a processor each. They need
# a thread each too, or busy simulations would make them wake late, and send at half their pace.
go test -race -short -count=1 -parallel 16 -cpu 16 ./...
