#!/bin/sh
# Builds the library for Go, and runs the Go tests against it. It runs in the package's folder.
set -e

stet build quietpeer.stet --lib c -o hosts/go/lib
cd hosts/go
go vet ./...

# These long simulations have one goroutine each, so the race detector would only slow them down.
simulations='TestWhateverThe|TestNoOnePause|TestASlowPipe|TestPausesInStep'
go test -count=1 -run "$simulations" ./...

# Most of the parallel tests just sleep, so they needn't wait for a processor each.
go test -race -count=1 -parallel 16 -skip "$simulations" ./...
