// Watch is a small membership daemon. Each UDP datagram that it gets is a heartbeat, and holds the
// sender's name and perhaps a run number, as in "ash run=7". It prints a line whenever a peer joins,
// is evicted, returns or restarts.
//
// It believes any datagram, so it's a demonstration, and isn't for an open network.
//
// A heartbeat passes through these files in turn:
//
//   - listener.go reads it, and notices when the daemon itself has been paused.
//   - membership.go keeps the list of members, and decides whom to evict.
//   - clocks.go gives it to the detector, on a clock that leaves those pauses out.
//   - gap.go decides how far that clock moves on after a pause, by the detector's rules in rules.go.
package main

import (
	"context"
	"flag"
	"io"
	"log"
	"net"
	"os"
	"os/signal"

	"quietpeer"
)

// serve reads heartbeats and reviews the peers until the context ends.
func serve(ctx context.Context, detector *quietpeer.Detector, socket net.PacketConn, out io.Writer, system system) error {
	// A round's lines are printed together at its end, where a slow output is seen as one pause. Between
	// reads, each wait could be too short to see, while the daemon fell ever further behind.
	held := &heldOutput{out: out}
	defer held.flush()

	clocks := newPeerClocks(detector)
	members := newMembership(clocks, held)
	listener := newListener(socket, system, detector.Settings().ExpectedSpacing, clocks.leaveOut)
	for ctx.Err() == nil {
		listener.makeRoom(members.known())
		now, err := listener.listen(members.heard)
		if err != nil {
			return err
		}
		if err := members.review(now); err != nil {
			return err
		}
		held.flush()
	}
	return nil
}

func run() error {
	settings := quietpeer.DefaultSettings()
	address := flag.String("listen", "127.0.0.1:7946", "the UDP address to listen on")
	flag.DurationVar(&settings.ExpectedSpacing, "spacing", settings.ExpectedSpacing, "how often peers are meant to send a heartbeat")
	flag.DurationVar(&settings.LongestStall, "longest-stall", settings.LongestStall, "the longest gap within a run that's learned, unless four spacings are longer")
	flag.DurationVar(&settings.StallMemory, "stall-memory", settings.StallMemory, "how long a stall is remembered for")
	flag.Parse()

	detector, err := quietpeer.New(settings)
	if err != nil {
		return err
	}
	defer detector.Close()

	socket, err := net.ListenPacket("udp", *address)
	if err != nil {
		return err
	}
	defer socket.Close()

	ctx, stop := signal.NotifyContext(context.Background(), os.Interrupt)
	defer stop()
	return serve(ctx, detector, socket, os.Stdout, realSystem)
}

func main() {
	if err := run(); err != nil {
		log.Fatal(err)
	}
}
