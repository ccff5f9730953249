//go:build !386

package main

import (
	"net"
	"testing"
)

func TestARealSocketsDropsAreCounted(t *testing.T) {
	socket, err := net.ListenUDP("udp", &net.UDPAddr{IP: net.IPv4(127, 0, 0, 1)})
	must(t, err)
	defer socket.Close()
	must(t, socket.SetReadBuffer(8<<10))

	for _, sent := range []int{2, 100} {
		for range sent {
			_, err := socket.WriteTo([]byte("ash"), socket.LocalAddr())
			must(t, err)
		}
		if count, isKnown := dropCount(socket); !isKnown || (count > 0) != (sent > 2) || count > 100 {
			t.Errorf("after %d datagrams, got %d drops (known: %v)", sent, count, isKnown)
		}
	}
}
