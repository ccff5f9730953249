//go:build !linux || 386

package main

import "net"

// dropCount can't say how many datagrams a socket has dropped on this system.
func dropCount(net.PacketConn) (count uint32, isKnown bool) { return 0, false }
