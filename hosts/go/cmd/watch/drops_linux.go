//go:build !386

package main

import (
	"net"
	"syscall"
	"unsafe"
)

// dropCount returns how many datagrams a socket has dropped.
func dropCount(socket net.PacketConn) (count uint32, isKnown bool) {
	conn, ok := socket.(syscall.Conn)
	if !ok {
		return 0, false
	}
	raw, err := conn.SyscallConn()
	if err != nil {
		return 0, false
	}

	// Package syscall lacks SO_MEMINFO and SK_MEMINFO_DROPS.
	const memInfo, drops = 55, 8
	var info [drops + 1]uint32
	var errno syscall.Errno
	err = raw.Control(func(fd uintptr) {
		size := uint32(unsafe.Sizeof(info))
		_, _, errno = syscall.Syscall6(syscall.SYS_GETSOCKOPT, fd, syscall.SOL_SOCKET, memInfo,
			uintptr(unsafe.Pointer(&info)), uintptr(unsafe.Pointer(&size)), 0)
	})
	return info[drops], err == nil && errno == 0
}
