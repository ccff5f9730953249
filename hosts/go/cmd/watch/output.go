package main

import (
	"bytes"
	"io"
)

// heldOutput keeps what's written to it until it's flushed.
type heldOutput struct {
	out   io.Writer
	lines [][]byte
}

func (h *heldOutput) Write(line []byte) (int, error) {
	h.lines = append(h.lines, bytes.Clone(line))
	return len(line), nil
}

func (h *heldOutput) flush() {
	for _, line := range h.lines {
		h.out.Write(line)
	}
	h.lines = nil
}
