package main

import (
	"errors"
	"io"
	"strings"
	"testing"
	"testing/iotest"

	"logmask/masker"
)

func TestShipsWhateverTheReadsReturn(t *testing.T) {
	for name, wrap := range map[string]func(io.Reader) io.Reader{
		"one byte at a time": iotest.OneByteReader,
		"data with the EOF":  iotest.DataErrReader,
	} {
		var sent strings.Builder
		counts, err := ship(&sent, wrap(strings.NewReader("a 4111111111111111\nb 42")), 64, masker.Options{})
		if err != nil || sent.String() != "a [REDACTED]\nb 42" || counts != (masker.Counts{Cards: 1}) {
			t.Errorf("%s: got %q, %+v and %v", name, sent.String(), counts, err)
		}
	}
}

func TestFailedReadReleasesNothingInDoubt(t *testing.T) {
	broken := errors.New("broken")
	var sent strings.Builder
	_, err := ship(&sent, io.MultiReader(strings.NewReader("a 4111 1111"), iotest.ErrReader(broken)), 64, masker.Options{})
	if err != broken || sent.String() != "a " {
		t.Errorf("got %q and %v", sent.String(), err)
	}
}

func TestFailedWriteIsReported(t *testing.T) {
	reader, writer := io.Pipe()
	reader.Close()
	if _, err := ship(writer, strings.NewReader("a\n"), 64, masker.Options{}); err != io.ErrClosedPipe {
		t.Errorf("got %v", err)
	}
}
