// Logmask stands in for a log shipper. It copies standard input to standard output with the secrets
// masked, and then writes their counts to standard error as JSON.
package main

import (
	"encoding/json"
	"errors"
	"flag"
	"fmt"
	"io"
	"os"

	"logmask/masker"
)

func main() {
	holdLimit := flag.Int("hold", masker.DefaultHoldLimit, "the most doubtful `bytes` to hold back")
	var options masker.Options
	flag.BoolVar(&options.ShowLastFour, "last4", false, "show each card's last four digits")
	// They aren't checked here, since flag's error would print a bad one, which may be a pasted token.
	flag.Func("prefix", "also mask tokens that start with this `text` (may be repeated)", func(prefix string) error {
		options.Prefixes = append(options.Prefixes, prefix)
		return nil
	})
	flag.Parse()
	if flag.NArg() > 0 {
		fmt.Fprintln(os.Stderr, "usage: logmask [-hold bytes] [-last4] [-prefix text]... < log")
		os.Exit(2)
	}

	counts, err := ship(os.Stdout, os.Stdin, *holdLimit, options)
	if err == nil {
		err = json.NewEncoder(os.Stderr).Encode(counts)
	}
	if err != nil {
		fmt.Fprintln(os.Stderr, "logmask:", err)
		if errors.Is(err, masker.ErrPrefixes) {
			os.Exit(2)
		}
		os.Exit(1)
	}
}

// ship sends each chunk's text as soon as it's ready. If reading fails, what's still in doubt is
// dropped, since it may be the first half of a secret.
func ship(destination io.Writer, source io.Reader, holdLimit int, options masker.Options) (masker.Counts, error) {
	m, err := masker.NewWithOptions(holdLimit, options)
	if err != nil {
		return masker.Counts{}, err
	}
	defer m.Close()

	send := func(text []byte, err error) error {
		if err == nil && len(text) > 0 {
			_, err = destination.Write(text)
		}
		return err
	}

	chunk := make([]byte, 64<<10)
	for {
		size, readErr := source.Read(chunk)
		if err := send(m.Feed(chunk[:size])); err != nil {
			return masker.Counts{}, err
		}
		if readErr == io.EOF {
			break
		}
		if readErr != nil {
			return masker.Counts{}, readErr
		}
	}
	if err := send(m.Finish()); err != nil {
		return masker.Counts{}, err
	}
	status, err := m.Status()
	return status.Counts, err
}
