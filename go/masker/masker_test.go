package masker

import (
	"errors"
	"math"
	"slices"
	"strings"
	"sync"
	"testing"
)

const (
	sample       = "pwd=a pwd=b token=c db://ann:hunter2@host paid 4111 1111 1111 1111, \x00\xff, order 17"
	maskedSample = "pwd=[REDACTED] pwd=[REDACTED] token=[REDACTED] db://ann:[REDACTED]@host paid [REDACTED], \x00\xff, order 17"
)

var sampleCounts = Counts{Passwords: 2, Tokens: 1, URLPasswords: 1, Cards: 1}

func must[T any](value T, err error) T {
	if err != nil {
		panic(err)
	}
	return value
}

func mask(limit int, chunks ...string) (string, Counts) {
	return maskWith(must(New(limit)), chunks...)
}

// maskWith runs a whole stream through m, and closes it.
func maskWith(m *Masker, chunks ...string) (string, Counts) {
	defer m.Close()
	var text []byte
	for _, chunk := range chunks {
		text = append(text, must(m.Feed([]byte(chunk)))...)
	}
	text = append(text, must(m.Finish())...)
	return string(text), must(m.Status()).Counts
}

func TestEveryCut(t *testing.T) {
	for cut := range len(sample) + 1 {
		text, counts := mask(DefaultHoldLimit, sample[:cut], sample[cut:])
		if text != maskedSample || counts != sampleCounts {
			t.Errorf("cut at %d: got %q and %+v", cut, text, counts)
		}
	}
}

func TestOverflow(t *testing.T) {
	text, counts := mask(4, "a 41111, b")
	if text != "a [REDACTED], b" || counts != (Counts{Overflows: 1}) {
		t.Errorf("got %q and %+v", text, counts)
	}
}

func TestKeyAcrossChunks(t *testing.T) {
	m := must(New(DefaultHoldLimit))
	defer m.Close()
	first := must(m.Feed([]byte("a -----BEGIN PRIVATE KEY-----\nbm90")))
	during := must(m.Status())
	second := must(m.Feed([]byte("IGE=\n-----END PRIVATE KEY-----\n")))
	after := must(m.Status())
	if string(first) != "a [REDACTED]" || string(second) != "\n" {
		t.Errorf("got %q and %q", first, second)
	}
	if !during.InsideKey || after != (Status{Counts: Counts{PrivateKeys: 1}}) {
		t.Errorf("got %+v and %+v", during, after)
	}
}

func TestCallerMayReuseItsBuffer(t *testing.T) {
	m := must(New(DefaultHoldLimit))
	defer m.Close()
	buffer := []byte("id 4111")
	first := must(m.Feed(buffer))
	if held := must(m.Status()).Held; held != 4 {
		t.Errorf("held %d bytes", held)
	}
	clear(buffer)
	if text := string(first) + string(must(m.Feed(nil))) + string(must(m.Finish())); text != "id 4111" {
		t.Errorf("got %q", text)
	}
}

func TestLargestLimit(t *testing.T) {
	if text, _ := mask(1<<56, sample); text != maskedSample {
		t.Errorf("got %q", text)
	}
}

func TestBadLimits(t *testing.T) {
	for _, limit := range []int{-1, 1<<56 + 1, math.MaxInt} {
		if _, err := New(limit); err == nil {
			t.Errorf("the limit %d was accepted", limit)
		}
	}
}

const tokenBody = "a1B2c3D4e5F6g7H8i9J0"

func TestAddedPrefixesBelongToOneMasker(t *testing.T) {
	const line = "acme_" + tokenBody + " hvs." + tokenBody + "\n"
	var group sync.WaitGroup
	for _, prefix := range []string{"acme_", "hvs."} {
		group.Add(1)
		go func() {
			defer group.Done()
			m := must(NewWithPrefixes(DefaultHoldLimit, "ghp_", prefix))
			defer m.Close()
			want := strings.Replace(line, prefix+tokenBody, "[REDACTED]", 1)
			for range 500 {
				if text := string(must(m.Feed([]byte(line)))) + string(must(m.Finish())); text != want {
					t.Errorf("with %s, got %q", prefix, text)
				}
			}
			if counts := must(m.Status()).Counts; counts != (Counts{ShapedTokens: 500}) {
				t.Errorf("with %s, counted %+v", prefix, counts)
			}
		}()
	}
	group.Wait()
}

func TestShowingLastFourBelongsToOneMasker(t *testing.T) {
	var group sync.WaitGroup
	for show, want := range map[bool]string{true: "[REDACTED] card [REDACTED]1881", false: "[REDACTED] card [REDACTED]"} {
		group.Add(1)
		go func() {
			defer group.Done()
			m := must(NewWithOptions(DefaultHoldLimit, Options{Prefixes: []string{"acme_"}, ShowLastFour: show}))
			defer m.Close()
			for range 500 {
				start := must(m.Feed([]byte(" acme_" + tokenBody + " card 4012888888881881")))
				if text := string(start) + string(must(m.Finish())); text != " "+want {
					t.Errorf("with %t, got %q", show, text)
				}
			}
			if counts := must(m.Status()).Counts; counts != (Counts{Cards: 500, ShapedTokens: 500}) {
				t.Errorf("with %t, counted %+v", show, counts)
			}
		}()
	}
	group.Wait()
}

func TestRefusedPrefixes(t *testing.T) {
	for place, prefixes := range map[string][]string{
		"prefix 1 ":  {""},
		"prefix 2 ":  {"acme_", "acme_" + tokenBody + tokenBody},
		"prefix 3 ":  slices.Repeat([]string{"acme_", "acme_", "acme\xff"}, 20),
		"prefix 33 ": slices.Repeat([]string{"acme_"}, 33),
	} {
		m, err := NewWithPrefixes(DefaultHoldLimit, prefixes...)
		if m != nil || !errors.Is(err, ErrPrefixes) {
			t.Fatalf("%sgave %v", place, err)
		}
		if text := err.Error(); !strings.Contains(text, place) || strings.Contains(text, "acme") || strings.Contains(text, tokenBody) {
			t.Errorf("%sgave %v", place, err)
		}
	}
}

func TestUseAfterClose(t *testing.T) {
	m := must(New(DefaultHoldLimit))
	m.Close()
	m.Close()
	if text, err := m.Feed([]byte("a")); text != nil || !errors.Is(err, ErrClosed) {
		t.Errorf("got %q and %v", text, err)
	}
}

func TestEveryMethodOfAMaskerThatNewDidNotMake(t *testing.T) {
	var m Masker
	text, feedErr := m.Feed([]byte("a"))
	_, finishErr := m.Finish()
	_, statusErr := m.Status()
	m.Close()
	for _, err := range []error{feedErr, finishErr, statusErr} {
		if text != nil || !errors.Is(err, ErrClosed) {
			t.Errorf("got %q and %v", text, err)
		}
	}
}

func TestGoroutines(t *testing.T) {
	const goroutines, lines = 8, 500
	shared := must(New(DefaultHoldLimit))
	defer shared.Close()
	var group sync.WaitGroup
	for range goroutines {
		group.Add(1)
		go func() {
			defer group.Done()
			for range lines {
				if text := must(shared.Feed([]byte(sample + "\n"))); string(text) != maskedSample+"\n" {
					t.Errorf("the shared masker gave %q", text)
				}
				if text, _ := mask(DefaultHoldLimit, strings.SplitAfter(sample, " ")...); text != maskedSample {
					t.Errorf("a masker of its own gave %q", text)
				}
			}
		}()
	}
	group.Wait()
	if cards := must(shared.Status()).Counts.Cards; cards != goroutines*lines*sampleCounts.Cards {
		t.Errorf("counted %d cards", cards)
	}
}
