// Package masker masks passwords, tokens, card numbers and private keys in a stream of log bytes.
// It's a thin layer over the Stet library, which has to be built into lib/ first (see README.md).
package masker

// #cgo LDFLAGS: ${SRCDIR}/lib/libmasker.a
// #include <stdlib.h>
// #include "lib/masker.h"
import "C"

import (
	"bytes"
	_ "embed"
	"errors"
	"fmt"
	"runtime"
	"sync"
	"unsafe"
)

// Go's cache doesn't look at an archive in LDFLAGS. This makes it notice each new build of one.
//
//go:embed lib/libmasker.a
var _ string

// DefaultHoldLimit is a holding limit that real passwords and host names don't reach.
const DefaultHoldLimit = int(C.masker_default_hold_limit)

// ErrClosed is what a Masker returns after Close, or if New didn't make it.
var ErrClosed = errors.New("masker: closed")

// ErrPrefixes is wrapped by the error for a bad prefix, or too many.
var ErrPrefixes = errors.New("masker: prefixes refused")

// Counts says how many secrets of each kind have been masked. Finds that share a mask each count.
type Counts struct {
	// The values of fields such as "password".
	Passwords int64 `json:"passwords"`
	// The values of fields such as "token", "api_key" and "Authorization".
	Tokens       int64 `json:"tokens"`
	URLPasswords int64 `json:"url_passwords"`
	Cards        int64 `json:"cards"`
	PrivateKeys  int64 `json:"private_keys"`
	// Stretches of doubtful text that were masked because they outgrew the holding limit.
	Overflows int64 `json:"overflows"`
	// Tokens that are known by their shape, with or without a field's name.
	ShapedTokens int64 `json:"shaped_tokens"`
}

// Status describes a stream so far.
type Status struct {
	Counts Counts
	// How many bytes are being held back.
	Held int
	// Whether a private key has begun and not ended. All that's fed is masked until it does.
	InsideKey bool
}

// Options are what a Masker may be made with, besides its holding limit. All are off by default.
type Options struct {
	// More prefixes for tokens, as NewWithPrefixes takes them.
	Prefixes []string
	// Stop a card's mask just before its last four digits. They stay hidden if they're part of
	// another secret, or of doubtful text that outgrew the holding limit.
	ShowLastFour bool
}

// A Masker masks one stream. Goroutines may share it, but the order of its chunks is up to them.
type Masker struct {
	mutex sync.Mutex
	// The library keeps pointers into these, so they're in C's memory.
	heap   *C.masker_Heap
	handle *C.masker_Masker
	// Set once a call has stopped. Nothing is released after that.
	err error
}

// New returns a Masker that never holds back more than holdLimit bytes, which may be from 0 to
// 1<<56. Close it to free its memory.
func New(holdLimit int) (*Masker, error) {
	return NewWithPrefixes(holdLimit)
}

// NewWithPrefixes is like New, but its Masker also finds tokens that have one of up to 32 more
// prefixes. Each is 3 to 32 ASCII letters, digits, "_", "-" or ".", and starts with a letter.
// An error gives the first bad one's place, from 1, and never its text.
func NewWithPrefixes(holdLimit int, prefixes ...string) (*Masker, error) {
	return NewWithOptions(holdLimit, Options{Prefixes: prefixes})
}

// NewWithOptions is like New, with options that belong to this Masker alone and last after Finish.
func NewWithOptions(holdLimit int, options Options) (*Masker, error) {
	if holdLimit < 0 {
		return nil, fmt.Errorf("masker: the holding limit is negative: %d", holdLimit)
	}
	m := &Masker{
		heap:   (*C.masker_Heap)(C.calloc(1, C.sizeof_masker_Heap)),
		handle: (*C.masker_Masker)(C.calloc(1, C.sizeof_masker_Masker)),
	}
	if err := m.open(holdLimit, options); err != nil {
		m.Close()
		return nil, err
	}
	return m, nil
}

// open has the library make the handle.
func (m *Masker) open(holdLimit int, options Options) error {
	var pinner runtime.Pinner
	defer pinner.Unpin()
	texts := make([]C.masker_Bytes, len(options.Prefixes))
	for i, prefix := range options.Prefixes {
		data := unsafe.SliceData([]byte(prefix))
		pinner.Pin(data)
		texts[i] = C.masker_Bytes{data: (*C.uint8_t)(data), size: C.size_t(len(prefix))}
	}
	added := C.masker_BytesSlice{data: unsafe.SliceData(texts), size: C.size_t(len(texts))}

	// Go sees a union as bytes, and wouldn't align it.
	result := (*C.masker_MaskerOrRefusal)(C.calloc(1, C.sizeof_masker_MaskerOrRefusal))
	defer C.free(unsafe.Pointer(result))
	err := m.call(func() C.masker_TryStatus {
		return C.masker_try_Masker_with_options(m.heap, C.int64_t(holdLimit), added, C.bool(options.ShowLastFour), result)
	})
	if err != nil {
		return err
	}
	if result.kind != C.masker_MaskerOrRefusal_ok {
		return refusalError((*C.masker_Refusal)(unsafe.Pointer(&result.anon0)))
	}
	*m.handle = *(*C.masker_Masker)(unsafe.Pointer(&result.anon0))
	return nil
}

func refusalError(refusal *C.masker_Refusal) error {
	if refusal.kind == C.masker_Refusal_too_many_prefixes {
		const most = C.masker_max_added_prefixes
		return fmt.Errorf("%w: prefix %d is over the limit of %d", ErrPrefixes, most+1, most)
	}
	place := *(*C.int64_t)(unsafe.Pointer(&refusal.anon0))
	return fmt.Errorf(`%w: prefix %d must be 3 to 32 letters, digits, "_", "-" or ".", and start with a letter`, ErrPrefixes, place)
}

// Feed takes the stream's next chunk, and returns the masked text that's ready to be sent.
// It neither keeps nor changes the chunk.
func (m *Masker) Feed(chunk []byte) ([]byte, error) {
	input := C.masker_Bytes{data: (*C.uint8_t)(unsafe.SliceData(chunk)), size: C.size_t(len(chunk))}
	return m.text(func(list *C.masker_U8List) C.masker_TryStatus {
		return C.masker_try_Masker_feed(m.heap, m.handle, input, list)
	})
}

// Finish ends the stream, and returns the last of the masked text. Don't use it as a flush:
// a secret that's cut in two by Finish isn't recognized as one.
func (m *Masker) Finish() ([]byte, error) {
	return m.text(func(list *C.masker_U8List) C.masker_TryStatus {
		return C.masker_try_Masker_finish(m.heap, m.handle, list)
	})
}

// Status may be called at any point in the stream, and after Finish.
func (m *Masker) Status() (Status, error) {
	var status C.masker_Status
	err := m.call(func() C.masker_TryStatus {
		return C.masker_try_Masker_status(m.heap, m.handle, &status)
	})
	if err != nil {
		return Status{}, err
	}
	return Status{
		Counts: Counts{
			Passwords:    int64(status.counts.passwords),
			Tokens:       int64(status.counts.tokens),
			URLPasswords: int64(status.counts.url_passwords),
			Cards:        int64(status.counts.cards),
			PrivateKeys:  int64(status.counts.private_keys),
			Overflows:    int64(status.counts.overflows),
			ShapedTokens: int64(status.counts.shaped_tokens),
		},
		Held:      int(status.held),
		InsideKey: bool(status.is_inside_key),
	}, nil
}

// Close frees the Masker's memory, and drops any text that it still holds. It may be repeated.
func (m *Masker) Close() {
	m.mutex.Lock()
	defer m.mutex.Unlock()
	if m.heap == nil {
		return
	}
	C.masker_free_heap(m.heap)
	C.free(unsafe.Pointer(m.heap))
	C.free(unsafe.Pointer(m.handle))
	m.heap, m.handle = nil, nil
}

// text makes a call that returns bytes, and moves them into Go's memory.
func (m *Masker) text(export func(*C.masker_U8List) C.masker_TryStatus) ([]byte, error) {
	var text []byte
	err := m.call(func() C.masker_TryStatus {
		var list C.masker_U8List
		if status := export(&list); status != C.masker_RETURNED {
			return status
		}
		if list.size > 0 {
			text = bytes.Clone(unsafe.Slice((*byte)(list.data), list.size))
		}
		return C.masker_try_drop_U8List(m.heap, &list)
	})
	return text, err
}

// call enters the library. If the call stops, as for lack of memory, the stream's state is lost.
func (m *Masker) call(export func() C.masker_TryStatus) error {
	m.mutex.Lock()
	defer m.mutex.Unlock()
	if m.heap == nil {
		return ErrClosed
	}
	if m.err != nil {
		return m.err
	}

	// Why a call stopped belongs to the thread, so stay on one.
	runtime.LockOSThread()
	defer runtime.UnlockOSThread()
	if export() != C.masker_RETURNED {
		m.err = fmt.Errorf("masker: %s", C.GoString(C.masker_stopped()))
	}
	return m.err
}
