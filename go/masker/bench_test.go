package masker

import (
	"bytes"
	"fmt"
	"math/rand"
	"slices"
	"testing"
)

// A mix of JSON, logfmt and access lines, of which one in twenty has a secret.
func sampleLog(size int) []byte {
	rng := rand.New(rand.NewSource(1))
	var log bytes.Buffer
	for line := 0; log.Len() < size; line++ {
		stamp := fmt.Sprintf("2027-01-06T%02d:%02d:%02d.%03dZ", rng.Intn(24), rng.Intn(60), rng.Intn(60), rng.Intn(1000))
		switch {
		case line%20 == 0:
			fmt.Fprintf(&log, "%s DEBUG connecting to postgres://app:pw%x@db:5432/orders token=%x\n", stamp, rng.Int(), rng.Int())
		case line%3 == 0:
			fmt.Fprintf(&log, `{"time":"%s","level":"info","msg":"request finished","trace_id":"%016x","status":200}`+"\n", stamp, rng.Uint64())
		case line%3 == 1:
			fmt.Fprintf(&log, "time=%s level=warn msg=\"retrying after a timeout\" attempt=%d queue=billing\n", stamp, rng.Intn(9))
		default:
			fmt.Fprintf(&log, "10.0.%d.%d - - [%s] \"GET /api/orders/%d HTTP/1.1\" 200 %d \"https://shop.example/cart\"\n", rng.Intn(256), rng.Intn(256), stamp, rng.Intn(1e6), rng.Intn(1e4))
		}
	}
	return log.Bytes()
}

func BenchmarkFeed(b *testing.B) {
	log := sampleLog(16 << 20)
	for _, chunkSize := range []int{128, 64 << 10} {
		b.Run(fmt.Sprint(chunkSize), func(b *testing.B) {
			m := must(New(DefaultHoldLimit))
			defer m.Close()
			b.SetBytes(int64(len(log)))
			for b.Loop() {
				for chunk := range slices.Chunk(log, chunkSize) {
					must(m.Feed(chunk))
				}
			}
		})
	}
}
