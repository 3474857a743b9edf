package masker_test

import (
	"fmt"
	"log"
	"os"

	"logmask/masker"
)

func Example() {
	m, err := masker.New(masker.DefaultHoldLimit)
	if err != nil {
		log.Fatal(err)
	}
	defer m.Close()

	send := func(text []byte, err error) {
		if err != nil {
			log.Fatal(err) // Never fall back on sending the raw chunk.
		}
		os.Stdout.Write(text)
	}
	for _, chunk := range []string{"pass", "word=hun", "ter2 card=4111 1111", " 1111 1111\n"} {
		send(m.Feed([]byte(chunk)))
	}
	send(m.Finish())

	status, err := m.Status()
	if err != nil {
		log.Fatal(err)
	}
	fmt.Println(status.Counts.Passwords, "password and", status.Counts.Cards, "card")
	// Output:
	// password=[REDACTED] card=[REDACTED]
	// 1 password and 1 card
}
