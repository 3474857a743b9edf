# Notes

## Open questions
- **Should a private key that never ends be given up on?** Today everything after its BEGIN line is masked until an END line or the end of the stream, since any cut-off could release part of a key. So a truncated key, or a message that quotes a BEGIN line, hides the log that follows it.
- **Is every number with a valid check digit a card?** One number in ten has one, so that would mask a tenth of all Unix times. Today a number also needs a first digit and a length that cards have.
- **Should a token be recognized with no field name before it,** as `ghp_…` or a JWT could be? SPEC.md lists four recognizers, and that isn't one of them, so today it passes.

## What must always hold
1. No part of a recognized secret is released.
2. Where the chunks are cut makes no difference to the text or the counts.
3. Finds that overlap become one mask, and every other byte passes unchanged and in order.
4. Text is held only while it's in doubt, so a finished line never waits.
5. No more than the holding limit is ever held. Doubtful text that outgrows it is masked.
6. Each secret is counted once, under its kind.
7. No input crashes the shipper.
