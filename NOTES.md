# Notes

## Open questions
SPEC.md names no real chip and leaves these open. Each says what the driver does today.

- **How does the chip tell a late marker from a new one?** It's taken to acknowledge each flush on the same line as its markers, and that line may be slow but never loses, repeats or reorders a report. A chip without that acknowledgment would need another scheme in markers.stet. If the line does lose a marker, progress stops until the next flush. If it loses an acknowledgment, the driver stays out of step until the chip is powered on again with a new driver. Recovering would take numbered acknowledgments, or a time limit on reports.
- **May a program replace its driver while the chip stays on?** No. The new driver can't tell what the old one left on the line, so a late marker would advance its first message. Allowing it would take a reset that empties the line, or numbered acknowledgments.
- **Does a keypress silence urgent announcements too?** Yes. `silence` cancels everything, and `cancel` drops one message.
- **What of a word that's longer than the chip's queue?** It can't be queued whole, and refusing it would lose words from an ingredient list, so it's streamed. It has a gap only if the caller stops polling for as long as the queue lasts.
- **Is a short pause better than the risk of a broken word?** Yes. A word of 14 to 16 sounds nearly fills the queue, and waits until it fits. So it may start one poll late if the chip is still making a sound, or fading after a flush, even in an announcement. Streaming it would end the pause, but a late poll could then break it.

## Rules that must always hold
1. I'm never told that a word was spoken before the chip has confirmed it.
2. When speech resumes, I miss no words, and I hear an interrupted price again from its beginning.
3. A late marker from speech that I canceled never advances a newer message.
4. When I press a key the voice stops at once, however much was waiting, and what I canceled never comes back.
5. I hear each word in one piece, at the pitch and speed that were asked for, even after a flush.
6. An urgent announcement never waits for less urgent speech.
7. Every message ends exactly once, as finished or as canceled.

## Other rules
- A word with no sounds is refused with `EmptyWord`. A message with no words finishes at once, and interrupts nothing.
- A price's words are reported together, once the last has been confirmed.
- A canceled message's count of words is what had been confirmed by then. A few more may have been heard, and are never reported.
- Canceling a message that's in the chip flushes it, so another message that's in there with it goes back to its last confirmed word.
- Less urgent speech starts or resumes only once the more urgent has been confirmed or canceled, so there's a pause of one report's delay after an announcement.
- A message that has been written waits for a free marker before the next one follows it.
- A report that isn't due makes `poll` fail with `UnexpectedReport`, and is dropped. That poll still refills the queue, and leaves any later reports for the next.
