# Notes

## Rules that must always hold
1. I'm never told that a word was spoken before the chip has confirmed it, that time. A word that I hear again is confirmed again.
2. I miss only the words that I chose to skip. When speech resumes, I hear an interrupted price again from its beginning.
3. A late marker from speech that I canceled never advances a newer message.
4. When I press a key the voice stops at once, however much was waiting, and what I canceled never comes back. A move or a pause stops it as promptly. Only a new driver's first keypress may wait, while it reads the reports that an earlier driver left unread.
5. I hear each word in one piece, at the pitch and speed that were asked for, even after a flush.
6. An urgent announcement never waits for less urgent speech.
7. Every message ends exactly once, as finished or as canceled.
8. After a move, the next thing I hear of that message is the place that I asked for, in its own voice. No late marker shifts it from there.
9. While paused I hear only urgent speech, and nothing is lost.
10. However often I'm interrupted, the lead-ins never carry me further and further back, and never keep a message from ending if each resumption gets a word confirmed.
11. A message with no lead-in repeats no confirmed word unless I move it.
12. After a restart, I hear each word in its own voice, and I'm never told that it was spoken on the strength of an earlier driver's marker. That isn't promised if one of its acknowledgments is still on its way.
13. A move that's accepted is made, unless I cancel the message.

## Other rules
### The chip
- A new driver flushes even a chip that has just been powered on, since it can't tell. It drops every report ahead of that flush, and every marker until that's acknowledged.
- Any other report that isn't due makes `poll` fail with `UnexpectedReport`, and is dropped. That poll still refills the queue, and leaves any later reports for the next.

### Speaking
- A word with no sounds is refused with `EmptyWord`. A message with no words finishes at once, even during a pause, and interrupts nothing.
- A word that's longer than the chip's queue is streamed. It has a gap only if the caller stops polling for as long as the queue lasts.
- A word of 14 to 16 sounds nearly fills the queue, and waits until it fits, since a short pause is better than a broken word. So it may start one poll late if the chip is still making a sound, or fading after a flush, even in an announcement.
- A price's words are reported together, once the last has been confirmed.
- Less urgent speech starts or resumes only once the more urgent has ended, so there's a pause of one report's delay after an announcement.
- A message or a section that has been written waits for a free marker before the next one follows it.

### Canceling and pausing
- A keypress cancels the most urgent messages first, and the oldest first among equals.
- The count in a canceled event is the word that the message's events had got it to, so a lead-in only takes it back once the message has resumed. A few more words may have been heard, and are never reported.
- Canceling or moving a message that's in the chip flushes it. Any other message that's in there is interrupted, and resumes with any lead-in that it's due. Canceling or moving a message that isn't in the chip disturbs no speech.
- Messages can be moved and canceled during a pause, and held ones keep the driver from being idle. Pausing twice, or going on when not paused, does nothing.

### Moves
- A move by sections counts from the section that was sounding at the call, however late the reports are. That's the one just heard if the message was waiting for a marker at a section's end, and the last if it had been heard to its end. For any other that wasn't sounding, it's where the message would have started or resumed.
- Quick moves apply in order, each from where the last one led. Before the first section means the first. Beyond the last, however far, means the message's end, which counts as one section on from the last.
- A move is reported with the word that it led to, or with the number of words if that's the end. The message keeps its priority and its turn, and finishes if its last move leaves it at its end.
- A move of a message that has just been taken out of the chip is reported when that flush is acknowledged, so the voice goes on after one report's delay. The words that late reports confirm are reported ahead of it, even a later message's, which may then finish first. Any other move is reported at once.
- A message that's moved before it has started gets no interrupted or resumed event.

### Lead-ins
- Whatever interrupted a message, its lead-in counts back from its first unconfirmed word once the late reports are in. If those show that it was heard to its end, it finishes with no lead-in, unless it has a move to make.
- A message that's interrupted while it's repeating words resumes from the word that its events have got to. Any new word earns it its lead-in again, even one that a late report confirms.
- A moved message has no lead-in until a word has been confirmed since the move, however often it's interrupted. After that it may go back to words ahead of the place that was asked for, within their section.
- The resumed event gives the word that the lead-in starts from, and there's no moved event for it.
