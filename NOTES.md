# Notes

## Open questions
- **May a new driver's first keypress wait for the earlier one's unread reports?** It does, by one call to the chip and one more for each of them, though rule 4 says at once. Flushing first would make its own acknowledgment look like an unread one, and break rule 12. It only shows if the earlier driver flushed many times without polling.

## Rules that must always hold
1. I'm never told that a word was spoken before the chip has confirmed it, that time. A word that I hear again is confirmed again.
2. I miss only the words that I chose to skip. When speech resumes, I hear an interrupted price again from its beginning.
3. A late marker from speech that I canceled never advances a newer message.
4. When I press a key the voice stops at once, however much was waiting, and what I canceled never comes back. A move or a pause stops it as promptly.
5. I hear each word in one piece, at the pitch and speed that were asked for, even after a flush.
6. An urgent announcement never waits for less urgent speech.
7. Every message ends exactly once, as finished or as canceled.
8. After a move, the next thing I hear of that message is the place that I asked for, in its own voice. No late marker shifts it from there.
9. While paused I hear only urgent speech, and nothing is lost.
10. However often I'm interrupted, the lead-ins never carry me further and further back, and never keep a message from ending if each resumption gets a word confirmed.
11. A message with no lead-in repeats no confirmed word unless I move it.
12. After a restart, I hear each word in its own voice, and I'm never told that it was spoken on the strength of an earlier driver's marker. That isn't promised if one of its acknowledgments is still on its way.
13. A move that's accepted is made, unless I cancel the message.

## Other rules
### The chip
- The chip acknowledges each flush on the same line as its markers. That line may be slow, but never loses, repeats or reorders a report.
- A chip has one driver at a time. A new one takes it over with one flush, at its first `pause`, `silence` or `say` of any words, and until then the earlier one's speech runs on. It can't tell a chip that has just been powered on, so it flushes that too.
- Every report that arrives before that flush is dropped, and so is each marker until it's acknowledged.
- Any other report that isn't due makes `poll` fail with `UnexpectedReport`, and is dropped. That poll still refills the queue, and leaves any later reports for the next.

### Speaking
- A word with no sounds is refused with `EmptyWord`. A message with no words finishes at once, even during a pause, and interrupts nothing.
- A word that's longer than the chip's queue is streamed. It has a gap only if the caller stops polling for as long as the queue lasts.
- A short pause is better than a broken word. A word of 14 to 16 sounds nearly fills the queue, and waits until it fits. So it may start one poll late if the chip is still making a sound, or fading after a flush, even in an announcement.
- A price's words are reported together, once the last has been confirmed.
- Less urgent speech starts or resumes only once the more urgent has ended, so there's a pause of one report's delay after an announcement.
- A message or a section that has been written waits for a free marker before the next one follows it.

### Canceling
- A keypress silences urgent speech too, and ends a pause.
- The count in a canceled event is the word that the message's events had got it to, so a lead-in only takes it back once the message has resumed. A few more may have been heard before a cancel, and are never reported.
- Canceling drops any move that hasn't been reported yet.
- Canceling a message that's in the chip flushes it, so another message that's in there with it is interrupted, and resumes with any lead-in that it's due.

### Sections and moves
- A section can begin before any word or price. One that gets no words doesn't count, so a plain message is one section.
- A move by sections leads to a section's start. Before the first means the first, and beyond the last means the message's end. A move to a word inside a price leads to the price's first word.
- A move is refused, and changes nothing, if the message has ended or has no such word.
- Sections count from the one that was sounding at the call, however late the reports are. If the message wasn't sounding, they count from where it would have started or resumed. While it waits for a marker at a section's end, that's still the section just heard.
- Quick moves apply in order, each from where the last one led. A message doesn't finish while it has a move to make, and does if its last move leaves it at its end.
- After a move beyond the last section, however far, a further move by -1 leads to the last section, by -2 to the one before, and so on. One by 0 or more stays at the end. That's only until the first is reported, since the message has ended by then if no move was behind it.
- If late reports show that a moved message had been heard to its end, those words are reported, and sections count from its last one.
- A later message that late reports show to have been heard is reported as usual, and may finish first. The moved one is spoken ahead of whatever is left.
- Moving a message that's in the chip stops the voice, and interrupts whatever is in there. Moving any other disturbs no speech. A moved message keeps its priority and its turn.
- A move is reported with the word that it led to, or the number of words if it went beyond the last section. That comes after the words confirmed from before it, and words are then reported in order from there.
- If the message has just been taken out of the chip, its move is reported when that flush is acknowledged, so the voice goes on after one report's delay. Any other move is reported at once. A message that's moved before it has started gets no interrupted or resumed event.

### Pausing
- Pausing interrupts low and normal speech and holds it, along with any that's said later. Going on resumes it as after an announcement. Urgent speech is neither cut nor held.
- Pausing twice, or going on when not paused, does nothing.
- Moves and cancels work during a pause, and held messages keep the driver from being idle.

### Lead-ins
- A message's lead-in is a number of words, from 0 up, and is 0 unless it's given.
- Whatever interrupted a message, it resumes that many words before its first unconfirmed word, once the late reports are in. It never goes back beyond the start of that word's section.
- A lead-in that would start inside a price goes further back, to the price's first word, so it can repeat more words than were asked for.
- A lead-in is given once. If the message is interrupted again before the chip has confirmed anything beyond the words that it's repeating, it resumes as if it had no lead-in, from the word that its events have got to once the late reports are in. It gets its lead-in again once a new word is confirmed, even by a late report.
- A moved message has no lead-in until the chip has confirmed a word since the move, however often it's interrupted. After that it does, and may then go back to words ahead of the place that was asked for, within their section.
- The resumed event gives the word that it really starts from, and words are reported in order from there, so the repeated ones are reported again. A lead-in has no moved event.
- If late reports show that the message had been heard to its end, it finishes with no lead-in, unless it has a move to make.
