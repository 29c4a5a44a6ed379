# Reviews

## 2027-01-09, at f47e85a
**No bug found.**

### What was tried
All of it ran from a separate program that added this package with `stet add`.
- 40,000 random sessions, checked by a new model that knows the word behind every sound, even one that's cut off. They mixed priorities, prices, sections, voices, words of 1 to 20 sounds, lead-ins from 0 to the largest Int, moves, pauses, cancels, keypresses, stalls, and reports 0 to 1 s late. In about 10,000 moves, it checked that the count began at the section that was sounding.
- The 10,000 of those sessions that had no lead-in, on the driver from before lead-ins (f62595f). Every sound, event and time was the same.
- README.md's example, the demo, the benchmark, stray reports, empty words, prices and sections, and the same message twice.
- Canceling 300,000 messages from either end, moving them all, and 100,000 pauses in a message of a million words with lead-ins of 0, 2 and the largest Int. Each run took under a second.

### For the owner to decide
Each of these follows a ticket or NOTES.md, but could hurt a shopper. The product is the one in TICKET.md, with 100 ms words and reports 5 ms late unless it says otherwise.

1. **Steady interruptions can keep a message with a lead-in from ever advancing.** Give the product a lead-in of 2, and announce "closing" every 400 ms from 450 ms. After 100 announcements it's still repeating "tea in", and "may contain nuts" was never heard. With no lead-in, every word is heard. Should a lead-in shrink, or be dropped, after a resumption that got no further?
2. **Resuming can repeat much more than the lead-in,** since words that were heard may have had no marker. With 50 ms words, reports 200 ms late and a lead-in of 2, a pause at 610 ms, during word 12, resumes from word 2. The table has the most whole words seen repeated with no lead-in. Is that still "a few"?

   | Sounds in each word | Reports 5 ms late | 40 ms | 200 ms | 1 s |
   |-|-|-|-|-|
   | 1 | 8 | 11 | 18 | 50 |
   | 2 | 3 | 4 | 8 | 24 |
   | 4 | 0 | 1 | 2 | 11 |

3. **"Say that again" can be accepted and then dropped.** With reports 200 ms late, move by 0 at 1 s, just after "may contain nuts". `move` returns true, but the message finishes and nothing is repeated. Likewise, a move by 1 at 650 ms and by -1 at 700 ms both return true, and the message finishes with "may contain nuts" unheard. The only sign is a missing `:moved` event.
4. **Canceling a message that hasn't been heard yet can send the current one back.** Say the product's first section with a lead-in of 1,000,000, and a one-word message behind it. Cancel that one at 450 ms. The product is cut during "small" and starts again from "organic".
5. **A keypress discards an urgent announcement,** even 10 ms into it. A shopper who presses keys constantly may never hear one, unless the caller says it again.
6. **A lost report stalls the driver.** After one lost marker, a two-word message gave one `UnexpectedReport` and hadn't ended 10 s later. After one lost acknowledgment, a paused message never resumed, and no call failed. chip.stet rules both out, so this matters only for real hardware.
7. **A second `Driver` reports words early.** With reports 200 ms late, say one word, silence at 150 ms, and say a 300 ms word through a new driver. That's reported as spoken and finished at 300 ms, halfway through. README.md warns of this, but nothing refuses it.

The other named gaps behave as NOTES.md says, and seem mild: both open questions, the gap in a word of over 16 sounds when polling stops, the late start of a word that nearly fills the queue, the wait for a marker between short sections, and a canceled count that lags the voice.
