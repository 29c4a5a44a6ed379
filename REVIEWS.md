# Reviews

## 2027-01-09, at f47e85a
**No bug found.**

### What was tried
All of it ran from a separate program that added this package with `stet add`.
- 40,000 random sessions, checked by a new model that knows the word behind every sound, even one that's cut off. They mixed priorities, prices, sections, voices, words of 1 to 20 sounds, lead-ins from 0 to the largest Int, moves, pauses, cancels, keypresses, stalls, and reports 0 to 1 s late. In about 10,000 moves, it checked that the count began at the section that was sounding.
- The 10,000 of those sessions that had no lead-in, on the driver from before lead-ins (f62595f). Every sound, event and time was the same.
- README.md's example, the demo, the benchmark, stray reports, empty words, prices and sections, and the same message twice.
- Canceling 300,000 messages from either end, moving them all, and 100,000 pauses in a message of a million words with lead-ins of 0, 2 and the largest Int. Each run took under a second.

### For the owner to decide
Each of these follows a ticket or NOTES.md, but could hurt a shopper. The product is the one in TICKET.md, with 100 ms words and reports 5 ms late unless it says otherwise.

1. **Steady interruptions can keep a message with a lead-in from ever advancing.** Give the product a lead-in of 2, and announce "closing" every 400 ms from 450 ms. After 100 announcements it's still repeating "tea in", and "may contain nuts" was never heard. With no lead-in, every word is heard. Should a lead-in shrink, or be dropped, after a resumption that got no further?
2. **Resuming can repeat much more than the lead-in,** since words that were heard may have had no marker. With 50 ms words, reports 200 ms late and a lead-in of 2, a pause at 610 ms, during word 12, resumes from word 2. The table has the most whole words seen repeated with no lead-in. Is that still "a few"?

   | Sounds in each word | Reports 5 ms late | 40 ms | 200 ms | 1 s |
   |-|-|-|-|-|
   | 1 | 8 | 11 | 18 | 50 |
   | 2 | 3 | 4 | 8 | 24 |
   | 4 | 0 | 1 | 2 | 11 |

3. **"Say that again" can be accepted and then dropped.** With reports 200 ms late, move by 0 at 1 s, just after "may contain nuts". `move` returns true, but the message finishes and nothing is repeated. Likewise, a move by 1 at 650 ms and by -1 at 700 ms both return true, and the message finishes with "may contain nuts" unheard. The only sign is a missing `:moved` event.
4. **Canceling a message that hasn't been heard yet can send the current one back.** Say the product's first section with a lead-in of 1,000,000, and a one-word message behind it. Cancel that one at 450 ms. The product is cut during "small" and starts again from "organic".
5. **A keypress discards an urgent announcement,** even 10 ms into it. A shopper who presses keys constantly may never hear one, unless the caller says it again.
6. **A lost report stalls the driver.** After one lost marker, a two-word message gave one `UnexpectedReport` and hadn't ended 10 s later. After one lost acknowledgment, a paused message never resumed, and no call failed. chip.stet rules both out, so this matters only for real hardware.
7. **A second `Driver` reports words early.** With reports 200 ms late, say one word, silence at 150 ms, and say a 300 ms word through a new driver. That's reported as spoken and finished at 300 ms, halfway through. README.md warns of this, but nothing refuses it.

The other named gaps behave as NOTES.md says, and seem mild: both open questions, the gap in a word of over 16 sounds when polling stops, the late start of a word that nearly fills the queue, the wait for a marker between short sections, and a canceled count that lags the voice.

## 2027-01-09, at 963b84a
**No bug found.** This looked where the review above didn't.

### What was tried
All of it ran from separate programs that added this package with `stet add`.
- Every order of six steps, from 15 kinds: the driver's calls, sounds ending and reports arriving. They ran on four messages, with prices, one-word sections, and words of 16 and 17 sounds. In place of the simulator they had three new chips: one that takes entries at once, one that takes them one at a time, and one that counts the playing sound against its room. The first also got every order of seven steps, and there were 6 million random sessions of 120. A new model checked each sound and event, and caught all four slips that were put into a copy of the driver.
- Words of 1 to 40 sounds in changing voices, polled every 5 or 25 ms, with reports 0 to 1 s late and calls to the chip of 0 to 2 ms. No word was broken. Only words of 14 to 16 sounds started late, by a poll and its calls, apart from 1 ms for a word of 13 with the slowest calls and polls.
- Three tasks sharing a driver on the real clock, in a release build too. Two chips with a driver each, the package inside another package, a caller's own test with 50,000 messages, a message that's changed after it's said, a refused price, made-up ids, and moves by the smallest Int and to the largest.
- 46 simulated days of skimming, with 20 million keypresses. Memory didn't grow.

### For the owner to decide
These carry on from the seven above. Each follows README.md or NOTES.md, but could hurt a shopper. Messages have speed 15, and reports are 5 ms late, unless it says otherwise.

8. **One lost acknowledgment can get unheard words reported as spoken, with no failure.** This is worse than the stall in case 6, and chip.stet rules it out too. Silence, and lose that acknowledgment. Say "may have nuts too", with a section for each word, and 50 ms later announce "shop is now shut" in the same way. Only "ma" and the announcement are heard, but the product's four words are reported and it finishes. The announcement gets no event, and no `poll` fails. Nor does `silence` start afresh after such a loss: in another run, the urgent message after each of three keypresses was heard but hadn't ended 2 s later, so the normal one behind it was never heard. Should there be a way to get back in step before this drives real hardware?
9. **A program that restarts while the chip stays on can speak in the old voice.** Say "tea" and let it finish. Then, through a new driver, announce "closing" in the default voice. It's heard at speed 15, and not 8. README.md asks for one driver, which a restart can't keep to, and only warns of late markers (case 7). Calling `silence` first gave the right voice.
10. **A "next section" key can miss when the next message has just begun.** Queue a 200 ms message and one of two sections, with reports 40 ms late. At 235 ms the second is sounding, but the caller can't know that, so it moves the first by 1. That returns true and is dropped, as in case 3, and the second starts again from its first word. Should a caller be able to move whichever message is sounding?

Two more seem mild. `:resumed` can come well before the message is heard: 1.2 s before, for one that's queued behind three words at speed 0. And canceling a backlog in random order takes 0.2 s for 10,000 messages but 18 s for 100,000, which agrees with README.md's cost for a cancel from the middle.
