# speech
A driver for a speech chip with a queue of 16 entries and 4 reusable progress markers, and a simulation of that chip. It keeps the queue fed, silences it at once, and resumes from the right word after an urgent announcement. A message can be skimmed by section, paused, and given a few words to repeat when it resumes.

Add it to a program with `stet add PATH/TO/THIS/FOLDER shop/speech`, and then:

```stet
import shop/speech { Driver, Message }
import shop/speech/chip { Chip, Voice }
import shop/speech/simulator { SimulatedChip, Simulation }

fn main() {
  // A word is a list of sound codes, which are bytes. Here letters stand in for them.
  var product = Message(Voice { speed: 15 }), alert = Message()
  product.add_word("tea")
  product.add_price(["four", "ninety"])
  alert.add_word("closing")

  with Chip, Simulation = SimulatedChip() {
    var driver = Driver(), ticks = 0
    driver.say(product)
    while not driver.is_idle() {
      Simulation.advance(10ms)
      ticks += 1
      if ticks == 20 { driver.say(alert, :urgent) }  // This cuts into "ninety".
      driver.poll()
      while driver.next_event() is some(event) { Console.print("{event}") }
    }
  }
}
```

The product resumes from word 1, which is "four". demo/main.stet is a longer session, with a keypress and a late marker. Build it with `stet build demo/main.stet -o tmp/demo`.

## Calls
None of them waits.

| Call | What it does |
|-|-|
| `message.add_word(sounds)` | Adds a word, in the pitch and speed that `message.voice` has now (each from 0 to 15). |
| `message.add_price(words)` | Adds words that start again from the first if they're interrupted. |
| `message.begin_section()` | Makes the next word or price the start of a section. One that gets no words doesn't count. |
| `message.lead_in = count` | Makes the message go back this many words when it resumes, within their section, and further if it needs to reach a price's start. Those words are reported again. It doesn't go back again until a word beyond them is confirmed. It's 0 unless it's set. |
| `driver.say(message, priority)` | Queues a message and returns its id. `:low`, `:normal` and `:urgent` each interrupt those before them, and equals wait their turn. |
| `driver.silence()` | Flushes the chip, cancels every message and ends a pause. Call it on a keypress. |
| `driver.cancel(id)` | Cancels one message. |
| `driver.move(id, :by_sections(count))` | Moves a message to a section's start, counting from the one that's sounding: 1 is the next, -1 the previous, and 0 this one again. Beyond the last finishes the message, unless another move is accepted before that one is reported. Returns false if it has ended. |
| `driver.move(id, :to_word(word))` | Moves a message to a word, or to the start of that word's price. Returns false if it has ended or has no such word. |
| `driver.pause()` | Interrupts low and normal speech and holds it, along with any that's said later. Urgent speech carries on. |
| `driver.go_on()` | Ends a pause. |
| `driver.poll()` | Reads the chip's reports and refills its queue. Call it at least once for each sound, which is every 25 ms at full speed. |
| `driver.next_event()` | Returns `:spoken(id, word)`, `:interrupted(id)`, `:moved(id, word)`, `:resumed(id, word)`, `:finished(id)` or `:canceled(id, word)`. |

Events are kept until they're read. Keep polling during a pause, since that's how late words and moves are reported.

### Restarting
Use one `Driver` at a time. A new one takes the chip over by itself, at its first `pause`, `silence` or `say` of any words. That stops whatever an earlier driver left there and resets the voice. The earlier driver's reports are dropped, whether they're waiting or still on their way, and its message ids mean nothing to the new one.

**That isn't promised if the acknowledgment of one of the earlier driver's flushes is still on its way,** since acknowledgments can't be told apart. The new driver may then be out of step with the chip, and report a word early or fail a `poll`. Any call that stops the voice flushes, and so does taking over. To be sure, leave the longest time that a report can take between the earlier driver's last call and the new one's first.

The chip must never lose a report. If it does, speech may stall or be reported wrongly, and `silence` doesn't put that right. A new driver is the way back.

### Other chips
For other hardware, provide the four operations of the `Chip` port in chip.stet.

## How it works
- **Markers** go after each word while there are plenty, and are spread out as they run short. The last one is kept for a price's edge or the end of a section or a message, and none goes inside a price. Those two ends always get one, and wait for it if need be. Speech resumes from the last marker that the chip reported, so it may repeat a few words.
- **A lead-in** comes due when a marker gets the message further than it has been, and resuming uses it up. So repeating words doesn't earn another. A move forgets how far that was, so there's no lead-in until the next marker.
- **Late markers** are told from new ones by counting the chip's acknowledgments of flushes. So new speech can reuse every marker at once, and a late one still counts for the interrupted message that it came from.
- **Taking over** is a flush, which doesn't hold up new speech. Every marker that arrives ahead of its acknowledgment is an earlier driver's. The reports that are waiting are read first, so that no old acknowledgment is taken for that one.
- **A move** of a message that's in the chip flushes it at once, and is made when that flush is acknowledged. By then every marker that the chip passed has arrived, and there's one between each two sections, so the message's position is in the section that was sounding. The voice goes on after one report's delay. If those markers show that the message was heard to its end, it waits there for its moves, and a later one may finish first.
- **From keypress to silence** takes one call to the chip, which `silence` makes before any other work, and then the chip's fade, which is 2 ms in the simulation. `pause` and `move` first only look up what to stop. If the flush is a driver's first, one call comes ahead of it, and one more for each report that's waiting. A key that's pressed during another of the driver's calls waits for it. A `poll` makes at most 35 calls to the chip, and one more for each report.

bench/main.stet runs a day of skimming, with two flushes a second, in about 0.3 s, including the simulated chip. With a million messages waiting, an announcement cuts in within a few microseconds, though canceling one from the middle, or moving it beyond its end, takes milliseconds, and a `say` that has to enlarge the backlog can take tens of them. Leading in from the start of a price of a million words takes 2 to 3 ms.

## What's proved, and what isn't
The proofs are about what the driver writes to the `Chip` port and reads from it. So they only say what's heard if the chip keeps the rules in chip.stet, one driver uses it at a time, and no earlier driver's acknowledgment is on its way when a new one takes over. They rule out wrong steps, and don't say that speech keeps moving, how long a call takes or that it never panics.

A word is *confirmed* once the chip has reported a marker behind it. Not every word gets its own marker, so resuming can also repeat words that were heard but not confirmed. No limit on those is proved, and there are more with short words or slow reports. A message is *in the chip* from its first write until it finishes or is flushed, even if it isn't the one that's sounding.

These are proved, for messages of any length and any order of calls:
- **No word is reported early.** A `:spoken` event only comes from `poll`, for a word that the chip has just confirmed.
- **What's written is what was added.** A message's sounds are written in order from where it starts, with none left out, and each in its word's voice, even after a flush.
- **A marker stands for just the words ahead of it.** None goes inside a word or a price, and there's one between each two sections.
- **Resuming skips nothing.** An interrupted message waits until the chip has acknowledged the flush. It then starts at its first unconfirmed word, or earlier by its lead-in, or where a move led. That's never partway through a price, and it's the word that `:resumed` gives.
- **A lead-in goes back by its number of words,** counting from the furthest point that's been confirmed since the message's start or its last move. It stops at its section's start, and only goes further to reach a price's start. A lead-in of 0 never goes back.
- **A lead-in is given once, and they don't add up.** Until a new word is confirmed, a message that has had its lead-in resumes from the word that its events have got to. So each marker either reaches a new word or leads to a later one to resume from. Unless the message is moved, no lead-in starts further back than the last.
- **A late marker never advances a newer message.** A marker only advances the message that it was written for. One from before a flush is never taken for one from after it, and no id is used twice.
- **An earlier driver's voice and markers count for nothing.** A driver writes nothing until it has flushed the chip, and reads every report that's waiting ahead of that flush. No `poll` fails before then, and no marker confirms a word or is refused until that flush has been acknowledged.
- **A move leads where it was asked to.** Moves are made in order, the first from where the reports had got to, or from the last word if that's the end, and each other from where the last led. The end counts as one section on from the last. Each is reported with its word. No late marker shifts the message from there, and it has no lead-in until another word is confirmed.
- **A move is refused just when the message has ended or has no such word,** and then nothing changes. Once one is accepted, no more of the message is written until it's made.
- **Only `cancel` or `silence` drops an accepted move.** A message doesn't finish until it has had a `:moved` for each. That it doesn't wait forever is only tested.
- **Only urgent speech is in the chip during a pause,** and only `go_on` or `silence` ends one. Pausing and going on drop no message, and change no message's place except by its lead-in.
- **`silence` flushes the chip before it discards any message,** and then leaves none waiting. That's its only call to the chip, once the driver has taken that over.
- **Other calls flush just when they have to:** `cancel` or an accepted `move` if its message is in the chip, `pause` if low or normal speech is, and `say` if less urgent speech is and the new message has words. `pause`, and `say` with words, also flush a chip that hasn't been taken over.
- **A message is only canceled by `silence`, or by `cancel` with its id,** and none of it is left in the chip.
- **Messages keep their turn.** None is in the chip while a more urgent one waits, or before the older ones of its own priority have been written in full.
- **Events agree with each other.** Words are reported in order, from the start or from the latest `:moved` or `:resumed`. `:resumed` never skips ahead of the word that those events have got to, `:canceled` gives that word, and `:finished` only comes when they've got to the end. No event follows either ending, and the driver is idle just when every message has had one.
- **The chip's limits are kept.** A refill never writes more than the chip said it had room for, and never stops inside a word that fits the queue. No marker is written again until it has been reported or flushed.

These are checked at run time, and a failure panics:
- A marker advances its message to a place outside a price, and any message that's just ahead of that one in its priority has got to its end. The exceptions are a marker whose message has ended and one from before the chip was taken over, and it's proved that only those are ignored.
- The indexes and counts that `stet check -v` lists.

These are only tested:
- **The time from keypress to silence.** test/keypress.stet gives `silence`, `pause`, an announcement, and a `cancel` or either move of the current message half a millisecond each to reach the chip, with a million messages waiting behind one of a million sections.
- **That a move counts from the section that's heard at the call.** The steps that it rests on are proved above, but not the whole, since that depends on the chip.
- **That speech keeps moving:** the queue is refilled with no gaps, no call leaves the chip silent partway through a message of one section, an announcement starts at once, even during a pause, confirmed words and moves are reported promptly, held speech resumes after `go_on`, and a message does end if it's left alone, or if each resumption gets a word confirmed. Of that, it's only proved that every `poll` tries a refill, even if it fails, and that each marker gets its message further.
- That a faulty chip's reports can't make the driver panic, and that a new driver recovers from a lost one.
- Which other boundaries get a marker, that `:interrupted` and `:resumed` come in turn, and the simulated chip itself.

tests/ runs generated sessions, with moves, pauses, lead-ins, restarts, stalls, slow reports and messages of up to about 600 words, against a plain model of a listener who checks each rule in NOTES.md. tests/huge.tests also has a message, a word, a backlog, a lead-in and a run of quick moves that are each 70,000 long.
