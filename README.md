# speech
This package drives a speech chip for a blind shopper, who skims product details at high speed and interrupts the voice constantly. The chip has a queue of only 16 entries, and 4 reusable markers for reporting its progress. The driver keeps that queue fed, silences the voice on a keypress, and resumes from the right word after an urgent announcement. A message can also be skimmed by section, paused, and given a few words to repeat when it resumes.

A simulated chip comes with the package. For other hardware, provide the four operations of the `Chip` port in chip.stet.

## An example
In your own project, run `stet add PATH/TO/THIS/FOLDER shop/speech`. Then save this program as example.stet, and run it with `stet run example.stet`.

```stet
import shop/speech { Driver, Message }
import shop/speech/chip { Chip, Voice }
import shop/speech/simulator { SimulatedChip, Simulation }

fn main() {
  // A word is a list of sound codes, which are bytes. Here letters stand in for them.
  var product = Message(Voice { speed: 15 }), alert = Message()
  product.add_word("tea")
  product.add_price(["four", "ninety"])
  alert.add_word("closing")

  with Chip, Simulation = SimulatedChip() {
    var driver = Driver(), ticks = 0
    driver.say(product)
    while not driver.is_idle() {
      Simulation.advance(10ms)
      ticks += 1
      if ticks == 20 { driver.say(alert, :urgent) }  // This cuts into "ninety".
      driver.poll()
      while driver.next_event() is some(event) { Console.print("{event}") }
    }
  }
}
```

It prints these events. The first number in each is the message's id, and any second one is a word's number.

```text
spoken(0, 0)
interrupted(0)
spoken(1, 0)
finished(1)
resumed(0, 1)
spoken(0, 1)
spoken(0, 2)
finished(0)
```

The announcement cuts into "ninety", so the product resumes from word 1, which is "four". For a longer session, with a keypress and a late marker, run `stet run demo/main.stet` in this folder.

## Calls
None of these calls waits.

| Call | What it does |
|-|-|
| `message.add_word(sounds)` | Adds a word, in the pitch and speed that `message.voice` has now. Each is from 0 to 15. |
| `message.add_price(words)` | Adds words that start again from the first if they're interrupted. |
| `message.begin_section()` | Makes the next word or price the start of a section. A section that gets no words doesn't count. |
| `message.lead_in = count` | Makes the message go back this many words when it resumes. It stays within their section, but goes further back to reach a price's start. Those words are reported again, and it doesn't go back again until a word beyond them is confirmed. The count is 0 unless it's set. |
| `driver.say(message, priority)` | Queues a message and returns its id. `:low`, `:normal` and `:urgent` each interrupt those before them, and equals wait their turn. |
| `driver.silence()` | Stops the voice, cancels every message, even an urgent one, and ends a pause. Call it on a keypress. |
| `driver.cancel(id)` | Cancels one message, and returns false if it had ended. This and `silence` drop any move that hasn't been reported. |
| `driver.move(id, :by_sections(count))` | Moves a message to a section's start: 1 is the next, -1 the previous, and 0 the one that's sounding. A move beyond the last finishes the message, unless another is accepted before that one is reported. It returns false, and changes nothing, if the message has ended. |
| `driver.move(id, :to_word(word))` | Moves a message to a word, or to the start of that word's price. It returns false, and changes nothing, if the message has ended or has no such word. |
| `driver.pause()` | Interrupts low and normal speech and holds it, along with any that's said later. Urgent speech carries on. |
| `driver.go_on()` | Ends a pause. What was held resumes as it does after an announcement. |
| `driver.poll()` | Reads the chip's reports and refills its queue. Call it at least once for each sound, which is every 25 ms at full speed, and keep calling it during a pause. |
| `driver.next_event()` | Returns the oldest unread event, which is `:spoken(id, word)`, `:interrupted(id)`, `:moved(id, word)`, `:resumed(id, word)`, `:finished(id)` or `:canceled(id, word)`. Words are reported in order, from the start or from the latest `:moved` or `:resumed`. Events are kept until they're read. |

## Limits
**Resuming can repeat words.** A word is *confirmed* once the chip has reported a marker behind it, and not every word gets its own marker. Words that were heard but not confirmed are spoken again. No limit on those is proved, and there are more with short words or slow reports.

**The chip must never lose, repeat or reorder a report.** If it loses one, speech may stall or be reported wrongly, and `silence` doesn't put that right. A new driver is the way back.

**Use one driver at a time.** A new one takes the chip over at its first `pause`, `silence` or `say` of any words, and the earlier driver's speech runs on until then. Taking over stops that speech, resets the voice and drops the earlier driver's reports.

**Don't keep an id across a restart.** Each driver numbers its messages from 0, so an old id may name one of the new driver's messages. Canceling or moving with it would then act on that message.

**Don't restart while an acknowledgment is on its way.** Any call that stops the voice *flushes* the chip, and so does taking over. The chip acknowledges each flush, but the acknowledgments can't be told apart. So a new driver may take an earlier driver's for its own, and then report a word early or fail a `poll`. It can also reuse a marker too soon, which panics the simulated chip. That was seen in about one such restart in a hundred. To be safe, leave the longest time that a report can take between the earlier driver's last call and the new one's first.

**Some calls take time.** A keypress is silenced by one call to the chip and then the chip's fade, which is 2 ms in the simulation. A driver's first flush needs one more call, and another for each unread report. A key that's pressed during another of the driver's calls waits for it. A `poll` makes at most 35 calls to the chip, and one more for each report.

With a million messages waiting, an announcement cuts in within microseconds. But canceling one from the middle, or moving it beyond its end, takes milliseconds, and a `say` that has to enlarge the backlog can take tens of them. Leading in from the start of a price of a million words takes a few milliseconds. bench/main.stet measures these calls, and runs a day of skimming in about 0.3 s.

## What's proved
The shopper relies on these promises, which are proved for messages of any length and any order of calls.

- **No word is reported early.** A word is only reported as spoken once the chip has confirmed it.
- **Resuming skips nothing.** Unless it was moved, an interrupted message starts again at its first unconfirmed word, or earlier by its lead-in. It never starts partway through a price.
- **A late marker never advances a newer message.** A marker only advances the message that it was written for.
- **A keypress leaves nothing to say.** `silence` flushes the chip before it discards any message, and then none is left waiting.
- **Words are written as they were given.** A message's sounds go to the chip in order, each in its word's voice, even after a flush. A refill never overflows the queue, or stops inside a word that fits it.
- **Urgent speech comes first.** No message is in the chip while a more urgent one waits, and only urgent speech is there during a pause.

Some finer points are proved too. A move leads where it was asked to, counting from where the reports had got to, and no message finishes with a move still to make. A lead-in is given once, and lead-ins don't add up. A message is only canceled when the caller asks, and no event follows its end. A new driver writes nothing until it has flushed the chip, and no marker counts until that flush is acknowledged. `stet prove --list-claims` lists every claim.

The proofs are about what the driver writes to the chip and reads from it. So they only say what's heard if the chip keeps the rules in chip.stet, and the caller keeps to the limits on restarts above. They don't say that speech keeps moving, how long a call takes, or that it never panics.

A few things are checked at run time, and a failure panics. A marker has to advance its message, to a word outside a price, and the message just ahead of that one in its priority has to be at its end. `stet check -v` lists the indexes and counts that are checked too.

## What's only tested
- **The time from keypress to silence is only tested.** test/keypress.stet gives each way of stopping the voice half a millisecond to reach the chip, with a million messages waiting.
- **That speech keeps moving is only tested.** The tests check that the queue is refilled with no gaps, that an announcement starts at once, that words and moves are reported promptly, and that held speech resumes. They also check that a message ends if it's left alone, or if each resumption gets a word confirmed.
- **That a move counts from the section that's heard at the call is only tested,** since it depends on the chip.
- **Faults are only tested.** The tests check that a faulty chip's reports don't make the driver panic, and that a new driver recovers from a lost one.

Which words get a marker of their own, that `:interrupted` and `:resumed` come in turn, and the simulated chip itself are also only tested.

## Working on the driver
NOTES.md has the rules that the driver must keep. Check a change with `stet prove --thorough` and `stet test --thorough --scripts`.

Start reading at speech.stet, which has the driver's calls. Each message that it accepts becomes a job (job.stet), which has a place in its words (place.stet) and waits in the lane for its priority (lane.stet). feed.stet decides what to write next and where markers go, and writer.stet writes it. markers.stet tells late markers from new ones by counting the chip's acknowledgments.

tests/ has a file for each subject, and they share tests/helpers.tests. tests/sessions.tests runs generated sessions against a plain model of a listener, and tests/huge.tests tries inputs that are 70,000 long.
