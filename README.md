# speech
A driver for a speech chip with a queue of 16 entries and 4 reusable progress markers, and a simulation of that chip. It keeps the queue fed, silences it at once, and resumes from the right word after an urgent announcement.

Add it to a program with `stet add PATH/TO/THIS/FOLDER shop/speech`, and then:

```stet
import shop/speech { Driver, Message }
import shop/speech/chip { Chip, Voice }
import shop/speech/simulator { SimulatedChip, Simulation }

fn main() {
  // A word is a list of sound codes, which are bytes. Here letters stand in for them.
  var product = Message(Voice { speed: 15 }), alert = Message()
  product.add_word("tea")
  product.add_price(["four", "ninety"])
  alert.add_word("closing")

  with Chip, Simulation = SimulatedChip() {
    var driver = Driver(), ticks = 0
    driver.say(product)
    while not driver.is_idle() {
      Simulation.advance(10ms)
      ticks += 1
      if ticks == 20 { driver.say(alert, :urgent) }  // This cuts into "ninety".
      driver.poll()
      while driver.next_event() is some(event) { Console.print("{event}") }
    }
  }
}
```

The product resumes from word 1, which is "four". demo/main.stet is a longer session, with a keypress and a late marker. Build it with `stet build demo/main.stet -o tmp/demo`.

## Calls
None of them waits.

| Call | What it does |
|-|-|
| `message.add_word(sounds)` | Adds a word, in the pitch and speed that `message.voice` has now (each from 0 to 15). |
| `message.add_price(words)` | Adds words that start again from the first if they're interrupted. |
| `driver.say(message, priority)` | Queues a message and returns its id. `:low`, `:normal` and `:urgent` each interrupt those before them, and equals wait their turn. |
| `driver.silence()` | Flushes the chip and cancels every message. Call it on a keypress. |
| `driver.cancel(id)` | Cancels one message. |
| `driver.poll()` | Reads the chip's reports and refills its queue. Call it at least once for each sound, which is every 25 ms at full speed. |
| `driver.next_event()` | Returns `:spoken(id, word)`, `:interrupted(id)`, `:resumed(id, word)`, `:finished(id)` or `:canceled(id, words_spoken)`. |

For other hardware, provide the four operations of the `Chip` port in chip.stet.

## How it works
- **Markers** go after each word while there are plenty, and are spread out as they run short. The last one is kept for a price's edge or a message's end, and none goes inside a price. Speech resumes from the last marker that the chip reported, so it may repeat a few words.
- **Late markers** are told from new ones by counting the chip's acknowledgments of flushes. So new speech can reuse every marker at once, and a late one still counts for the interrupted message that it came from.
- **From keypress to silence** takes one call to the chip, which `silence` makes before any other work, and then the chip's fade, which is 2 ms in the simulation.

bench/main.stet runs a day of skimming, with two flushes a second, in about 0.3 s, including the simulated chip. With a million messages waiting, an announcement cuts in within a few microseconds.

## What's proved, and what isn't
These are proved:
- A message's count of spoken words only moves when `poll` has just read a marker from the chip, and only for the message that the marker was recorded for.
- A marker that arrives ahead of a flush's acknowledgment is never matched with one that was recorded after that flush.
- The place that's chosen to resume from is right after the last confirmed word, and never partway through a price. That a confirmation ends outside a price is checked on every call.
- `silence` makes one call to the chip, the flush, and leaves no message waiting.
- A refill never writes more than the chip said it had room for.
- The function that chooses each write never puts a marker inside a word or a price, never splits a word that fits the queue, and never chooses a word until its voice is set. Carrying out those choices, and keeping track of the chip's voice, are only tested.

The rest is only tested: what's actually heard, the events, priorities, the time to silence, and that every message ends. tests/ runs generated sessions, with stalls and slow reports, against a plain model of a listener who checks each rule in NOTES.md. Indexes and counts that aren't proved are checked at run time.
