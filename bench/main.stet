// Times the driver and the simulated chip together, on far more speech than a shopper could hear.

import speech { Driver, Message }
import speech/chip { Chip, Voice }
import speech/simulator { SimulatedChip, Simulation }

const backlog = 1_000_000

fn product(repeats: Size = 1) -> Message {
  var message = Message(Voice { speed: 15 })
  for _ in 0..repeats {
    for word in "organic green tea in a tin".words() { message.add_word(word) }
    message.add_price(["four", "ninety", "nine"])
  }

  message
}

// Returns the number of words that were reported as spoken.
fn run_polls(edit driver: Driver, polls: Size, interval: Duration) -> Int {
  var words = 0
  for _ in 0..polls {
    Simulation.advance(interval)
    driver.poll()
    while driver.next_event() is some(event) { words += Int(event is :spoken(_, _)) }
  }

  _ = Simulation.take_heard()
  words
}

fn run_until_idle(edit driver: Driver) -> Int {
  var words = 0
  while not driver.is_idle() { words += run_polls(edit driver, 100, 100ms) }
  words
}

fn skim_for_a_day(edit driver: Driver) -> Int {
  var words = 0
  for _ in 0..24 * 60 * 60 {
    driver.say(product())
    words += run_polls(edit driver, 60, 10ms)
    driver.say(product(), :urgent)
    words += run_polls(edit driver, 40, 10ms)
    driver.silence()
  }

  words
}

// Skips each of a message's sections as soon as it starts.
fn skip_sections(edit driver: Driver, count: Size) {
  var message = Message()
  for _ in 0..count {
    message.begin_section()
    message.add_word("tea")
  }

  id = driver.say(message)
  while driver.move(id, :by_sections(1)) { _ = run_polls(edit driver, 1, 10ms) }
}

// Says a message up to its last word, whose lead-in goes back over a price of this many, and
// pauses.
fn pause_after_price(edit driver: Driver, count: Size) {
  var message = Message(Voice { speed: 15 }), words = 0
  message.lead_in = 1
  message.add_price(List.filled(count, "ten".bytes))
  message.add_word("each")
  driver.say(message)
  while words < count { words += run_polls(edit driver, 1, 25ms) }
  driver.pause()
  _ = run_polls(edit driver, 1, 25ms)
}

fn report(what: Str, start: MonotonicTime) { Console.print("{what}: {Clock.monotonic() - start}") }

fn main() {
  with Chip, Simulation = SimulatedChip() {
    var driver = Driver(), start = Clock.monotonic()
    skimmed = skim_for_a_day(edit driver)
    report("a day of 10 ms polls and two flushes a second, {skimmed} words", start)

    start = Clock.monotonic()
    driver.say(product(backlog))
    report("one message of {run_until_idle(edit driver)} words", start)

    start = Clock.monotonic()
    skip_sections(edit driver, backlog)
    report("skipping {backlog} sections, one at a time", start)

    pause_after_price(edit driver, backlog)
    start = Clock.monotonic()
    driver.go_on()
    report("leading in from the start of a price of {backlog} words", start)
    driver.silence()

    start = Clock.monotonic()
    ids = List.filled_by(backlog, _ => driver.say(product()))
    report("queuing {backlog} messages", start)

    start = Clock.monotonic()
    for id in ids[..1000] { driver.cancel(id) }
    report("canceling the current one, 1000 times", start)

    start = Clock.monotonic()
    driver.cancel(ids[backlog / 2])
    report("canceling the middle one", start)

    start = Clock.monotonic()
    driver.move(ids[backlog / 2 + 1], :by_sections(1))
    report("moving the next one beyond its end", start)

    start = Clock.monotonic()
    driver.say(product(), :urgent)
    report("interrupting them", start)

    start = Clock.monotonic()
    driver.silence()
    report("discarding them all, after the flush", start)
  }
}
