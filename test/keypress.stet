// Times how long each way of stopping the voice takes to reach the chip, with a million messages
// waiting behind one of a million sections. Tests can't see that, since their clock stands still
// while the driver works.

import speech { Driver, Message, MessageId }
import speech/chip { Chip, Entry, Report, Room, queue_size }

const backlog = 1_000_000
const length = 1_000_000

// A flush is reached in microseconds, and any pass over the backlog takes milliseconds.
const limit = 500us

// The best of these counts, since a busy machine can hold up any one of them.
const trials = 5

type Stop = silence | cancel | announce | pause | move_by_sections | move_to_word

data TooSlow { stop: Stop, delay: Duration }

// A chip that's stuck on its first sounds, and notes when it's flushed.
type TimedChip { queued: Room = 0, flushed_at: MonotonicTime? = none }

TimedChip is Chip {
  fn room(self) -> Room { queue_size - @queued }
  fn write(edit self, _entry: Entry) { @queued += 1 }
  fn next_report(self) -> Report? { none }

  fn flush(edit self) {
    @flushed_at = Clock.monotonic()
    @queued = 0
  }
}

fn tea() -> Message {
  var message = Message()
  message.add_word("tea")
  message
}

// Its last section is one long price, so that either kind of move has far to look.
fn long_message() -> Message {
  var message = Message()
  for _ in 1..length {
    message.add_word("tea")
    message.begin_section()
  }

  message.add_price(List.filled(length, "ten".bytes))
  message
}

fn time_to_flush(stop: Stop) -> Duration {
  var chip = TimedChip {}, driver = Driver()
  start = with Chip = edit chip {
    message = long_message()
    last_word = message.word_count() - 1
    current = driver.say(message)
    for _ in 0..backlog { driver.say(tea()) }
    pressed = Clock.monotonic()
    match stop {
      :silence => driver.silence()
      :cancel => driver.cancel(current)
      :announce => driver.say(tea(), :urgent)
      :pause => driver.pause()
      :move_by_sections => driver.move(current, :by_sections(length - 1))
      :move_to_word => driver.move(current, :to_word(last_word))
    }

    pressed
  }

  // The flush that took the chip over doesn't count.
  if chip.flushed_at is some(flushed) and flushed >= start { return flushed - start }
  panic("the chip wasn't flushed")
}

fn main() {
  for stop in Stop.all {
    var delay = time_to_flush(stop)
    for _ in 1..trials {
      if delay > limit { delay = min(delay, time_to_flush(stop)) }
    }

    Console.print("{stop.name} reached the chip in {delay}")
    if delay > limit { fail TooSlow { stop, delay } }
  }
}
