// Runs the driver on a chip that keeps none of its rules. What's heard can't be right then, but no
// report may get as far as the driver's run-time checks, which would end the caller's program.

import random
import speech { Driver, Message, MessageId, Priority, UnexpectedReport }
import speech/chip { Chip, Entry, Report, Room, marker_count, queue_size }

type FaultyChip { rng: random.Rng }

FaultyChip is Chip {
  fn room(edit self) -> Room { @rng.between(0, queue_size) }
  fn write(self, _entry: Entry) {}
  fn flush(self) {}

  fn next_report(edit self) -> Report? {
    match @rng.below(6) {
      0 => none
      1 => :flushed
      else => :marker(u8(@rng.below(marker_count)))
    }
  }
}

fn random_message(edit rng: random.Rng) -> Message {
  var message = Message()
  message.lead_in = rng.below(4)
  for _ in 0..rng.below(6) {
    if rng.chance(0.3) { message.begin_section() }
    match rng.below(10) {
      0 => message.add_word("hydroxypropylmethylcellulose")
      1..=3 => message.add_price(["one", "ten"])
      else => message.add_word("a")
    }
  }

  message
}

test "whatever the chip reports, nothing panics and each message ends once" (seed: u64) {
  var rng = random.new(seed), driver = Driver(), ids = List<MessageId>()
  with Chip = FaultyChip { rng: random.new(~seed) } {
    for _ in 0..1000 {
      match rng.below(66) {
        0 => driver.silence()
        1 | 2 => if rng.choice(ids.last_items(4)) is some(id) { driver.cancel(id) }
        3..=5 => ids.push(driver.say(random_message(edit rng), Priority.all[rng.below(3)]))
        6 | 7 => if rng.choice(ids.last_items(4)) is some(id) {
          driver.move(id, :by_sections(rng.between(-2, 2)))
        }
        8 => if rng.choice(ids.last_items(4)) is some(id) {
          driver.move(id, :to_word(rng.between(-1, 6)))
        }
        9 => driver.pause()
        10 | 11 => driver.go_on()
        else => driver.poll() catch UnexpectedReport(_) {}
      }
    }

    driver.silence()
  }

  var ended = List<MessageId>()
  while driver.next_event() is some(event) {
    if event is :finished(id) | :canceled(id, _) { ended.push(id) }
  }

  expect ended.sorted() == ids
}
