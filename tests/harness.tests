// A session is a driver on a simulated chip, with a listener. Each action is done to the driver and
// told to the listener, who is then given all that was heard and reported.

import random
import speech { Driver, MessageId, Move, Priority }
import speech/chip { Chip, Report, Sound, Voice, queue_size }
import speech/simulator { SimulatedChip, Simulation, fade_time }
import ./generators { Action, Part, SoundedPart, build_message, random_part, with_sounds }
import ./listener { Listener, Request, Word }

pub type Session {
  chip: SimulatedChip,
  call_time: Duration,
  driver: Driver,
  pub readonly listener: Listener,
}

pub fn Session.new(delay: Duration, call_time: Duration) -> Session {
  chip = SimulatedChip(delay, call_time)
  Session { chip, call_time, driver: Driver(), listener: Listener { least_delay: delay } }
}

// Passes on what has happened, and returns the messages that were reported as canceled.
fn Session.observe(edit self) -> List<MessageId> {
  heard = with Simulation = edit @chip { Simulation.take_heard() }
  for sound in heard { @listener.hear(sound) }
  var canceled = List<MessageId>()
  while @driver.next_event() is some(event) {
    if @listener.read(event, @chip.now) is some(id) { canceled.push(id) }
  }

  canceled
}

fn Session.wait(edit self, time: Duration) {
  with Simulation = edit @chip { Simulation.advance(time) }
  expect @observe().is_empty()
}

pub fn Session.wait_and_poll(edit self, time: Duration) {
  with Chip, Simulation = edit @chip {
    Simulation.advance(time)
    @driver.poll()
  }

  expect @observe().is_empty()
}

fn read_reports(edit chip: SimulatedChip) -> List<Report> {
  var reports = List<Report>()
  with Chip = edit chip {
    while Chip.next_report() is some(report) { reports.push(report) }
  }

  reports
}

fn is_acknowledgment_on_its_way(take chip: SimulatedChip) -> Bool {
  _ = read_reports(edit chip)
  with Simulation = edit chip { Simulation.advance(1m) }
  read_reports(edit chip).has(:flushed)
}

// A new driver takes the old one's place as soon as that's promised to work, whatever is sounding
// or unread, and with any markers still on their way.
pub fn Session.restart(edit self) {
  while is_acknowledgment_on_its_way(@chip) { @wait(4ms) }
  @driver = Driver()
  @listener.restart()
}

// Notes that the next call has to stop any earlier driver's speech, and returns the time that it's
// allowed for that: enough to read the reports that are waiting, and to flush once.
fn Session.expect_takeover(edit self) -> ignorable Duration {
  if @listener.taken_over_at is not none { return 0ms }
  var chip = copy @chip
  _ = read_reports(edit chip)
  deadline = chip.now + @call_time
  @listener.taken_over_at = deadline
  deadline - @chip.now
}

// Each sound takes one of the codes, and parts are left out once those have run short.
fn with_codes(parts: [Part], take codes: List<Sound>) -> List<SoundedPart> {
  var sounded = List<SoundedPart>()
  for part in parts {
    needed = match part {
      :word(size) => size
      :price(sizes) => sizes.sum()
      :voice(_) | :section | :lead_in(_) => 0
    }

    if needed <= codes.size {
      sounded.push(with_sounds(part, size => codes.split_off(codes.size - size)))
    }
  }

  sounded
}

// Works out what the listener should hear, without looking at a Message.
fn expected_words(parts: [SoundedPart]) -> List<Word> {
  var words = List<Word>(), voice = Voice {}, section = 0
  for part in parts {
    match part {
      :word(sounds) => words.push(Word { sounds, voice, continues_price: false, section })
      :price(price) => for at, sounds in price {
        words.push(Word { sounds, voice, continues_price: at > 0, section })
      }
      :voice(next) => voice = next
      :section => if words.last() is some(last) { section = last.section + 1 }
      :lead_in(_) => {}
    }
  }

  words
}

// Returns when a message that's said now has to be heard, if nothing is ahead of it and its first
// word fits beside two settings. `takeover` is the time that's allowed for taking the chip over.
fn Session.start_deadline(
  self,
  priority: Priority,
  words: [Word],
  takeover: Duration,
) -> Duration? {
  starts_now = @listener.unended().all(other => Int(other.priority) < Int(priority))
    and not @listener.is_holding(priority)
    and words.first() is some(first)
    and first.sounds.size <= queue_size - 2
  if starts_now { @chip.now + takeover + fade_time + @call_time * 5 } else { none }
}

fn Session.say_sounded(edit self, priority: Priority, parts: [SoundedPart]) {
  (message, words) = (build_message(parts), expected_words(parts))
  takeover = if words.is_empty() { 0ms } else { @expect_takeover() }
  starts_by = @start_deadline(priority, words, takeover)
  id = with Chip = edit @chip { @driver.say(message, priority) }
  @listener.requests.push(Request {
    id,
    priority,
    words,
    lead_in: message.lead_in,
    codes: Set.of(words.flat_map(word => word.sounds)),
    due_at: @chip.now,
    starts_by,
  })

  expect @observe().is_empty()
}

pub fn Session.say(edit self, priority: Priority, parts: [Part]) {
  @say_sounded(priority, with_codes(parts, @listener.unused_codes(@chip.now)))
}

// Says a message of about 600 words, in a few codes that are repeated at random.
pub fn Session.say_long(edit self, priority: Priority, seed: u8) {
  var rng = random.new(seed), palette = @listener.unused_codes(@chip.now)
  palette.truncate(32)
  if palette.is_empty() { return }
  codes = List.filled_by(4000, _ => palette[rng.below(palette.size)])
  @say_sounded(priority, with_codes(List.filled_by(700, _ => random_part(edit rng)), codes))
}

pub fn Session.long_count(self) -> Size {
  @listener.requests.count(request => request.ended_at is none and request.words.size > 500)
}

pub fn Session.silence(edit self) {
  @expect_takeover()
  ids = @listener.unended().map(request => request.id)
  for id in ids { @listener.cancel(id, @chip.now + @call_time) }
  with Chip = edit @chip { @driver.silence() }
  expect @observe().sorted() == ids
  @listener.paused_at = none
}

pub fn Session.pause(edit self) {
  @expect_takeover()
  if @listener.paused_at is none { @listener.paused_at = @chip.now + @call_time }
  with Chip = edit @chip { @driver.pause() }
  expect @observe().is_empty()
}

pub fn Session.go_on(edit self) {
  @listener.paused_at = none
  with Chip = edit @chip { @driver.go_on() }
  expect @observe().is_empty()
}

fn Session.cancel(edit self, choice: u8) {
  unended = @listener.unended()
  if unended.is_empty() { return }
  id = unended[Int(choice) % unended.size].id
  @listener.cancel(id, @chip.now + @call_time)
  expect with Chip = edit @chip { @driver.cancel(id) }
  expect @observe() == [id]
}

// The message may be one that has ended. `move_in` is given its number of words.
fn Session.move(edit self, choice: u8, move_in: fn(Size) -> Move) {
  if @listener.requests.is_empty() { return }
  request = @listener.requests[Int(choice) % @listener.requests.size]
  (id, move) = (request.id, move_in(request.words.size))
  is_accepted = @listener.move(id, move, @chip.now + @call_time)
  expect is_accepted == with Chip = edit @chip { @driver.move(id, move) }
  if not is_accepted { expect @driver.next_event() is none }
  expect @observe().is_empty()
}

pub fn Session.act(edit self, action: Action) {
  match action {
    :say(priority, parts) => @say(priority, parts)
    :say_long(priority, seed) => @say_long(priority, seed)
    :silence => @silence()
    :cancel(choice) => @cancel(choice)
    :move_by(choice, count) => @move(choice, _ => :by_sections(count))
    // There's no such word at either end of this range.
    :move_to(choice, word) => @move(choice, size => :to_word(Int(word) % (size + 2) - 1))
    :pause => @pause()
    :go_on => @go_on()
    :poll(time) => for _ in 0..time / 3 { @wait_and_poll(12ms) }
    :stall(time) => @wait_and_poll(4ms * Int(time))
    :wait(time) => @wait(4ms * Int(time))
    :slow_reports(time) => @chip.report_delay = @listener.least_delay + 4ms * Int(time)
    :restart => @restart()
  }

  expect @driver.is_idle() == @listener.unended().is_empty()
}

// Left alone, every move is reported, even in a pause, and after that every message ends.
pub fn Session.finish(edit self) {
  @wait_and_poll(5s)
  expect @listener.unended().all(request => request.moves.is_empty())
  @go_on()
  deadline = @chip.now + 5m * (1 + @long_count())
  while not @driver.is_idle() and @chip.now < deadline { @wait_and_poll(50ms) }
  @wait_and_poll(5s)
  expect @listener.unended().is_empty() and @chip.is_silent()
}
