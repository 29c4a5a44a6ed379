// Keeping the chip fed and reading its reports, when nothing interrupts the voice.

import random
import speech { Driver, Event, Message, UnexpectedReport }
import speech/chip { Chip, Sound, Voice, queue_size }
import speech/simulator { SimulatedChip, Simulation }
import ./generators { Part, Parts, WordSize, one_section_message, random_part, random_voice }
import ./helpers {
  events_of, has_no_gap, message_of, run_for, skimming, spelled, spoken_to_end, spoken_words, tins,
  tins_end, tins_sounds,
}

with Chip, Simulation = SimulatedChip()

// A word that nearly fills the queue can't be written until the entries ahead of it have gone, and
// may then start one poll late. `tight_part` has those sizes.
fn sounds_that_fit(size: WordSize) -> List<Sound> {
  List.filled(if queue_size - 3 < size <= queue_size { queue_size - 3 } else { size }, u8(1))
}

// Changes of voice, and words of about the queue's size, are what compete for its room.
fn tight_part(edit rng: random.Rng) -> Part {
  match rng.below(4) {
    0 => :voice(random_voice(edit rng))
    1 => :word(rng.between(queue_size - 3, queue_size + 1))
    else => random_part(edit rng)
  }
}

test "messages are spoken in order, with no gaps, and each word is reported" {
  var driver = Driver()
  first = driver.say(message_of("organic green tea"))
  second = driver.say(message_of("only $four-ten"))
  run_for(edit driver, 2s)

  heard = Simulation.take_heard()
  expect spelled(heard) == "organicgreenteaonlyfourten" and has_no_gap(heard)
  expect events_of(edit driver) == [
    :spoken(first, 0),
    :spoken(first, 1),
    :spoken(first, 2),
    :finished(first),
    :spoken(second, 0),
    :spoken(second, 1),
    :spoken(second, 2),
    :finished(second),
  ]

  expect driver.is_idle()
}

test "a word isn't reported until its marker arrives" {
  Chip.report_delay = 1s
  var driver = Driver()
  id = driver.say(message_of("tea"))
  run_for(edit driver, 1175ms)
  expect spelled(Simulation.take_heard()) == "tea" and driver.next_event() is none
  run_for(edit driver, 5ms)
  expect events_of(edit driver) == [:spoken(id, 0), :finished(id)]
}

test "one poll takes in every report that has arrived" {
  var driver = Driver()
  id = driver.say(message_of("green tea"))
  Simulation.advance(1s)
  driver.poll()
  expect events_of(edit driver) == [:spoken(id, 0), :spoken(id, 1), :finished(id)]
}

test "speech goes on while every marker is in use" {
  Chip.report_delay = 10s
  var driver = Driver()
  driver.say(message_of("tea $one-ten ".repeat(10)))
  run_for(edit driver, 6s)
  heard = Simulation.take_heard()
  expect spelled(heard) == "teaoneten".repeat(10) and has_no_gap(heard)
  run_for(edit driver, 15s)
  expect events_of(edit driver).size == 31 and driver.is_idle()
}

test "sections are spoken with no gaps while there are markers for them" {
  var driver = Driver()
  driver.say(message_of("| green tea | | only $four-ten | $two-ten |"))
  run_for(edit driver, 2s)
  heard = Simulation.take_heard()
  expect spelled(heard) == "greenteaonlyfourtentwoten" and has_no_gap(heard) and driver.is_idle()
}

test "a section waits for a free marker" {
  Chip.report_delay = 10s
  var driver = Driver()
  driver.say(message_of("a | b | c | d | e | f"))
  run_for(edit driver, 10s)
  expect spelled(Simulation.take_heard()) == "abcde"
  run_for(edit driver, 200ms)
  expect spelled(Simulation.take_heard()) == "f"
}

test "if polling stops, speech stops between words" {
  var driver = Driver()
  driver.say(message_of("organic jasmine blossom"))
  Simulation.advance(10s)
  expect spelled(Simulation.take_heard()) == "organicjasmine"
}

test "if polling stops in a word that's longer than the queue, the rest is heard once" {
  word = "abcdefghijklmnopqrstuvwxyzABCDEFGHIJKLMN"
  var driver = Driver()
  id = driver.say(message_of(word, skimming))
  Simulation.advance(2s)
  early = Simulation.take_heard()
  expect Chip.is_silent() and 0 < early.size < word.size

  driver.poll()
  run_for(edit driver, 575ms)
  expect driver.next_event() is none
  run_for(edit driver, 5ms)
  expect events_of(edit driver) == spoken_to_end(id, 0, 1)
  rest = Simulation.take_heard()
  expect spelled(early + rest) == word and rest[0].start == 2s and has_no_gap(rest)
}

test "a word of any length is spoken in one piece" {
  word = "x".repeat(each(queue_size - 1, queue_size, queue_size + 1, 100))
  var driver = Driver()
  driver.say(message_of("has {word} too", Voice { pitch: 1, speed: 15 }))
  run_for(edit driver, 3s)
  heard = Simulation.take_heard()
  expect spelled(heard) == "has{word}too" and has_no_gap(heard) and driver.is_idle()
}

test "a silent chip starts at once on a word that only fits without its settings" {
  var driver = Driver()
  driver.say(message_of("x".repeat(queue_size - each(0, 1)), Voice { pitch: 1, speed: 15 }))
  expect not Chip.is_silent()
}

test "a word that fills the queue is at most one poll late, even if a marker has just come free" {
  Chip.report_delay = 225ms
  var driver = Driver(), details = message_of("a b cdef ghij", Voice { speed: 15 })
  details.voice.pitch = 1
  details.add_word("x".repeat(queue_size))
  driver.say(details)
  for _ in 0..40 {
    Simulation.advance(20ms)
    driver.poll()
  }

  heard = Simulation.take_heard()
  expect heard[9].end == 250ms and heard[10].start == 260ms
}

test "an empty message finishes at once" {
  var driver = Driver()
  id = driver.say(Message())
  expect events_of(edit driver) == [:finished(id)] and driver.is_idle()
}

test "an empty message interrupts nothing, and isn't held by a pause" {
  var driver = Driver()
  id = driver.say(tins(lead_in: 0))
  run_for(edit driver, 250ms)
  urgent = driver.say(Message(), :urgent)
  expect events_of(edit driver) == spoken_words(id, 0, 2) + [Event.finished(urgent)]
  run_for(edit driver, 650ms)
  expect events_of(edit driver) == spoken_words(id, 2, 8)
  run_for(edit driver, 5ms)
  expect events_of(edit driver) == spoken_to_end(id, 8, tins_end)
  heard = Simulation.take_heard()
  expect spelled(heard) == tins_sounds and has_no_gap(heard)

  driver.pause()
  normal = driver.say(Message())
  expect events_of(edit driver) == [:finished(normal)] and driver.is_idle()
}

test "a stray report is a failure, and advances nothing" {
  var driver = Driver()
  id = driver.say(message_of("tea"))

  // Until the first flush is acknowledged, it could be an earlier driver's.
  run_for(edit driver, 5ms)
  Chip.next_report.answer_next(each(:marker(2), :flushed))
  expect driver.poll() fails UnexpectedReport { .. }
  expect driver.next_event() is none
  run_for(edit driver, 1s)
  expect events_of(edit driver) == [:spoken(id, 0), :finished(id)]
}

test "a burst of stray reports doesn't break a word" {
  word = "x".repeat(40)
  var driver = Driver()
  driver.say(message_of(word, Voice { speed: 15 }))
  run_for(edit driver, 5ms)
  for _ in 0..20 {
    Simulation.advance(25ms)
    Chip.next_report.answer_next(:flushed)
    expect driver.poll() fails UnexpectedReport { .. }
  }

  run_for(edit driver, 1s)
  heard = Simulation.take_heard()
  expect spelled(heard) == word and has_no_gap(heard)
}

test "a caller that polls on time hears no gap" (parts: Parts, delay: u8) {
  var driver = Driver()
  with Chip, Simulation = SimulatedChip(4ms * Int(delay)) {
    driver.say(one_section_message(parts, sounds_that_fit))
    while not driver.is_idle() {
      Simulation.advance(23ms)
      driver.poll()
    }

    heard = Simulation.take_heard()
    for at in 1..heard.size { expect heard[at].start == heard[at - 1].end }
  }
}

// So no pause outlasts the next poll, whatever the words' sizes and however late that poll is.
test "no call leaves the chip silent partway through a message" (seed: u64) {
  var rng = random.new(seed), driver = Driver(), chip = SimulatedChip(1ms * rng.below(400))
  parts = List.filled_by(rng.below(44), _ => tight_part(edit rng))
  with Chip = edit chip {
    driver.say(one_section_message(parts, size => List.filled(size, u8(1))))
  }

  var has_fallen_silent = false
  while not driver.is_idle() {
    if chip.is_silent() { has_fallen_silent = true }
    with Chip, Simulation = edit chip {
      Simulation.advance(1ms * rng.between(1, if rng.chance(0.1) { 1000 } else { 25 }))
      expect Simulation.take_heard().is_empty() or not has_fallen_silent
      driver.poll()
    }
  }
}
