// Going back a few words on resuming.

import random
import speech { Driver, Event, Message }
import speech/chip { Chip, Voice }
import speech/simulator { SimulatedChip, Simulation }
import ./generators { Part, one_section_message, random_part }
import ./helpers {
  announce, events_of, message_of, run_for, skimming, spelled, spoken_to_end, spoken_words, tins,
  tins_end, tins_sounds,
}

with Chip, Simulation = SimulatedChip()

// Lets speech run for a while, and then pauses it until the next whole second.
fn pause_after(edit driver: Driver, time: Duration) {
  run_for(edit driver, time)
  driver.pause()
  run_for(edit driver, 1ms * (1000 - Chip.now.ms() % 1000))
  driver.go_on()
}

fn resumed_words(events: [Event]) -> List<Size> {
  events.filter_map(event => if event is :resumed(_, word) { some(word) } else { none })
}

test "a message resumes with its lead-in, and those words are reported again" {
  (lead_in, word, repeated) = each((2, 2, "teasINNN"), (0, 4, ""))
  var driver = Driver()
  id = driver.say(tins(lead_in))
  run_for(edit driver, 450ms)
  alert = announce(edit driver)
  run_for(edit driver, 1s)
  expect spelled(Simulation.take_heard()) == "orgaGRENteasINNNsm/SHUT{repeated}smalTINSmayyCONTnuts"
  expect events_of(edit driver)
    == spoken_words(id, 0, 4)
      + [Event.interrupted(id), :spoken(alert, 0), :finished(alert), :resumed(id, word)]
      + spoken_to_end(id, word, tins_end)
}

test "a lead-in stops at the start of its section" {
  (lead_in, time, word) = each((2, 150ms, 0), (2, 650ms, 6), (2, 750ms, 6), (1_000_000, 450ms, 0))
  var driver = Driver()
  driver.say(tins(lead_in))
  pause_after(edit driver, time)
  expect resumed_words(events_of(edit driver)) == [word]
}

test "a lead-in is given once, and again after a new word" {
  (second, words) = each((150ms, [2, 3, 3]), (50ms, [2, 2, 4]))
  var driver = Driver()
  driver.say(tins(lead_in: 2))
  for time in [450ms, second, 250ms] { pause_after(edit driver, time) }
  expect resumed_words(events_of(edit driver)) == words
  _ = Simulation.take_heard()
  run_for(edit driver, 1s)
  expect spelled(Simulation.take_heard()) == tins_sounds[4 * words[2]..]
}

test "a message that's interrupted in its lead-in carries on from there" {
  var driver = Driver()
  driver.say(tins(lead_in: 2))
  for time in [450ms, 0ms, 50ms, 150ms, 150ms, 0ms, 150ms] { pause_after(edit driver, time) }
  expect resumed_words(events_of(edit driver)) == [2, 2, 2, 3, 4, 4, 3]
}

test "late reports from a lead-in move it on, and only a new word brings it back" {
  (time, word) = each((150ms, 3), (250ms, 4), (350ms, 3))
  var driver = Driver()
  driver.say(tins(lead_in: 2))
  pause_after(edit driver, 450ms)
  Chip.report_delay = 400ms
  pause_after(edit driver, time)
  expect resumed_words(events_of(edit driver)) == [2, word]
}

test "steady announcements don't keep a message with a lead-in from ending" {
  var driver = Driver()
  id = driver.say(tins(lead_in: 2))
  run_for(edit driver, 450ms)
  for _ in 0..5 {
    announce(edit driver)
    run_for(edit driver, 400ms)
  }

  events = events_of(edit driver)
  expect resumed_words(events) == [2, 4, 6, 6, 8] and events.last() == :finished(id)
}

test "a lead-in counts from where late reports get the message to" {
  Chip.report_delay = 200ms
  var driver = Driver()
  id = driver.say(tins(lead_in: 1))
  run_for(edit driver, 250ms)
  alert = announce(edit driver)
  run_for(edit driver, 2s)
  expect events_of(edit driver)
    == [Event.interrupted(id)]
      + spoken_words(id, 0, 2)
      + [Event.spoken(alert, 0), :finished(alert), :resumed(id, 1)]
      + spoken_to_end(id, 1, tins_end)
}

test "a canceled message's count only goes back once it has resumed" {
  has_resumed = each(false, true)
  var driver = Driver()
  id = driver.say(tins(lead_in: 2))
  run_for(edit driver, 450ms)
  driver.pause()
  if has_resumed {
    run_for(edit driver, 550ms)
    driver.go_on()
  }

  run_for(edit driver, 50ms)
  if each(false, true) { driver.cancel(id) } else { driver.silence() }
  expect events_of(edit driver).last() == :canceled(id, if has_resumed { 2 } else { 4 })
}

test "a message that has no room to resume in hasn't gone back" {
  var driver = Driver()
  id = driver.say(tins(lead_in: 2))
  run_for(edit driver, 450ms)
  driver.pause()
  run_for(edit driver, 550ms)
  Chip.room.answer_next(0)
  driver.go_on()
  driver.silence()
  expect events_of(edit driver)[4..] == [:interrupted(id), :canceled(id, 4)]
}

test "repeated words are heard in their own voices" {
  var driver = Driver(), message = Message(skimming)
  message.lead_in = 2
  for at, word in "orga GREN teas INNN smal TINS mayy CONT nuts".words().list() {
    if at == 6 { message.begin_section() }
    message.voice.pitch = if at <= 2 { 3 } else { 12 }
    message.add_word(word)
  }

  driver.say(message)
  pause_after(edit driver, 450ms)
  _ = Simulation.take_heard()
  run_for(edit driver, 200ms)
  heard = Simulation.take_heard()
  expect spelled(heard) == "teasINNN"
  expect heard[..4].all(sound => sound.voice == Voice { pitch: 3, speed: 15 })
  expect heard[4..].all(sound => sound.voice == Voice { pitch: 12, speed: 15 })
}

test "a message that had been heard to its end repeats nothing" {
  Chip.report_delay = 200ms
  var driver = Driver(), message = message_of("teas", skimming)
  message.lead_in = 2
  id = driver.say(message)
  pause_after(edit driver, 150ms)
  run_for(edit driver, 1s)
  expect spelled(Simulation.take_heard()) == "teas"
  expect events_of(edit driver) == [:interrupted(id), :spoken(id, 0), :finished(id)]
}

test "a lead-in that reaches into a price repeats all of it, until it's confirmed again" {
  var driver = Driver(), message = message_of("only $FOUR-nine-FIVE each TINS", skimming)
  message.lead_in = each(1, 2, 3)
  driver.say(message)
  for time in [450ms, 150ms, 350ms] { pause_after(edit driver, time) }
  expect resumed_words(events_of(edit driver)) == [1, 1, 4]
  run_for(edit driver, 1s)
  expect spelled(Simulation.take_heard()) == "onlyFOURnineFIVEea/FOURni/FOURnineFIVEea/eachTINS"
}

test "a moved message has no lead-in until a word has been confirmed since the move" {
  word = each(3, 4)
  var driver = Driver()
  id = driver.say(tins(lead_in: 2))
  run_for(edit driver, each(150ms, 450ms, 750ms))
  if each(false, true) { driver.pause() }
  driver.move(id, :to_word(word))
  driver.go_on()
  for time in [50ms, 0ms, 150ms, 150ms] { pause_after(edit driver, time) }
  expect resumed_words(events_of(edit driver)) == [word, word, word, word - 1, word]
}

test "a message that's moved before it starts is first heard from there, even if it's interrupted" {
  var driver = Driver()
  driver.pause()
  id = driver.say(tins(lead_in: 2))
  driver.move(id, :to_word(4))
  driver.go_on()
  announce(edit driver)
  run_for(edit driver, 1s)
  expect spelled(Simulation.take_heard()) == "/SHUTsmalTINSmayyCONTnuts"
}

test "a message gets its lead-in when another is taken out of the chip" {
  var driver = Driver()
  driver.say(tins(lead_in: 2))
  other = driver.say(message_of("milk"))
  run_for(edit driver, 850ms)
  if each(false, true) { driver.cancel(other) } else { driver.move(other, :by_sections(1)) }
  run_for(edit driver, 1s)
  expect spelled(Simulation.take_heard()) == "orgaGRENteasINNNsmalTINSmayyCONTnu/mayyCONTnuts"
}

// At worst it repeats every earlier word, one at a time, for each new one.
test "a message ends if each resumption gets a word confirmed, whatever its lead-in" (seed: u64) {
  var rng = random.new(seed), driver = Driver()
  parts = List.filled_by(20, _ => random_part(edit rng)) + [Part.lead_in(rng.below(25))]
  message = one_section_message(parts, size => List.filled(size, u8(1)))
  var interruptions_left = message.word_count() * message.word_count()
  with Chip, Simulation = SimulatedChip(1ms * rng.below(100)) {
    id = driver.say(message)
    var is_interrupted = false
    while not driver.is_idle() {
      Simulation.advance(1ms * rng.between(1, 25))
      driver.poll()
      var has_new_report = false
      while driver.next_event() is some(event) {
        if event is :resumed(_, _) { is_interrupted = false }
        if event is :spoken(subject, _) and subject == id { has_new_report = not is_interrupted }
      }

      if not has_new_report { continue }
      expect interruptions_left > 0
      interruptions_left -= 1
      is_interrupted = true
      if rng.chance(0.5) {
        driver.say(message_of("a"), :urgent)
      } else {
        driver.pause()
        driver.go_on()
      }
    }
  }
}
