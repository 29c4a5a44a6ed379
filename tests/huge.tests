// Messages, words, backlogs, lead-ins and runs of moves that are far larger than a shopper needs.

import speech { Driver, Event }
import speech/chip { Chip, Voice }
import speech/simulator { SimulatedChip, Simulation }
import ./helpers { events_of, message_of, run_for, skimming, spelled, spoken_to_end, spoken_words }

with Chip, Simulation = SimulatedChip()

// These sizes are past what 16 bits can count.
const huge = 70_000

fn run_until_idle(edit driver: Driver) {
  for _ in 0..huge {
    if driver.is_idle() { return }
    Simulation.advance(1s)
    driver.poll()
  }
}

test "a huge message resumes at the right word, and every word is reported once" {
  var driver = Driver()
  id = driver.say(message_of("a b c d e ".repeat(huge / 5) + "$four-ten", Voice { speed: 15 }))
  for _ in 0..huge + 5 {
    Simulation.advance(25ms)
    driver.poll()
  }

  alert = driver.say(message_of("STOP"), :urgent)
  run_until_idle(edit driver)
  expect spelled(Simulation.take_heard()) == "abcde".repeat(huge / 5) + "fourt/STOPfourten"

  events = events_of(edit driver)
  expect events[..huge] == spoken_words(id, 0, huge)
  expect events[huge..] == [
    :interrupted(id),
    :spoken(alert, 0),
    :finished(alert),
    :resumed(id, huge),
    :spoken(id, huge),
    :spoken(id, huge + 1),
    :finished(id),
  ]
}

test "a huge word is spoken in full" {
  word = "abcde".repeat(huge / 5)
  var driver = Driver()
  id = driver.say(message_of(word))
  run_until_idle(edit driver)
  expect spelled(Simulation.take_heard()) == word
  expect events_of(edit driver) == [:spoken(id, 0), :finished(id)]
}

test "a huge backlog is spoken in order" {
  var driver = Driver()
  ids = List.filled_by(huge, _ => driver.say(message_of("tea")))
  run_until_idle(edit driver)
  expect spelled(Simulation.take_heard()) == "tea".repeat(huge)
  expect events_of(edit driver) == ids.flat_map(id => [Event.spoken(id, 0), :finished(id)])
}

test "silence cancels each message of a huge backlog" {
  var driver = Driver()
  ids = List.filled_by(huge, _ => driver.say(message_of("tea")))
  driver.silence()
  expect events_of(edit driver) == ids.map(id => Event.canceled(id, 0))
  run_for(edit driver, 1s)
  expect spelled(Simulation.take_heard()) == "/" and driver.next_event() is none
}

test "a huge message is skimmed by as many quick moves as it has sections" {
  var driver = Driver()
  id = driver.say(message_of("a b | ".repeat(huge) + "tea"))
  for _ in 0..huge { driver.move(id, :by_sections(1)) }
  run_until_idle(edit driver)
  expect spelled(Simulation.take_heard()) == "/tea"
  expect events_of(edit driver)[1..=huge] == List.filled_by(huge, at => Event.moved(id, 2 * at + 2))
}

test "a huge backlog waits its turn behind a message that's moved from its end" {
  Chip.report_delay = 200ms
  var driver = Driver()
  ids = List.filled_by(huge, _ => driver.say(message_of("tea", skimming)))
  run_for(edit driver, 160ms)
  for _ in 0..huge { driver.move(ids[0], :by_sections(1)) }
  driver.move(ids[0], :by_sections(-1))
  run_until_idle(edit driver)
  expect spelled(Simulation.take_heard()) == "teatea/" + "tea".repeat(huge - 1)
  events = events_of(edit driver)
  expect events.count(event => event is :moved(_, _)) == huge + 1
  expect events.filter(event => event is :finished(_))
    == ([ids[1], ids[0]] + ids[2..]).map(id => Event.finished(id))
}

test "a huge lead-in repeats a huge message, and a short one a huge price" {
  (lead_in, separator) = each((Int.max_value(), " "), (1, "-"))
  var driver = Driver()
  var message = message_of("$a" + "{separator}a".repeat(huge - 1) + " $tea", skimming)
  message.lead_in = lead_in
  id = driver.say(message)
  for _ in 0..huge + 1 {
    Simulation.advance(25ms)
    driver.poll()
  }

  driver.pause()
  driver.go_on()
  run_until_idle(edit driver)
  expect spelled(Simulation.take_heard()) == "{"a".repeat(huge)}t/{"a".repeat(huge)}tea"
  expect events_of(edit driver)
    == spoken_words(id, 0, huge)
      + [Event.interrupted(id), :resumed(id, 0)]
      + spoken_to_end(id, 0, huge + 1)
}

test "a new driver drops a huge number of unread acknowledgments" {
  var earlier = Driver(), driver = Driver()
  for _ in 0..huge { earlier.silence() }
  Simulation.advance(5ms)
  id = driver.say(message_of("tea"))
  run_until_idle(edit driver)
  expect events_of(edit driver) == spoken_to_end(id, 0, 1)
}
