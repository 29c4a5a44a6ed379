// Silencing every message on a keypress, and canceling one.

import speech { Driver }
import speech/chip { Chip, Voice, marker_count }
import speech/simulator { SimulatedChip, Simulation, fade_time }
import ./helpers { announce, events_of, message_of, run_for, skimming, spelled, tins }

with Chip, Simulation = SimulatedChip()

test "silence stops the voice within the chip's fade, and cancels everything" {
  var driver = Driver()
  first = driver.say(message_of("green tea from Japan"))
  second = driver.say(message_of("in stock"))
  run_for(edit driver, 330ms)
  driver.silence()
  Simulation.advance(fade_time)
  expect Chip.is_silent() and driver.is_idle()

  run_for(edit driver, 2s)
  expect spelled(Simulation.take_heard()) == "green/"
  expect events_of(edit driver) == [:spoken(first, 0), :canceled(first, 1), :canceled(second, 0)]
}

test "silence cancels every priority, the most urgent first" {
  var driver = Driver()
  hint = driver.say(message_of("hint", skimming), :low)
  run_for(edit driver, 50ms)
  id = driver.say(tins(lead_in: 0))
  run_for(edit driver, 250ms)
  alert = announce(edit driver)
  run_for(edit driver, 50ms)
  _ = events_of(edit driver)
  driver.silence()
  Simulation.advance(2ms)
  expect Chip.is_silent() and spelled(Simulation.take_heard()).ends_with("/S/")

  run_for(edit driver, 2s)
  expect Simulation.take_heard().is_empty()
  expect events_of(edit driver) == [:canceled(alert, 0), :canceled(id, 2), :canceled(hint, 0)]
}

test "a late marker from canceled speech doesn't advance a newer message" {
  Chip.report_delay = 500ms
  var driver = Driver()
  older = driver.say(message_of("a"))
  for _ in 1..marker_count { driver.say(message_of("b")) }
  run_for(edit driver, 300ms)
  driver.silence()
  expect events_of(edit driver).has(:canceled(older, 0))

  // Its marker has the same tag as the first of the four that are on their way.
  newer = driver.say(message_of("coffee"))
  run_for(edit driver, 855ms)
  expect spelled(Simulation.take_heard()) == "abbbcoffee" and driver.next_event() is none
  run_for(edit driver, 5ms)
  expect events_of(edit driver) == [:spoken(newer, 0), :finished(newer)]
}

test "pitch and speed are restored after every flush" {
  voice = Voice { pitch: 3, speed: 15 }
  var driver = Driver()
  for _ in 0..10 {
    driver.say(message_of("green tea", voice))
    run_for(edit driver, 60ms)
    driver.silence()
  }

  heard = Simulation.take_heard()
  expect heard.size == 29 and heard.all(sound => sound.voice == voice)
}

test "canceling the current message silences it, and the next one is spoken" {
  var driver = Driver()
  first = driver.say(message_of("organic jasmine blossom"))
  driver.say(message_of("coffee"))
  run_for(edit driver, 90ms)
  expect driver.cancel(first) and not driver.cancel(first)
  expect events_of(edit driver) == [:canceled(first, 0)]
  run_for(edit driver, 2s)
  expect spelled(Simulation.take_heard()) == "o/coffee"
}

test "the next message starts as soon as the current one is canceled, without a poll" {
  var driver = Driver()
  first = driver.say(message_of("organic jasmine blossom"))
  driver.say(message_of("coffee"))
  driver.cancel(first)
  Simulation.advance(1s)
  expect spelled(Simulation.take_heard()) == "/coffee"
}

test "canceling a message that isn't in the chip doesn't disturb the voice" {
  var driver = Driver()
  driver.say(message_of("organic jasmine"))
  ids = ["alpha", "bravo", "delta"].map(text => driver.say(message_of(text)))
  at = each(0..3)
  expect driver.cancel(ids[at])
  run_for(edit driver, 2s)
  expect spelled(Simulation.take_heard())
    == "organicjasmine" + ["bravodelta", "alphadelta", "alphabravo"][at]
}

test "a waiting message is never heard once it's canceled, even if there's now room for it" {
  var driver = Driver()
  driver.say(message_of("organic jasmine"))
  second = driver.say(message_of("coffee"))
  Simulation.advance(600ms)
  driver.cancel(second)
  run_for(edit driver, 2s)
  expect spelled(Simulation.take_heard()) == "organicjasmine"
}

test "canceling a message that shares the chip loses no word of the other" {
  var driver = Driver()
  driver.say(message_of("hot tea"))
  second = driver.say(message_of("bags"))
  run_for(edit driver, 270ms)
  driver.cancel(second)
  run_for(edit driver, 2s)
  expect spelled(Simulation.take_heard()) == "hott/tea"
}
