// Pausing and going on.

import speech { Driver, Event, Priority }
import speech/chip { Chip }
import speech/simulator { SimulatedChip, Simulation }
import ./helpers {
  events_of, flush_count, message_of, offer, offer_end, run_for, spelled, spoken_to_end,
}

with Chip, Simulation = SimulatedChip()

test "a pause holds all but urgent speech, which then resumes from its price" {
  var driver = Driver()
  id = driver.say(offer())
  run_for(edit driver, 450ms)
  driver.pause()
  Simulation.advance(2ms)
  expect Chip.is_silent() and spelled(Simulation.take_heard()) == "GRENTEASonlyFOURni/"
  Simulation.advance(3ms)
  run_for(edit driver, 545ms)

  milk = driver.say(message_of("milk"))
  alert = driver.say(message_of("closing"), :urgent)
  run_for(edit driver, 1s)
  expect spelled(Simulation.take_heard()) == "closing" and not driver.is_idle()
  expect events_of(edit driver)[3..] == [:interrupted(id), :spoken(alert, 0), :finished(alert)]

  driver.go_on()
  expect not Chip.is_silent()
  run_for(edit driver, 1s)
  expect spelled(Simulation.take_heard()) == "FOURnineWITHnutsmilk"
  expect events_of(edit driver)
    == [Event.resumed(id, 3)] + spoken_to_end(id, 3, offer_end) + spoken_to_end(milk, 0, 1)
}

test "a pause doesn't cut an announcement, and holds what that interrupted" {
  var driver = Driver()
  driver.say(message_of("tea"), each(Priority.low, :normal))
  driver.say(message_of("STOP"), :urgent)
  run_for(edit driver, 90ms)
  driver.pause()
  run_for(edit driver, 1s)
  expect spelled(Simulation.take_heard()) == "/STOP" and flush_count() == 1
  driver.go_on()
  run_for(edit driver, 1s)
  expect spelled(Simulation.take_heard()) == "tea"
}

test "pausing twice, or going on when not paused, does nothing" {
  var driver = Driver()
  driver.go_on()
  id = driver.say(message_of("tea"))
  driver.go_on()
  driver.pause()
  driver.pause()
  run_for(edit driver, 1s)
  driver.go_on()
  run_for(edit driver, 1s)
  expect spelled(Simulation.take_heard()) == "/tea" and flush_count() == 1
  expect events_of(edit driver)
    == [:interrupted(id), :resumed(id, 0), :spoken(id, 0), :finished(id)]
}

test "canceling during a pause doesn't end it, and silencing does" {
  var driver = Driver()
  driver.pause()
  first = driver.say(message_of("tea"))
  second = driver.say(message_of("bags"))
  expect driver.cancel(first)
  run_for(edit driver, 1s)
  driver.silence()
  expect events_of(edit driver) == [:canceled(first, 0), :canceled(second, 0)]
  driver.say(message_of("milk"))
  run_for(edit driver, 1s)
  expect spelled(Simulation.take_heard()) == "milk"
}
