// A more urgent message that cuts in, and where the interrupted one resumes.

import speech { Driver, Priority }
import speech/chip { Chip, Voice }
import speech/simulator { SimulatedChip, Simulation, fade_time }
import ./helpers { events_of, message_of, run_for, spelled }

with Chip, Simulation = SimulatedChip()

test "an announcement cuts in, and speech resumes from the interrupted word in its own voice" {
  fast = Voice { pitch: 3, speed: 15 }
  var driver = Driver()
  details = driver.say(message_of("green tea bags", fast))
  run_for(edit driver, 160ms)
  alert = driver.say(message_of("STOP"), :urgent)
  run_for(edit driver, 2s)

  heard = Simulation.take_heard()
  expect spelled(heard) == "greent/STOPteabags"
  expect heard[7].start == 160ms + fade_time
  expect heard.all(each => each.voice == if each.sound is 'A'..='Z' { Voice {} } else { fast })
  expect events_of(edit driver) == [
    :spoken(details, 0),
    :interrupted(details),
    :spoken(alert, 0),
    :finished(alert),
    :resumed(details, 1),
    :spoken(details, 1),
    :spoken(details, 2),
    :finished(details),
  ]
}

test "a price starts again from its beginning, wherever it's interrupted" {
  sounds = each(0..14)
  var driver = Driver()
  driver.say(message_of("tea $four-ninety-nine each"))
  run_for(edit driver, 60ms * (3 + sounds) + 30ms)
  driver.say(message_of("STOP"), :urgent)
  run_for(edit driver, 3s)
  expect spelled(Simulation.take_heard())
    == "tea{"fourninetynine".first_bytes(sounds)}/STOPfourninetynineeach"
}

test "a late marker from interrupted speech saves its word from being repeated" {
  Chip.report_delay = 400ms
  var driver = Driver()
  driver.say(message_of("green tea"))
  run_for(edit driver, 330ms)
  driver.say(message_of("STOP"), :urgent)
  run_for(edit driver, 2s)
  expect spelled(Simulation.take_heard()) == "green/STOPtea"
}

test "a message that was all heard before the interruption finishes without resuming" {
  Chip.report_delay = 400ms
  var driver = Driver()
  tea = driver.say(message_of("tea"))
  run_for(edit driver, 200ms)
  alert = driver.say(message_of("STOP"), :urgent)
  run_for(edit driver, 2s)
  expect events_of(edit driver)
    == [:interrupted(tea), :spoken(tea, 0), :finished(tea), :spoken(alert, 0), :finished(alert)]
}

test "interruptions nest, and equals wait their turn" {
  var driver = Driver()
  for (text, priority) in [("hint", Priority.low), ("tea", :normal), ("STOP", :urgent)] {
    driver.say(message_of(text), priority)
    run_for(edit driver, 90ms)
  }

  driver.say(message_of("NOW"), :urgent)
  driver.say(message_of("bags"))
  run_for(edit driver, 2s)
  expect spelled(Simulation.take_heard()) == "h/t/STOPNOWteabagshint"
}

test "speech resumes at the right word when an announcement is canceled before any report" {
  Chip.report_delay = 400ms
  var driver = Driver()
  driver.say(message_of("green tea"))
  run_for(edit driver, 330ms)
  driver.cancel(driver.say(message_of("STOP"), :urgent))
  run_for(edit driver, 2s)
  expect spelled(Simulation.take_heard()) == "green/tea"
}
