// A new driver that takes over the chip from an earlier one.

import speech { Driver, Message }
import speech/chip { Chip, Report, Voice }
import speech/simulator { SimulatedChip, Simulation, fade_time }
import ./helpers {
  announce, events_of, flush_count, message_of, run_for, skimming, spelled, spoken_to_end, tins,
  tins_end, tins_sounds,
}

with Chip, Simulation = SimulatedChip()

test "a new driver drops the reports that an earlier one left unread" {
  Chip.report_delay = 200ms
  var earlier = Driver(), driver = Driver()
  earlier.say(message_of("teas", skimming))
  run_for(edit earlier, 150ms)
  earlier.silence()
  Simulation.advance(850ms)
  _ = Simulation.take_heard()

  id = driver.say(message_of("refrigerated", skimming))
  run_for(edit driver, 495ms)
  heard = Simulation.take_heard()
  expect spelled(heard) == "refrigerated" and heard[0].start == 1s and heard[11].end == 1300ms
  expect driver.next_event() is none
  run_for(edit driver, 5ms)
  expect events_of(edit driver) == spoken_to_end(id, 0, 1)
}

test "a new driver stops what an earlier one left in the chip" {
  Chip.report_delay = each(5ms, 200ms)
  var earlier = Driver(), driver = Driver()
  earlier.say(tins(lead_in: 0))
  run_for(edit earlier, 250ms)
  alert = announce(edit driver)
  run_for(edit driver, 2s)
  heard = Simulation.take_heard()
  expect spelled(heard) == "orgaGRENte/SHUT" and heard[10].end == 252ms
  expect events_of(edit driver) == spoken_to_end(alert, 0, 1)
}

test "a new driver doesn't speak in an earlier one's voice" {
  var earlier = Driver(), driver = Driver()
  earlier.say(message_of("teas", skimming))
  run_for(edit earlier, 500ms)
  _ = Simulation.take_heard()

  driver.say(message_of("SHUT"), :urgent)
  run_for(edit driver, 1s)
  heard = Simulation.take_heard()
  expect spelled(heard) == "SHUT" and heard.all(sound => sound.voice == Voice {})
  expect heard[0].start == 500ms and heard[3].end == 740ms
}

test "a new driver's first keypress or pause stops what an earlier one left" {
  Chip.report_delay = each(0ms, 5ms, 200ms)
  var earlier = Driver(), driver = Driver()
  earlier.say(tins(lead_in: 0))
  Simulation.advance(250ms)
  if each(false, true) { driver.silence() } else { driver.pause() }
  Simulation.advance(fade_time)
  expect Chip.is_silent() and spelled(Simulation.take_heard()) == "orgaGRENte/"

  alert = announce(edit driver)
  run_for(edit driver, 1s)
  expect spelled(Simulation.take_heard()) == "SHUT" and Chip.flush.calls.size == 2
  expect events_of(edit driver) == spoken_to_end(alert, 0, 1)
}

test "a new driver that only polls drops what arrives, even an acknowledgment" {
  Chip.report_delay = 200ms
  var earlier = Driver(), driver = Driver()
  earlier.say(tins(lead_in: 0))
  run_for(edit earlier, 150ms)
  earlier.silence()
  run_for(edit driver, 200ms)

  alert = announce(edit driver)
  run_for(edit driver, 295ms)
  expect driver.next_event() is none
  run_for(edit driver, 5ms)
  expect events_of(edit driver) == spoken_to_end(alert, 0, 1)
}

test "a new driver that's given no words lets the old speech run on" {
  var earlier = Driver(), driver = Driver()
  earlier.say(tins(lead_in: 0))
  run_for(edit earlier, 250ms)
  id = driver.say(Message())
  expect events_of(edit driver) == [:finished(id)]
  run_for(edit driver, 2s)
  heard = Simulation.take_heard()
  expect spelled(heard) == "orgaGRENteasINNNsmalTINS" and heard.last()?.end == 600ms
  expect driver.next_event() is none and flush_count() == 0
}

test "a new driver isn't paused, and an earlier one's id may name its message" {
  var earlier = Driver(), driver = Driver()
  kept = earlier.say(tins(lead_in: 0))
  run_for(edit earlier, 250ms)
  earlier.pause()
  run_for(edit earlier, 250ms)
  _ = Simulation.take_heard()

  milk = driver.say(message_of("milk", skimming))
  run_for(edit driver, 50ms)
  expect milk == kept and Simulation.take_heard().first()?.start == 500ms
  expect driver.cancel(kept) and events_of(edit driver) == [:canceled(milk, 0)]
}

test "a new driver is the way back from a lost report" {
  var earlier = Driver(), driver = Driver()
  earlier.say(tins(lead_in: 0))
  lost = each(Report.flushed, Report.marker(0))
  if lost is :marker(_) { run_for(edit earlier, 5ms) }
  Simulation.advance(100ms)
  expect Chip.next_report() == lost
  Simulation.advance(1s)
  _ = Simulation.take_heard()

  id = driver.say(tins(lead_in: 0))
  run_for(edit driver, 1s)
  expect spelled(Simulation.take_heard()) == tins_sounds
  expect events_of(edit driver) == spoken_to_end(id, 0, tins_end)
}
