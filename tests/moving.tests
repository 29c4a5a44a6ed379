// Moving a message to a section or a word.

import random
import speech { Driver, Event, Message, MessageId, Move }
import speech/chip { Chip, Voice }
import speech/simulator { SimulatedChip, Simulation, fade_time }
import ./generators { random_size }
import ./helpers {
  announce, events_of, flush_count, has_no_gap, message_of, offer, offer_end, run_for, skimming,
  spelled, spoken_to_end, spoken_words, tins, tins_end, tins_sounds,
}

with Chip, Simulation = SimulatedChip()

// Says the offer, and makes these moves 10 ms apart, from 50 ms.
fn skim_quickly(edit driver: Driver, moves: [Move]) -> MessageId {
  id = driver.say(offer())
  run_for(edit driver, 50ms)
  for move in moves {
    expect driver.move(id, move)
    run_for(edit driver, 10ms)
  }

  run_for(edit driver, 2s)
  id
}

// Says the tins, and forgets what's heard and reported in that time.
fn hear_tins_for(edit driver: Driver, time: Duration) -> MessageId {
  id = driver.say(tins(lead_in: 0))
  run_for(edit driver, time)
  _ = (events_of(edit driver), Simulation.take_heard())
  id
}

test "a move counts from the section that was sounding, though no word has been confirmed" {
  Chip.report_delay = 200ms
  var driver = Driver()
  id = driver.say(offer())
  run_for(edit driver, 210ms)
  expect driver.next_event() is none and driver.move(id, :by_sections(1))
  Simulation.advance(2ms)
  expect Chip.is_silent() and spelled(Simulation.take_heard()) == "GRENTEAS/"

  Simulation.advance(3ms)
  run_for(edit driver, 1s)
  heard = Simulation.take_heard()
  expect spelled(heard) == "WITHnuts" and heard.all(sound => sound.voice == skimming)
  expect events_of(edit driver) == [
    :interrupted(id),
    :spoken(id, 0),
    :spoken(id, 1),
    :moved(id, 5),
    :resumed(id, 5),
    :spoken(id, 5),
    :spoken(id, 6),
    :finished(id),
  ]
}

test "a move back repeats words, and reports them again" {
  (count, word) = each((0, 2), (-1, 0), (-5, 0))
  var driver = Driver()
  id = driver.say(offer())
  run_for(edit driver, 450ms)
  expect driver.move(id, :by_sections(count))
  run_for(edit driver, 1s)
  expect spelled(Simulation.take_heard())
    == "GRENTEASonlyFOURni/" + "GRENTEASonlyFOURnineWITHnuts"[4 * word..]
  expect events_of(edit driver)[3..]
    == [Event.interrupted(id), :moved(id, word), :resumed(id, word)]
      + spoken_to_end(id, word, offer_end)
}

test "quick moves apply in order" {
  Chip.report_delay = 200ms
  var driver = Driver()
  id = skim_quickly(edit driver, [each(:by_sections(1), :to_word(2)), :by_sections(1)])
  expect spelled(Simulation.take_heard()) == "GR/WITHnuts" and flush_count() == 1
  expect events_of(edit driver)
    == [Event.interrupted(id), :moved(id, 2), :moved(id, 5), :resumed(id, 5)]
      + spoken_to_end(id, 5, offer_end)
}

test "a move beyond the last section finishes the message" {
  Chip.report_delay = 200ms
  var driver = Driver()
  id = skim_quickly(edit driver, List.filled(3, Move.by_sections(1)))
  expect spelled(Simulation.take_heard()) == "GR/" and driver.is_idle()
  expect events_of(edit driver)
    == [:interrupted(id), :moved(id, 2), :moved(id, 5), :moved(id, 7), :finished(id)]
}

test "a move to a word starts its price, and one to no word or an ended message is refused" {
  var driver = Driver()
  id = driver.say(offer())
  run_for(edit driver, 550ms)
  _ = events_of(edit driver)
  expect not driver.move(id, :to_word(each(7, -1))) and flush_count() == 0
  run_for(edit driver, 10ms)
  expect driver.move(id, :to_word(4))
  run_for(edit driver, 1s)
  expect spelled(Simulation.take_heard()) == "GRENTEASonlyFOURnineWI/FOURnineWITHnuts"
  expect events_of(edit driver)
    == [Event.interrupted(id), :moved(id, 3), :resumed(id, 3)] + spoken_to_end(id, 3, offer_end)

  expect not driver.move(id, each(:to_word(0), :by_sections(0)))
  expect driver.next_event() is none and flush_count() == 1
}

test "moving an interrupted message doesn't disturb the announcement" {
  Chip.report_delay = each(5ms, 200ms)
  var driver = Driver()
  id = driver.say(offer())
  run_for(edit driver, 250ms)
  driver.say(message_of("SHOP WILL SOON SHUT", skimming), :urgent)
  run_for(edit driver, 50ms)
  expect driver.move(id, :by_sections(1))
  run_for(edit driver, 2s)
  heard = Simulation.take_heard()
  expect spelled(heard) == "GRENTEASon/SHOPWILLSOONSHUTWITHnuts" and has_no_gap(heard[..27])
  expect flush_count() == 1
}

test "a move is reported during a pause, and silence cancels from there" {
  var driver = Driver()
  id = driver.say(offer())
  run_for(edit driver, 250ms)
  driver.pause()
  run_for(edit driver, 50ms)
  expect driver.move(id, :by_sections(1))
  run_for(edit driver, 100ms)
  expect spelled(Simulation.take_heard()) == "GRENTEASon/"
  expect events_of(edit driver)[2..] == [:interrupted(id), :moved(id, 5)]

  driver.silence()
  expect events_of(edit driver) == [:canceled(id, 5)]
  driver.say(message_of("milk"))
  run_for(edit driver, 1s)
  expect spelled(Simulation.take_heard()) == "milk"
}

test "canceling drops a move that hasn't been reported" {
  Chip.report_delay = 200ms
  var driver = Driver()
  id = driver.say(offer())
  run_for(edit driver, 310ms)
  driver.move(id, :by_sections(1))
  if each(false, true) { driver.cancel(id) } else { driver.silence() }
  run_for(edit driver, 1s)
  expect events_of(edit driver) == [:spoken(id, 0), :interrupted(id), :canceled(id, 1)]
}

test "a waiting message is moved at once, keeps its turn and disturbs nothing" {
  var driver = Driver()
  driver.say(message_of("organic jasmine blossom"))
  ids = List.filled_by(3, _ => driver.say(offer()))
  driver.move(ids[2], :to_word(6))
  driver.move(ids[1], :by_sections(3))
  driver.move(ids[0], :by_sections(2))
  expect events_of(edit driver)
    == [:moved(ids[2], 6), :moved(ids[1], 7), :finished(ids[1]), :moved(ids[0], 5)]
  run_for(edit driver, 2s)
  expect spelled(Simulation.take_heard()) == "organicjasmineblossomWITHnutsnuts"
}

test "moving a message that shares the chip loses no word of the other" {
  var driver = Driver()
  driver.say(message_of("hot tea"))
  second = driver.say(message_of("in | bags"))
  run_for(edit driver, 270ms)
  driver.move(second, :by_sections(1))
  run_for(edit driver, 2s)
  expect spelled(Simulation.take_heard()) == "hott/teabags"
}

test "while a section waits for a marker, a move counts from the one just heard" {
  Chip.report_delay = 1s
  var driver = Driver()
  id = driver.say(message_of("a | b | c | d | e | f | g"))
  run_for(edit driver, 500ms)
  driver.move(id, :by_sections(1))
  run_for(edit driver, 2s)
  expect spelled(Simulation.take_heard()) == "abcdefg"
}

test "a message that had been heard to its end is still moved, counting from its last section" {
  (move, word) = each<(Move, Size)>((:by_sections(0), 6), (:by_sections(-1), 0), (:to_word(2), 2))
  Chip.report_delay = 200ms
  var driver = Driver()
  id = hear_tins_for(edit driver, 1s)
  expect driver.move(id, move)
  run_for(edit driver, 2s)
  expect spelled(Simulation.take_heard()) == tins_sounds[4 * word..]
  expect events_of(edit driver)
    == [Event.interrupted(id), :spoken(id, 8), :moved(id, word), :resumed(id, word)]
      + spoken_to_end(id, word, tins_end)
}

test "a message that had been heard to its end only finishes once it's moved there" {
  Chip.report_delay = 200ms
  var driver = Driver()
  id = hear_tins_for(edit driver, 1s)
  expect driver.move(id, :by_sections(1))
  run_for(edit driver, 2s)
  expect events_of(edit driver) == [:interrupted(id), :spoken(id, 8), :moved(id, 9), :finished(id)]
  expect Simulation.take_heard().is_empty() and not driver.move(id, :by_sections(-1))
}

test "a message that's waiting at its end for a move can be canceled" {
  Chip.report_delay = 200ms
  var driver = Driver()
  id = hear_tins_for(edit driver, 1s)
  expect driver.move(id, :by_sections(0))
  run_for(edit driver, 150ms)
  if each(false, true) { driver.cancel(id) } else { driver.silence() }
  run_for(edit driver, 2s)
  expect events_of(edit driver) == [:interrupted(id), :spoken(id, 8), :canceled(id, 9)]
  expect Simulation.take_heard().is_empty()
}

test "an announcement doesn't wait for a message that's at its end with a move to make" {
  Chip.report_delay = 200ms
  var driver = Driver()
  id = hear_tins_for(edit driver, 1s)
  expect driver.move(id, :by_sections(0))
  run_for(edit driver, 50ms)
  alert = announce(edit driver)
  run_for(edit driver, 2s)
  heard = Simulation.take_heard()
  expect spelled(heard) == "SHUTmayyCONTnuts"
    and heard[0].start == 1050ms
    and heard[4].start == 1350ms
  expect events_of(edit driver)
    == [Event.interrupted(id), :spoken(id, 8), :moved(id, 6)]
      + spoken_to_end(alert, 0, 1)
      + [Event.resumed(id, 6)]
      + spoken_to_end(id, 6, tins_end)
}

test "a pause holds a message that's moved back from its end" {
  Chip.report_delay = 200ms
  var driver = Driver()
  id = hear_tins_for(edit driver, 1s)
  expect driver.move(id, :by_sections(-1))
  driver.pause()
  run_for(edit driver, 1s)
  expect events_of(edit driver) == [:interrupted(id), :spoken(id, 8), :moved(id, 0)]
  expect Simulation.take_heard().is_empty() and not driver.is_idle()

  driver.go_on()
  run_for(edit driver, 1095ms)
  expect events_of(edit driver) == [Event.resumed(id, 0)] + spoken_words(id, 0, 8)
  run_for(edit driver, 5ms)
  expect events_of(edit driver) == spoken_to_end(id, 8, tins_end)
  expect spelled(Simulation.take_heard()) == tins_sounds
}

test "a quick move comes back from beyond the last section, however far that was" {
  (move, word) = each<(Move, Size)>(
    (:by_sections(-1), 6),
    (:by_sections(-2), 0),
    (:to_word(7), 7),
    (:by_sections(0), 9),
    (:by_sections(1), 9),
  )

  Chip.report_delay = 200ms
  var driver = Driver()
  id = hear_tins_for(edit driver, 650ms)
  expect driver.move(id, :by_sections(each(1, 5, Int.max_value())))
  run_for(edit driver, 50ms)
  _ = Simulation.take_heard()
  expect driver.move(id, move)
  run_for(edit driver, 2s)
  expect spelled(Simulation.take_heard()) == tins_sounds[4 * word..]
  resumed: List<Event> = if word < 9 { [:resumed(id, word)] } else { [] }
  expect events_of(edit driver)
    == [Event.interrupted(id)]
      + spoken_words(id, 3, 6)
      + [Event.moved(id, 9), :moved(id, word)]
      + resumed
      + spoken_to_end(id, word, tins_end)
}

test "a message that was heard after a moved one finishes first, and the moved one is spoken next" {
  Chip.report_delay = 200ms
  var driver = Driver()
  tea = driver.say(message_of("teas", skimming))
  milk = driver.say(message_of("milk", skimming))
  eggs = driver.say(message_of("eggs", skimming))
  run_for(edit driver, 250ms)
  expect driver.next_event() is none and driver.move(tea, :by_sections(0))
  run_for(edit driver, 2s)
  expect spelled(Simulation.take_heard()) == "teasmilkeg/teaseggs"
  expect events_of(edit driver)
    == [Event.interrupted(tea), :interrupted(milk), :interrupted(eggs), :spoken(tea, 0)]
      + spoken_to_end(milk, 0, 1)
      + [Event.moved(tea, 0), :resumed(tea, 0), :resumed(eggs, 0)]
      + spoken_to_end(tea, 0, 1)
      + spoken_to_end(eggs, 0, 1)
}

// A session's listener can't place a sound that's cut off. So this has a single move, and the
// number of each sound's section as its code.
test "a move counts from the section that was sounding, however late the reports are" (seed: u64) {
  var rng = random.new(seed), message = Message(Voice { speed: 15 })
  for section in 0..20 {
    message.begin_section()
    for _ in 0..rng.between(1, 3) {
      sounds = List.filled(random_size(edit rng), u8(section))
      if rng.chance(0.3) { message.add_price([sounds, sounds]) } else { message.add_word(sounds) }
    }
  }

  with Chip, Simulation = SimulatedChip(1ms * rng.below(1000)) {
    var driver = Driver()
    id = driver.say(message)
    for _ in 0..rng.below(200) {
      Simulation.advance(1ms * rng.between(1, 25))
      driver.poll()
    }

    count = rng.between(-2, 2)
    driver.move(id, :by_sections(count))
    Simulation.advance(fade_time)
    if Simulation.take_heard().last() is some(cut) and cut.is_cut {
      Simulation.advance(1s)
      driver.poll()
      Simulation.advance(1s)
      section = max(Int(cut.sound) + count, 0)
      expect Simulation.take_heard().first()?.sound
        == if section < 20 { some(u8(section)) } else { none }
    }
  }
}
