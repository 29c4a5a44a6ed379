// Runs the driver through sessions of callers, keypresses, stalls, slow reports and restarts, with
// a listener.

import random
import ./generators { Actions, Part, random_action, random_part }
import ./harness { Session }

type CallMicros = Int where 0 <= it <= 500

// Acts at random, but never drops or moves a long message, and has at most one other waiting.
fn Session.disturb(edit self, edit rng: random.Rng) {
  long = @long_count()
  has_other = @listener.requests.count(request => request.ended_at is none) > long
  match random_action(edit rng) {
    :say(priority, parts) => if not has_other { @act(:say(priority, parts)) }
    :silence | :cancel(_) => if has_other { @act(:cancel(u8(long))) }
    :move_by(_, _) | :move_to(_, _) | :restart => {}
    action => @act(action)
  }
}

test "any session keeps the rules" (delay: u8, call: CallMicros, actions: Actions) {
  var session = Session(1ms * Int(delay), 1us * call)
  for action in actions { session.act(action) }
  session.finish()
}

// Generated lists are short, and these go on long enough for every marker to be reused many times.
test "a long session of constant interruptions keeps the rules" {
  var rng = random.new(u64(each(0..12)))
  var session = Session(1ms * rng.below(60), 1us * rng.below(500))
  for _ in 0..850 { session.act(random_action(edit rng)) }
  session.finish()
}

test "long messages keep the rules from their first word to their last" {
  var rng = random.new(u64(each(0..3)))
  var session = Session(1ms * rng.below(60), 1us * rng.below(500))
  for _ in 0..2 { session.say_long(:low, u8(rng.below(256))) }
  expect session.long_count() == 2

  var steps = 0
  while session.long_count() > 0 {
    session.disturb(edit rng)
    steps += 1
    expect steps < 100_000
  }

  session.finish()
}

test "long messages keep the rules while they're skimmed" {
  var rng = random.new(u64(each(0..3)))
  var session = Session(1ms * rng.below(60), 1us * rng.below(500))
  for _ in 0..600 {
    if session.long_count() == 0 { session.say_long(:normal, u8(rng.below(256))) }
    action = random_action(edit rng)
    if action is not :say(_, _) { session.act(action) }
  }

  session.silence()
  session.finish()
}

// Other sessions seldom restart while the chip is busy, or twice in a row.
test "each new driver takes the chip over, whatever the last one left" (seed: u64) {
  var rng = random.new(seed), session = Session(1ms * rng.below(300), 1us * rng.below(500))
  for _ in 0..12 {
    for _ in 0..rng.below(4) { session.act(random_action(edit rng)) }
    if rng.chance(0.8) {
      session.say(:normal, List.filled_by(12, _ => random_part(edit rng)))
    }

    session.act(:poll(u8(rng.below(150))))
    if rng.chance(0.5) { session.act(random_action(edit rng)) }
    session.restart()
  }

  session.finish()
}

// Other sessions seldom interrupt one message many times while it's repeating.
test "lead-ins keep the rules while a message is interrupted again and again" (seed: u64) {
  var rng = random.new(seed), session = Session(1ms * rng.below(200), 1us * rng.below(500))
  parts = List.filled_by(30, _ => random_part(edit rng))
  session.say(:normal, parts + [Part.lead_in(rng.below(6))])
  for _ in 0..30 {
    session.act(:poll(u8(rng.below(150))))
    match rng.below(8) {
      0 => session.act(:move_to(0, u16(rng.below(1000))))
      1 => session.act(:move_by(0, rng.between(-1, 0)))
      2 | 3 => session.say(:urgent, [:word(1)])
      else => session.pause()
    }

    session.go_on()
  }

  session.finish()
}

// Other sessions seldom move several short messages while their last reports are on their way.
test "every accepted move is made, however much had been heard" (seed: u64) {
  var rng = random.new(seed), session = Session(1ms * rng.below(600), 1us * rng.below(500))
  for _ in 0..10 {
    while session.listener.unended().size < 3 {
      session.say(:normal, List.filled_by(rng.between(1, 4), _ => random_part(edit rng)))
    }

    session.act(:poll(u8(rng.below(200))))
    for _ in 0..rng.between(1, 6) {
      match rng.below(6) {
        0 => session.act(random_action(edit rng))
        1 => session.act(:move_to(u8(rng.below(256)), u16(rng.below(1000))))
        else => session.act(:move_by(u8(rng.below(256)), rng.between(-3, 3)))
      }

      session.wait_and_poll(1ms * rng.below(50))
    }
  }

  session.finish()
}
