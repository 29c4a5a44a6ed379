fn offer() -> Message {
  var message = Message()
  message.add_word("green")
  message.add_word("tea")
  message.add_price(["four", "ten"])
  message.add_word("hydroxypropylmethylcellulose")
  message
}

fn step_at(cursor: Cursor, room: Room, free: MarkerCount) -> Step {
  next_step(offer(), cursor, Voice {}, room, free)
}

test "a word waits until all of it fits" {
  expect step_at(Cursor { words: 0 }, 4, 4) == :wait
  expect step_at(Cursor { words: 0 }, 5, 4) == :sounds(5)
}

test "a word that's longer than the queue is streamed, with no marker inside it" {
  expect step_at(Cursor { words: 4 }, 3, 4) == :sounds(3)
  expect step_at(Cursor { words: 4, sounds: 26, unmarked: 26 }, 9, 4) == :sounds(2)
}

test "the voice is set ahead of the word" {
  start = Cursor { words: 0 }
  expect next_step(offer(), start, Voice { pitch: 1, speed: 1 }, 1, 4) == :pitch(8)
  expect next_step(offer(), start, Voice { speed: 1 }, 1, 4) == :speed(8)
}

test "markers between words are spread out as they run short" {
  expect step_at(Cursor { words: 1, unmarked: each(3, 5) }, 9, each(3, 4)) == :marker
  expect step_at(Cursor { words: 1, unmarked: 3 }, 9, 2) == :sounds(3)
  expect step_at(Cursor { words: 1, unmarked: 4 }, 9, 2) == :marker
  expect step_at(Cursor { words: 1, unmarked: 5 }, 9, 1) == :sounds(3)
}

test "the last marker goes to a price's edge, but speech doesn't wait for one" {
  expect step_at(Cursor { words: each(2, 4), unmarked: 3 }, 9, 1) == :marker
  expect step_at(Cursor { words: 2, unmarked: 3 }, 9, 0) == :sounds(4)
}

test "no marker goes inside a price" {
  expect step_at(Cursor { words: 3, unmarked: 4 }, 9, 4) == :sounds(3)
}

test "the end of a message waits for a marker" {
  expect step_at(Cursor { words: 5, unmarked: 28 }, 9, 0) == :wait
  expect step_at(Cursor { words: 5, unmarked: 28 }, 9, 1) == :marker
}

test "the end of a section waits for a marker" {
  var message = offer()
  message.begin_section()
  message.add_word("nuts")
  cursor = Cursor { words: 5, unmarked: 28 }
  expect next_step(message, cursor, Voice {}, 9, 0) == :wait
  expect next_step(message, cursor, Voice {}, 9, 1) == :marker
}
