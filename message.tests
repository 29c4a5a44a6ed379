test "prices have edges, even where two meet" {
  var message = Message()
  message.add_word("tea")
  message.add_word("was")
  message.add_price(["four", "ten"])
  message.add_price(["three"])
  message.add_word("now")
  boundaries = List.filled_by(message.word_count(), at => message.boundary_after(at + 1))
  expect boundaries
    == [:between_words, :price_edge, :inside_price, :price_edge, :price_edge, :message_end]
}

test "each word keeps its sounds, and the voice that it was added in" {
  var message = Message(Voice { speed: 15 })
  message.add_word([1, 2])
  message.voice.pitch = 3
  message.add_word([3])
  expect message.sounds == [1, 2, 3]
  expect message.words == [
    Word { start: 0, end: 2, voice: Voice { speed: 15 }, role: :plain },
    Word { start: 2, end: 3, voice: Voice { pitch: 3, speed: 15 }, role: :plain },
  ]
}

test "an empty word is refused, and leaves no part of its price behind" {
  var message = Message()
  expect message.add_word("") fails EmptyWord {}
  expect message.add_price(["four", ""]) fails EmptyWord {}
  expect message.word_count() == 0
}

test "a section that gets no words doesn't count" {
  var message = Message()
  message.begin_section()
  message.add_word("tea")
  message.begin_section()
  message.add_price([])
  message.begin_section()
  message.add_price(["four", "ten"])
  message.add_word("now")
  message.begin_section()
  expect List.filled_by(4, word => message.section_of(word)) == [0, 1, 1, 1]
  expect List.filled_by(4, at => message.boundary_after(at + 1))
    == [:section_end, :inside_price, :price_edge, :message_end]
}

fn product() -> Message {
  var message = Message()
  for word in ["green", "tea"] { message.add_word(word) }
  message.begin_section()
  message.add_word("only")
  message.add_price(["four", "ninety"])
  message.begin_section()
  for word in ["contains", "nuts"] { message.add_word(word) }
  message
}

test "a move by sections leads to a section's start, or to the end" {
  var message = product()
  if each(false, true) { message.begin_section() }
  counts = [Int.min_value(), -2, -1, 0, 1, 2, 3, Int.max_value()]
  from = each(0..7)
  expect counts.map(count => message.destination(from, :by_sections(count))) == match from {
    0 | 1 => [0, 0, 0, 0, 2, 5, 7, 7]
    2..=4 => [0, 0, 0, 2, 5, 7, 7, 7]
    else => [0, 0, 2, 5, 7, 7, 7, 7]
  }
}

test "a move from beyond the last section only leads back" {
  var message = product()
  if each(false, true) { message.begin_section() }
  counts = [Int.min_value(), -4, -3, -2, -1, 0, 1, Int.max_value()]
  expect counts.map(count => message.destination(7, :by_sections(count)))
    == [0, 0, 0, 2, 5, 7, 7, 7]
}

test "a move to a word leads there, or to the start of its price" {
  from = each(0..=7)
  expect List.filled_by(7, word => product().destination(from, :to_word(word)))
    == [0, 1, 2, 3, 3, 5, 6]
}

test "a move to a word that isn't there isn't allowed" {
  expect not product().allows(:to_word(each(Int.min_value(), -1, 7, Int.max_value())))
}

test "a lead-in goes back by its words, within the section, and to the start of a price" {
  var message = Message()
  for word in ["green", "tea", "bags"] { message.add_word(word) }
  message.begin_section()
  message.add_word("only")
  message.add_price(["four", "ninety", "nine"])
  for word in ["a", "tin"] { message.add_word(word) }
  if each(false, true) { message.begin_section() }
  expect message.lead_in == 0

  message.lead_in = each(0, 1, 2, 4, Int.max_value())
  expect [0, 1, 2, 3, 4, 7, 8].map(word => message.lead_in_to(word)) == match message.lead_in {
    0 => [0, 1, 2, 3, 4, 7, 8]
    1 => [0, 0, 1, 3, 3, 4, 7]
    2 => [0, 0, 0, 3, 3, 4, 4]
    4 => [0, 0, 0, 3, 3, 3, 4]
    else => [0, 0, 0, 3, 3, 3, 3]
  }
}
