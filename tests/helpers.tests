// What the tests of each subject share: messages to say, ways to run the driver, and ways to look
// at what was heard and reported.

import speech { Driver, Event, LeadIn, Message, MessageId }
import speech/chip { Chip, Voice }
import speech/simulator { Heard, Simulation }

// A word of four sounds lasts 100 ms in this voice.
pub const skimming = Voice { speed: 15 }

// Each letter is a sound. A price is written as "$four-ten", and "|" begins a section.
pub fn message_of(text: Str, voice: Voice = Voice {}) -> Message {
  var built = Message(voice)
  for word in text.words() {
    if word == "|" {
      built.begin_section()
    } else if word.strip_prefix("$") is some(price) {
      built.add_price(price.bytes.split('-').list())
    } else {
      built.add_word(word)
    }
  }

  built
}

// The offer has three sections, which start at words 0, 2 and 5. Words 3 and 4 are a price.
pub fn offer() -> Message {
  message_of("GREN TEAS | only $FOUR-nine | WITH nuts", skimming)
}

pub const offer_end = 7

// The tins have two sections and no price: "organic green tea in small tins" and, from word 6, "may
// contain nuts".
pub fn tins(lead_in: LeadIn) -> Message {
  var message = message_of("orga GREN teas INNN smal TINS | mayy CONT nuts", skimming)
  message.lead_in = lead_in
  message
}

pub const tins_end = 9
pub const tins_sounds = "orgaGRENteasINNNsmalTINSmayyCONTnuts"

pub fn announce(edit driver: Driver) -> ignorable MessageId {
  driver.say(message_of("SHUT", skimming), :urgent)
}

// Lets time pass, and polls every 5 ms.
pub fn run_for(edit driver: Driver, time: Duration) {
  for _ in 0..time.ms() / 5 {
    Simulation.advance(5ms)
    driver.poll()
  }
}

// Leaves out the first, which took the chip over.
pub fn flush_count() -> Int { Chip.flush.calls.size - 1 }

// A sound that was cut off is shown as a slash.
pub fn spelled(heard: [Heard]) -> Text {
  heard.map(each => if each.is_cut { u8('/') } else { each.sound }).utf8_lossy()
}

pub fn has_no_gap(heard: [Heard]) -> Bool {
  List.filled_by(heard.size - 1, at => heard[at + 1].start - heard[at].end).all(gap => gap == 0ms)
}

// Takes the events that haven't been read.
pub fn events_of(edit driver: Driver) -> List<Event> {
  var events = List<Event>()
  while driver.next_event() is some(event) { events.push(event) }
  events
}

// The events for the words from `first` up to, but not including, `end`.
pub fn spoken_words(id: MessageId, first: Size, end: Size) -> List<Event> {
  List.filled_by(end - first, at => Event.spoken(id, first + at))
}

// The same, for a message that finishes at `end`.
pub fn spoken_to_end(id: MessageId, first: Size, end: Size) -> List<Event> {
  spoken_words(id, first, end) + [Event.finished(id)]
}
