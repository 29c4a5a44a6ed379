// What generated tests are made of: the parts of a message and the actions of a session, and random
// choices of each.

import random
import speech { LeadIn, Message, Priority }
import speech/chip { Sound, Voice, queue_size }

pub type WordSize = Int where 1 <= it <= queue_size + 4
pub type PriceSizes = List<WordSize> where 1 <= it.size <= 3
pub type Part = word(WordSize) | price(PriceSizes) | voice(Voice) | section | lead_in(LeadIn)
pub type Parts = List<Part> where it.size <= 12
pub type SectionCount = Int where -4 <= it <= 4

// A part whose words have been given their sounds.
pub type SoundedPart =
  | word(List<Sound>)
  | price(List<List<Sound>>)
  | voice(Voice)
  | section
  | lead_in(LeadIn)

// The numbers of `poll`, `stall`, `wait` and `slow_reports` are times, in units of 4 ms. That of
// `say_long` is a seed. After `wait`, the next call finds a chip that has moved on since its last
// poll. The first number of `cancel` or a move picks its message.
pub type Action =
  | say(Priority, Parts)
  | say_long(Priority, u8)
  | silence
  | cancel(u8)
  | move_by(u8, SectionCount)
  | move_to(u8, u16)
  | pause
  | go_on
  | poll(u8)
  | stall(u8)
  | wait(u8)
  | slow_reports(u8)
  | restart

pub type Actions = List<Action> where it.size <= 30

pub fn random_size(edit rng: random.Rng) -> WordSize {
  longest = if rng.chance(0.1) { queue_size + 4 } else { 4 }
  rng.between(1, longest)
}

pub fn random_voice(edit rng: random.Rng) -> Voice {
  Voice { pitch: u8(rng.below(16)), speed: u8(rng.between(8, 15)) }
}

pub fn random_part(edit rng: random.Rng) -> Part {
  if rng.chance(0.1) { return :lead_in(rng.below(5)) }
  match rng.below(7) {
    0 => :voice(random_voice(edit rng))
    1 => :price(List.filled_by(rng.between(1, 3), _ => random_size(edit rng)))
    2 => :section
    else => :word(random_size(edit rng))
  }
}

pub fn random_action(edit rng: random.Rng) -> Action {
  match rng.below(28) {
    0..=4 =>
      :say(Priority.all[rng.below(3)], List.filled_by(rng.below(11), _ => random_part(edit rng)))
    5 => :silence
    6 | 7 => :cancel(u8(rng.below(256)))
    8 => :stall(u8(rng.below(256)))
    9 => :slow_reports(u8(if rng.chance(0.5) { rng.below(256) } else { 0 }))
    10..=12 => :wait(u8(rng.below(if rng.chance(0.5) { 256 } else { 20 })))
    13 => :pause
    14 | 15 => :go_on
    16..=18 => :move_by(u8(rng.below(256)), rng.between(-2, 2))
    19 | 20 => :move_to(u8(rng.below(256)), u16(rng.below(1000)))
    21 => :restart
    else => :poll(u8(rng.below(100)))
  }
}

pub fn with_sounds(part: Part, sounds_of: fn(WordSize) -> List<Sound>) -> SoundedPart {
  match part {
    :word(size) => :word(sounds_of(size))
    :price(sizes) => :price(sizes.map(sounds_of))
    :voice(voice) => :voice(voice)
    :section => :section
    :lead_in(count) => :lead_in(count)
  }
}

pub fn build_message(parts: [SoundedPart]) -> Message {
  var message = Message()
  for part in parts {
    match part {
      :word(sounds) => message.add_word(sounds)
      :price(words) => message.add_price(words.map(sounds => sounds[..]))
      :voice(voice) => message.voice = voice
      :section => message.begin_section()
      :lead_in(count) => message.lead_in = count
    }
  }

  message
}

// Leaves out the sections, since each of those might wait for a marker.
pub fn one_section_message(parts: [Part], sounds_of: fn(WordSize) -> List<Sound>) -> Message {
  build_message(
    parts.filter(part => part is not :section).map(part => with_sounds(part, sounds_of))
  )
}
