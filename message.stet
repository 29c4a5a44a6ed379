// What a caller asks to have spoken.

import ./chip { Sound, Voice }

// Names a message that a driver has been given. The driver never uses one twice.
pub type MessageId = distinct Int

// A number of words to repeat.
pub type LeadIn = Int where it >= 0

// A price may take several words, and means something else if its first ones are left out.
internal type Role = plain | starts_price | continues_price

// The word's sounds are those of its message from `start` up to `end`.
internal data Word { start: Size, end: Size, voice: Voice, role: Role } where start < end

// What lies between two words.
internal type Boundary = inside_price | between_words | price_edge | section_end | message_end

pub type Move =
  // To a section's start: 1 is the next, -1 the previous, and 0 this one again. Before the first
  // means the first, and beyond the last means the message's end.
  | by_sections(Int)
  // To the word with this number, or to the first word of the price that it's in.
  | to_word(Int)

// A list of words, which are numbered from 0 in the order that they're added.
pub type Message {
  // The voice for the words that are added next.
  pub voice: Voice,
  // How many words the whole message goes back by when it resumes after an interruption. It only
  // does that again once a new word has been confirmed.
  pub lead_in: LeadIn = 0,
  internal readonly sounds: List<Sound> = [],
  internal readonly words: List<Word> = [],
  // The number of words ahead of each section but the first. The last may have no words yet.
  internal readonly breaks: List<Size> = [],
}
  claim every word in @words { word.end <= @sounds.size }
  claim if @words.size > 0 { @words[0].role is not :continues_price }
  // The words share out the sounds in order, with none left over.
  claim every at, word in @words { word.start == sounds_in(@words, at) }
  claim sounds_in(@words, @words.size) == @sounds.size
  // No section ahead of a break is empty, and no break is inside a price.
  claim every later, word in @breaks {
    0 < word <= @words.size
      and @words.get(word)?.role != :continues_price
      and every at in 0..later { @breaks[at] < word }
  }

// The number of sounds in the first `count` words.
internal spec fn sounds_in(words: [Word], count: Int) -> Int { words.get(count - 1)?.end else 0 }

// Whether a section other than the first starts with the sound at this position.
internal spec fn Message.has_break_at(self, sound: Int) -> Bool {
  any word in @breaks { sounds_in(@words, word) == sound }
}

// A break that's among a word's sounds is just ahead of that word.
internal proof fn Message.breaks_between_words(self, word: Int) {
  require 0 <= word < @words.size
  claim every sound in @words[word].start..@words[word].end {
    if @has_break_at(sound) { sound == @words[word].start and @breaks.has(word) }
  }

  // Any other break is at least a whole word away, on one side or the other.
  prove every other in @breaks {
    other == word or not (@words[word].start <= sounds_in(@words, other) < @words[word].end)
  } by {
    if other < word {
      @has_rising_sounds(other, word)
    } else if other > word + 1 {
      // A break beyond the next word is further on still.
      @has_rising_sounds(word + 1, other)
    }
  }
}

proof fn Message.has_rising_sounds(self, fewer: Int, more: Int) {
  require 0 <= fewer < more <= @words.size
  claim sounds_in(@words, fewer) < sounds_in(@words, more)

  if fewer < more - 1 { @has_rising_sounds(fewer, more - 1) }
}

// Whether the word with this number is just what a caller asked for.
spec fn Message.has_word(self, at: Int, sounds: [Sound], voice: Voice, role: Role) -> Bool {
  @words.get(at) is some(word)
    and @sounds[word.start..word.end] == sounds
    and word.voice == voice
    and word.role == role
}

// Whether a price has these words, and can only be entered at the one numbered `first`.
spec fn Message.has_price(self, first: Int, words: [[Sound]]) -> Bool {
  every at, sounds in words {
    @has_word(first + at, sounds, @voice, if at == 0 { :starts_price } else { :continues_price })
  }
}

// Whether `earlier` has only been added to, by this many words.
spec fn Message.extends(self, earlier: Message, count: Int) -> Bool {
  @words.size == earlier.words.size + count
    and earlier.words.is_prefix_of(@words)
    and earlier.sounds.is_prefix_of(@sounds)
    and @voice == earlier.voice
    and @lead_in == earlier.lead_in
    and @breaks == earlier.breaks
}

// A word has no sounds, so the chip could never confirm that it had spoken it.
pub data EmptyWord {}

pub EmptyWord is Shown {
  fn text(self) -> Text { "a word needs at least one sound" }
}

pub fn Message.new(voice: Voice = Voice {}) -> Message {
  claim result.voice == voice and result.words.is_empty() and result.breaks.is_empty()
  claim result.lead_in == 0

  Message { voice }
}

pub fn Message.word_count(self) -> Size { @words.size }

pub fn Message.add_word(edit self, sounds: [Sound]) fails EmptyWord {
  claim fails == sounds.is_empty()
  claim if fails { identical(self, old self) }
  claim if succeeds {
    @extends(old self, 1) and @has_word(old @words.size, sounds, @voice, :plain)
  }

  if sounds.is_empty() { fail EmptyWord {} }
  @append(sounds, :plain)
}

// Adds words that have to be heard together. If they're interrupted, they start again from the
// first. It suits a date or a dose as well as a price.
pub fn Message.add_price(edit self, words: [[Sound]]) fails EmptyWord {
  claim fails == words.any(sounds => sounds.is_empty())
  claim if fails { identical(self, old self) }
  claim if succeeds {
    @extends(old self, words.size) and @has_price(old @words.size, words)
  }

  if words.any(sounds => sounds.is_empty()) { fail EmptyWord {} }
  for at, sounds in words {
    @append(sounds, if at == 0 { :starts_price } else { :continues_price })
  }
}

// Makes the next word or price the start of a section, which a move can lead to. A section that
// gets no words doesn't count.
pub fn Message.begin_section(edit self) {
  claim identical(self, Message { ..old self, breaks: @breaks })
  claim every word in 1..=@words.size {
    @breaks.has(word) == (word == @words.size or (old @breaks).has(word))
  }

  if @words.size > (@breaks.last() else 0) { @breaks.push(@words.size) }
}

fn Message.append(edit self, sounds: [Sound], role: Role) {
  require not sounds.is_empty()
  require role is not :continues_price or @words.size > (@breaks.last() else 0)

  start = @sounds.size
  @sounds.extend(sounds)
  @words.push(Word { start, end: @sounds.size, voice: @voice, role })
}

// Whether this many words can be left out without splitting a price.
internal fn Message.can_start_at(self, word: Size) -> Bool {
  word == @words.size or (word < @words.size and @words[word].role is not :continues_price)
}

// Returns the number of the section that has this word, counting from 0.
fn Message.section_of(self, word: Size) -> Size { @breaks.partition_point(start => start <= word) }

// A break at the end doesn't count, since no words follow it.
fn Message.section_count(self) -> Size { @breaks.partition_point(start => start < @words.size) + 1 }

// Returns what comes after the first `count` words.
internal fn Message.boundary_after(self, count: Size) -> Boundary {
  require 1 <= count <= @words.size
  claim (result is :section_end) == (count < @words.size and @breaks.has(count))

  next = @words.get(count) else return :message_end
  if @breaks.get(@section_of(count - 1)) == count { return :section_end }
  match next.role {
    :continues_price => :inside_price
    :starts_price => :price_edge
    :plain => if @words[count - 1].role is :plain { :between_words } else { :price_edge }
  }
}

// Any section before the first starts where that does, and any beyond the last starts at the end.
spec fn Message.section_start(self, section: Int) -> Int {
  if section <= 0 { 0 } else { @breaks.get(section - 1) else @words.size }
}

// Whether the move leads anywhere. Only one to a word that isn't there doesn't.
internal fn Message.allows(self, move: Move) -> Bool {
  claim result == not (move is :to_word(word) and @words.get(word) is none)

  match move {
    :by_sections(_) => true
    :to_word(word) => 0 <= word < @words.size
  }
}

// Returns the word that a move leads to from this one. For either, the number of words stands for
// the place beyond the last section.
internal fn Message.destination(self, from: Size, move: Move) -> Size {
  proved require from <= @words.size and @allows(move)
  claim @can_start_at(result)
  claim if move is :by_sections(count) {
    every section in 0..=@breaks.size {
      if @section_start(section) <= from < @section_start(section + 1) {
        result == @section_start(section + count)
      }
    }
  }

  // The end is one section on from the last, however far the move that led there went.
  claim if move is :by_sections(count) and from == @words.size {
    every last in 0..=@breaks.size {
      if @section_start(last) < from == @section_start(last + 1) {
        result == @section_start(last + 1 + count)
      }
    }
  }

  // It never skips the word that was asked for, and only goes back to enter a price.
  claim if move is :to_word(word) {
    result <= word and every at in result + 1..=word { @words[at].role is :continues_price }
  }

  match move {
    :by_sections(count) => {
      // The count may be any Int, so it's compared before it's added.
      section = if from < @words.size { @section_of(from) } else { @section_count() }
      if count <= -section { return 0 }
      if count > @breaks.size - section { return @words.size }
      @breaks[section + count - 1]
    }
    :to_word(word) => @start_for(word)
  }
}

// Returns where to start so as to lead in to this word. That's never in an earlier section, or
// partway through a price.
internal fn Message.lead_in_to(self, word: Size) -> Size {
  proved require word <= @words.size
  claim result <= word and @can_start_at(result)
  claim every start in @breaks { not (result < start <= word) }

  // It only repeats fewer words if its section has no more, and more to get to a price's start.
  claim result <= word - @lead_in or result == 0 or @breaks.has(result)
  claim every at in result + 1..=word - @lead_in { @words.get(at)?.role == :continues_price }

  section = @section_of(word)
  first = if section == 0 { 0 } else { @breaks[section - 1] }
  @start_for(max(first, word - @lead_in))
}

// Returns the first word of the price that this word is in, or else the word itself.
fn Message.start_for(self, word: Size) -> Size {
  proved require word <= @words.size
  claim result <= word and @can_start_at(result)
  claim every at in result + 1..=word { not @can_start_at(at) }

  if @can_start_at(word) { return word }
  @words[..word].find_last_where(each => each.role is not :continues_price)
    else panic("a message doesn't start inside a price")
}
