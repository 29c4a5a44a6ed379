// A plain model of the shopper. It knows what was asked for, hears the speaker and reads the
// events, and checks the rules in NOTES.md against those. It knows nothing about markers or the
// queue.
//
// Messages that may still be heard share no code, so the listener can tell which one it's hearing.
// In a short message each sound has a code of its own. A long one draws its codes at random, so a
// slip that goes unnoticed at one sound is caught within the next few.

import speech { Event, LeadIn, MessageId, Move, Priority }
import speech/chip { Sound, Voice, queue_size }
import speech/simulator { Heard, fade_time }

// Sections are numbered in order from 0, and each has a word.
pub data Word { sounds: List<Sound>, voice: Voice, continues_price: Bool, section: Size }

pub data Request {
  id: MessageId,
  priority: Priority,
  words: List<Word>,
  lead_in: LeadIn,
  codes: Set<Sound>,
  // When it was said, or last moved after it had been heard to its end.
  due_at: Duration,
  // When its first sound has to begin, if nothing is in its way.
  starts_by: Duration? = none,
  // When each word was heard to its end. A move or a resumption forgets those from its word on, and
  // those that a move skipped only fill their places.
  heard_at: List<Duration> = [],
  // The section that was last heard, or moved to. Beyond the last, it's the number of sections.
  section: Size = 0,
  // The moves that haven't been reported, each with when the chip should have known of it.
  moves: List<(Move, Duration)> = [],
  // The word and the sound that come next, or none if speech has to start again.
  next: (Size, Size)? = none,
  reported: Size = 0,
  // The end of the words that its last lead-in repeats, or the word that it was last moved to.
  repeats_until: Size = 0,
  // The word that its last lead-in started from, unless it has been moved since.
  last_lead_in: Size = 0,
  is_interrupted: Bool = false,
  is_canceled: Bool = false,
  ended_at: Duration? = none,
}

pub data Listener {
  // No report is quicker than this.
  least_delay: Duration,
  requests: List<Request> = [],
  last_end: Duration = 0ms,
  // When the chip should have known of the pause, if there is one.
  paused_at: Duration? = none,
  // The codes that earlier drivers may have left in the chip, and when it should have been told to
  // drop them. That's none until the new driver has had to take it over.
  left_over: Set<Sound> = Set(),
  taken_over_at: Duration? = none,
}

pub fn Listener.unended(self) -> List<Request> { @requests.filter(each => each.ended_at is none) }

// Forgets the messages that can't be heard any more, and returns the codes that are left to use.
pub fn Listener.unused_codes(edit self, now: Duration) -> List<Sound> {
  @requests.retain(each => not (each.ended_at is some(end) and end + fade_time < now))
  if @taken_over_at is some(end) and end + fade_time < now { @left_over = Set() }
  used = Set.of(@requests.flat_map(each => each.codes.keys())).union(@left_over)
  List.filled_by(256, code => u8(code)).filter(code => not used.has(code))
}

// Notes that the program has started again. It knows of no message, and isn't paused.
pub fn Listener.restart(edit self) {
  for request in replace(edit @requests, []) { @left_over.add_all(request.codes) }
  @taken_over_at = none
  @paused_at = none
}

// Notes that the shopper asked for a message to stop, and that the chip should know by `deadline`.
pub fn Listener.cancel(edit self, id: MessageId, deadline: Duration) {
  edit request = @requests.first_where(each => each.id == id) else panic("it was said")
  request.is_canceled = true
  request.ended_at = deadline
}

// Notes that the shopper asked for a move, and returns whether it should be accepted.
pub fn Listener.move(edit self, id: MessageId, move: Move, deadline: Duration) -> Bool {
  edit request = @requests.first_where(each => each.id == id) else panic("it was said")
  if request.ended_at is not none { return false }
  if move is :to_word(word) and request.words.get(word) is none { return false }
  request.moves.push((move, deadline))
  true
}

// A message that was heard to its end is still in its last section.
fn Request.reported_section(self) -> Size {
  if @words.get(@reported) is some(word) { word.section } else { @section }
}

fn Request.destination(self, move: Move) -> Size {
  match move {
    :by_sections(count) => {
      section = @reported_section() + count
      @words.count(word => word.section < section)
    }
    :to_word(word) => {
      var first = word
      while @words[first].continues_price { first -= 1 }
      first
    }
  }
}

// Works out where the message resumes from, and notes that it has. It only has a lead-in if a word
// has been confirmed beyond those that it was repeating.
fn Request.resume(edit self) {
  if @reported > @repeats_until {
    var first = @reported
    while first > 0
        and @words[first - 1].section == @words[@reported].section
        and (@reported - first < @lead_in or @words[first].continues_price) {
      first -= 1
    }

    // The lead-ins never carry the shopper further and further back.
    expect first >= @last_lead_in
    @last_lead_in = first
    @repeats_until = @reported
    @reported = first
  }

  @heard_at.truncate(@reported)
}

pub fn Listener.is_holding(self, priority: Priority) -> Bool {
  @paused_at is not none and priority is not :urgent
}

pub fn Listener.hear(edit self, heard: Heard) {
  if @left_over.has(heard.sound) {
    if @taken_over_at is some(deadline) { expect heard.end <= deadline + fade_time }
    return
  }

  at = @requests.find_where(each => each.codes.has(heard.sound))
    else panic("a sound was heard long after its message had ended")
  @expect_turn(@requests[at], heard.start)
  if @paused_at is some(pause) and @requests[at].priority is not :urgent {
    expect heard.end <= pause + fade_time
  }

  edit request = @requests[at]
  if request.ended_at is some(end) { expect request.is_canceled and heard.end <= end + fade_time }
  if request.moves.first() is some((_, deadline)) { expect heard.end <= deadline + fade_time }
  if request.starts_by.take() is some(deadline) { expect heard.start <= deadline }

  follows_on = heard.start == replace(edit @last_end, heard.end)

  // A sound that's cut off fades after the interruption has been reported, so its place is unknown.
  if heard.is_cut {
    expect any each in request.words {
      any sound in 0..each.sounds.size { each.is_heard_as(sound, heard, follows_on) }
    }

    request.next = none
    return
  }

  expect not request.is_interrupted

  // Speech starts from the word that the events gave, and a price is never entered late.
  (word, sound) = request.next else (request.reported, 0)
  expect word <= request.heard_at.size and word < request.words.size
  expect request.next is not none or not request.words[word].continues_price
  expect request.words[word].is_heard_as(sound, heard, follows_on)

  request.section = request.words[word].section
  is_word_over = sound + 1 == request.words[word].sounds.size
  request.next = if is_word_over { (word + 1, 0) } else { (word, sound + 1) }
  if is_word_over and word == request.heard_at.size { request.heard_at.push(heard.end) }
}

// Whether that's this word's sound, in its voice, and with no gap if the word fits the queue.
fn Word.is_heard_as(self, sound: Size, heard: Heard, follows_on: Bool) -> Bool {
  heard.sound == @sounds[sound]
    and heard.voice == @voice
    and (follows_on or sound == 0 or @sounds.size > queue_size)
}

// Whatever is more urgent, or as urgent and older, has been heard to its end or canceled.
fn Listener.expect_turn(self, request: Request, start: Duration) {
  for other in @requests {
    is_ahead = (Int(other.priority), request.id) > (Int(request.priority), other.id)
    is_live = other.due_at < start and not (other.ended_at is some(end) and end <= start)
    if is_ahead and is_live { expect other.heard_at.size == other.words.size }
  }
}

// Returns the message that the event canceled, if it did.
pub fn Listener.read(edit self, event: Event, now: Duration) -> MessageId? {
  id = match event {
    :spoken(id, _) | :interrupted(id) | :resumed(id, _) | :moved(id, _) => id
    :finished(id) | :canceled(id, _) => id
  }

  edit request = @requests.first_where(each => each.id == id) else panic("its message had ended")
  expect (request.ended_at is none) == (event is not :canceled(_, _))
  match event {
    :spoken(_, word) => {
      expect word == request.reported and word < request.heard_at.size
      expect request.heard_at[word] + @least_delay <= now
      request.reported += 1
    }
    :interrupted(_) => {
      expect not request.is_interrupted
      request.is_interrupted = true
      request.next = none
      request.starts_by = none
    }
    :resumed(_, word) => {
      expect request.is_interrupted and request.moves.is_empty()
      expect word <= request.reported and (word == request.reported or request.lead_in > 0)
      request.resume()
      expect word == request.reported
      request.is_interrupted = false
    }
    :moved(_, word) => {
      // The reports have caught up with the section that was heard.
      expect request.reported_section() >= request.section
      (move, _) = request.moves.remove(0)
      expect word == request.destination(move)
      request.reported = word
      request.repeats_until = word
      request.last_lead_in = 0
      if request.heard_at.size == request.words.size { request.due_at = now }
      request.heard_at = List.filled(word, now)
      last = request.words[request.words.size - 1]
      request.section = request.words.get(word)?.section else (last.section + 1)
    }
    :finished(_) => {
      expect request.reported == request.words.size and request.moves.is_empty()
      request.ended_at = now
    }
    :canceled(_, count) => {
      expect request.is_canceled and count == request.reported
      return id
    }
  }

  none
}
