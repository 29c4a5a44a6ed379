// Decides what to write to the chip next.

import ./chip { Pitch, Room, Speed, Voice, marker_count, queue_size }
import ./markers { MarkerCount }
import ./message { Boundary, Message }

// How much of a message has been written to the chip.
internal data Cursor {
  // The number of whole words.
  words: Size,
  // The number of sounds of the word after those. It's 0 unless that's longer than the queue.
  sounds: Size = 0,
  // The number of sounds since the last marker.
  unmarked: Size = 0,
}

internal type Step = marker | pitch(Pitch) | speed(Speed) | sounds(Size) | wait

// Markers that are this many sounds apart cover the whole queue.
const even_spacing = queue_size / marker_count

// Says whether a boundary gets a marker, given how many are free. Each word gets one while there
// are plenty. As they run short they're spread out, and the last is kept for a boundary that
// matters more. Speech never resumes inside a price, because no marker is ever put there. A
// section's end always gets one, since that's how a move knows which section was sounding.
table is_worth_marking(boundary: Boundary, free: MarkerCount, is_far_from_last: Bool) -> Bool {
  :inside_price  | _     | _     => false
  :message_end   | _     | _     => true
  :section_end   | _     | _     => true
  :price_edge    | 0     | _     => false
  :price_edge    | _     | _     => true
  :between_words | 0..=1 | _     => false
  :between_words | 2     | false => false
  :between_words | _     | _     => true
}

// `voice` is the one that the chip will have when it reaches the end of its queue.
internal fn next_step(
  message: Message,
  cursor: Cursor,
  voice: Voice,
  room: Room,
  free: MarkerCount,
) -> Step {
  // The first is tested on entry, which lets the compiler drop guards from the body. The second
  // never runs, and makes each caller prove that the test passes.
  require cursor.is_unfinished(message)
  proved require cursor.is_unfinished(message)

  // The queue never overflows, and no marker is written unless one is free.
  claim if result is :sounds(count) { 1 <= count <= room }
  claim if result is not :wait { room > 0 }
  claim if result is :marker { free > 0 }

  // A marker never lands inside a word or a price.
  claim if result is :marker {
    cursor.sounds == 0 and message.words.get(cursor.words)?.role != :continues_price
  }

  // A section doesn't start until every sound ahead of it has a marker behind it.
  claim if result is :sounds(_) and cursor.sounds == 0 and message.breaks.has(cursor.words) {
    cursor.unmarked == 0
  }

  // A word is written in its own voice, and whole if the queue can hold it.
  claim if result is :sounds(count) {
    message.words.get(cursor.words) is some(word)
      and word.voice == voice
      and cursor.sounds + count <= word.end - word.start
      and (cursor.sounds + count == word.end - word.start or word.end - word.start > queue_size)
  }

  // An empty queue is always given something, unless a message or a section needs its last marker.
  claim if result is :wait and room == queue_size {
    free == 0
      and cursor.sounds == 0
      and cursor.unmarked > 0
      and (cursor.words == message.words.size or message.breaks.has(cursor.words))
  }

  if room == 0 { return :wait }
  if cursor.sounds == 0 and cursor.unmarked > 0 {
    boundary = message.boundary_after(cursor.words)
    if is_worth_marking(boundary, free, cursor.unmarked >= even_spacing) {
      return if free > 0 { :marker } else { :wait }
    }
  }

  word = message.words[cursor.words]
  if word.voice.pitch != voice.pitch { return :pitch(word.voice.pitch) }
  if word.voice.speed != voice.speed { return :speed(word.voice.speed) }

  size = word.end - word.start
  left = size - cursor.sounds
  if left <= room { :sounds(left) } else if size > queue_size { :sounds(room) } else { :wait }
}

// Whether the cursor is at a place in the message that has a sound or a marker still to write.
internal fn Cursor.is_unfinished(self, message: Message) -> Bool {
  if @sounds == 0 and @unmarked > 0 { return 1 <= @words <= message.words.size }
  message.words.get(@words) is some(word) and @sounds < word.end - word.start
}

// Whether writing may stop here for a while. That's never inside a word that fits the queue.
internal spec fn Cursor.is_resting_place(self, message: Message) -> Bool {
  @is_unfinished(message)
    and (@sounds == 0
      or (message.words.get(@words) is some(word) and word.end - word.start > queue_size))
}

// Moves past some sounds of the current word.
internal fn Cursor.after_sounds(self, message: Message, count: Size) -> Cursor {
  word = message.words[@words]
  unmarked = @unmarked + count
  if @sounds + count == word.end - word.start {
    Cursor { words: @words + 1, unmarked }
  } else {
    Cursor { words: @words, sounds: @sounds + count, unmarked }
  }
}
