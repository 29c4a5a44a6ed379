// A message that the driver has accepted, and how far it has got.

import ./feed { Cursor }
import ./markers { Era, Mark, Markers }
import ./message { Message, MessageId, Move, sounds_in }
import ./place { Place, Repeat }

internal type Stage =
  | waiting
  | writing(Cursor)
  | written           // All of it has been written, including its last marker.
  | interrupted(Era)  // The flush that ended this era took it out of the chip.

// It's unique, since sounds that were written from a copy would be written again.
internal unique type Job {
  internal readonly id: MessageId,
  internal readonly message: Message,
  internal readonly place: Place = :chosen(0),
  internal readonly stage: Stage = :waiting,
  // The moves that have been accepted but not yet made, oldest first.
  internal readonly moves: List<Move> = [],
}
  claim @message.can_start_at(@position())
  claim @position() <= @place.furthest() <= @message.words.size
  claim @place is :chosen(_) or @place.furthest() > 0
  // Resuming skips nothing, stays in its section, and only goes back if there's a lead-in.
  claim @resume_point() <= @position()
  claim every start in @message.breaks { not (@resume_point() < start <= @position()) }
  claim if @message.lead_in == 0 { @resume_point() == @position() }
  // A lead-in counts from the furthest word, and nothing goes back further, so they don't add up.
  claim @message.lead_in_to(@place.furthest()) <= @resume_point()
  // Being interrupted and resuming never change where it would resume from, or how far it has been.
  claim every method except [confirm, apply_move] {
    @resume_point() == (old self).resume_point()
      and @place.furthest() == (old @place).furthest()
      and (@place is :chosen(_)) == (old @place is :chosen(_))
  }
  claim if @stage is :writing(cursor) { cursor.is_resting_place(@message) }
  claim every move in @moves { @message.allows(move) }
  // Once a move has been accepted, none of the message is in the chip until it has been made.
  claim @moves.is_empty() or not @is_in_chip()
  // It only waits at its end with a move if it was heard to there.
  claim @moves.is_empty() or @position() < @message.words.size or @place is not :chosen(_)

internal fn Job.new(id: MessageId, take message: Message) -> Job { Job { id, message } }

// Returns the next word to be reported.
internal fn Job.position(self) -> Size { @place.word() }

internal fn Job.is_at_end(self) -> Bool { @position() == @message.words.size }

internal fn Job.is_finished(self) -> Bool { @is_at_end() and @moves.is_empty() }

internal fn Job.is_in_chip(self) -> Bool {
  claim result == not (@stage is :waiting | :interrupted(_))

  @stage is :writing(_) | :written
}

// Whether the chip has nothing more to report about it, so that its position is certain.
internal fn Job.is_settled(self, markers: Markers) -> Bool {
  match @stage {
    :waiting => true
    :writing(_) | :written => false
    // Until the chip acknowledges the flush, a late marker may still show that more was heard.
    :interrupted(era) => markers.is_settled(era)
  }
}

// Returns the word to resume from. A lead-in is given once, so that the message gets on, and not
// just after a move, so that the place that was asked for is heard first.
internal fn Job.resume_point(self) -> Size {
  match @place {
    :reached(word) => @message.lead_in_to(word)
    :chosen(_) | :repeating(_) => @position()
  }
}

// Returns the word that the next move counts from. A message that was heard to its end is still in
// its last section, while one that a move took there is beyond it.
internal fn Job.move_origin(self) -> Size {
  claim if not @moves.is_empty() { result == min(@position(), @message.words.size - 1) }
  claim if @place is :chosen(word) { result == word }

  match @place {
    :chosen(word) => word
    :reached(_) | :repeating(_) => if @is_at_end() { @position() - 1 } else { @position() }
  }
}

// Whether each of these markers that's for this job will arrive before it's settled, if at all.
internal spec fn Job.waits_for(self, marks: [Mark]) -> Bool {
  every mark in marks {
    mark.message != @id or @is_in_chip() or (@stage is :interrupted(era) and mark.era <= era)
  }
}

// The number of the message's sounds that are ahead of the next one to be written.
internal spec fn Job.sounds_done(self) -> Int {
  match @stage {
    :waiting => sounds_in(@message.words, @position())
    :interrupted(_) => sounds_in(@message.words, @resume_point())
    :writing(cursor) => sounds_in(@message.words, cursor.words) + cursor.sounds
    :written => @message.sounds.size
  }
}

// The number of its sounds that are in the chip with no marker behind them.
internal spec fn Job.sounds_unmarked(self) -> Int {
  if @stage is :writing(cursor) { cursor.unmarked } else { 0 }
}

// The place that it's at once it has resumed.
internal spec fn Job.resumed_place(self) -> Place {
  :reached(furthest) = @place else return @place
  :repeating(Repeat { word: @resume_point(), furthest })
}

// Whether the caller has asked the same of both, however far each has got.
internal spec fn Job.has_same_request(self, other: Job) -> Bool {
  @id == other.id and identical(@message, other.message) and @moves == other.moves
}

// Whether both also have the same place. An interruption changes no more than the stage.
internal spec fn Job.differs_only_in_stage(self, other: Job) -> Bool {
  @has_same_request(other) and @place == other.place
}

// Whether all that has happened since `earlier` is that more of it may have been written. If it
// resumed for that, it has gone back by its lead-in.
internal spec fn Job.differs_only_by_writing(self, earlier: Job) -> Bool {
  has_resumed = earlier.stage is :interrupted(_) and @is_in_chip()
  @has_same_request(earlier)
    and @place == (if has_resumed { earlier.resumed_place() } else { earlier.place })
    and (@stage == earlier.stage or @is_in_chip())
}

// Records that the message has been written up to the cursor.
internal fn Job.advance(edit self, cursor: Cursor) {
  proved require cursor.is_resting_place(@message) and @moves.is_empty()

  @stage = :writing(cursor)
}

// Records that the message's last marker has been written.
internal fn Job.finish_writing(edit self) {
  proved require @moves.is_empty()

  @stage = :written
}

// Records that the flush which ended this era took the message out of the chip.
internal fn Job.interrupt(edit self, era: Era) { @stage = :interrupted(era) }

// Records that the message has gone back into the chip. Its words are reported from there.
internal fn Job.resume(edit self) {
  if @place is :reached(furthest) {
    @place = :repeating(Repeat { word: @resume_point(), furthest })
  }
}

// Records that the chip has spoken up to the end of the first `words` words.
internal fn Job.confirm(edit self, words: Size) {
  require @position() < words and @message.can_start_at(words)

  spec furthest = (old @place).furthest()

  // After words that are being repeated it would resume with no lead-in, and after new ones with
  // it.
  claim @resume_point() == if words > furthest { @message.lead_in_to(words) } else { words }

  // Every marker gets it nearer to its end: to a new word, or else to a later one to resume from.
  // Only a move takes either back, so it ends if each resumption gets a word confirmed.
  claim words > furthest or @resume_point() > (old self).resume_point()

  // A lead-in never starts further back than the last, unless there has been a move since.
  claim if old @place is not :chosen(_) { @resume_point() >= @message.lead_in_to(furthest) }
  claim @place is not :chosen(_) and @place.furthest() == max(words, furthest)

  if edit @place is :repeating(repeat) and words <= repeat.furthest {
    repeat.word = words
  } else {
    @place = :reached(words)
  }
}

// Keeps a move until the job is settled.
internal fn Job.add_move(edit self, move: Move) {
  proved require @message.allows(move) and not @is_in_chip() and not @is_finished()
  claim @moves == old @moves + [move]

  @moves.push(move)
}

internal fn Job.take_moves(edit self) -> List<Move> { replace(edit @moves, []) }

// Puts the job at the word that this move leads to.
internal fn Job.apply_move(edit self, move: Move) {
  proved require @message.allows(move) and not @is_in_chip() and @moves.is_empty()

  // No lead-in shifts it from where the move leads.
  claim @resume_point() == @position()

  @place = :chosen(@message.destination(@move_origin(), move))
}

// Returns where to write from, or none if there's nothing to write now.
internal fn Job.cursor(self, markers: Markers) -> Cursor? {
  // Speech starts again at the job's position or its lead-in, and never partway through a price.
  claim if not @is_in_chip() and result is some(start) {
    start.words == (if @stage is :waiting { @position() } else { @resume_point() })
      and start.sounds == 0
      and @message.words.get(start.words)?.role != :continues_price
  }

  // It only waits for the chip's word on how much was heard, and for the moves that need that.
  claim (result is none)
    == (@stage is :written
      or (@stage is :interrupted(era) and era >= markers.reported_era)
      or not @moves.is_empty())

  match @stage {
    :writing(cursor) => cursor
    :waiting if @moves.is_empty() => Cursor { words: @position() }
    :interrupted(_) if @is_settled(markers) and @moves.is_empty() => Cursor {
      words: @resume_point(),
    }
    :waiting | :interrupted(_) | :written => none
  }
}
