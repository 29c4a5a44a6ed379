// Writes to the chip, and remembers the state that those writes leave it in.

import ./chip { Chip, Room, Sound, Voice, queue_size }
import ./feed { Cursor, next_step }
import ./job { Job }
import ./markers { Mark, Markers }
import ./message { Message, sounds_in }

// It mirrors the chip, so it's unique: what was written through a copy would be forgotten.
internal unique type Writer {
  internal markers: Markers = Markers(),
  // The voice that the chip will have when it reaches the end of its queue, once it's taken over.
  voice: Voice = Voice {},
}

internal fn Writer.new() -> Writer {
  claim result.voice == Voice {}

  Writer {}
}

// Drops the reports that an earlier driver left unread, and then flushes the chip. Acknowledgments
// can't be told apart, so if the flush came first, an old one could be taken for its own.
internal fn Writer.take_over(edit self) {
  proved require not @markers.is_takeover_flushed()
  claim Chip.flush.calls.size == 1 and @markers.era == old @markers.era + 1
  claim before Chip.flush { last Chip.next_report returned none }

  while Chip.next_report() is not none {}

  @flush()
}

// Silences the chip. It forgets its voice, so the next word's settings are written again.
internal fn Writer.flush(edit self) {
  claim Chip.flush.calls.size == 1 and @markers.era == old @markers.era + 1
  claim @voice == Voice {}
  claim Chip.next_report never called

  Chip.flush()
  @markers.note_flush()
  @voice = Voice {}
}

// Writes as much of the job as the chip can take now, and returns the room that's left.
internal fn Writer.write(edit self, edit job: Job, room: Room) -> Room {
  proved require not job.is_finished()

  // Only a flush makes the chip's voice, queue and markers what this takes them to be.
  proved require @markers.is_takeover_flushed()
  claim before Chip.write(_) { Chip.write.calls.size < room }
  claim Chip.write.calls.size == room - result
  claim job.differs_only_in_stage(old job) and @has_same_eras(old self)

  // A job that's wholly written, or is waiting for a flush's acknowledgment, is left alone.
  claim if (old job).cursor(old @markers) is none { result == room and job.stage == old job.stage }
  claim if old job.stage is :written { job.stage is :written }

  // Any marker that it adds is for this job, which is then in the chip.
  claim job.is_in_chip()
    or (job.stage == old job.stage and @markers.awaited.items() == old @markers.awaited.items())
  claim adds_only_marks_for(@markers.awaited.items(), old @markers.awaited.items(), [job])

  // The message's sounds are written in order from where the job had got to, each in its word's
  // voice, and the job moves on by just those.
  claim before Chip.write(entry) {
    if entry is :sound(sound) {
      has_sound(
        (old job).message,
        (old job).sounds_done() + sounds_written(),
        sound,
        voice_after(old @voice, Chip.write.calls),
      )
    }
  }

  claim job.sounds_done() == (old job).sounds_done() + sounds_written()
  claim @voice == voice_after(old @voice, Chip.write.calls)

  // A marker stands for just the words whose sounds are ahead of it, and never for part of a price.
  claim before Markers.place(_, id, words) {
    id == (old job).id
      and words > 0
      and (old job).message.can_start_at(words)
      and sounds_in((old job).message.words, words) == (old job).sounds_done() + sounds_written()
  }

  // A section's first sound never follows another of the message's without a marker between them.
  claim before Chip.write(entry) {
    if entry is :sound(_)
        and (old job).message.has_break_at((old job).sounds_done() + sounds_written()) {
      unmarked_after((old job).sounds_unmarked(), Chip.write.calls) == 0
    }
  }

  claim job.sounds_unmarked() == unmarked_after((old job).sounds_unmarked(), Chip.write.calls)

  // Each marker that's recorded is the next thing to be written, and no other marker is written.
  claim before Chip.write(entry) {
    if entry is :marker(tag) {
      Markers.place.calls.size == markers_written() + 1
        and last Markers.place returned placed
        and placed == tag
    } else {
      Markers.place.calls.size == markers_written()
    }
  }

  claim Markers.place.calls.size == markers_written()

  // A message isn't done with until it has a marker at its end.
  claim if job.stage is :written and old job.stage is not :written {
    last Markers.place(_, _, words) returned _ and words == job.message.words.size
  }

  // An empty queue is given something, unless the job is waiting for a report.
  claim if room == queue_size
      and old @markers.free > 0
      and (old job).cursor(old @markers) is not none {
    result < room
  }

  var left: Room = room
  while job.cursor(@markers) is some(cursor) {
    invariant Chip.write.calls.size == room - left and job.differs_only_in_stage(old job)
    invariant @has_same_eras(old self)
    invariant job.is_in_chip()
      or (job.stage == old job.stage and @markers.awaited.items() == old @markers.awaited.items())
    invariant adds_only_marks_for(@markers.awaited.items(), old @markers.awaited.items(), [job])
    invariant job.sounds_done() == (old job).sounds_done() + sounds_written()
    invariant @voice == voice_after(old @voice, Chip.write.calls)
    invariant Markers.place.calls.size == markers_written()
    invariant job.sounds_unmarked() == unmarked_after((old job).sounds_unmarked(), Chip.write.calls)
    invariant if (old job).cursor(old @markers) is none { left == room }
    invariant if left == room { identical(job, old job) and identical(self, old self) }
    invariant if job.stage is :written and old job.stage is not :written {
      last Markers.place(_, _, words) returned _ and words == job.message.words.size
    }

    match next_step(job.message, cursor, @voice, left, @markers.free) {
      :wait => break
      :marker => {
        Chip.write(:marker(@markers.place(job.id, cursor.words)))
        is_last = cursor.words == job.message.words.size
        if is_last { job.finish_writing() } else { job.advance(Cursor { words: cursor.words }) }
        left -= 1
      }
      :pitch(pitch) => {
        Chip.write(:pitch(pitch))
        @voice.pitch = pitch
        job.advance(cursor)
        left -= 1
      }
      :speed(speed) => {
        Chip.write(:speed(speed))
        @voice.speed = speed
        job.advance(cursor)
        left -= 1
      }
      :sounds(count) => {
        start = job.message.words[cursor.words].start + cursor.sounds
        proof job.message.breaks_between_words(cursor.words)
        for at, sound in job.message.sounds[start..start + count] {
          invariant unmarked_after((old job).sounds_unmarked(), Chip.write.calls)
            == cursor.unmarked + at
          invariant start + at == (old job).sounds_done() + sounds_written()
          invariant @voice == voice_after(old @voice, Chip.write.calls)
          invariant Markers.place.calls.size == markers_written()

          Chip.write(:sound(sound))
        }

        job.advance(cursor.after_sounds(job.message, count))
        left -= count
      }
    }
  }

  left
}

internal spec fn Writer.has_same_eras(self, other: Writer) -> Bool {
  @markers.era == other.markers.era and @markers.reported_era == other.markers.reported_era
}

// Whether `marks` is `earlier`, followed by some that are for these jobs.
internal spec fn adds_only_marks_for(marks: [Mark], earlier: [Mark], jobs: [Job]) -> Bool {
  earlier.size <= marks.size and every at, mark in marks {
    if at < earlier.size {
      mark == earlier[at]
    } else {
      any job in jobs { job.id == mark.message }
    }
  }
}

spec fn sounds_written() -> Int { Chip.write.calls.count(call => call.args.entry is :sound(_)) }

spec fn markers_written() -> Int {
  Chip.write.calls.count(call => call.args.entry is :marker(_))
}

// The voice that a chip is left in by these writes.
spec fn voice_after(start: Voice, writes: [CallOf<Chip.write>]) -> Voice {
  latest = writes.last() else return start
  voice = voice_after(start, writes[..writes.size - 1])
  match latest.args.entry {
    :pitch(pitch) => Voice { ..voice, pitch }
    :speed(speed) => Voice { ..voice, speed }
    :sound(_) | :marker(_) => voice
  }
}

// The number of sounds since the last marker, if there were `start` ahead of these writes.
spec fn unmarked_after(start: Int, writes: [CallOf<Chip.write>]) -> Int {
  latest = writes.last() else return start
  unmarked = unmarked_after(start, writes[..writes.size - 1])
  match latest.args.entry {
    :sound(_) => unmarked + 1
    :marker(_) => 0
    :pitch(_) | :speed(_) => unmarked
  }
}

// Whether the message has this sound at that position, in a word that has this voice.
spec fn has_sound(message: Message, at: Int, sound: Sound, voice: Voice) -> Bool {
  message.sounds.get(at) == sound
    and any word in message.words { word.start <= at < word.end and word.voice == voice }
}
