// Writes to the chip, and remembers the state that those writes leave it in.

import ./chip { Chip, Room, Voice }
import ./feed { Cursor, next_step }
import ./job { Job }
import ./markers { Markers }

internal type Writer {
  internal markers: Markers = Markers(),
  // The voice that the chip will have when it reaches the end of its queue.
  voice: Voice = Voice {},
}

internal fn Writer.new() -> Writer { Writer {} }

// Silences the chip. It forgets its voice, so the next word's settings are written again.
internal fn Writer.flush(edit self) {
  claim Chip.flush.calls.size == 1 and @markers.era == old @markers.era + 1

  Chip.flush()
  @markers.note_flush()
  @voice = Voice {}
}

// Writes as much of the job as the chip can take now, and returns the room that's left.
internal fn Writer.write(edit self, edit job: Job, room: Room) -> Room {
  claim before Chip.write(_) { Chip.write.calls.size < room }
  claim Chip.write.calls.size == room - result
  claim job.spoken == old job.spoken

  var left: Room = room
  while job.cursor(@markers) is some(cursor) {
    invariant Chip.write.calls.size == room - left and job.spoken == old job.spoken

    match next_step(job.message, cursor, @voice, left, @markers.free) {
      :wait => break
      :marker => {
        Chip.write(:marker(@markers.place(job.id, cursor.words)))
        is_last = cursor.words == job.message.words.size
        job.stage = if is_last { :written } else { :writing(Cursor { words: cursor.words }) }
        left -= 1
      }
      :pitch(pitch) => {
        Chip.write(:pitch(pitch))
        @voice.pitch = pitch
        job.stage = :writing(cursor)
        left -= 1
      }
      :speed(speed) => {
        Chip.write(:speed(speed))
        @voice.speed = speed
        job.stage = :writing(cursor)
        left -= 1
      }
      :sounds(count) => {
        start = job.message.words[cursor.words].start + cursor.sounds
        for sound in job.message.sounds[start..start + count] { Chip.write(:sound(sound)) }
        job.stage = :writing(cursor.after_sounds(job.message, count))
        left -= count
      }
    }
  }

  left
}
