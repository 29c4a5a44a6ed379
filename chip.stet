// The speech chip, as its driver sees it.
//
// The chip works through a small queue in order, and reports back over a line that may be slow. The
// line never loses, repeats or reorders a report.

pub module

// How many entries the chip's queue holds. Sounds, settings and markers take one each.
pub const queue_size = 16

// How many different markers the chip has.
pub const marker_count = 4

pub type Sound = u8
pub type Pitch = u8 where it <= 15
pub type Speed = u8 where it <= 15
pub type Tag = u8 where it < marker_count
pub type Room = Int where 0 <= it <= queue_size

// The defaults are what the chip has when it's powered on, and after each flush.
pub data Voice { pitch: Pitch = 8, speed: Speed = 8 }

// A setting applies to the sounds behind it. A marker is reported once all that was ahead of it has
// been spoken.
pub type Entry = sound(Sound) | pitch(Pitch) | speed(Speed) | marker(Tag)

pub type Report = marker(Tag) | flushed

pub port Chip {
  // Returns how many entries can be written now.
  room() -> Room

  // Adds an entry to the queue, which must have room for it. A marker can't be written again until
  // its report has been read or the chip has been flushed.
  write(entry: Entry)

  // Stops the sound, empties the queue, resets the voice and reports `:flushed`. Markers that the
  // chip had already passed are still reported, ahead of that.
  flush()

  // Returns the oldest report that has arrived and hasn't been read.
  next_report() -> Report?
}
