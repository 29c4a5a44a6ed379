// A simulated speech chip. It has its own clock, records what a listener would hear, and panics if
// its driver breaks one of the chip's rules.

pub module

import ./chip { Chip, Entry, Report, Room, Sound, Speed, Tag, Voice, marker_count, queue_size }

// How long a sound takes to die away after a flush, at most.
pub const fade_time = 2ms

// A sound that came out of the speaker. If a flush ended it early, it's cut.
pub data Heard { sound: Sound, voice: Voice, start: Duration, end: Duration, is_cut: Bool = false }

// The world around the chip. Provide both ports with `with Chip, Simulation = SimulatedChip()`.
pub port Simulation {
  // Lets time pass.
  advance(time: Duration)
    require time >= 0ms

  // Returns the sounds that have ended since the last call.
  take_heard() -> List<Heard>
}

type Sent { report: Report, arrives: Duration }

pub type SimulatedChip {
  // How long a report takes to reach the driver. It can be changed at any time.
  pub report_delay: Duration,
  // How long each of the driver's calls takes. The chip goes on speaking meanwhile.
  call_time: Duration,
  // The time since the chip was powered on.
  pub readonly now: Duration = 0ms,
  queue: Deque<Entry> = Deque(),
  voice: Voice = Voice {},
  playing: Heard? = none,
  heard: List<Heard> = [],
  line: Deque<Sent> = Deque(),
  unread_flushes: Size = 0,
  is_marker_busy: [Bool; marker_count] = [false; marker_count],
}

pub fn SimulatedChip.new(report_delay: Duration = 5ms, call_time: Duration = 0ms) -> SimulatedChip {
  require call_time >= 0ms

  SimulatedChip { report_delay, call_time }
}

// Every sound lasts this long: 100 ms at the lowest speed, and 25 ms at the highest.
pub fn sound_time(speed: Speed) -> Duration { 100ms - 5ms * Int(speed) }

pub fn SimulatedChip.is_silent(self) -> Bool { @playing is none }

pub SimulatedChip is Simulation {
  fn advance(edit self, time: Duration) {
    until = @now + time
    while @playing is some(sound) and sound.end <= until {
      @now = sound.end
      @heard.push(sound)
      @playing = none
      @start_next_sound()
    }

    @now = until
  }

  fn take_heard(edit self) -> List<Heard> { replace(edit @heard, []) }
}

// Settings and markers take no time.
fn SimulatedChip.start_next_sound(edit self) {
  while @playing is none and @queue.pop_front() is some(entry) {
    match entry {
      :pitch(pitch) => @voice.pitch = pitch
      :speed(speed) => @voice.speed = speed
      :marker(tag) => @send(:marker(tag))
      :sound(sound) => @playing = Heard {
        sound,
        voice: @voice,
        start: @now,
        end: @now + sound_time(@voice.speed),
      }
    }
  }
}

fn SimulatedChip.send(edit self, report: Report) {
  @line.push_back(Sent { report, arrives: @now + @report_delay })
}

fn SimulatedChip.reserve_marker(edit self, tag: Tag) {
  if @is_marker_busy[tag] { panic("the driver wrote a marker that was still in use") }
  @is_marker_busy[tag] = true
}

pub SimulatedChip is Chip {
  fn room(edit self) -> Room {
    @advance(@call_time)
    queue_size - @queue.size
  }

  fn write(edit self, entry: Entry) {
    @advance(@call_time)
    if @queue.size == queue_size { panic("the driver wrote to a full queue") }
    if entry is :marker(tag) { @reserve_marker(tag) }
    @queue.push_back(entry)
    @start_next_sound()
  }

  fn flush(edit self) {
    @advance(@call_time)
    if edit @playing is some(sound) {
      sound.end = min(sound.end, @now + fade_time)
      sound.is_cut = true
    }

    @queue.clear()
    @voice = Voice {}
    @is_marker_busy = [false; marker_count]
    @unread_flushes += 1
    @send(:flushed)
  }

  // Only the oldest report is looked at, so a quick one never overtakes a slow one.
  fn next_report(edit self) -> Report? {
    @advance(@call_time)
    if (try @line.first()).arrives > @now { return none }
    report = (try @line.pop_front()).report
    match report {
      :flushed => @unread_flushes -= 1
      :marker(tag) => if @unread_flushes == 0 { @is_marker_busy[tag] = false }
    }

    report
  }
}
