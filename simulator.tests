import sim
import tasks

fn write_all(entries: [Entry]) {
  for entry in entries { Chip.write(entry) }
}

test "sounds play in order, in the voice that was set ahead of them" with Chip = SimulatedChip() {
  write_all([:sound(1), :pitch(2), :speed(15), :sound(2)])
  expect Chip.room() == queue_size - 3
  Chip.advance(1s)
  expect Chip.take_heard() == [
    Heard { sound: 1, voice: Voice {}, start: 0ms, end: 60ms },
    Heard { sound: 2, voice: Voice { pitch: 2, speed: 15 }, start: 60ms, end: 85ms },
  ]

  expect Chip.is_silent() and Chip.room() == queue_size
}

test "a marker is reported after its sound and the line's delay" with Chip = SimulatedChip(10ms) {
  write_all([:sound(1), :marker(3)])
  Chip.advance(69ms)
  expect Chip.next_report() is none
  Chip.advance(1ms)
  expect Chip.next_report() == :marker(3)
  expect Chip.next_report() is none
}

test "a flush cuts the sound, drops the queue and resets the voice" with Chip = SimulatedChip() {
  write_all([:pitch(1), :sound(1), :marker(0), :sound(2)])
  Chip.advance(10ms)
  Chip.flush()
  Chip.write(:sound(3))
  Chip.advance(1s)
  expect Chip.take_heard() == [
    Heard { sound: 1, voice: Voice { pitch: 1 }, start: 0ms, end: 12ms, is_cut: true },
    Heard { sound: 3, voice: Voice {}, start: 12ms, end: 72ms },
  ]

  expect Chip.next_report() == :flushed
  expect Chip.next_report() is none
}

test "a marker that was passed still arrives, ahead of the flush" with Chip = SimulatedChip(1s) {
  Chip.write(:marker(0))
  Chip.report_delay = 0ms
  Chip.flush()
  expect Chip.next_report() is none
  Chip.advance(1s)
  expect Chip.next_report() == :marker(0)
  expect Chip.next_report() == :flushed
}

test "the chip goes on speaking during slow calls" with Chip = SimulatedChip(call_time: 30ms) {
  write_all([:sound(1), :sound(2)])
  expect Chip.room() == queue_size
  expect Chip.now == 90ms
}

fn is_caught(entries: [Entry]) -> Bool {
  sim.allow_panics(1)
  tasks.isolated(() => with Chip = SimulatedChip() { write_all(entries) }) catch _ { return true }
  false
}

test "writing to a full queue is caught" {
  // The first sound leaves the queue as it starts to play.
  expect not is_caught(List.filled(queue_size + 1, Entry.sound(1)))
  expect is_caught(List.filled(queue_size + 2, Entry.sound(1)))
}

test "reusing a marker before its report is read is caught" {
  expect not is_caught([:marker(0), :marker(1)])
  expect is_caught([:marker(0), :marker(0)])
}
