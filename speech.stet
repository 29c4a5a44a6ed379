// A driver for a speech chip that has a tiny queue and a few progress markers.
//
// No call waits. Give the driver messages with `say`, call `poll` every few milliseconds, and read
// what has happened with `next_event`.

pub module

import ./chip { Chip }
import ./job { Job }
import ./markers { Mark }
import ./message
import ./writer { Writer }

pub type Message = message.Message
pub type MessageId = message.MessageId
pub type EmptyWord = message.EmptyWord
pub type UnexpectedReport = markers.UnexpectedReport

pub type Event =
  // The chip has confirmed the word with this number. Each word is reported once, in order.
  | spoken(MessageId, Size)
  // Every word has been spoken. It's the message's last event.
  | finished(MessageId)
  // The message was dropped after this many words had been confirmed. It's the message's last
  // event.
  | canceled(MessageId, Size)

// A chip needs one driver, which has to be the only one to use it from the time it's powered on.
pub unique type Driver {
  jobs: Deque<Job> = Deque(),
  writer: Writer = Writer(),
  events: Deque<Event> = Deque(),
  next_id: Int = 0,
}

pub fn Driver.new() -> Driver { Driver {} }

// Queues a message, and starts on it if the chip has room.
pub fn Driver.say(edit self, take words: Message) -> ignorable MessageId uses chip.Chip {
  id = MessageId(@next_id)
  @next_id += 1
  if words.word_count() == 0 {
    @events.push_back(:finished(id))
    return id
  }

  @jobs.push_back(Job(id, words))
  @refill()
  id
}

// Stops the voice and cancels every message. Call it on a keypress.
pub fn Driver.silence(edit self) uses chip.Chip {
  // The flush comes first, so the time to silence doesn't depend on how much was waiting.
  @writer.flush()
  while @jobs.pop_front() is some(job) { @events.push_back(:canceled(job.id, job.spoken)) }
}

// Reads the chip's reports, and refills its queue. If it fails, the bad report has been dropped,
// and the next call carries on.
pub fn Driver.poll(edit self) fails UnexpectedReport uses chip.Chip {
  while Chip.next_report() is some(report) {
    match report {
      :marker(tag) => @confirm(@writer.markers.receive_marker(tag))
      :flushed => @writer.markers.receive_flushed()
    }
  }

  @refill()
}

// Returns the oldest event that hasn't been read. Events are kept until they're read.
pub fn Driver.next_event(edit self) -> Event? { @events.pop_front() }

// Whether every message has ended.
pub fn Driver.is_idle(self) -> Bool { @jobs.is_empty() }

fn Driver.confirm(edit self, mark: Mark) {
  edit job = @jobs.first() else return
  if job.id != mark.message { return }  // The marker is a late one, from a canceled message.
  for word in job.spoken..mark.words { @events.push_back(:spoken(job.id, word)) }
  job.confirm(mark.words)
  if job.is_finished() {
    @events.push_back(:finished(job.id))
    @jobs.pop_front()
  }
}

fn Driver.refill(edit self) {
  if @jobs.is_empty() { return }
  var room = Chip.room()
  for at in 0..@jobs.size {
    edit job = @jobs[at]
    room = @writer.write(edit job, room)
    if job.stage is not :written { break }
  }
}
