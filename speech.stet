// A driver for a speech chip that has a tiny queue and a few progress markers.
//
// No call waits. Give the driver messages with `say`, call `poll` every few milliseconds, and read
// what has happened with `next_event`.

pub module

import ./chip { Chip, Report, queue_size }
import ./events { Events }
import ./job { Job }
import ./lane {
  agrees_with, differ_only_in_stage, differ_only_by_writing, confirm_and_remove_if_finished,
  find_job, has_rising_ids, interrupt_jobs, is_outside_chip, is_written_in_order,
  move_and_remove_if_finished, move_and_report, wait_for, write_jobs,
}
import ./markers { Mark, Markers }
import ./message
import ./writer { Writer }

// These are the only ways to reach the chip's queue, or to move a message's place in it.
claim never uses Chip.write except [Writer.write]
claim never uses Writer.write except [write_jobs]
claim never uses Markers.place except [Writer.write]
claim never uses Job.advance except [Writer.write]
claim never uses Job.finish_writing except [Writer.write]
claim never uses Job.resume except [write_jobs]
claim never uses Chip.flush except [Writer.flush]
claim never uses Writer.flush except [Driver.interrupt, Driver.make_way_for, Driver.silence]
claim never uses Job.interrupt except [Driver.interrupt]

// Only `move` asks for a move, and only `move_if_settled` carries one out.
claim never uses Job.add_move except [Driver.move]
claim never uses Events.owe_move except [Driver.move]
claim never uses Job.take_moves except [move_and_report]
claim never uses Job.apply_move except [move_and_report]
claim never uses move_and_report except [Driver.move_if_settled]

// Only `poll` takes in reports, though taking the chip over drops those that are waiting. Only the
// caller takes out events.
claim never uses Chip.next_report except [Driver.poll, Writer.take_over]
claim never uses Markers.receive_marker except [Driver.poll]
claim never uses Markers.receive_flushed except [Driver.poll]
claim never uses Markers.note_flush except [Writer.flush]
claim never uses Events.pop except [Driver.next_event]

pub type Message = message.Message
pub type MessageId = message.MessageId
pub type LeadIn = message.LeadIn
pub type Move = message.Move
pub type Event = events.Event
pub type EmptyWord = message.EmptyWord
pub type UnexpectedReport = markers.UnexpectedReport

// A message interrupts those of a lower priority, which resume once it has ended. Messages of one
// priority are spoken in the order that they were given.
pub type Priority = low | normal | urgent

// A chip has one driver at a time. A new one takes it over with a flush, when it's first given
// words to say, paused or silenced, and drops the earlier one's reports. That isn't promised if the
// acknowledgment of one of the earlier driver's flushes is still on its way.
pub unique type Driver {
  // One lane for each priority. Only the highest that has jobs is written to the chip, so an urgent
  // message never has to be flushed to get rid of what's behind it.
  lanes: [Deque<Job>; 3] = [Deque(), Deque(), Deque()],
  writer: Writer = Writer(),
  events: Events = Events(),
  next_id: Int = 0,
  is_paused: Bool = false,
}
  // No id is used twice, so a marker can only ever name the message that it was written for.
  claim every lane in @lanes { has_rising_ids(lane.items()) }
  claim every lane, jobs in @lanes {
    every job in jobs { @events.accounts.get(Int(job.id))?.lane == lane }
  }
  claim every method { @next_id >= old @next_id }
  // Every flush is counted, and so is every acknowledgment, since that's what dates a marker.
  claim every pub method {
    @writer.markers.era == old @writer.markers.era + Chip.flush.calls.size
  }
  claim every pub method except [poll] {
    @writer.markers.reported_era == old @writer.markers.reported_era
  }
  // The first flush waits until no report is left unread.
  claim every pub method {
    before Chip.flush {
      (old self).is_takeover_flushed() or last Chip.next_report returned none
    }
  }
  // It has no message and no pause while an earlier driver's speech may be in the chip.
  claim @is_takeover_flushed() or (not @is_paused and every lane in @lanes { lane.is_empty() })
  // Nothing is in the chip while a more urgent message waits, or before an older one that's as
  // urgent has been written in full.
  claim every higher in 0..3 {
    every lane in 0..higher {
      @lanes[higher].is_empty() or is_outside_chip(@lanes[lane].items())
    }
  }
  claim every lane in @lanes { is_written_in_order(lane.items()) }
  // Only urgent speech is in the chip during a pause, which lasts until the caller ends it.
  claim if @is_paused { not @has_in_chip_below(:urgent) }
  claim every pub method except [pause, go_on, silence] { @is_paused == old @is_paused }
  // No job is settled while a marker of its own may still arrive.
  claim every lane in @lanes { wait_for(lane.items(), @writer.markers.awaited.items()) }
  claim every mark in @writer.markers.awaited { Int(mark.message) < @next_id }
  // The messages that haven't had their last event are just those that are still here.
  claim @events.accounts.size == @next_id
  claim every lane in @lanes { agrees_with(lane.items(), @events.accounts) }
  claim @events.open_count() == @lanes[0].size + @lanes[1].size + @lanes[2].size
  // A word is only reported on the strength of the marker that was just received.
  claim every pub method {
    before Events.push(_, event) {
      if event is :spoken(id, word) {
        last Markers.receive_marker returned some(mark) and mark.message == id and word < mark.words
      }
    }
  }
  // No message is dropped unless the caller asks.
  claim every pub method except [silence, cancel] {
    before Events.push(_, event) { event is not :canceled(_, _) }
  }

pub fn Driver.new() -> Driver { Driver {} }

// Queues a message, and starts on it if the chip has room.
pub fn Driver.say(
  edit self,
  take message: Message,
  priority: Priority = :normal,
) -> ignorable MessageId uses Chip {
  claim never uses Job.confirm
  claim Int(result) == old @next_id and @next_id == old @next_id + 1
  claim if message.words.size > 0 {
    @lanes[Int(priority)].last() is some(job)
      and job.id == result
      and identical(job.message, message)
  }

  // It stops the voice just when less urgent speech is in the way, or an earlier driver's may be.
  claim Chip.flush.calls.size == Int(message.words.size > 0 and (old self).must_flush_for(priority))

  is_empty = message.word_count() == 0
  if not is_empty { @make_way_for(priority) }

  id = MessageId(@next_id)
  @next_id += 1
  @events.open(Int(priority), message.word_count())
  if is_empty {
    @events.push(:finished(id))
    return id
  }

  @lanes[Int(priority)].push_back(Job(id, message))
  @refill()
  id
}

// Stops the voice, cancels every message and ends a pause. Call it on a keypress.
pub fn Driver.silence(edit self) uses Chip {
  claim Chip.flush.calls.size == 1
  claim never uses Chip except [Chip.flush, Chip.next_report]
  claim if (old self).is_takeover_flushed() { Chip.next_report never called }
  claim never uses Job.confirm
  claim every lane in @lanes { lane.is_empty() }
  claim not @is_paused

  // The flush comes first, so the time to silence doesn't depend on how much was waiting.
  claim before Driver.cancel_all(driver) {
    Chip.flush called and identical(driver.lanes, old @lanes)
  }

  if @is_takeover_flushed() { @writer.flush() } else { @writer.take_over() }
  @cancel_all()
  @is_paused = false
}

// Cancels one message, and returns false if it had already ended. The chip can only drop its whole
// queue, so any other message that's in there with it is interrupted and resumes.
pub fn Driver.cancel(edit self, id: MessageId) -> ignorable Bool uses Chip {
  claim never uses Job.confirm
  claim result == (old self).has_job(id) and not @has_job(id)
  claim before Events.push(_, event) {
    if event is :canceled(dropped, _) { dropped == id }
  }

  // It stops the voice just when that message is in the chip.
  claim (Chip.flush called) == (old self).has_in_chip(id)

  (lane, at) = @find(id) else return false
  if @lanes[lane][at].is_in_chip() { @interrupt(lane, canceled: id) }
  @cancel_job(lane, at)
  @refill()
  true
}

// Moves a message, which keeps its priority and its turn. It returns false, and changes nothing, if
// the message has ended or has no such word. If the message is in the chip, whatever is in there is
// interrupted, and the move is made once the chip has reported how much was heard. The message
// doesn't finish before then, so only a cancel drops a move.
pub fn Driver.move(edit self, id: MessageId, move: Move) -> ignorable Bool uses Chip {
  claim never uses Job.confirm
  claim result == any lane in old @lanes {
    any job in lane { job.id == id and job.message.allows(move) }
  }

  claim if not result { identical(self, old self) and Chip.write never called }
  claim Job.add_move.calls.size == Int(result)
  claim before Job.add_move(job, added) { job.id == id and added == move }

  // Each move that's accepted is owed to the caller, and no message finishes while it owes one.
  claim Events.owe_move.calls.size == Int(result)
  claim before Events.owe_move(_, owed) { owed == id }

  // It stops the voice just when that message is in the chip.
  claim (Chip.flush called) == (result and (old self).has_in_chip(id))

  (lane, at) = @find(id) else return false
  if not @lanes[lane][at].message.allows(move) { return false }
  if @lanes[lane][at].is_in_chip() { @interrupt(lane) }
  @add_move(lane, at, move)
  @move_if_settled(lane, at)
  @refill()
  true
}

// Interrupts low and normal speech, and holds it, along with any that's said later.
pub fn Driver.pause(edit self) uses Chip {
  claim @is_paused and @jobs_differ_only_in_stage(old self)
  claim never uses Chip except [Chip.flush, Chip.next_report]
  claim if (old self).is_takeover_flushed() { Chip.next_report never called }
  claim if old @is_paused { identical(self, old self) }

  // It stops the voice just when that isn't urgent, or may be an earlier driver's.
  claim Chip.flush.calls.size == Int((old self).must_flush_for(:urgent))

  @make_way_for(:urgent)
  @is_paused = true
}

// Ends a pause. What was held resumes as it does after an announcement.
pub fn Driver.go_on(edit self) uses Chip {
  claim not @is_paused and @jobs_differ_only_by_writing(old self)
  claim never uses Chip.flush
  claim if not old @is_paused { identical(self, old self) }

  if not @is_paused { return }
  @is_paused = false
  @refill()
}

// Reads the chip's reports, and refills its queue. If it fails, the bad report has been dropped,
// the queue has still been refilled, and the next call reads on from there.
pub fn Driver.poll(edit self) fails UnexpectedReport uses Chip {
  claim never uses Chip.flush

  // Whatever the chip reports, and whether or not that's a failure, its queue is then refilled.
  claim after Chip.next_report returned _ { Driver.refill called }

  // Words are only confirmed by a marker that the chip has just reported.
  claim never uses Job.confirm except [Driver.confirm]
  claim before Driver.confirm(_, mark) {
    last Chip.next_report returned some(:marker(tag)) and tag == mark.tag
  }

  // Each report is received once, as what it is.
  claim before Markers.receive_marker(_, tag) {
    last Chip.next_report returned some(:marker(reported)) and reported == tag
  }

  claim after Markers.receive_marker returned some(mark) { Driver.confirm(_, mark) called }
  claim before Markers.receive_flushed(_) { last Chip.next_report returned some(:flushed) }
  claim before Chip.next_report { reports_received() == Chip.next_report.calls.size }
  claim reports_received() == Chip.next_report.calls.size - Int(succeeds)
  claim if succeeds and (old self).is_takeover_flushed() {
    @writer.markers.reported_era
      == old @writer.markers.reported_era + Markers.receive_flushed.calls.size
  }

  // Until the takeover is flushed, every report is an earlier driver's, and is dropped.
  claim if not (old self).is_takeover_flushed() { succeeds and Driver.confirm never called }

  while Chip.next_report() is some(report) {
    invariant reports_received() == Chip.next_report.calls.size

    @receive(report) catch e {
      @refill()
      fail e
    }
  }

  @refill()
}

// Returns the oldest event that hasn't been read. Events are kept until they're read.
pub fn Driver.next_event(edit self) -> Event? {
  claim result == (old @events.unread).first()
  claim @events.unread.size == old @events.unread.size - Int(result is not none)

  @events.pop()
}

// Whether every message has ended.
pub fn Driver.is_idle(self) -> Bool {
  claim result == every account in @events.accounts { account.has_ended }

  @top_lane() is none
}

fn Driver.is_takeover_flushed(self) -> Bool { @writer.markers.is_takeover_flushed() }

fn Driver.top_lane(self) -> Size? { @lanes.find_last_where(lane => not lane.is_empty()) }

// Returns the message's lane, and its index in that.
fn Driver.find(self, id: MessageId) -> (Size, Size)? {
  claim if result is some((lane, at)) { lane < 3 and at < @lanes[lane].size }
  claim every lane in 0..3 {
    every at, job in @lanes[lane] { (job.id == id) == (result == (lane, at)) }
  }

  for lane in 0..@lanes.size {
    if find_job(@lanes[lane], id) is some(at) { return (lane, at) }
  }

  none
}

fn Driver.cancel_job(edit self, lane: Size, at: Size) {
  // The chip would go on to speak whatever was left in it.
  proved require lane < 3 and at < @lanes[lane].size and not @lanes[lane][at].is_in_chip()
  claim @events.accounts.get(Int((old @lanes)[lane][at].id))?.has_ended == true

  job = @lanes[lane].remove(at)
  @events.push(:canceled(job.id, job.position()))
}

fn Driver.cancel_all(edit self) {
  claim every jobs in @lanes { jobs.is_empty() }

  for lane in reverse 0..@lanes.size {
    // The more urgent lanes have already been emptied.
    invariant every higher in lane..3 { @lanes[higher].is_empty() }

    while @lanes[lane].pop_front() is some(job) { @events.push(:canceled(job.id, job.position())) }
  }
}

// Flushes the chip if what's in it is less urgent than this, or may be an earlier driver's.
fn Driver.make_way_for(edit self, priority: Priority) {
  claim Chip.flush.calls.size == Int((old self).must_flush_for(priority))
  claim @jobs_differ_only_in_stage(old self)
    and not @has_in_chip_below(priority)
    and @is_takeover_flushed()
  claim if (old self).is_takeover_flushed() { Chip.next_report never called }
  claim @writer.markers.era == old @writer.markers.era + Chip.flush.calls.size
  claim @writer.markers.reported_era == old @writer.markers.reported_era
  claim if Chip.flush never called { identical(self, old self) }
  claim before Events.push(_, event) { event is :interrupted(_) }

  if not @is_takeover_flushed() {
    @writer.take_over()
  } else if @top_lane() is some(top) and top < Int(priority) and @lanes[top][0].is_in_chip() {
    @interrupt(top)
  }
}

// Flushes the chip, and leaves the lane's jobs to resume later. One that's about to be canceled
// gets no event.
fn Driver.interrupt(edit self, lane: Size, canceled: MessageId? = none) {
  proved require lane < 3
    and every other in 0..3 { other == lane or is_outside_chip(@lanes[other].items()) }
  claim Chip.flush.calls.size == 1 and @jobs_differ_only_in_stage(old self)
  claim @writer.markers.era == old @writer.markers.era + 1
  claim @writer.markers.reported_era == old @writer.markers.reported_era
  claim before Events.push(_, event) { event is :interrupted(_) }

  // No job carries on from sounds that the flush threw away.
  claim every jobs in @lanes { is_outside_chip(jobs.items()) }

  // Each waits for that flush's acknowledgment, so its late markers arrive before it resumes.
  claim every at, job in (old @lanes)[lane] {
    if job.is_in_chip() {
      @lanes[lane].get(at)?.stage == :interrupted(old @writer.markers.era)
    }
  }

  era = @writer.markers.era
  @writer.flush()
  interrupt_jobs(edit @lanes[lane], era, canceled, edit @events)
}

fn Driver.receive(edit self, report: Report) {
  match report {
    :marker(tag) => if @writer.markers.receive_marker(tag) is some(mark) { @confirm(mark) }
    :flushed => {
      @writer.markers.receive_flushed()
      @make_waiting_moves()
    }
  }
}

fn Driver.confirm(edit self, mark: Mark) {
  // A marker advances no message but its own.
  claim before Job.confirm(job, words) { job.id == mark.message and words == mark.words }

  // It's only ignored if that message has ended.
  claim (Job.confirm called) == (old self).has_job(mark.message)

  (lane, at) = @find(mark.message) else return
  prove every other in 0..3 {
    other == lane or every job in @lanes[other] { job.id != mark.message }
  }

  confirm_and_remove_if_finished(edit @lanes[lane], at, mark.words, edit @events)
}

fn Driver.add_move(edit self, lane: Size, at: Size, move: Move) {
  proved require lane < 3
    and @lanes[lane].get(at) is some(job)
    and job.message.allows(move)
    and not job.is_in_chip()
  claim @lanes[lane].size == (old @lanes)[lane].size
  claim identical(self, Driver { ..old self, lanes: @lanes, events: @events })

  @lanes[lane][at].add_move(move)
  @events.owe_move(@lanes[lane][at].id)
}

// Makes a job's moves if it's settled, and returns whether they finished it.
fn Driver.move_if_settled(edit self, lane: Size, at: Size) -> ignorable Bool {
  proved require lane < 3 and at < @lanes[lane].size
  claim identical(@writer, old @writer) and @is_paused == old @is_paused
  claim before Events.push(_, event) { event is :moved(_, _) | :finished(_) }

  // No late marker can shift a job from where a move leads, since none of its own are left.
  claim before Job.apply_move(job, _) {
    every mark in old @writer.markers.awaited { mark.message != job.id }
  }

  if not @lanes[lane][at].is_settled(@writer.markers) { return false }
  spec id = @lanes[lane][at].id
  prove every other in 0..3 {
    other == lane or every job in @lanes[other] { job.id != id }
  }

  move_and_remove_if_finished(edit @lanes[lane], at, edit @events)
}

// Makes the moves that were waiting for a flush's acknowledgment, even in a lane that isn't being
// spoken. Only a job that has been in the chip has those, so this looks at only the first few.
fn Driver.make_waiting_moves(edit self) {
  for lane in 0..@lanes.size {
    var at: Size = 0
    while at < @lanes[lane].size and @lanes[lane][at].stage is not :waiting {
      if not @move_if_settled(lane, at) { at += 1 }
    }
  }
}

fn Driver.refill(edit self) {
  claim @jobs_differ_only_by_writing(old self) and @writer.has_same_eras(old @writer)
  claim before Events.push(_, event) { event is :resumed(_, _) }

  lane = @top_lane() else return
  if @is_paused and lane < Int(Priority.urgent) { return }
  room = write_jobs(edit @lanes[lane], edit @writer, edit @events)

  // If the queue had run dry, the chip may have taken in settings and markers at once, and have
  // room now for a word that didn't fit behind them.
  if room == queue_size { write_jobs(edit @lanes[lane], edit @writer, edit @events) }
}

// Whether the same messages are waiting, with the same words confirmed.
spec fn Driver.jobs_differ_only_in_stage(self, other: Driver) -> Bool {
  @events.accounts == other.events.accounts and every lane in 0..3 {
    differ_only_in_stage(@lanes[lane].items(), other.lanes[lane].items())
  }
}

// Whether the same messages are waiting, and only those that have resumed have changed their place.
spec fn Driver.jobs_differ_only_by_writing(self, earlier: Driver) -> Bool {
  every lane in 0..3 {
    differ_only_by_writing(@lanes[lane].items(), earlier.lanes[lane].items())
  }
}

spec fn Driver.has_in_chip_below(self, priority: Priority) -> Bool {
  any lane in 0..Int(priority) { not is_outside_chip(@lanes[lane].items()) }
}

spec fn Driver.must_flush_for(self, priority: Priority) -> Bool {
  not @is_takeover_flushed() or @has_in_chip_below(priority)
}

spec fn Driver.has_in_chip(self, id: MessageId) -> Bool {
  any lane in @lanes {
    any job in lane { job.id == id and job.is_in_chip() }
  }
}

spec fn Driver.has_job(self, id: MessageId) -> Bool {
  any lane in @lanes {
    any job in lane { job.id == id }
  }
}

spec fn reports_received() -> Int {
  Markers.receive_marker.calls.size + Markers.receive_flushed.calls.size
}
