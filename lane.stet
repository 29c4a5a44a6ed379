// Works through a lane, which is the jobs of one priority in the order that they were given.

import ./chip { Chip, Room }
import ./events { Account, Events }
import ./job { Job }
import ./markers { Era, Mark }
import ./message { Message, MessageId, Move }
import ./writer { Writer }

// Writes what the chip has room for, and returns how much room that was. Each job that's wholly
// written holds a marker, so this looks at only the first few.
internal fn write_jobs(
  edit jobs: Deque<Job>,
  edit writer: Writer,
  edit events: Events,
) -> ignorable Room {
  proved require is_written_in_order(jobs.items()) and agrees_with(jobs.items(), events.accounts)
  proved require has_rising_ids(jobs.items())
    and wait_for(jobs.items(), writer.markers.awaited.items())
  proved require writer.markers.is_takeover_flushed()
  claim is_written_in_order(jobs.items())
    and differ_only_by_writing(jobs.items(), (old jobs).items())
  claim agrees_with(jobs.items(), events.accounts) and writer.has_same_eras(old writer)
  claim only_shifts(events.accounts, old events.accounts, (old jobs).items())
  claim events.open_count() == (old events).open_count()
  claim wait_for(jobs.items(), writer.markers.awaited.items())
  claim only_adds_for(
    writer.markers.awaited.items(),
    old writer.markers.awaited.items(),
    (old jobs).items(),
  )

  // A resumed event gives the word that the job was written from.
  claim before Events.push(_, event) {
    any job in old jobs { event == :resumed(job.id, job.resume_point()) }
  }

  // The chip's queue never overflows.
  claim before Chip.write(_) {
    last Chip.room returned room and Chip.write.calls.size < room
  }

  offered = Chip.room()
  var room = offered
  for at in 0..jobs.size {
    invariant last Chip.room returned offered and Chip.write.calls.size + room == offered
    invariant is_written_in_order(jobs.items())
      and differ_only_by_writing(jobs.items(), (old jobs).items())
    invariant agrees_with(jobs.items(), events.accounts) and writer.has_same_eras(old writer)
    invariant only_shifts(events.accounts, old events.accounts, (old jobs).items())
    invariant every i in 0..at { jobs[i].stage is :written }

    edit job = jobs[at]
    was_interrupted = job.stage is :interrupted(_)
    room = writer.write(edit job, room)
    if was_interrupted and job.is_in_chip() { report_resumed(edit job, edit events) }

    // No other job has this one's id, so their accounts still agree with them.
    prove agrees_with(jobs.items(), events.accounts)
    if job.stage is not :written { break }
  }

  offered
}

// Takes a job that has just gone back into the chip to the word that it started from, and reports
// that word.
fn report_resumed(edit job: Job, edit events: Events) {
  proved require agrees_with([job], events.accounts)
  claim job.has_same_request(old job) and job.stage == old job.stage
  claim job.place == (old job).resumed_place() and job.position() == (old job).resume_point()
  claim events.accounts == with_position(old events.accounts, job.id, job.position())

  job.resume()
  events.push(:resumed(job.id, job.position()))
}

// Notes that a flush has ended this era. A job that's about to be canceled gets no event.
internal fn interrupt_jobs(
  edit jobs: Deque<Job>,
  era: Era,
  canceled: MessageId?,
  edit events: Events,
) {
  proved require is_written_in_order(jobs.items()) and agrees_with(jobs.items(), events.accounts)
  claim is_outside_chip(jobs.items()) and differ_only_in_stage(jobs.items(), (old jobs).items())
  claim every at, job in old jobs {
    jobs.get(at)?.stage == if job.is_in_chip() { :interrupted(era) } else { job.stage }
  }

  claim events.accounts == old events.accounts

  for at in 0..jobs.size {
    invariant differ_only_in_stage(jobs.items(), (old jobs).items())
    invariant events.accounts == old events.accounts
    invariant every i, job in jobs {
      if i < at {
        job.stage == :interrupted(era) and (old jobs)[i].is_in_chip()
      } else {
        job.stage == (old jobs)[i].stage
      }
    }

    edit job = jobs[at]
    if not job.is_in_chip() { break }
    job.interrupt(era)
    if job.id != canceled { events.push(:interrupted(job.id)) }
  }
}

// Confirms the first `words` words of the job at this place. If that finishes it, this removes it
// and returns true.
internal fn confirm_job(
  edit jobs: Deque<Job>,
  at: Size,
  words: Size,
  edit events: Events,
) -> ignorable Bool {
  proved require at < jobs.size and has_rising_ids(jobs.items())
  proved require is_written_in_order(jobs.items()) and agrees_with(jobs.items(), events.accounts)
  claim has_rising_ids(jobs.items())
  claim is_written_in_order(jobs.items())
  claim agrees_with(jobs.items(), events.accounts)
  claim keeps_stages(jobs.items(), (old jobs).items(), at, result)
  claim events.open_count() == (old events).open_count() - Int(result)
  claim only_changes(events.accounts, old events.accounts, (old jobs)[at].id)
  claim Job.confirm called
  claim before Job.confirm(job, count) { job.id == (old jobs)[at].id and count == words }
  claim before Events.push(_, event) {
    event is :finished(_)
      or (event is :spoken(id, word) and id == (old jobs)[at].id and word < words)
  }

  // Any job that's ahead of it has been heard to its end, and is waiting to be moved.
  if at > 0 and not jobs[at - 1].is_at_end() { panic("a lane is spoken in order") }
  report_words(edit jobs[at], words, edit events)
  remove_if_finished(edit jobs, at, edit events)
}

// Confirms the job's first `words` words, and reports those that are new.
fn report_words(edit job: Job, words: Size, edit events: Events) {
  proved require agrees_with([job], events.accounts)
  claim job.id == old job.id
    and job.stage == old job.stage
    and identical(job.message, old job.message)
  claim job.position() == words and job.moves == old job.moves
  claim events.accounts == with_position(old events.accounts, job.id, words)
  claim before Events.push(_, event) {
    event is :spoken(id, word) and id == (old job).id and word < words
  }

  first = job.position()
  job.confirm(words)
  for word in first..words {
    invariant events.accounts == with_position(old events.accounts, job.id, word)

    events.push(:spoken(job.id, word))
  }
}

// Makes the moves of the job at this place. If they finish it, this removes it and returns true.
internal fn move_job(edit jobs: Deque<Job>, at: Size, edit events: Events) -> Bool {
  proved require at < jobs.size and not jobs[at].is_in_chip() and has_rising_ids(jobs.items())
  proved require is_written_in_order(jobs.items()) and agrees_with(jobs.items(), events.accounts)
  claim has_rising_ids(jobs.items())
  claim is_written_in_order(jobs.items())
  claim agrees_with(jobs.items(), events.accounts)
  claim keeps_stages(jobs.items(), (old jobs).items(), at, result)
  claim events.open_count() == (old events).open_count() - Int(result)
  claim only_changes(events.accounts, old events.accounts, (old jobs)[at].id)
  claim before Events.push(_, event) { event is :moved(_, _) | :finished(_) }
  claim before Job.make_move(job, _) { job.id == (old jobs)[at].id }

  report_moves(edit jobs[at], edit events)
  remove_if_finished(edit jobs, at, edit events)
}

// It's inline so that its callers' facts prove that the event is allowed.
inline fn remove_if_finished(edit jobs: Deque<Job>, at: Size, edit events: Events) -> Bool {
  if not jobs[at].is_finished() { return false }
  events.push(:finished(jobs.remove(at).id))
  true
}

// Makes the job's moves in order, and reports each.
internal fn report_moves(edit job: Job, edit events: Events) {
  proved require agrees_with([job], events.accounts) and not job.is_in_chip()
  claim job.id == old job.id
    and job.stage == old job.stage
    and identical(job.message, old job.message)
  claim job.moves.is_empty()
  claim if not (old job).moves.is_empty() { job.resume_point() == job.position() }
  claim job.position() == position_after(job.message, (old job).move_origin(), old job.moves)
  claim events.accounts == with_moves(old events.accounts, job.id, job.position(), 0)

  // Every move is made, and is reported with the word that it led to.
  claim Job.make_move.calls.size == (old job.moves).size
  claim Events.push.calls.size == (old job.moves).size
  claim before Events.push(_, event) {
    made = (old job.moves).first_items(Events.push.calls.size + 1)
    event == :moved(old job.id, position_after(old job.message, (old job).move_origin(), made))
  }

  for at, move in job.take_moves() {
    invariant Events.push.calls.size == at and Job.make_move.calls.size == at
    invariant job.move_origin()
      == position_after(job.message, (old job).move_origin(), (old job.moves)[..at])
    invariant events.accounts
      == with_moves(old events.accounts, job.id, job.position(), (old job.moves).size - at)

    job.make_move(move)
    events.push(:moved(job.id, job.position()))
  }
}

// A lane's ids go up, so this is a binary search.
internal fn find_job(jobs: Deque<Job>, id: MessageId) -> Size? {
  proved require has_rising_ids(jobs.items())
  claim if result is some(at) {
    jobs.get(at)?.id == id
  } else {
    every job in jobs { job.id != id }
  }

  var low = 0, high = jobs.size
  while low < high {
    invariant every at, job in jobs { low <= at < high or job.id != id }

    middle = (low + high) / 2
    if jobs[middle].id == id { return middle }
    if jobs[middle].id < id { low = middle + 1 } else { high = middle }
  }

  none
}

internal spec fn has_rising_ids(jobs: [Job]) -> Bool {
  every later, job in jobs {
    every at in 0..later { jobs[at].id < job.id }
  }
}

internal spec fn differ_only_in_stage(jobs: [Job], others: [Job]) -> Bool {
  jobs.size == others.size and every at, job in jobs { job.differs_only_in_stage(others[at]) }
}

internal spec fn differ_only_by_writing(jobs: [Job], earlier: [Job]) -> Bool {
  jobs.size == earlier.size and every at, job in jobs { job.differs_only_by_writing(earlier[at]) }
}

// Whether they're the same jobs in the same stages, without the one at this place if it's gone.
spec fn keeps_stages(jobs: [Job], earlier: [Job], at: Int, is_gone: Bool) -> Bool {
  jobs.size == earlier.size - Int(is_gone) and every i, job in jobs {
    was = earlier[if is_gone and i >= at { i + 1 } else { i }]
    job.id == was.id and job.stage == was.stage
  }
}

// Whether the accounts are in the same lanes, and only this message's has changed.
spec fn only_changes(accounts: [Account], earlier: [Account], changed: MessageId) -> Bool {
  accounts.size == earlier.size and every id, account in accounts {
    account.lane == earlier[id].lane and (id == Int(changed) or account == earlier[id])
  }
}

// Whether the accounts are in the same lanes, and only those of these jobs have changed.
spec fn only_shifts(accounts: [Account], earlier: [Account], jobs: [Job]) -> Bool {
  accounts.size == earlier.size and every id, account in accounts {
    account.lane == earlier[id].lane
      and (account == earlier[id] or any job in jobs { Int(job.id) == id })
  }
}

internal spec fn is_outside_chip(jobs: [Job]) -> Bool {
  every job in jobs { not job.is_in_chip() }
}

// Whether each job that's in the chip comes after ones that are wholly there.
internal spec fn is_written_in_order(jobs: [Job]) -> Bool {
  every later, job in jobs {
    every at in 0..later { not job.is_in_chip() or jobs[at].stage is :written }
  }
}

internal spec fn wait_for(jobs: [Job], marks: [Mark]) -> Bool {
  every job in jobs { job.waits_for(marks) }
}

// Whether `marks` is `earlier`, followed by some that are for these jobs.
spec fn only_adds_for(marks: [Mark], earlier: [Mark], jobs: [Job]) -> Bool {
  earlier.size <= marks.size and every at, mark in marks {
    if at < earlier.size {
      mark == earlier[at]
    } else {
      any job in jobs { job.id == mark.message }
    }
  }
}

// Whether each job has words or moves left, and the caller has been told just where it has got to.
internal spec fn agrees_with(jobs: [Job], accounts: [Account]) -> Bool {
  every job in jobs {
    accounts.get(Int(job.id)) is some(account)
      and not account.has_ended
      and account.words == job.message.words.size
      and account.position == job.position()
      and account.moves == job.moves.size
      and (account.position < account.words or account.moves > 0)
  }
}

// Each move starts from where the last one led.
spec fn position_after(message: Message, start: Size, moves: [Move]) -> Size {
  latest = moves.last() else return start
  from = position_after(message, start, moves[..moves.size - 1])
  if from <= message.words.size and message.allows(latest) {
    message.destination(from, latest)
  } else {
    from
  }
}

spec fn with_position(accounts: [Account], id: MessageId, position: Int) -> [Account] {
  account = accounts.get(Int(id)) else return accounts
  accounts.with_item_at(Int(id), Account { ..account, position })
}

spec fn with_moves(accounts: [Account], id: MessageId, position: Int, moves: Int) -> [Account] {
  account = accounts.get(Int(id)) else return accounts
  accounts.with_item_at(Int(id), Account { ..account, position, moves })
}
