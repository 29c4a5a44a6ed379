// Puts a lane's jobs into the chip, and notes when a flush has taken them out.

part of lane

// Writes what the chip has room for, and returns how much room that was. Each job that's wholly
// written holds a marker, so this looks at only the first few.
internal fn write_jobs(
  edit jobs: Deque<Job>,
  edit writer: Writer,
  edit events: Events,
) -> ignorable Room {
  proved require is_written_in_order(jobs.items()) and agrees_with(jobs.items(), events.accounts)
  proved require has_rising_ids(jobs.items())
    and wait_for(jobs.items(), writer.markers.awaited.items())
  proved require writer.markers.is_takeover_flushed()
  claim is_written_in_order(jobs.items())
    and differ_only_by_writing(jobs.items(), (old jobs).items())
  claim agrees_with(jobs.items(), events.accounts) and writer.has_same_eras(old writer)
  claim changes_only_accounts_of(events.accounts, old events.accounts, (old jobs).items())
  claim events.open_count() == (old events).open_count()
  claim wait_for(jobs.items(), writer.markers.awaited.items())
  claim adds_only_marks_for(
    writer.markers.awaited.items(),
    old writer.markers.awaited.items(),
    (old jobs).items(),
  )

  // A resumed event gives the word that the job was written from.
  claim before Events.push(_, event) {
    any job in old jobs { event == :resumed(job.id, job.resume_point()) }
  }

  // The chip's queue never overflows.
  claim before Chip.write(_) {
    last Chip.room returned room and Chip.write.calls.size < room
  }

  offered = Chip.room()
  var room = offered
  for at in 0..jobs.size {
    invariant last Chip.room returned offered and Chip.write.calls.size + room == offered
    invariant is_written_in_order(jobs.items())
      and differ_only_by_writing(jobs.items(), (old jobs).items())
    invariant agrees_with(jobs.items(), events.accounts) and writer.has_same_eras(old writer)
    invariant changes_only_accounts_of(events.accounts, old events.accounts, (old jobs).items())
    invariant every i in 0..at { jobs[i].stage is :written }

    edit job = jobs[at]
    was_interrupted = job.stage is :interrupted(_)
    room = writer.write(edit job, room)
    if was_interrupted and job.is_in_chip() { resume_and_report(edit job, edit events) }

    // No other job has this one's id, so their accounts still agree with them.
    prove agrees_with(jobs.items(), events.accounts)
    if job.stage is not :written { break }
  }

  offered
}

// Takes a job that has just gone back into the chip to the word that it started from, and reports
// that word.
fn resume_and_report(edit job: Job, edit events: Events) {
  proved require agrees_with([job], events.accounts)
  claim job.has_same_request(old job) and job.stage == old job.stage
  claim job.place == (old job).resumed_place() and job.position() == (old job).resume_point()
  claim events.accounts == with_position(old events.accounts, job.id, job.position())

  job.resume()
  events.push(:resumed(job.id, job.position()))
}

// Notes that a flush has ended this era. A job that's about to be canceled gets no event.
internal fn interrupt_jobs(
  edit jobs: Deque<Job>,
  era: Era,
  canceled: MessageId?,
  edit events: Events,
) {
  proved require is_written_in_order(jobs.items()) and agrees_with(jobs.items(), events.accounts)
  claim is_outside_chip(jobs.items()) and differ_only_in_stage(jobs.items(), (old jobs).items())
  claim every at, job in old jobs {
    jobs.get(at)?.stage == if job.is_in_chip() { :interrupted(era) } else { job.stage }
  }

  claim events.accounts == old events.accounts

  for at in 0..jobs.size {
    invariant differ_only_in_stage(jobs.items(), (old jobs).items())
    invariant events.accounts == old events.accounts
    invariant every i, job in jobs {
      if i < at {
        job.stage == :interrupted(era) and (old jobs)[i].is_in_chip()
      } else {
        job.stage == (old jobs)[i].stage
      }
    }

    edit job = jobs[at]
    if not job.is_in_chip() { break }
    job.interrupt(era)
    if job.id != canceled { events.push(:interrupted(job.id)) }
  }
}
