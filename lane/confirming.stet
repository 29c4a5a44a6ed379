// Advances a job when the chip reports one of its markers.

part of lane

// Confirms the first `words` words of the job at this index, and returns whether that finished it.
internal fn confirm_and_remove_if_finished(
  edit jobs: Deque<Job>,
  at: Size,
  words: Size,
  edit events: Events,
) -> ignorable Bool {
  proved require at < jobs.size and has_rising_ids(jobs.items())
  proved require is_written_in_order(jobs.items()) and agrees_with(jobs.items(), events.accounts)
  claim has_rising_ids(jobs.items())
  claim is_written_in_order(jobs.items())
  claim agrees_with(jobs.items(), events.accounts)
  claim keeps_stages(jobs.items(), (old jobs).items(), at, result)
  claim events.open_count() == (old events).open_count() - Int(result)
  claim changes_only_accounts_of(events.accounts, old events.accounts, [(old jobs)[at]])
  claim Job.confirm called
  claim before Job.confirm(job, count) { job.id == (old jobs)[at].id and count == words }
  claim before Events.push(_, event) {
    event is :finished(_)
      or (event is :spoken(id, word) and id == (old jobs)[at].id and word < words)
  }

  // Any job that's ahead of it has been heard to its end, and is waiting to be moved.
  if at > 0 and not jobs[at - 1].is_at_end() { panic("a lane is spoken in order") }
  confirm_and_report(edit jobs[at], words, edit events)
  remove_if_finished(edit jobs, at, edit events)
}

// Confirms the job's first `words` words, and reports those that are new.
fn confirm_and_report(edit job: Job, words: Size, edit events: Events) {
  proved require agrees_with([job], events.accounts)
  claim job.id == old job.id
    and job.stage == old job.stage
    and identical(job.message, old job.message)
  claim job.position() == words and job.moves == old job.moves
  claim events.accounts == with_position(old events.accounts, job.id, words)
  claim before Events.push(_, event) {
    event is :spoken(id, word) and id == (old job).id and word < words
  }

  first = job.position()
  job.confirm(words)
  for word in first..words {
    invariant events.accounts == with_position(old events.accounts, job.id, word)

    events.push(:spoken(job.id, word))
  }
}
