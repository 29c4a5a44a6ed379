// Makes the moves that a job has been keeping. `Driver.move_if_settled` decides when, and
// `Job.apply_move` changes the job's place for each.

part of lane

// Makes the moves of the job at this index, and returns whether they finished it.
internal fn move_and_remove_if_finished(
  edit jobs: Deque<Job>,
  at: Size,
  edit events: Events,
) -> Bool {
  proved require at < jobs.size and not jobs[at].is_in_chip() and has_rising_ids(jobs.items())
  proved require is_written_in_order(jobs.items()) and agrees_with(jobs.items(), events.accounts)
  claim has_rising_ids(jobs.items())
  claim is_written_in_order(jobs.items())
  claim agrees_with(jobs.items(), events.accounts)
  claim keeps_stages(jobs.items(), (old jobs).items(), at, result)
  claim events.open_count() == (old events).open_count() - Int(result)
  claim changes_only_accounts_of(events.accounts, old events.accounts, [(old jobs)[at]])
  claim before Events.push(_, event) { event is :moved(_, _) | :finished(_) }
  claim before Job.apply_move(job, _) { job.id == (old jobs)[at].id }

  move_and_report(edit jobs[at], edit events)

  // The other jobs' accounts are untouched. Saying so spares the prover its longer search.
  prove every other, job in jobs { other == at or agrees_with([job], events.accounts) }
  remove_if_finished(edit jobs, at, edit events)
}

// Makes the job's moves in order, and reports each.
internal fn move_and_report(edit job: Job, edit events: Events) {
  proved require agrees_with([job], events.accounts) and not job.is_in_chip()
  claim job.id == old job.id
    and job.stage == old job.stage
    and identical(job.message, old job.message)
  claim job.moves.is_empty()
  claim if not (old job).moves.is_empty() { job.resume_point() == job.position() }
  claim job.position() == position_after(job.message, (old job).move_origin(), old job.moves)
  claim events.accounts == with_position_and_moves(old events.accounts, job.id, job.position(), 0)

  // Every move is made, and is reported with the word that it led to.
  claim Job.apply_move.calls.size == (old job.moves).size
  claim Events.push.calls.size == (old job.moves).size
  claim before Events.push(_, event) {
    made = (old job.moves).first_items(Events.push.calls.size + 1)
    event == :moved(old job.id, position_after(old job.message, (old job).move_origin(), made))
  }

  for at, move in job.take_moves() {
    invariant Events.push.calls.size == at and Job.apply_move.calls.size == at
    invariant job.move_origin()
      == position_after(job.message, (old job).move_origin(), (old job.moves)[..at])
    invariant events.accounts == with_position_and_moves(
      old events.accounts,
      job.id,
      job.position(),
      (old job.moves).size - at,
    )

    job.apply_move(move)
    events.push(:moved(job.id, job.position()))
  }
}
