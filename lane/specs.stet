// The terms that the claims about lanes are stated in. None of this is built.

part of lane

internal spec fn has_rising_ids(jobs: [Job]) -> Bool {
  every later, job in jobs {
    every at in 0..later { jobs[at].id < job.id }
  }
}

internal spec fn differ_only_in_stage(jobs: [Job], others: [Job]) -> Bool {
  jobs.size == others.size and every at, job in jobs { job.differs_only_in_stage(others[at]) }
}

internal spec fn differ_only_by_writing(jobs: [Job], earlier: [Job]) -> Bool {
  jobs.size == earlier.size and every at, job in jobs { job.differs_only_by_writing(earlier[at]) }
}

// Whether they're the same jobs in the same stages, without the one at this index if it's gone.
spec fn keeps_stages(jobs: [Job], earlier: [Job], at: Int, is_gone: Bool) -> Bool {
  jobs.size == earlier.size - Int(is_gone) and every i, job in jobs {
    was = earlier[if is_gone and i >= at { i + 1 } else { i }]
    job.id == was.id and job.stage == was.stage
  }
}

// Whether the accounts are in the same lanes, and only those of these jobs have changed.
spec fn changes_only_accounts_of(accounts: [Account], earlier: [Account], jobs: [Job]) -> Bool {
  accounts.size == earlier.size and every id, account in accounts {
    account.lane == earlier[id].lane
      and (account == earlier[id] or any job in jobs { Int(job.id) == id })
  }
}

internal spec fn is_outside_chip(jobs: [Job]) -> Bool {
  every job in jobs { not job.is_in_chip() }
}

// Whether each job that's in the chip comes after ones that are wholly there.
internal spec fn is_written_in_order(jobs: [Job]) -> Bool {
  every later, job in jobs {
    every at in 0..later { not job.is_in_chip() or jobs[at].stage is :written }
  }
}

internal spec fn wait_for(jobs: [Job], marks: [Mark]) -> Bool {
  every job in jobs { job.waits_for(marks) }
}

// Whether each job has words or moves left, and the caller has been told just where it has got to.
internal spec fn agrees_with(jobs: [Job], accounts: [Account]) -> Bool {
  every job in jobs {
    accounts.get(Int(job.id)) is some(account)
      and not account.has_ended
      and account.words == job.message.words.size
      and account.position == job.position()
      and account.moves == job.moves.size
      and (account.position < account.words or account.moves > 0)
  }
}

// Each move starts from where the last one led.
spec fn position_after(message: Message, start: Size, moves: [Move]) -> Size {
  latest = moves.last() else return start
  from = position_after(message, start, moves[..moves.size - 1])
  if from <= message.words.size and message.allows(latest) {
    message.destination(from, latest)
  } else {
    from
  }
}

spec fn with_position(accounts: [Account], id: MessageId, position: Int) -> [Account] {
  account = accounts.get(Int(id)) else return accounts
  accounts.with_item_at(Int(id), Account { ..account, position })
}

spec fn with_position_and_moves(
  accounts: [Account],
  id: MessageId,
  position: Int,
  moves: Int,
) -> [Account] {
  account = accounts.get(Int(id)) else return accounts
  accounts.with_item_at(Int(id), Account { ..account, position, moves })
}
