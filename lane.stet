// The words that the driver's claims use for a lane, which is the jobs of one priority in order.

import ./job { Job }

internal spec fn has_rising_ids(jobs: [Job], next_id: Int) -> Bool {
  every later, job in jobs {
    0 <= Int(job.id) < next_id and every at in 0..later { jobs[at].id < job.id }
  }
}

internal spec fn share_no_id(jobs: [Job], others: [Job]) -> Bool {
  every job in jobs {
    every other in others { job.id != other.id }
  }
}

// Whether the two differ in nothing but their jobs' stages.
internal spec fn are_same_jobs(jobs: [Job], others: [Job]) -> Bool {
  jobs.size == others.size and every at, job in jobs { job.matches(others[at]) }
}

internal spec fn is_outside_chip(jobs: [Job]) -> Bool {
  every job in jobs { not job.is_in_chip() }
}

// Whether each job that's in the chip comes after ones that are wholly there.
internal spec fn is_written_in_order(jobs: [Job]) -> Bool {
  every later, job in jobs {
    every at in 0..later { not job.is_in_chip() or jobs[at].stage is :written }
  }
}
