// Works through a lane, which is the jobs of one priority in the order that they were given.

part lane/writing, lane/confirming, lane/moving, lane/specs

import ./chip { Chip, Room }
import ./events { Account, Events }
import ./job { Job }
import ./markers { Era, Mark }
import ./message { Message, MessageId, Move }
import ./writer { Writer, adds_only_marks_for }

// A lane's ids go up, so this is a binary search.
internal fn find_job(jobs: Deque<Job>, id: MessageId) -> Size? {
  proved require has_rising_ids(jobs.items())
  claim if result is some(at) {
    jobs.get(at)?.id == id
  } else {
    every job in jobs { job.id != id }
  }

  var low = 0, high = jobs.size
  while low < high {
    invariant every at, job in jobs { low <= at < high or job.id != id }

    middle = (low + high) / 2
    if jobs[middle].id == id { return middle }
    if jobs[middle].id < id { low = middle + 1 } else { high = middle }
  }

  none
}

// If the job at this index is at its end with no move to make, this removes it, reports that it has
// finished and returns true. It's inline so that its callers' facts prove that the event is
// allowed.
inline fn remove_if_finished(edit jobs: Deque<Job>, at: Size, edit events: Events) -> Bool {
  if not jobs[at].is_finished() { return false }
  events.push(:finished(jobs.remove(at).id))
  true
}
