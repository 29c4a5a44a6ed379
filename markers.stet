// Keeps track of what each of the chip's markers stands for.
//
// A flush frees every marker at once, so that new speech doesn't wait. A report that's still on its
// way may then have the same tag as a new marker. What tells them apart is their era, which is the
// number of flushes before them: the chip's reports come in order, so a marker's report is from the
// era that the last `:flushed` began.
//
// Era 0 belongs to whichever driver had the chip before, and taking the chip over ends it in two
// steps. Once the takeover is flushed, this driver may write, and acknowledgments are its own. Once
// it's acknowledged, markers are its own too. Until then, each kind of report is dropped.

import ./chip { Report, Tag, marker_count }
import ./message { MessageId }

internal type Era = Size
internal type MarkerCount = Int where 0 <= it <= marker_count

// When this marker is reported, the first `words` words of the message have been spoken.
internal data Mark { era: Era, tag: Tag, message: MessageId, words: Size }

// The chip reported a marker that wasn't due, or a flush that wasn't asked for.
pub data UnexpectedReport { report: Report }

pub UnexpectedReport is Shown {
  fn text(self) -> Text { "the speech chip sent a report that wasn't due: {@report}" }
}

internal unique type Markers {
  // The era of what's written now.
  internal readonly era: Era = 0,
  // The era of the next report.
  internal readonly reported_era: Era = 0,
  // The markers that may still be reported, oldest first.
  internal readonly awaited: Deque<Mark> = Deque(),
  internal readonly free: MarkerCount = marker_count,
  next_tag: Tag = 0,
}
  claim @reported_era <= @era
  // No marker is left behind from an era that's over, where it would hold up the others.
  claim every mark in @awaited { @reported_era <= mark.era <= @era }
  claim is_oldest_first(@awaited.items())
  // Until the takeover is acknowledged, any marker may be an earlier driver's. So none of those
  // can stand for a word.
  claim every mark in @awaited { mark.era > 0 }
  // The markers that aren't free are those of this era, and their tags lead up to the next one.
  claim marker_count - @free <= @awaited.size
  claim every at, mark in @awaited {
    age = @awaited.size - at
    (mark.era == @era) == (age <= marker_count - @free)
      and (mark.era < @era or (mark.tag + age) % marker_count == @next_tag)
  }

spec fn is_oldest_first(marks: [Mark]) -> Bool {
  every later in 0..marks.size {
    every at in 0..later { marks[at].era <= marks[later].era }
  }
}

internal fn Markers.new() -> Markers { Markers {} }

// The takeover's first step: the chip holds nothing of an earlier driver's.
internal fn Markers.is_takeover_flushed(self) -> Bool { @era > 0 }

// Its second step: no marker of an earlier driver's is still on its way.
fn Markers.is_takeover_acknowledged(self) -> Bool { @reported_era > 0 }

// Returns the tag to write. Markers come back in order, so going round the tags finds a free one.
internal fn Markers.place(edit self, message: MessageId, words: Size) -> Tag {
  require @free > 0
  proved require @is_takeover_flushed()
  claim @awaited.items()
    == (old @awaited).items() + [Mark { era: @era, tag: result, message, words }]
  claim @era == old @era and @reported_era == old @reported_era

  // A tag isn't used again until it has been reported or flushed.
  claim every mark in old @awaited { mark.era < @era or mark.tag != result }

  tag = @next_tag
  @next_tag = (tag + 1) % marker_count
  @free -= 1
  @awaited.push_back(Mark { era: @era, tag, message, words })
  tag
}

internal fn Markers.note_flush(edit self) {
  claim @era == old @era + 1 and @reported_era == old @reported_era
  claim identical(@awaited, old @awaited)

  @era += 1
  @free = marker_count
}

// Whether no more markers can arrive from that era.
internal fn Markers.is_settled(self, era: Era) -> Bool { era < @reported_era }

// Returns what a reported marker stands for, or none if it's an earlier driver's.
internal fn Markers.receive_marker(edit self, tag: Tag) -> Mark? fails UnexpectedReport {
  // A report that arrives ahead of a flush's acknowledgment is never taken for a marker that was
  // written after that flush.
  claim if succeeds and result is some(mark) { mark.era == old @reported_era }
  claim @era == old @era and @reported_era == old @reported_era
  claim (succeeds and result is none) == (old @reported_era == 0)
  claim (succeeds and result is not none)
    == ((old @awaited).first() is some(due) and due.era == old @reported_era and due.tag == tag)
  claim if succeeds and result is some(mark) {
    (old @awaited).items() == [mark] + @awaited.items()
  } else {
    identical(self, old self)
  }

  if not @is_takeover_acknowledged() { return none }
  if not (@awaited.first() is some(due) and due.era == @reported_era and due.tag == tag) {
    fail UnexpectedReport { report: :marker(tag) }
  }

  mark = @awaited.remove(0)
  if mark.era == @era { @free += 1 }
  mark
}

// Forgets the markers that the flush threw away, which are those of its era that never arrived.
// An acknowledgment that's read before the takeover is flushed is an earlier driver's, and changes
// nothing.
internal fn Markers.receive_flushed(edit self) fails UnexpectedReport {
  claim fails == (0 < old @reported_era == old @era)
  claim if old @reported_era < old @era {
    @reported_era == old @reported_era + 1
  } else {
    identical(self, old self)
  }

  claim @era == old @era

  // It forgets no marker that was written after the flush.
  claim lacks_only(@awaited.items(), (old @awaited).items(), old @reported_era)

  if not @is_takeover_flushed() { return }
  if @reported_era == @era { fail UnexpectedReport { report: :flushed } }
  while @awaited.first()?.era == @reported_era { @awaited.pop_front() }

  @reported_era += 1
}

// Whether `kept` is `marks` without the first few, which are all from this era.
spec fn lacks_only(kept: [Mark], marks: [Mark], era: Era) -> Bool {
  dropped = marks.size - kept.size
  dropped >= 0 and kept == marks[dropped..] and marks[..dropped].all(mark => mark.era == era)
}
