// Where a job is in its message, and what put it there.

internal type Place =
  // The message starts at this word, or a move led there. No marker has arrived since.
  | chosen(Size)
  // A marker got it to this word, which is further than it had been. So it's due its lead-in.
  | reached(Size)
  // It has had its lead-in, and no marker has reached a new word since.
  | repeating(Repeat)

// The job has got to `word`, on its way back to the furthest that it has been. They're equal once
// it's there, or if its lead-in was 0.
internal data Repeat { word: Size, furthest: Size }

// Returns the word that it has got to, which is the next one to be reported.
internal fn Place.word(self) -> Size {
  match self {
    :chosen(word) | :reached(word) => word
    :repeating(repeat) => repeat.word
  }
}

// The furthest word that it has been at since its start or its latest move.
internal spec fn Place.furthest(self) -> Size {
  match self {
    :chosen(word) | :reached(word) => word
    :repeating(repeat) => repeat.furthest
  }
}
