const older = MessageId(1)
const newer = MessageId(2)

// The chip has been taken over and has acknowledged that, so era 1 has begun.
fn in_step() -> Markers {
  var markers = Markers()
  markers.note_flush()
  markers.receive_flushed()
  markers
}

fn place_all(edit markers: Markers, message: MessageId) -> List<Tag> {
  List.filled_by(marker_count, at => markers.place(message, at + 1))
}

test "a marker is reused once it has been reported" {
  var markers = in_step()
  expect place_all(edit markers, older) == [0, 1, 2, 3] and markers.free == 0
  expect markers.receive_marker(0)?.words == 1
  expect markers.place(older, 5) == 0
}

test "a late marker isn't taken for a new one that has its tag" {
  var markers = in_step()
  _ = place_all(edit markers, older)
  markers.note_flush()
  expect markers.place(newer, 1) == 0

  expect markers.receive_marker(0)?.message == older
  expect markers.free == marker_count - 1 and not markers.is_settled(1)
  markers.receive_flushed()
  expect markers.is_settled(1)
  expect markers.receive_marker(0)?.message == newer
  expect markers.free == marker_count
}

test "several flushes can be on their way at once" {
  var markers = in_step()
  for id in 0..3 {
    _ = place_all(edit markers, MessageId(id))
    markers.note_flush()
  }

  markers.receive_flushed()
  expect markers.receive_marker(0)?.message == MessageId(1)
  markers.receive_flushed()
  markers.receive_flushed()
  expect markers.awaited.is_empty()
}

test "a report that isn't due is refused" {
  var markers = in_step()
  expect markers.receive_marker(0) fails UnexpectedReport { report: :marker(0) }
  expect markers.receive_flushed() fails UnexpectedReport { report: :flushed }

  markers.note_flush()
  _ = place_all(edit markers, newer)
  expect markers.receive_marker(0) fails UnexpectedReport { report: :marker(0) }
  markers.receive_flushed()
  expect markers.receive_marker(1) fails UnexpectedReport { report: :marker(1) }
}

test "reports are dropped until the first flush is acknowledged, even with a new marker's tag" {
  var markers = Markers()
  markers.receive_flushed()
  expect markers.receive_marker(0) is none

  markers.note_flush()
  expect markers.place(newer, 1) == 0
  expect markers.receive_marker(each(0, 3)) is none
  markers.receive_flushed()
  expect markers.receive_marker(0)?.message == newer
}
