// What the driver tells its caller.

import ./message { MessageId }

pub type Event =
  // The chip has confirmed the word with this number. Each word is reported once, in order.
  | spoken(MessageId, Size)
  // The message was taken out of the chip. Words that had been heard may still be reported.
  | interrupted(MessageId)
  // An interrupted message is going back into the chip, from the word with this number.
  | resumed(MessageId, Size)
  // Every word has been spoken. It's the message's last event.
  | finished(MessageId)
  // The message was dropped after this many words had been confirmed. It's the message's last
  // event.
  | canceled(MessageId, Size)

internal type Events { internal readonly unread: Deque<Event> = Deque() }

internal fn Events.new() -> Events { Events {} }

internal fn Events.push(edit self, event: Event) {
  claim @unread.items() == (old @unread).items() + [event]

  @unread.push_back(event)
}

internal fn Events.pop(edit self) -> Event? {
  claim result == (old @unread).first()
  claim @unread.items() == (old @unread).items()[Int(result is not none)..]

  @unread.pop_front()
}
