// What the driver tells its caller.

import ./message { MessageId }

pub type Event =
  // The chip has confirmed the word with this number. Words are reported in order, from the start
  // or from the latest `:moved` or `:resumed`.
  | spoken(MessageId, Size)
  // The message was taken out of the chip. Words that had been heard may still be reported.
  | interrupted(MessageId)
  // An interrupted message is going back into the chip, from the word with this number. Any words
  // that its lead-in repeats are reported again.
  | resumed(MessageId, Size)
  // A move led to the word with this number, or to the number of words if it went beyond the last
  // section.
  | moved(MessageId, Size)
  // The message has been spoken or moved to its end, and has no move to make. It's the message's
  // last event.
  | finished(MessageId)
  // The message was dropped when its events had got it to the word with this number. It's the
  // message's last event.
  | canceled(MessageId, Size)

// What the caller has been told about a message, which has this many words and went in this lane.
internal spec data Account {
  lane: Int,
  words: Int,
  position: Int = 0,
  // The number of its moves that have been accepted but not reported.
  moves: Int = 0,
  has_ended: Bool = false,
}

internal unique type Events {
  internal readonly unread: Deque<Event> = Deque(),
  // One for each message that there has ever been, by its id. They take no memory.
  internal readonly accounts: ProofOnly<List<Account>> = proof_only([]),
}
  claim every method except [push, pop] { identical(@unread, old @unread) }

internal fn Events.new() -> Events { Events {} }

// Opens the account of the next id's message.
internal fn Events.open(edit self, lane: Size, words: Size) {
  @accounts = proof_only(@accounts + [Account { lane, words }])
}

// Notes that the caller is owed one more `:moved` for this message.
internal fn Events.owe_move(edit self, id: MessageId) {
  proved require @accounts.get(Int(id)) is not none

  spec account = @accounts[Int(id)]
  @accounts =
    proof_only(@accounts.with_item_at(Int(id), Account { ..account, moves: account.moves + 1 }))
}

internal fn Events.push(edit self, event: Event) {
  // Nothing follows a message's end, and its words are reported in order from the latest move or
  // resumption, which skips none. It's only finished when those have got to its end and each move
  // has been reported, and the count in a cancellation agrees with them.
  proved require @accounts.get(subject(event)) is some(account)
    and not account.has_ended
    and match event {
      :spoken(_, word) => word == account.position and word < account.words
      :resumed(_, word) => word <= account.position
      :canceled(_, count) => count == account.position
      :moved(_, word) => word <= account.words and account.moves > 0
      :finished(_) => account.position == account.words and account.moves == 0
      :interrupted(_) => true
    }

  claim @unread.items() == (old @unread).items() + [event]

  @unread.push_back(event)
  @accounts =
    proof_only(@accounts.with_item_at(subject(event), @accounts[subject(event)].after(event)))
}

internal fn Events.pop(edit self) -> Event? {
  claim result == (old @unread).first()
  claim @unread.items() == (old @unread).items()[Int(result is not none)..]

  @unread.pop_front()
}

spec fn subject(event: Event) -> Int {
  match event {
    :spoken(id, _) | :interrupted(id) | :resumed(id, _) | :moved(id, _) => Int(id)
    :finished(id) | :canceled(id, _) => Int(id)
  }
}

spec fn Account.after(self, event: Event) -> Account {
  match event {
    :spoken(_, _) => Account { ..self, position: @position + 1 }
    :moved(_, word) => Account { ..self, position: word, moves: @moves - 1 }
    :resumed(_, word) => Account { ..self, position: word }
    :finished(_) | :canceled(_, _) => Account { ..self, has_ended: true }
    :interrupted(_) => self
  }
}

// The number of messages that haven't had their last event.
internal spec fn Events.open_count(self) -> Int {
  @accounts.count(account => not account.has_ended)
}
