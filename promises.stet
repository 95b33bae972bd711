// The words that the relay's claims use for what a listener is promised. None of this is built.

part of relay

spec fn Listener.ledger(self) -> Ledger { @numbering.ledger }

// The number that a listener will be given next.
spec fn Listener.next_number(self, history: History) -> Int {
  @ledger().number_at(history.stream, history.end)
}

// Whether the listener had this number on the wire for a position, among their last 32,768.
spec fn Listener.knows_as(self, history: History, position: Int, sequence: u16) -> Bool {
  number = @ledger().number_at(history.stream, position)
  @ledger().has_number(history.stream, position)
    and u16.wrap(number) == sequence
    and @next_number(history) - number <= 32_768
}

// Whether a delivery is what this listener gets for the packet at a position: their own number for
// it, and the packet itself if they had its layer there, or else a filler.
spec fn Listener.is_owed(self, history: History, position: Int, delivery: Delivery) -> Bool {
  slot = history.slot_at(position)
  number = u16.wrap(@ledger().number_at(history.stream, position))
  history.start() <= position < history.end
    and @ledger().has_number(history.stream, position)
    and slot.layer is some(layer)
    and match delivery {
      :packet(packet) => Int(layer) <= Int(@ledger().top_at(position))
        and packet.sequence == number
        and slot.has_contents_of(packet)
      :filler(sequence) => Int(layer) > Int(@ledger().top_at(position)) and sequence == number
    }
}

// Whether this is the answer to a request for the listener's number for a position.
spec fn Listener.is_repair(self, history: History, position: Int, answer: Repair) -> Bool {
  slot = history.slot_at(position)
  match answer {
    :resend(original, delivery) | :given_up(original, delivery) => {
      is_dropped = delivery is :packet(packet) and Int(packet.layer) > Int(@ledger().top)
      original == slot.sequence
        and @is_owed(history, position, delivery)
        and (answer is :given_up(_, _)) == is_dropped
    }
    :missing(original) => original == slot.sequence and history.can_fill(position)
    :expired =>
      position < history.start() or (slot.layer is none and not history.can_fill(position))
    :never_sent => false
  }
}

spec fn have_same_ids<Id: Key + Copy + Owned>(a: Map<Id, Listener>, b: Map<Id, Listener>) -> Bool {
  (every id, _ in a { b.has(id) }) and every id, _ in b { a.has(id) }
}

// Whether a listener has had their policy's choice from this position on, and is otherwise as
// before.
spec fn Listener.has_switched(self, before: Listener, position: Int) -> Bool {
  identical(@policy, before.policy)
    and @numbering.current.top == before.policy.choice
    and @numbering.current.first_position <= position
    and @ledger().continues(before.ledger(), position)
}

// Whether a relay only adds to an older one. It has the same packets, as far as it has kept them,
// and each listener who is in both had the same layers at each of the older one's positions.
spec fn Relay.continues(self, older: Relay<Id>) -> Bool {
  @history.continues(older.history) and every id, listener in @listeners {
    if older.listeners.get(id) is some(before) {
      listener.ledger().continues(before.ledger(), older.history.end)
    }
  }
}

// Whether the history and all the listeners but one are just as they were.
spec fn Relay.changes_only(self, id: Id, older: Relay<Id>) -> Bool {
  identical(@history, older.history) and every other: Id {
    other == id or identical(@listeners.get(other), older.listeners.get(other))
  }
}

// Whether every call of `send` so far gave a listener what they're owed for this position.
spec fn has_sent_only_owed<Id: Key + Copy + Owned>(
  listeners: Map<Id, Listener>,
  history: History,
  position: Int,
) -> Bool {
  every deliver<Id>(id, delivery, _) returned _ {
    listeners.get(id) is some(listener) and listener.is_owed(history, position, delivery)
  }
}

spec fn times_sent<Id: Key + Copy + Owned>(id: Id) -> Int { deliver<Id>(id).calls.size }
