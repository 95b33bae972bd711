part of relay

// Lemmas for the relay's claims.

spec fn Listener.is_only_position_of(self, history: History, position: Int, number: Int) -> Bool {
  ledger = @ledger()
  stream = history.stream
  ledger.first_number <= number < @next_number(history)
    and ledger.number_at(stream, position) == number
    and (number < ledger.number_at(stream, history.start())) == (position < history.start())
    and every other in 0..history.end {
      if ledger.has_number(stream, other) and ledger.number_at(stream, other) == number {
        other == position
      }
    }
}

// Each of a listener's last 32,768 numbers on the wire stands for one position at most.
proof fn one_position(
  listener: Listener,
  history: History,
  sequence: u16,
  number: Int,
  position: Int,
) {
  spec ledger = listener.ledger()
  spec stream = history.stream

  require u16.wrap(number) == sequence
  require -32_768 <= number - listener.next_number(history) < 32_768
  require listener.knows_as(history, position, sequence)

  claim listener.is_only_position_of(history, position, number)

  prove ledger.number_at(stream, position) == number
}

spec fn differ_only_in_loss<Id: Key + Copy + Owned>(
  a: Map<Id, Listener>,
  b: Map<Id, Listener>,
) -> Bool {
  (every id, _ in b { a.has(id) }) and every id, listener in a {
    b.get(id) is some(other) and identical(listener, Listener { ..other, loss: listener.loss })
  }
}

// Whether the newest position is under the listener's present top layer, and its number follows
// their last one but for the holes between.
spec fn Listener.follows_on_from(self, was: Listener, before: History, history: History) -> Bool {
  at = history.end - 1
  at >= @ledger().joined
    and @ledger().top_at(at) == @numbering.current.top
    and @ledger().number_at(history.stream, at) == was.next_number(before) + (at - before.end)
    and @next_number(history)
      == @ledger().number_at(history.stream, at) + Int(@ledger().has_number(history.stream, at))
}

proof fn numbers_follow_on(was: Listener, listener: Listener, before: History, history: History) {
  require history.continues(before), before.end < history.end
  require every hole in before.end..history.end - 1 { history.stream[hole] is none }
  require was.numbering.current.first_position <= before.end,
    listener.numbering.current.first_position < history.end
  require listener.ledger().continues(was.ledger(), before.end)
  claim listener.follows_on_from(was, before, history)

  holes_have_numbers(listener.ledger(), history.stream, before.end, history.end - 1)
}
