part of relay

// Lemmas for the relay's claims.

spec fn Listener.is_only_position_of(self, history: History, position: Int, number: Int) -> Bool {
  ledger = @ledger()
  stream = history.stream
  ledger.first_number <= number < @next_number(history)
    and ledger.number_at(stream, position) == number
    and (number < ledger.number_at(stream, history.start())) == (position < history.start())
    and every other in 0..history.end {
      if ledger.has_number(stream, other) and ledger.number_at(stream, other) == number {
        other == position
      }
    }
}

// Each of a listener's last 32,768 numbers on the wire stands for one position at most.
proof fn one_position(
  listener: Listener,
  history: History,
  sequence: u16,
  number: Int,
  position: Int,
) {
  spec ledger = listener.ledger()
  spec stream = history.stream

  require u16.wrap(number) == sequence
  require -32_768 <= number - listener.next_number(history) < 32_768
  require listener.knows_as(history, position, sequence)

  claim listener.is_only_position_of(history, position, number)

  prove ledger.number_at(stream, position) == number
}

// A number that has been given out has just one position, which is before the listener's last
// switch only if the number is.
proof fn places_number(listener: Listener, history: History, sequence: u16, number: Int) {
  spec ledger = listener.ledger()
  spec span = listener.numbering.current

  require listener.numbering.fits(history), u16.wrap(number) == sequence
  require -32_768 <= number - listener.next_number(history) < 32_768

  claim every position in 0..history.end {
    if listener.knows_as(history, position, sequence) {
      listener.is_only_position_of(history, position, number)
    }
  }

  claim if ledger.first_number <= number < listener.next_number(history) {
    any position in 0..history.end { listener.knows_as(history, position, sequence) }
  }

  claim if span.first_number <= number < listener.next_number(history) {
    any position in span.first_position..history.end {
      listener.knows_as(history, position, sequence)
    }
  }

  no_gaps(ledger, history.stream, history.end, number)
  prove every position in 0..span.first_position {
    not ledger.has_number(history.stream, position)
      or ledger.number_at(history.stream, position) < span.first_number
  } by {
    current_span_is_last(listener.numbering, history, position)
  }

  prove every position in 0..history.end {
    if listener.knows_as(history, position, sequence) {
      listener.is_only_position_of(history, position, number)
    }
  } by {
    one_position(listener, history, sequence, number, position)
  }
}

// Whether this has the number and the lag of the packet that a listener knows by this sequence.
spec fn Listener.is_named(self, named: Named, history: History, sequence: u16) -> Bool {
  span = @numbering.current
  (every position in 0..history.end {
    if @knows_as(history, position, sequence) {
      named.number == @ledger().number_at(history.stream, position)
        and named.lag == history.kept_sound(position + 1)
    }
  })
    and if named.number >= span.first_number {
      any position in span.first_position..history.end { @knows_as(history, position, sequence) }
    }
}

spec fn Relay.can_switch_at(self, place: history.Place) -> Bool {
  place.is_in(@history) and every _, listener in @listeners {
    listener.numbering.current.first_position <= place.position
  }
}

spec fn Listener.has_withdrawn(self, before: Listener) -> Bool {
  identical(self, Listener { ..before, policy: @policy })
    and @policy.starts_afresh(before.policy, before.ledger().top)
}

spec fn differ_only_in_loss<Id: Key + Copy + Owned>(
  a: Map<Id, Listener>,
  b: Map<Id, Listener>,
) -> Bool {
  (every id, _ in b { a.has(id) }) and every id, listener in a {
    b.get(id) is some(other) and identical(listener, Listener { ..other, loss: listener.loss })
  }
}

// Whether the newest position is under the listener's present top layer, and its number follows
// their last one but for the holes between.
spec fn Listener.follows_on_from(self, was: Listener, before: History, history: History) -> Bool {
  at = history.end - 1
  at >= @ledger().joined
    and @ledger().top_at(at) == @numbering.current.top
    and @ledger().number_at(history.stream, at) == was.next_number(before) + (at - before.end)
    and @next_number(history)
      == @ledger().number_at(history.stream, at) + Int(@ledger().has_number(history.stream, at))
}

proof fn numbers_follow_on(was: Listener, listener: Listener, before: History, history: History) {
  require history.continues(before), before.end < history.end
  require every hole in before.end..history.end - 1 { history.stream[hole] is none }
  require was.numbering.current.first_position <= before.end,
    listener.numbering.current.first_position < history.end
  require listener.ledger().continues(was.ledger(), before.end)
  claim listener.follows_on_from(was, before, history)

  holes_have_numbers(listener.ledger(), history.stream, before.end, history.end - 1)
}
