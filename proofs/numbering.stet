part of numbering

// Lemmas about spans that agree with a ledger.

// A span gives the ledger's number to each position in it, and to the one at its end.
proof fn span_numbers(numbering: Numbering, history: History, i: Int, position: Int) {
  spec span = numbering.span(i)

  require numbering.fits(history), 0 <= i <= numbering.past.size

  claim is_span_of(span, numbering.end_of(i, history), numbering.ledger, history.stream)
  claim if span.first_position <= position <= numbering.end_of(i, history) {
    rank(history.stream, span.top, position) + span.offset
      == numbering.ledger.number_at(history.stream, position)
  }

  // This is why a span needs only an offset: its top layer is the same all along it.
  if span.first_position <= position <= numbering.end_of(i, history) {
    numbers_follow_ranks(numbering.ledger, history.stream, span.top, span.first_position, position)
  }
}

// If a number is among a span's, its rank leads to its position, or else it's from before the
// history.
proof fn span_leads_back(numbering: Numbering, history: History, i: Int, number: Int) {
  spec span = numbering.span(i)
  spec ledger = numbering.ledger
  spec stream = history.stream
  spec end = numbering.end_of(i, history)

  require numbering.fits(history), 0 <= i <= numbering.past.size
  require span.first_number <= number
  require if i < numbering.past.size {
    number < numbering.span(i + 1).first_number
  } else {
    number < ledger.number_at(stream, history.end)
  }

  claim every position in 0..history.end {
    if is_numbered(stream, span.top, position)
        and rank(stream, span.top, position) == number - span.offset {
      position >= ledger.joined
        and ledger.top_at(position) == span.top
        and ledger.number_at(stream, position) == number
    }
  }

  claim number - span.offset < rank(stream, span.top, history.end)
  claim if number - span.offset < rank(stream, span.top, history.start()) {
    number < ledger.number_at(stream, history.start())
  }

  span_numbers(numbering, history, i, history.start())
  if end <= history.start() { numbers_rise(ledger, stream, end, history.start()) }

  prove every position in 0..history.end {
    if is_numbered(stream, span.top, position)
        and rank(stream, span.top, position) == number - span.offset {
      span.first_position <= position < end
        and ledger.top_at(position) == span.top
        and ledger.number_at(stream, position) == number
    }
  } by {
    if position < span.first_position {
      ranks_rise(stream, span.top, position, span.first_position)
    }
  }
}

// `after` is `before` with a new span at this place, and without its `dropped` oldest ones.
proof fn switch_fits(
  before: Numbering,
  after: Numbering,
  history: History,
  place: Place,
  dropped: Int,
) {
  require before.fits(history),
    place.is_in(history),
    place.position >= before.current.first_position
  require 0 <= dropped <= before.past.size,
    dropped == 0 or before.span(dropped).first_position <= history.start()
  require after.past == before.past[dropped..] + [before.current]
  require after.ledger == before.ledger.switched(place.position, after.current.top)
  require after.current.first_position == place.position
  require after.current.first_number == place.ranks[Int(before.current.top)] + before.current.offset
  require after.current.offset == after.current.first_number - place.ranks[Int(after.current.top)]
  claim after.fits(history) and after.ledger.continues(before.ledger, place.position)

  span_numbers(before, history, before.past.size, place.position)
  numbers_stay(before.ledger, after.ledger, history.stream, history.stream, place.position)
  prove every i in 0..=before.past.size {
    before.span(before.past.size - i).first_position <= place.position
  } by {
    spans_rise(before, history, before.past.size - i)
  }

  prove every i in 0..after.past.size {
    is_span_of(after.span(i), after.end_of(i, history), after.ledger, history.stream)
  } by {
    numbers_stay(
      before.ledger,
      after.ledger,
      history.stream,
      history.stream,
      after.span(i).first_position,
    )
  }
}

proof fn spans_rise(numbering: Numbering, history: History, i: Int) {
  require numbering.fits(history), i >= 0
  decreases numbering.past.size - i
  claim numbering.span(i).first_position <= numbering.current.first_position

  if i < numbering.past.size { spans_rise(numbering, history, i + 1) }
}
