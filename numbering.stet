// One listener's numbering of the stream.
//
// Between two switches, a listener's number for a packet is the packet's rank under the listener's
// top layer, plus a constant. The ranks are shared, so a listener only keeps a span for each
// switch, and nothing for each packet. These numbers are counted in full, and never wrap.

part proofs/numbering

import ./history { History, Place }
import ./layers { Layer }
import ./ledger {
  Ledger, is_numbered, numbers_follow_ranks, numbers_rise, numbers_stay, rank, ranks_rise,
  ranks_stay,
}

// A part of the stream in which a listener had one top layer. It ends where the next one begins.
pub data Span { first_position: Size, first_number: Size, top: Layer, offset: Int }

pub type Numbering {
  first_number: Size,
  pub readonly current: Span,
  // The earlier spans, oldest first, less any that were found to have left the history.
  past: List<Span> = [],
  // The listener's layers at every position since they joined. Only proofs have this.
  pub readonly ledger: ProofOnly<Ledger>,
}
  claim @ledger.first_number == @first_number and @ledger.top == @current.top
  claim @ledger.joined + @ledger.earlier.size == @current.first_position

// Whether the spans give the ledger's numbers, for all of the history that the listener was there
// for.
pub spec fn Numbering.fits(self, history: History) -> Bool {
  opaque
  @span(0).first_position <= max(history.start(), @ledger.joined) and every i in 0..=@past.size {
    is_span_of(@span(i), @end_of(i, history), @ledger, history.stream)
  }
}

spec fn Numbering.span(self, i: Int) -> Span { @past.get(i) else @current }

spec fn Numbering.end_of(self, i: Int, history: History) -> Int {
  if i < @past.size { @span(i + 1).first_position } else { history.end }
}

spec fn is_span_of(span: Span, end: Int, ledger: Ledger, stream: [Layer?]) -> Bool {
  ledger.joined <= span.first_position <= end <= stream.size
    and span.first_number == ledger.number_at(stream, span.first_position)
    and span.offset == span.first_number - rank(stream, span.top, span.first_position)
    and every position in span.first_position..end { ledger.top_at(position) == span.top }
}

// What a number stands for: a position, and the listener's top layer there.
pub type Origin = kept(Size, Layer) | expired | never_sent

// The number that this span gives to a place, or if it skips that one, to the next that it doesn't.
pub fn Span.number_at(self, place: Place) -> Int { place.ranks[Int(@top)] + @offset }

fn start_span(place: Place, first_number: Size, top: Layer) -> Span {
  offset = first_number - place.ranks[Int(top)]
  Span { first_position: place.position, first_number, top, offset }
}

// A listener starts with sound alone, which needs no safe point.
pub fn Numbering.new(history: History, first_number: Size) -> Numbering {
  claim result.current.top == :sound
    and result.current.number_at(history.place(history.end)) == first_number
  claim result.fits(history)
  claim result.ledger == Ledger { joined: history.end, first_number, earlier: [], top: :sound }

  Numbering {
    first_number,
    current: start_span(history.place(history.end), first_number, :sound),
    ledger: proof_only(Ledger { joined: history.end, first_number, earlier: [], top: :sound }),
  }
}

// Changes the top layer from this place on, which has to be one that hasn't been sent yet.
pub fn Numbering.switch(edit self, history: History, place: Place, top: Layer) {
  proved require @fits(history)
    and place.is_in(history)
    and place.position >= @current.first_position
  claim @fits(history) and @ledger.continues(old @ledger, place.position)
  claim @current.first_position == place.position

  // The numbers carry on from where they were, with no gap and no repeat.
  claim @current.top == top and @current.number_at(place) == (old @current).number_at(place)

  // A span is needed as long as the one after it starts inside the history.
  unneeded = @past.partition_point(span => span.first_position <= history.start()) - 1
  if unneeded > 0 { @past.remove_range(0, unneeded) }

  @past.push(@current)
  @current = start_span(place, @current.number_at(place), top)
  @ledger = proof_only(@ledger.switched(place.position, top))
  proof switch_fits(old self, self, history, place, max(unneeded, 0))
}

pub fn Numbering.next_number(self, history: History) -> Size {
  proved require @fits(history)
  claim result == @ledger.number_at(history.stream, history.end)

  history.count(@current.top) + @current.offset
}

// The span that holds a position in the history, or none if the listener joined after it.
pub fn Numbering.span_at(self, position: Size) -> Span? {
  @last_span_where(span => span.first_position <= position)
}

pub fn Numbering.origin(self, history: History, number: Int) -> Origin {
  proved require @fits(history)
  claim match result {
    :kept(position, top) => position >= history.start()
      and @ledger.has_number(history.stream, position)
      and @ledger.number_at(history.stream, position) == number
      and @ledger.top_at(position) == top
    :expired => @ledger.first_number <= number < @ledger.number_at(history.stream, history.start())
    :never_sent =>
      not @ledger.first_number <= number < @ledger.number_at(history.stream, history.end)
  }

  if not @first_number <= number < @next_number(history) { return :never_sent }
  proof numbers_rise(
    @ledger,
    history.stream,
    @span(0).first_position,
    max(history.start(), @ledger.joined),
  )
  span = @last_span_where(each => each.first_number <= number) else return :expired
  spec i = if @current.first_number <= number {
    @past.size
  } else {
    @past.partition_point(each => each.first_number <= number) - 1
  }

  prove span == @span(i)
  proof span_leads_back(self, history, i, number)
  position = history.position_at(span.top, number - span.offset) else return :expired
  :kept(position, span.top)
}

// The position of a number that's been given out, or the history's start if it has expired. For the
// next number, it's the history's end.
pub fn Numbering.nearest_position(self, history: History, number: Int) -> Size {
  proved require @fits(history)

  match @origin(history, number) {
    :kept(position, _) => position
    :expired => history.start()
    :never_sent => history.end
  }
}

fn Numbering.last_span_where(self, has_begun: fn(Span) -> Bool) -> Span? {
  if has_begun(@current) { return @current }
  @past.get(@past.partition_point(has_begun) - 1)
}

// A longer stream changes none of the numbers so far, so a numbering has nothing to update.
pub proof fn fits_later(numbering: Numbering, older: History, history: History) {
  require numbering.fits(older), history.continues(older)
  claim numbering.fits(history) and numbering.current.first_position <= older.end

  prove every i in 0..=numbering.past.size {
    is_span_of(numbering.span(i), numbering.end_of(i, history), numbering.ledger, history.stream)
  } by {
    // A span is fixed by the rank and the number where it starts.
    span = numbering.span(i)

    // The rank hasn't moved.
    ranks_stay(older.stream, history.stream, span.top, span.first_position)

    // Nor has the number.
    numbers_stay(
      numbering.ledger, numbering.ledger, older.stream, history.stream, span.first_position,
    )
  }
}

// `span_at` finds the layers and the number that the ledger has for a position.
pub proof fn span_at_is_right(numbering: Numbering, history: History, position: Size) {
  require numbering.fits(history), history.start() <= position < history.end
  claim match numbering.span_at(position) {
    some(span) => position >= numbering.ledger.joined
      and span.top == numbering.ledger.top_at(position)
      and rank(history.stream, span.top, position) + span.offset
        == numbering.ledger.number_at(history.stream, position)
    none => position < numbering.ledger.joined
  }

  prove every i in 0..=numbering.past.size {
    span = numbering.span(i)
    if span.first_position <= position < numbering.end_of(i, history) {
      position >= numbering.ledger.joined
        and span.top == numbering.ledger.top_at(position)
        and rank(history.stream, span.top, position) + span.offset
          == numbering.ledger.number_at(history.stream, position)
    }
  } by {
    span_numbers(numbering, history, i, position)
  }
}

// A position from before the last switch has a number from before it too.
pub proof fn current_span_is_last(numbering: Numbering, history: History, position: Int) {
  spec ledger = numbering.ledger

  require numbering.fits(history), position < numbering.current.first_position

  claim if ledger.has_number(history.stream, position) {
    ledger.number_at(history.stream, position) < numbering.current.first_number
  }

  // The current span starts at the ledger's number for its first position.
  span_numbers(numbering, history, numbering.past.size, position)

  // Numbers only rise, so those before it are lower.
  numbers_rise(ledger, history.stream, position, numbering.current.first_position)
}
