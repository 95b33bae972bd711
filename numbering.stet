// One listener's numbering of the stream.
//
// Between two switches, a listener's number for a packet is the packet's rank under the listener's
// top layer, plus a constant. The ranks are shared, so a listener only keeps a span for each
// switch, and nothing for each packet. These numbers are counted in full, and never wrap.

import ./history { History, Place }
import ./layers { Layer }

// A part of the stream in which a listener had one top layer. It ends where the next one begins.
pub data Span { first_position: Size, first_number: Size, top: Layer, offset: Int }

pub type Numbering {
  first_number: Size,
  pub readonly current: Span,
  // The earlier spans, oldest first, less any that were found to have left the history.
  past: List<Span> = [],
}

// What a number stands for: a position, and the listener's top layer there.
pub type Origin = kept(Size, Layer) | expired | never_sent

// The number that this span gives to a place, or if it skips that one, to the next that it doesn't.
pub fn Span.number_at(self, place: Place) -> Int { place.ranks[Int(@top)] + @offset }

fn start_span(place: Place, first_number: Size, top: Layer) -> Span {
  offset = first_number - place.ranks[Int(top)]
  Span { first_position: place.position, first_number, top, offset }
}

// A listener starts with sound alone, which needs no safe point.
pub fn Numbering.new(place: Place, first_number: Size) -> Numbering {
  claim result.current.top == :sound and result.current.number_at(place) == first_number

  Numbering { first_number, current: start_span(place, first_number, :sound) }
}

// Changes the top layer from this place on, which has to be one that hasn't been sent yet.
pub fn Numbering.switch(edit self, history: History, place: Place, top: Layer) {
  // The numbers carry on from where they were, with no gap and no repeat.
  claim @current.top == top and @current.number_at(place) == (old @current).number_at(place)

  // A span is needed as long as the one after it starts inside the history.
  unneeded = @past.partition_point(span => span.first_position <= history.start()) - 1
  if unneeded > 0 { @past.remove_range(0, unneeded) }

  @past.push(@current)
  @current = start_span(place, @current.number_at(place), top)
}

pub fn Numbering.next_number(self, history: History) -> Size {
  history.count(@current.top) + @current.offset
}

// The span that holds a position in the history, or none if the listener joined after it.
pub fn Numbering.span_at(self, position: Size) -> Span? {
  @last_span_where(span => span.first_position <= position)
}

pub fn Numbering.origin(self, history: History, number: Int) -> Origin {
  if not @first_number <= number < @next_number(history) { return :never_sent }
  span = @last_span_where(each => each.first_number <= number) else return :expired
  position = history.position_at(span.top, number - span.offset) else return :expired
  :kept(position, span.top)
}

fn Numbering.last_span_where(self, has_begun: fn(Span) -> Bool) -> Span? {
  if has_begun(@current) { return @current }
  @past.get(@past.partition_point(has_begun) - 1)
}
