// What the relay's numbers mean, for its claims to refer to. None of this is built.
//
// The real relay keeps only recent packets, and works numbers out from shared ranks. A ledger
// forgets nothing, and just counts: a listener's number for a position is their first number, plus
// one for each earlier position that used one up.
//
// A `stream` here lists the layer of every position, or none if its packet was missing when it was
// numbered.

import ./layers { Layer }

// Whether a position uses up a number under this top layer. A skipped packet doesn't, and a missing
// one does, since it may be real loss.
pub spec fn is_numbered(stream: [Layer?], top: Layer, position: Int) -> Bool {
  0 <= position < stream.size and (stream[position] is not some(layer) or Int(layer) <= Int(top))
}

// How many numbers are used up before a position, under one top layer all along.
pub spec fn rank(stream: [Layer?], top: Layer, position: Int) -> Int {
  claim 0 <= result <= max(position, 0)

  if position <= 0 { return 0 }
  rank(stream, top, position - 1) + Int(is_numbered(stream, top, position - 1))
}

pub proof fn ranks_rise(stream: [Layer?], top: Layer, a: Int, b: Int) {
  require a <= b
  claim rank(stream, top, a) <= rank(stream, top, b)
  claim if a < b and is_numbered(stream, top, a) { rank(stream, top, a) < rank(stream, top, b) }
}

pub proof fn ranks_stay(stream: [Layer?], longer: [Layer?], top: Layer, position: Int) {
  require stream.is_prefix_of(longer), position <= stream.size
  claim rank(longer, top, position) == rank(stream, top, position)
}

// One listener's layers at each position since they joined. `top` holds after `earlier` runs out.
pub spec data Ledger { joined: Int, first_number: Int, earlier: List<Layer>, top: Layer }

pub spec fn Ledger.top_at(self, position: Int) -> Layer {
  @earlier.get(position - @joined) else @top
}

// The same ledger, but with another top layer from this position on.
pub spec fn Ledger.switched(self, position: Int, top: Layer) -> Ledger {
  Ledger { ..self, earlier: range_list(@joined, position).map(each => @top_at(each)), top }
}

pub spec fn Ledger.has_number(self, stream: [Layer?], position: Int) -> Bool {
  position >= @joined and is_numbered(stream, @top_at(position), position)
}

// The listener's number for a position, or if it has none, for the next position that does.
pub spec fn Ledger.number_at(self, stream: [Layer?], position: Int) -> Int {
  decreases position - @joined

  if position <= @joined { return @first_number }
  @number_at(stream, position - 1) + Int(@has_number(stream, position - 1))
}

// No two positions share a number, and a position never uses up more than one.
pub proof fn numbers_rise(ledger: Ledger, stream: [Layer?], a: Int, b: Int) {
  require a <= b
  claim 0 <= ledger.number_at(stream, b) - ledger.number_at(stream, a) <= b - a
  claim if a < b and ledger.has_number(stream, a) {
    ledger.number_at(stream, a) < ledger.number_at(stream, b)
  }
}

// Every number up to the next one belongs to some position.
pub proof fn no_gaps(ledger: Ledger, stream: [Layer?], end: Int, number: Int) {
  claim if ledger.first_number <= number < ledger.number_at(stream, end) {
    any position in 0..end {
      ledger.has_number(stream, position) and ledger.number_at(stream, position) == number
    }
  }
}

// A packet that's missing uses up one number, whatever the listener's layers.
pub proof fn holes_have_numbers(ledger: Ledger, stream: [Layer?], a: Int, b: Int) {
  require 0 <= a <= b <= stream.size,
    ledger.joined <= a,
    every hole in a..b { stream[hole] is none }
  claim ledger.number_at(stream, b) == ledger.number_at(stream, a) + (b - a)
}

// While the top layer stays the same, numbers keep in step with its ranks.
pub proof fn numbers_follow_ranks(ledger: Ledger, stream: [Layer?], top: Layer, a: Int, b: Int) {
  require ledger.joined <= a <= b, every position in a..b { ledger.top_at(position) == top }
  claim ledger.number_at(stream, b) - ledger.number_at(stream, a)
    == rank(stream, top, b) - rank(stream, top, a)
}

// Whether this ledger says the same as an older one about every position before `end`.
pub spec fn Ledger.continues(self, older: Ledger, end: Int) -> Bool {
  @joined == older.joined
    and @first_number == older.first_number
    and every position in @joined..end { @top_at(position) == older.top_at(position) }
}

// Nothing that comes later changes a number.
pub proof fn numbers_stay(
  older: Ledger,
  ledger: Ledger,
  stream: [Layer?],
  longer: [Layer?],
  position: Int,
) {
  require stream.is_prefix_of(longer), position <= stream.size, ledger.continues(older, position)
  claim ledger.number_at(longer, position) == older.number_at(stream, position)
}
