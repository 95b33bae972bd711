// A track picks out some of the positions in a stream, and ranks them: the first one that was added
// has rank 0, the next has rank 1, and so on. Old positions can be forgotten without changing the
// ranks of the rest.

pub type Track { pub readonly forgotten: Size = 0, positions: Deque<Size> = Deque() }
  claim is_rising(@positions.items())

spec fn is_rising(positions: [Size]) -> Bool {
  every i in 0..positions.size {
    every j in 0..i { positions[j] < positions[i] }
  }
}

pub fn Track.new() -> Track { Track {} }

// The positions that haven't been forgotten, for claims to read.
pub spec fn Track.items(self) -> [Size] { @positions.items() }

// Counts the forgotten positions too, so this is the rank that the next one will get.
pub fn Track.count(self) -> Size { @forgotten + @positions.size }

// The positions that haven't been forgotten, oldest first.
pub fn Track.kept(self) -> List<Size> { @positions.map(position => position) }

pub fn Track.add(edit self, position: Size) {
  require @positions.is_empty() or @positions[@positions.size - 1] < position
  claim @items() == (old self).items() + [position] and @forgotten == old @forgotten

  @positions.push_back(position)
}

// Returns none if that rank was forgotten, or hasn't been given out.
pub fn Track.position_at(self, rank: Int) -> Size? {
  if @forgotten <= rank < @count() { @positions[rank - @forgotten] } else { none }
}

// Counts the positions that come before this one, which is its rank if it's on the track. Every
// forgotten position counts as coming before it.
pub fn Track.count_before(self, position: Size) -> Size {
  claim every rank: Int {
    if @position_at(rank) is some(other) { (rank < result) == (other < position) }
  }

  // Most calls are about the newest packet, which needs no search.
  last = @positions.size - 1
  if last > 0 and @positions[last - 1] < position {
    return @forgotten + last + Int(@positions[last] < position)
  }

  @forgotten + @positions.size.partition_point(i => @positions[i] < position)
}

// Forgets the oldest position, if it's this one.
pub fn Track.forget(edit self, position: Size) {
  spec dropped = Int((old self).items().first() == position)
  claim @items() == (old self).items()[dropped..] and @forgotten == old @forgotten + dropped

  if @positions.first() == position {
    @positions.pop_front()
    @forgotten += 1
  }
}

// Puts a position on the track as if it had been added in its turn, so later ranks go up by one.
pub fn Track.insert(edit self, position: Size) {
  proved require not @items().has(position)
  claim every other: Size {
    @items().has(other) == (other == position or (old self).items().has(other))
  }

  claim @count() == (old self).count() + 1

  @positions.insert(@count_before(position) - @forgotten, position)
}

// Takes a position off the track as if it had never been added, so later ranks go down by one.
pub fn Track.remove(edit self, position: Size) {
  proved require @items().has(position)
  claim every other: Size {
    @items().has(other) == (other != position and (old self).items().has(other))
  }

  rank = @count_before(position)
  if @position_at(rank) != position { panic("only a position on the track is removed") }
  @positions.remove(rank - @forgotten)
}

// Going from a rank to its position and back gives the same rank. A repair goes one way, and the
// first sending went the other.
pub proof fn rank_leads_back(track: Track, rank: Int) {
  claim if track.position_at(rank) is some(position) and track.count_before(position) returns back {
    back == rank
  }
}
