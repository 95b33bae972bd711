// The recent past of the stream, which all listeners share. This is the only place where a payload
// is stored.
//
// Each number in the source's series has a position, counted from 0, whether or not its packet has
// arrived. A position whose packet hasn't is a hole.

part proofs/history

import ./layers { Layer }
import ./ledger { is_numbered, rank }
import ./packets { Packet }
import ./sequence { reach, unwrap }
import ./track { Track }

// In a longer history, a 16-bit number couldn't tell the oldest packet from a future one.
pub type Capacity = Int where 1 <= it <= reach

// The stream runs on while the source is asked for a packet. If the answer were out of reach by the
// time it came, it would be taken for a packet far ahead. So older holes aren't asked for.
const oldest_request = reach / 2

// A hole has no layer. A slot keeps its payload's memory when it's reused.
pub data Slot {
  sequence: u16,
  layer: Layer?,
  is_safe_point: Bool = false,
  payload: List<u8> = [],
  // The holes before this position when it was added. Some may have been filled since.
  holes_then: Size = 0,
  // The history's `bytes` just before then.
  bytes_then: [Size; 3] = [0; 3],
}

pub spec fn Slot.has_contents_of(self, packet: Packet) -> Bool {
  @layer == packet.layer and @is_safe_point == packet.is_safe_point and @payload == packet.payload
}

pub type History {
  pub readonly capacity: Capacity,
  // A ring, which grows until it has `capacity` slots.
  slots: List<Slot> = [],
  // The position after the newest packet.
  pub readonly end: Size = 0,
  // Where the source's present series of numbers began. A hole before this can't be filled.
  pub readonly series_start: Size = 0,
  // For each top layer, the positions that use up one of a listener's numbers. A hole is on all
  // three, as its layer wasn't known when the packets after it were numbered.
  numbered: [Track; 3] = [Track(), Track(), Track()],
  holes: Track = Track(),
  // The packets of sound that have arrived, whether in order or late.
  sound: Track = Track(),
  // The largest `holes_then` of any position that's no longer kept.
  pub readonly most_holes_then: Size = 0,
  // The holes since the newest packet of sound. A listener may have been sent nothing after them.
  pub readonly holes_since_sound: Size = 0,
  // For each layer, the size of all the payloads that have ever been stored.
  pub readonly bytes: [Size; 3] = [0; 3],
  // Every position there has ever been, as a ledger reads it. Only proofs have this.
  pub readonly stream: ProofOnly<List<Layer?>> = proof_only([]),
}
  claim @slots.size == min(@end, @capacity) and @series_start <= @end and @stream.size == @end
  // The tracks, which number the packets, agree with the slots, which hold them.
  claim every top: Layer {
    is_track_of(@numbered[Int(top)], @stream, top, @end - @slots.size)
  }
  claim every position in @end - @slots.size..@end {
    @stream[position] is none or @stream[position] == slot_in(@slots, @capacity, position).layer
  }
  claim every position in @holes.items() { @end - @slots.size <= position < @end }
  claim every position in @end - @slots.size..@end {
    @holes.items().has(position) == (slot_in(@slots, @capacity, position).layer is none)
  }
  claim every position in @sound.items() { @end - @slots.size <= position < @end }
  claim every position in @end - @slots.size..@end {
    @sound.items().has(position) == (slot_in(@slots, @capacity, position).layer == :sound)
  }
  // Within a series, the source's numbers go up by one for each position.
  claim every position in max(@end - @slots.size, @series_start)..@end {
    slot_in(@slots, @capacity, position).sequence
      == u16.wrap(slot_in(@slots, @capacity, @end - 1).sequence - (@end - 1 - position))
  }

// Whether a track has just the positions from `start` on that use up a number, each at its rank.
spec fn is_track_of(track: Track, stream: [Layer?], top: Layer, start: Int) -> Bool {
  opaque
  track.forgotten == rank(stream, top, start)
    and track.forgotten + track.items().size == rank(stream, top, stream.size)
    and every i, position in track.items() {
      position >= start
        and is_numbered(stream, top, position)
        and rank(stream, top, position) == track.forgotten + i
    }
}

spec fn slot_in(slots: [Slot], capacity: Capacity, position: Int) -> Slot {
  slots.get(position % capacity) else Slot { sequence: 0, layer: none }
}

pub spec fn History.slot_at(self, position: Int) -> Slot { slot_in(@slots, @capacity, position) }

// A position, and for each top layer, how many numbers were used up before it.
pub data Place { position: Size, ranks: [Size; 3] }

pub spec fn Place.is_in(self, history: History) -> Bool {
  @position <= history.end
    and every top: Layer { @ranks[Int(top)] == rank(history.stream, top, @position) }
}

// A packet that's stored is either the newest one, or a late one that fills a hole.
pub type Stored = newest(Size) | late(Size) | duplicate | too_old

// Whether a position is still kept, and has this packet just as the source sent it.
pub spec fn History.holds(self, position: Int, packet: Packet) -> Bool {
  @start() <= position < @end
    and @slot_at(position).sequence == packet.sequence
    and @slot_at(position).has_contents_of(packet)
}

// Whether a position is a hole that a late packet can still fill.
pub spec fn History.can_fill(self, position: Int) -> Bool {
  max(@start(), @series_start) <= position < @end and @slot_at(position).layer is none
}

// Whether it's also recent enough to ask the source for.
pub spec fn History.can_ask_for(self, position: Int) -> Bool {
  @can_fill(position) and position >= @end - 16_384
}

// Whether there's such a hole for this number of the source's.
pub spec fn History.awaits(self, sequence: u16) -> Bool {
  any position in @start()..@end {
    @can_ask_for(position) and @slot_at(position).sequence == sequence
  }
}

// How many of the kept positions, from this one on, have a packet of sound.
pub spec fn History.kept_sound(self, position: Int) -> Int {
  decreases @end - position

  if position >= @end { return 0 }
  first = max(position, @start())
  Int(@slot_at(first).layer == :sound) + @kept_sound(first + 1)
}

// Whether this history only adds to an older one. It may have filled a hole or forgotten its oldest
// positions, but it hasn't changed a packet.
pub spec fn History.continues(self, older: History) -> Bool {
  older.stream.is_prefix_of(@stream)
    and @capacity == older.capacity
    and every position in @start()..older.end {
      @slot_at(position).sequence == older.slot_at(position).sequence
        and (older.slot_at(position).layer is none or @slot_at(position) == older.slot_at(position))
    }
}

pub fn History.new(capacity: Capacity) -> History {
  claim result.end == 0 and result.capacity == capacity

  History { capacity }
}

// The oldest position that's still kept.
pub fn History.start(self) -> Size {
  claim result == max(@end - @capacity, 0)

  @end - @slots.size
}

pub fn History.store(edit self, packet: Packet) -> Stored {
  spec before = old self
  spec at = before.position_of(packet.sequence)

  claim @continues(before) and @series_start == before.series_start
  claim match result {
    :newest(stored) => stored == at and at >= before.end and @end == at + 1
    :late(stored) => stored == at and before.can_fill(at) and @end == before.end
    :duplicate => max(@start(), @series_start) <= at < @end and not before.can_fill(at)
    :too_old => at < max(@start(), @series_start)
  }

  claim if result is :newest(_) | :late(_) { @holds(at, packet) } else { identical(self, before) }

  // The positions that the source's numbers jumped over are holes, and no other hole is filled.
  claim if result is :newest(_) {
    @stream[at] == packet.layer and every hole in before.end..at { @stream[hole] is none }
  }

  claim every other in @start()..@end {
    if other != at and (other >= before.end or before.slot_at(other).layer is none) {
      @slot_at(other).layer is none
    }
  }

  position = @position_of(packet.sequence)
  if position < max(@start(), @series_start) { return :too_old }
  if position < @end {
    if @slot(position).layer is not none { return :duplicate }
    @fill(position, packet)
    return :late(position)
  }

  for hole in @end..position {
    invariant @end == hole and @capacity == before.capacity and @series_start == before.series_start
    invariant every other in @start()..before.end { @slot_at(other) == before.slot_at(other) }
    invariant every other in max(@start(), before.end)..hole { @slot_at(other).layer is none }

    @append(packet.sequence -% u16(position - hole), none)
  }

  @append(packet.sequence, packet.layer)
  @fill(position, packet)
  :newest(position)
}

// The next packet will follow the newest one with no hole between them, whatever its number.
pub fn History.start_series(edit self) {
  claim identical(self, History { ..old self, series_start: @end })

  @series_start = @end
}

// Returns the packet as the source sent it, or none for a hole.
pub fn History.packet_at(self, position: Size) -> Packet? {
  claim match result {
    some(packet) => @holds(position, packet)
    none => @slot_at(position).layer is none
  }

  slot = @slot(position)
  Packet {
    sequence: slot.sequence,
    layer: try slot.layer,
    payload: slot.payload,
    is_safe_point: slot.is_safe_point,
  }
}

// The source's number for a position, which is known even for a hole.
pub fn History.sequence_at(self, position: Size) -> u16 { @slot(position).sequence }

// The source can be asked for the holes from this position on.
pub fn History.requests_start(self) -> Size { max(@series_start, @end - oldest_request) }

// The source's numbers for those holes, oldest first.
pub fn History.missing(self) -> List<u16> {
  claim every sequence: u16 { result.has(sequence) == @awaits(sequence) }

  @holes.kept()
    .filter(position => position >= @requests_start())
    .map(position => @sequence_at(position))
}

// Counts the holes before a position, along with all those that left the history unfilled.
pub fn History.holes_before(self, position: Size) -> Size { @holes.count_before(position) }

// What `holes_before` said of a position when it was the newest.
pub fn History.holes_then(self, position: Size) -> Size { @slot(position).holes_then }

// What `bytes` was until a position was added, or is now if that's the next one.
pub fn History.bytes_until(self, position: Size) -> [Size; 3] {
  if position == @end { @bytes } else { @slot(position).bytes_then }
}

// How many packets of sound have ever been stored.
pub fn History.sound_count(self) -> Size { @sound.count() }

// Counts the packets of sound that are kept, from a position on. A hole isn't one.
pub fn History.sound_from(self, position: Size) -> Size {
  claim result == @kept_sound(position)

  before = @sound.count_before(position)
  proof sound_counts(self, position, before - @sound.forgotten)
  @sound.count() - before
}

pub fn History.place(self, position: Size) -> Place {
  require @start() <= position <= @end
  claim result.is_in(self) and result.position == position

  var ranks: [Size; 3] = [0; 3]
  for top, track in @numbered { ranks[top] = track.count_before(position) }
  prove every top: Layer { ranks[Int(top)] == rank(@stream, top, position) } by {
    track_ranks(@numbered[Int(top)], @stream, top, @start(), position, ranks[Int(top)])
  }

  Place { position, ranks }
}

// How many numbers the whole stream has used up under a top layer.
pub fn History.count(self, top: Layer) -> Size {
  claim result == rank(@stream, top, @end)

  @numbered[Int(top)].count()
}

// The reverse of `place`. Returns none if that position is no longer kept, or is still to come.
pub fn History.position_at(self, top: Layer, wanted: Int) -> Size? {
  claim match result {
    some(position) => position >= @start()
      and is_numbered(@stream, top, position)
      and rank(@stream, top, position) == wanted
    none => not rank(@stream, top, @start()) <= wanted < rank(@stream, top, @end)
  }

  @numbered[Int(top)].position_at(wanted)
}

// Where a packet with this number belongs: as far from the newest one as its number is.
pub fn History.position_of(self, sequence: u16) -> Int {
  spec ahead = result - (@end - 1)
  claim if @end == @series_start {
    ahead == 1
  } else {
    -reach <= ahead < reach and sequence == u16.wrap(@slot_at(@end - 1).sequence + ahead)
  }

  if @end == @series_start { return @end }
  newest = Int(@sequence_at(@end - 1))
  @end - 1 + unwrap(sequence, near: newest) - newest
}

// Adds a position, and forgets the oldest one if the ring is full.
fn History.append(edit self, sequence: u16, layer: Layer?) {
  proved require @end == @series_start or sequence == u16.wrap(@slot_at(@end - 1).sequence + 1)
  claim @end == old @end + 1 and @stream == old @stream + [layer]
  claim @capacity == old @capacity and @series_start == old @series_start
  claim @slot_at(@end - 1).sequence == sequence and @slot_at(@end - 1).layer == layer
  claim every position in @start()..old @end { @slot_at(position) == (old self).slot_at(position) }

  holes_then = @holes.count()
  bytes_then = @bytes
  if @slots.size < @capacity {
    @slots.push(Slot { sequence, layer, holes_then, bytes_then })
  } else {
    oldest = @start()
    @most_holes_then = max(@most_holes_then, @holes_then(oldest))
    edit slot = @slot(oldest)
    slot.sequence = sequence
    slot.layer = layer
    slot.holes_then = holes_then
    slot.bytes_then = bytes_then

    for top in Layer.all {
      spec before = @numbered[Int(top)]
      @numbered[Int(top)].forget(oldest)
      proof track_forgets(before, @numbered[Int(top)], @stream, top, oldest)
    }

    @holes.forget(oldest)
    @sound.forget(oldest)
  }

  spec start = @end + 1 - @slots.size
  for done, top in Layer.all {
    invariant every each: Layer {
      is_track_of(
        @numbered[Int(each)],
        if Int(each) < done { @stream + [layer] } else { @stream },
        each,
        start,
      )
    }

    spec before = @numbered[Int(top)]
    if layer is not some(known) or top.includes(known) { @numbered[Int(top)].add(@end) }
    proof track_grows(before, @numbered[Int(top)], @stream, layer, top, start)
  }

  if layer is none {
    @holes.add(@end)
    @holes_since_sound += 1
  } else if layer == :sound {
    @sound.add(@end)
    @holes_since_sound = 0
  }

  @stream = proof_only(@stream + [layer])
  @end += 1
}

fn History.slot(self, position: Size) -> edit Slot {
  require @start() <= position < @end

  @slots[position % @capacity]
}

fn History.fill(edit self, position: Size, packet: Packet) {
  proved require @start() <= position < @end
  proved require @slot_at(position).layer is none or @slot_at(position).layer == packet.layer
  claim @end == old @end and @stream == old @stream
  claim @capacity == old @capacity and @series_start == old @series_start
  claim @slot_at(position).sequence == (old self).slot_at(position).sequence
  claim @slot_at(position).has_contents_of(packet)
  claim every other in @start()..@end {
    other == position or @slot_at(other) == (old self).slot_at(other)
  }

  edit slot = @slot(position)
  was_hole = slot.layer is none
  slot.layer = packet.layer
  slot.is_safe_point = packet.is_safe_point
  slot.payload.clear()
  slot.payload.extend(packet.payload)
  @bytes[Int(packet.layer)] += packet.payload.size
  if was_hole {
    @holes.remove(position)
    if packet.layer == :sound { @sound.insert(position) }
  }
}
