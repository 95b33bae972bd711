// The recent past of the stream, which all listeners share. This is the only place where a payload
// is stored.
//
// Each number in the source's series has a position, counted from 0, whether or not its packet has
// arrived. A position whose packet hasn't is a hole.

import ./layers { Layer }
import ./packets { Packet }
import ./sequence { reach, unwrap }
import ./track { Track }

// In a longer history, a 16-bit number couldn't tell the oldest packet from a future one.
pub type Capacity = Int where 1 <= it <= reach

// A hole has no layer. A slot keeps its payload's memory when it's reused.
type Slot { sequence: u16, layer: Layer?, is_safe_point: Bool = false, payload: List<u8> = [] }

pub type History {
  capacity: Capacity,
  // A ring, which grows until it has `capacity` slots.
  slots: List<Slot> = [],
  // The position after the newest packet.
  pub readonly end: Size = 0,
  // Where the source's present series of numbers began. A hole before this can't be filled.
  pub readonly series_start: Size = 0,
  // For each top layer, the positions that use up one of a listener's numbers. A hole is on all
  // three, as its layer wasn't known when the packets after it were numbered.
  numbered: [Track; 3] = [Track(), Track(), Track()],
  holes: Track = Track(),
  // For each layer, the size of all the payloads that have ever been stored.
  pub readonly bytes: [Size; 3] = [0; 3],
}

// A position, and for each top layer, how many numbers were used up before it.
pub data Place { position: Size, ranks: [Size; 3] }

// A packet that's stored is either the newest one, or a late one that fills a hole.
pub type Stored = newest(Size) | late(Size) | duplicate | too_old

pub fn History.new(capacity: Capacity) -> History { History { capacity } }

// The oldest position that's still kept.
pub fn History.start(self) -> Size { @end - @slots.size }

pub fn History.store(edit self, packet: Packet) -> Stored {
  position = @position_of(packet.sequence)
  if position < max(@start(), @series_start) { return :too_old }
  if position < @end {
    if @slot(position).layer is not none { return :duplicate }
    @holes.remove(position)
    @fill(position, packet)
    return :late(position)
  }

  for hole in @end..position {
    @holes.add(hole)
    @append(packet.sequence -% u16(position - hole), none)
  }

  @append(packet.sequence, packet.layer)
  @fill(position, packet)
  :newest(position)
}

// The next packet will follow the newest one with no hole between them, whatever its number.
pub fn History.start_series(edit self) { @series_start = @end }

// Returns the packet as the source sent it, or none for a hole.
pub fn History.packet_at(self, position: Size) -> Packet? {
  slot = @slot(position)
  Packet {
    sequence: slot.sequence,
    layer: try slot.layer,
    payload: slot.payload,
    is_safe_point: slot.is_safe_point,
  }
}

// The source's number for a position, which is known even for a hole.
pub fn History.sequence_at(self, position: Size) -> u16 { @slot(position).sequence }

// The source's numbers for the holes that can still be filled, oldest first.
pub fn History.missing(self) -> List<u16> {
  @holes.kept()
    .filter(position => position >= @series_start)
    .map(position => @sequence_at(position))
}

// Counts the holes before a position, along with all those that left the history unfilled.
pub fn History.holes_before(self, position: Size) -> Size { @holes.count_before(position) }

pub fn History.place(self, position: Size) -> Place {
  require @start() <= position <= @end

  var ranks: [Size; 3] = [0; 3]
  for top, track in @numbered { ranks[top] = track.count_before(position) }
  Place { position, ranks }
}

// How many numbers the whole stream has used up under a top layer.
pub fn History.count(self, top: Layer) -> Size { @numbered[Int(top)].count() }

// The reverse of `place`. Returns none if that position is no longer kept, or is still to come.
pub fn History.position_at(self, top: Layer, rank: Int) -> Size? {
  @numbered[Int(top)].position_at(rank)
}

fn History.position_of(self, sequence: u16) -> Int {
  if @end == @series_start { return @end }
  newest = Int(@sequence_at(@end - 1))
  @end - 1 + unwrap(sequence, near: newest) - newest
}

// Adds a position, and forgets the oldest one if the ring is full.
fn History.append(edit self, sequence: u16, layer: Layer?) {
  if @slots.size < @capacity {
    @slots.push(Slot { sequence, layer })
  } else {
    oldest = @start()
    for edit track in @numbered { track.forget(oldest) }
    @holes.forget(oldest)

    edit slot = @slot(oldest)
    slot.sequence = sequence
    slot.layer = layer
  }

  for top in Layer.all {
    if layer is not some(known) or top.includes(known) { @numbered[Int(top)].add(@end) }
  }

  @end += 1
}

fn History.slot(self, position: Size) -> edit Slot {
  require @start() <= position < @end

  @slots[position % @capacity]
}

fn History.fill(edit self, position: Size, packet: Packet) {
  edit slot = @slot(position)
  slot.layer = packet.layer
  slot.is_safe_point = packet.is_safe_point
  slot.payload.clear()
  slot.payload.extend(packet.payload)
  @bytes[Int(packet.layer)] += packet.payload.size
}
