// What each layer of the stream costs a listener, in bytes a second, and what fits their budget.
//
// The relay has no clock, so a second is a fixed count of packets of sound.

import ./layers { Layer }
import ./packets { Delivery, Packet }

const fewest_seconds_averaged = 5
const most_seconds_averaged = 30

pub type PacketRate = Int where it >= 1

// For each top layer, the cost of that layer and those beneath it.
pub type Costs = [Size; 3] where it[0] <= it[1] <= it[2]

// Whether a listener with this budget may be sent a layer.
pub spec fn fits(layer: Layer, budget: Size?, costs: Costs?) -> Bool {
  layer == :sound
    or budget is not some(bytes)
    or (costs is some(known) and known[Int(layer)] <= bytes)
}

// Whether the budget is also at least a tenth above the layer's cost.
pub spec fn has_room_for(layer: Layer, budget: Size?, costs: Costs?) -> Bool {
  layer == :sound
    or budget is not some(bytes)
    or (costs is some(known) and 11 * known[Int(layer)] <= 10 * bytes)
}

// The highest layer that a listener with this budget may be sent.
pub fn highest_fitting(budget: Size?, costs: Costs?) -> Layer {
  claim every layer: Layer { (Int(layer) <= Int(result)) == fits(layer, budget, costs) }

  bytes = budget else return :detail
  [_, picture, detail] = costs else return :sound
  if picture > bytes { :sound } else if detail > bytes { :picture } else { :detail }
}

// The highest layer that their reports may earn. It has to fit with a tenth of its cost to spare,
// or a layer whose cost hovers around the budget would flicker on and off.
pub fn highest_earnable(budget: Size?, costs: Costs?) -> Layer {
  claim every layer: Layer {
    (Int(layer) <= Int(result)) == has_room_for(layer, budget, costs)
  }

  bytes = budget else return :detail
  highest_fitting(bytes * 10 / 11, costs)
}

// The size of one listener's resends in a second, which is known by how many ended before it. So
// the end of a second needn't visit anyone to clear it.
pub type Resends { pub readonly second: Size = 0, pub readonly size: Size = 0 }

pub fn Resends.new() -> Resends { Resends {} }

pub fn Resends.size_in(self, second: Size) -> Size {
  if second == @second { @size } else { 0 }
}

pub fn Resends.add(edit self, second: Size, size: Size) {
  self = Resends { second, size: @size_in(second) + size }
}

// The size of each layer's packets in one second, and whether any of them was a safe point.
data Second { sizes: [Size; 3] = [0; 3], has_safe_point: Bool = false }

pub type CostMeter {
  pub readonly header_size: Size,
  sound_per_second: PacketRate,
  // How many seconds have ended.
  pub readonly seconds: Size = 0,
  // There are none until the first has.
  pub readonly costs: Costs? = none,
  // This second so far, and its packets of sound.
  present: Second = Second {},
  sound: Size = 0,
  // A ring of the last whole seconds.
  recent: [Second; most_seconds_averaged] = [Second {}; most_seconds_averaged],
}

pub fn CostMeter.new(header_size: Size, sound_per_second: PacketRate) -> CostMeter {
  CostMeter { header_size, sound_per_second }
}

pub fn CostMeter.size_of(self, delivery: Delivery) -> Size {
  @header_size + if delivery is :packet(packet) { packet.payload.size } else { 0 }
}

// Counts a packet that the relay has accepted, and returns whether it ended a second.
pub fn CostMeter.add(edit self, packet: Packet) -> Bool {
  @present.sizes[Int(packet.layer)] += @header_size + packet.payload.size
  if packet.is_safe_point { @present.has_safe_point = true }
  @sound += Int(packet.layer == :sound)
  if @sound < @sound_per_second { return false }
  @end_second()
  true
}

fn CostMeter.end_second(edit self) {
  @recent[@seconds % most_seconds_averaged] = replace(edit @present, Second {})
  @seconds += 1
  @sound = 0

  // The short average shows a rise soon, but may miss the key frames. The long one has its share.
  short = min(@seconds, fewest_seconds_averaged)
  long = @seconds_back_to_safe_point() else short
  var costs: [Size; 3] = [0; 3]
  for top in Layer.all {
    costs[Int(top)] = max(@average(top, short), @average(top, long))
  }

  @costs = costs
}

// The fewest seconds that can be averaged, of which the earliest has a safe point.
fn CostMeter.seconds_back_to_safe_point(self) -> Size? {
  for back in fewest_seconds_averaged..=min(@seconds, most_seconds_averaged) {
    if @second(back).has_safe_point { return back }
  }

  none
}

// What a layer and those beneath it took in each of the last so many seconds, rounded up.
fn CostMeter.average(self, top: Layer, seconds: Size) -> Size {
  var total = 0
  for back in 1..=seconds { total += @second(back).sizes[..Int(top) + 1].sum() }
  total.ceil_div(seconds)
}

// The last whole second is 1 back.
fn CostMeter.second(self, back: Size) -> Second {
  @recent[(@seconds - back) % most_seconds_averaged]
}
