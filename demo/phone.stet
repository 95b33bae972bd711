// A simulated phone, and the link that leads to it. Time is in ticks of 20 ms.

import random
import relay { Delivery, Report }

pub const ticks_a_second = 50

// Each packet costs the link this much besides its payload.
const header_bytes = 40

// The link queues up to half a second of packets, and drops any more.
const queue_ticks = 25

// A missing number is asked for this often, until it's too late to be played.
const ask_every = 15
const give_up_after = 45

data InFlight { sequence: u16, is_sound: Bool, bytes_left: Int }

pub type Phone {
  pub readonly name: Text,
  pub kbps: Int,
  // The share of packets that the radio loses, however empty the link is.
  noise: F64,
  rng: random.Rng,
  queue: Deque<InFlight> = Deque(),
  queued_bytes: Int = 0,
  expected: u16 = 0,
  // The numbers that are missing, and for how many ticks each has been.
  gaps: Map<u16, Int> = Map(),
  received: u32 = 0,
  pub readonly sound_heard: Int = 0,
  pub readonly repaired: Int = 0,
}

pub fn Phone.new(name: Str, kbps: Int, noise: F64 = 0.0) -> Phone {
  Phone { name, kbps, noise, rng: random.new(kbps) }
}

// Puts a packet on the link.
pub fn Phone.send(edit self, delivery: Delivery) {
  (size, is_sound) = match delivery {
    :packet(packet) => (header_bytes + packet.payload.size, packet.layer == :sound)
    :filler(_) => (header_bytes, false)
  }

  if @queued_bytes >= queue_ticks * @bytes_a_tick() { return }
  @queue.push_back(InFlight { sequence: delivery.sequence(), is_sound, bytes_left: size })
  @queued_bytes += size
}

// Receives what the link can carry in a tick, and returns the numbers to ask for again.
pub fn Phone.tick(edit self) -> List<u16> {
  var room = @bytes_a_tick()
  while room > 0 {
    edit head = @queue.first() else break
    carried = min(room, head.bytes_left)
    head.bytes_left -= carried
    room -= carried
    @queued_bytes -= carried
    if head.bytes_left == 0 and @queue.pop_front() is some(packet) and not @rng.chance(@noise) {
      @receive(packet)
    }
  }

  asks = @gaps.filter((_, age) => age % ask_every == 0).keys()
  for _, edit age in @gaps { age += 1 }
  @gaps.retain((_, age) => age < give_up_after)
  asks
}

pub fn Phone.report(self) -> Report? {
  if @received == 0 { none } else { Report { highest: @expected -% 1, received: @received } }
}

fn Phone.receive(edit self, packet: InFlight) {
  skipped = i16.wrap(packet.sequence -% @expected)
  if skipped >= 0 {
    for i in 0..skipped { @gaps[@expected +% u16(i)] = 0 }
    @expected = packet.sequence +% 1
  } else {
    if @gaps.swap_remove(packet.sequence) is none { return }
    @repaired += 1
  }

  @received +%= 1
  if packet.is_sound { @sound_heard += 1 }
}

fn Phone.bytes_a_tick(self) -> Int { @kbps * 1000 / 8 / ticks_a_second }
