// Streams to a large crowd with the longest history, checks every number that's sent, and prints
// how long each kind of call took. The source's numbers wrap twice. It takes the number of
// listeners as an optional argument. It runs without budgets, and then with one for everybody.
// Each run ends by moving everyone through all the layers.

import relay { Layer, Packet, Relay, Report }

const capacity = 32_768
const packets_a_round = 200
const rounds = 700

// Of every four packets, one is sound, one is picture and two are detail.
const pattern: [Layer; 4] = [:sound, :picture, :detail, :detail]

// The layers cost about 62,000, 124,000 and 248,000 bytes a second.
const budgets: [Size; 4] = [100_000, 140_000, 249_000, 300_000]

// Seen counts a listener's deliveries, so it's also the number that the next one has to have.
type Crowd { relay: Relay<u32>, seen: List<u32>, received: List<u32>, pushed: Size = 0 }

type Timer { name: Str, count: Int = 0, spent: Duration = 0s }

fn Timer.time<E>(edit self, work: fn() -> Int fails E) fails E {
  start = Clock.monotonic()
  @count += work()
  @spent += Clock.monotonic() - start
}

fn Timer.print(self) {
  each = @spent.float_seconds() * 1e9 / F64(@count)
  Console.print("{@count.with_commas()} {@name}, {each.to_fixed(1)} ns each")
}

fn Crowd.stream_round(edit self) -> Int {
  // The payloads' size varies a little, so that the costs change every second.
  var payload = [u8(0); 1200], deliveries = 0, wrong = 0
  size = payload.size - @pushed / packets_a_round % 7
  for i in 0..packets_a_round {
    sequence = u16.wrap(@pushed)
    payload.store_le16(0, sequence)
    @pushed += 1
    packet = Packet {
      sequence,
      layer: pattern[i % 4],
      payload: payload[..size],
      is_safe_point: i == 0,
    }

    @relay.push(packet, (id, delivery) => {
      wrong += Int(delivery.sequence() != u16.wrap(@seen[id]))
      @seen[id] += 1
      deliveries += 1
    })

    if i == 0 and @relay.wants_safe_point() { panic("a safe point left someone waiting") }
  }

  if wrong > 0 { panic("a listener's numbers had a gap") }
  deliveries
}

// A third of the links carry 60 packets a round, a third 110, and a third all of them.
fn Crowd.report_round(edit self, seen_before: [u32]) -> Int {
  for id, seen in @seen {
    room = u32([60, 110, packets_a_round][id % 3])
    @received[id] += min(seen - seen_before[id], room)
    @relay.report(u32(id), Report { highest: u16.wrap(seen - 1), received: @received[id] })
  }

  @seen.size
}

fn Crowd.repair_round(edit self, round: Int) -> Int {
  for id, seen in @seen {
    back = 1 + (id * 31 + round * 977) % min(seen, 8000)
    @relay.repair(u32(id), u16.wrap(seen - back), answer => match answer {
      :resend(original, :packet(packet))
          | :given_up(original, :packet(packet))
          | :over_budget(original, :packet(packet)) => {
        if packet.payload.le16(0) != original { panic("a repair had another packet's payload") }
      }
      else => panic("a packet in the history wasn't repaired")
    })
  }

  @seen.size
}

// Each listener is moved to another layer than in the last round.
fn Crowd.move_round(edit self, round: Int) -> Int {
  for id in 0..@seen.size { @relay.move(u32(id), Layer.all[(id + round) % 3]) }
  @seen.size
}

fn run(size: Size, has_budgets: Bool) {
  var crowd = Crowd {
    relay: Relay(capacity),
    seen: List.filled(size, u32(0)),
    received: List.filled(size, u32(0)),
  }

  for id in 0..size {
    crowd.relay.join(u32(id))
    if has_budgets { crowd.relay.set_budget(u32(id), budgets[id % 4]) }
  }

  var deliveries = Timer { name: "deliveries" }, reports = Timer { name: "reports" }
  var repairs = Timer { name: "repairs" }, moves = Timer { name: "moves" }
  for round in 0..rounds {
    seen_before = copy crowd.seen
    deliveries.time(() => crowd.stream_round())
    reports.time(() => crowd.report_round(seen_before))
    repairs.time(() => crowd.repair_round(round))
  }

  for round in 0..3 {
    moves.time(() => crowd.move_round(round))
    _ = crowd.stream_round()
    _ = crowd.repair_round(round)
  }

  for timer in [deliveries, reports, repairs, moves] { timer.print() }
}

fn main() {
  size = Env.args().first()?.to_int() else 2000
  for has_budgets in [false, true] {
    Console.print(if has_budgets { "With budgets:" } else { "Without budgets:" })
    run(size, has_budgets)
  }
}
