// One listener's stream mustn't depend on anyone else, and nothing that a listener says may panic.

import random
import relay { Delivery, Layer, Packet, Relay, Report }
import ./call { on_links }

// A relay, with all that its listener 0 has been sent, and the newest number for each listener.
type Room {
  relay: Relay<Int>,
  heard: List<(u16, Layer?)> = [],
  resent: List<(u16, Layer?)> = [],
  highest: [u16; 4] = [65_535; 4],
}

fn Room.new(capacity: relay.Capacity) -> Room {
  Room { relay: Relay(capacity, sound_per_second: 10) }
}

fn Room.push(edit self, packet: Packet) {
  @relay.push(packet, (id, delivery) => {
    sequence = delivery.sequence()
    if i16.wrap(sequence -% @highest[id]) > 0 { @highest[id] = sequence }
    if id == 0 { @heard.push((sequence, layer_of(delivery))) }
  })
}

fn layer_of(delivery: Delivery) -> Layer? {
  if delivery is :packet(packet) { packet.layer } else { none }
}

// Listener 0 asks for one of their recent numbers, and hears it again if it's resent.
fn Room.ask(edit self, back: u16) {
  @relay.repair(0, @highest[0] -% back, answer => {
    if answer is :resend(_, delivery) { @resent.push((delivery.sequence(), layer_of(delivery))) }
  })
}

// The layers cost about 400, 800 and 1,200.
fn random_budget(edit rng: random.Rng) -> Size? {
  if rng.chance(0.3) { none } else { rng.below(2000) }
}

// Another listener comes, goes, is moved, or says something that may be true, stale or nonsense.
fn Room.disturb(edit self, edit rng: random.Rng) {
  id = rng.between(1, 3)
  sequence = @highest[id] -% if rng.chance(0.1) { u16.wrap(rng.next()) } else { u16(rng.below(60)) }
  received = if rng.chance(0.3) { u32.wrap(rng.next()) } else { u32(sequence) + 1 }
  match rng.below(17) {
    0 => if @relay.leave(id) { @highest[id] = 65_535 }
    1..=3 => @relay.join(id) catch :already_joined {}
    4..=6 => @relay.repair(id, sequence, _ => {}) catch :not_joined {}
    7 => @relay.set_budget(id, random_budget(edit rng)) catch :not_joined {}
    8..=9 => @relay.move(id, Layer.all[rng.below(3)]) catch :not_joined {}
    else => @relay.report(id, Report { highest: sequence, received }) catch :not_joined
      | :impossible_report {}
  }
}

test "a listener is sent the same alone as among others, whatever they and the source do" (
  seed: u16,
) {
  var rng = random.new(seed)
  capacity = each(5, 300)
  has_budget = each(false, true)
  var alone = Room(capacity), shared_room = Room(capacity), next: u16 = 65_400, lost = 0
  alone.relay.join(0)
  shared_room.relay.join(0)

  for _ in 0..480 {
    shared_room.disturb(edit rng)
    match rng.below(48) {
      0 => {
        alone.relay.check_links()
        shared_room.relay.check_links()
      }
      1 => lost += rng.below(20)
      2..=5 => if not alone.heard.is_empty() {
        report = Report {
          highest: alone.highest[0],
          received: u32(max(alone.heard.size - lost, 0)),
        }

        alone.relay.report(0, report)
        shared_room.relay.report(0, report)
      }
      6 => if has_budget {
        budget = random_budget(edit rng)
        alone.relay.set_budget(0, budget)
        shared_room.relay.set_budget(0, budget)
      }
      7..=12 => {
        back = u16(rng.below(5))
        alone.ask(back)
        shared_room.ask(back)
      }
      13 => {
        layer = Layer.all[rng.below(3)]
        alone.relay.move(0, layer)
        shared_room.relay.move(0, layer)
      }
      else => for _ in 0..3 {
        // One packet in five is out of order, which leaves holes, fills them or repeats a number.
        next +%= 1
        sequence = next +% if rng.chance(0.2) { u16.wrap(rng.between(-40, 6)) } else { 0 }
        packet = Packet {
          sequence,
          layer: Layer.all[rng.below(3)],
          payload: [],
          is_safe_point: rng.chance(0.1),
        }

        alone.push(packet)
        shared_room.push(packet)
      }
    }
  }

  expect shared_room.heard == alone.heard and shared_room.resent == alone.resent
}

type LinkRoom = Int where 1 <= it <= 160

test "a phone gets the same layers alone as it does in a crowd" (
  a: LinkRoom,
  b: LinkRoom,
  c: LinkRoom,
) {
  var alone = on_links([b]), crowd = on_links([a, b, c])
  crowd.stream_seconds()
  crowd.run([0; 11])
  expect alone.stream_seconds() + alone.run([0; 11]) == crowd.phones[1].tops
}

test "a phone that reports nonsense harms no other" (reports: List<Report>) {
  var call = on_links([150, 150])
  for report in reports.first_items(6) {
    call.stream_seconds()
    call.relay.report(0, call.phones[0].latest)
    near = Report { ..report, highest: call.phones[1].latest.highest -% report.highest }
    call.relay.report(1, near) catch :impossible_report {}
  }

  call.stream_seconds()
  expect call.run([0; 4]).ends_with("d")
}
