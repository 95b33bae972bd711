import relay { Layer, Packet, Relay, Report }
import sim
import ./phone { empty_report, note_arrival }

fn push_some(edit relay: Relay<Int>, from: u16, count: u16) {
  payload = [u8(7); 1000]
  for sequence in from..from + count {
    relay.push(Packet { sequence: u16(sequence), layer: :sound, payload }, (_, _) => {})
  }
}

fn joined_by(listeners: Size) -> Relay<Int> {
  var relay = Relay<Int>.new(64)
  for id in 0..listeners { relay.join(id) }
  relay
}

test "packets take the same memory with five hundred listeners as with none" {
  var empty = joined_by(0), crowded = joined_by(500)
  alone = sim.bytes_allocated(() => push_some(edit empty, 0, 64))
  expect 64_000 <= alone < 2 * 64_000
  expect sim.bytes_allocated(() => push_some(edit crowded, 0, 64)) == alone
}

test "once the history is full, forwarding and repairing allocate nothing" {
  var relay = joined_by(500)
  push_some(edit relay, 0, 200)
  expect sim.bytes_allocated(() => push_some(edit relay, 200, 200)) == 0
  expect sim.bytes_allocated(() => relay.repair(7, 390, _ => {})) == 0
}

// What a busy meeting has done so far. A listener's id is their index in `reports`.
type Busy {
  relay: Relay<Int>,
  reports: List<Report>,
  next: u16 = 0,
  switches: Size = 0,
  fillers: Size = 0,
  repairs: Size = 0,
}

fn Busy.new(listeners: Size) -> Busy {
  reports = List.filled(listeners, empty_report())
  Busy { relay: joined_by(listeners), reports }
}

// A round has 30 packets of each layer. Every tenth comes late, and then comes again.
fn Busy.stream_round(edit self, payload: [u8]) {
  for tenth in 0..90 by 10 {
    for step in [0, 1, 2, 3, 4, 6, 7, 5, 5, 8, 9] {
      i = tenth + step
      packet = Packet {
        sequence: @next + u16(i),
        layer: Layer.all[i % 3],
        payload,
        is_safe_point: i == 0,
      }

      @switches += Int(i == 0 and @relay.wants_safe_point())
      @relay.push(packet, (id, delivery) => {
        @fillers += Int(delivery is :filler(_))

        // A third of the links lose all detail, and another third lose the picture too.
        if delivery is :packet(sent) and Int(sent.layer) > id % 3 { return }
        note_arrival(edit @reports[id], delivery.sequence())
      })
    }
  }

  @next += 90
  for id, report in @reports {
    @relay.report(id, report)
    @relay.repair(id, report.highest, answer => {
      @repairs += Int(answer is :resend(_, :packet(_)))
    })
  }
}

// Listeners take memory of their own, so this counts only what depends on the payloads' size.
fn bytes_for_payloads(listeners: Size) -> Int {
  var small = Busy(listeners), large = Busy(listeners)
  payload = [u8(7); 1000]
  with_large = sim.bytes_allocated(() => {
    for _ in 0..12 { large.stream_round(payload) }
  })

  with_none = sim.bytes_allocated(() => {
    for _ in 0..12 { small.stream_round(payload[..0]) }
  })

  if listeners > 0 {
    expect (large.relay.top_layer(0), large.relay.top_layer(1), large.relay.top_layer(2))
      == (:sound, :picture, :detail)
    expect large.switches >= 3 and large.fillers > 0 and large.repairs > 0
  }

  with_large - with_none
}

test "payloads are stored once, through switches, late packets, duplicates and repairs" {
  alone = bytes_for_payloads(0)
  expect 64_000 <= alone < 2 * 64_000
  expect bytes_for_payloads(90) == alone
}

test "once the history is full, late packets allocate nothing, whatever the listeners' layers" {
  var busy = Busy(90)
  payload = [u8(7); 1000]
  for _ in 0..9 { busy.stream_round(payload) }
  expect not busy.relay.wants_safe_point()
  expect sim.bytes_allocated(() => busy.stream_round(payload)) == 0
}
