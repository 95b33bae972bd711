// These use the package as a caller would, with layers that are chosen only by reports.

import relay { Layer, Packet, Relay, Report }

// Its link carries so many packets a second, and loses the rest.
data Phone { room: Size, report: Report = Report { highest: 0, received: 0 } }

// A phone's id is its index.
type Meeting {
  relay: Relay<Int>,
  phones: List<Phone>,
  next: u16 = 65_000,
  payload_sizes: [Size; 3] = [4, 4, 4],
}

fn Meeting.new(rooms: [Size], capacity: relay.Capacity = 2048) -> Meeting {
  var meeting = Meeting { relay: Relay(capacity), phones: rooms.map(room => Phone { room }) }
  for id in 0..rooms.size { meeting.relay.join(id, first_sequence: 65_500) }
  meeting
}

// A second starts at a safe point, and has 50 packets of each layer. The source's own link loses
// every third sound packet if it's lossy.
fn Meeting.stream_second(edit self, is_lossy: Bool = false) {
  var offered = List.filled(@phones.size, 0)
  for i in 0..150 {
    layer = Layer.all[i % 3]
    payload = List.filled(@payload_sizes[Int(layer)], u8(0))
    packet = Packet { sequence: @next, layer, payload, is_safe_point: i == 0 }
    @next +%= 1
    if is_lossy and i % 9 == 3 { continue }
    @relay.push(packet, (id, delivery) => {
      edit phone = @phones[id]
      offered[id] += 1
      if offered[id] <= phone.room {
        phone.report = Report { highest: delivery.sequence(), received: phone.report.received + 1 }
      }
    })
  }
}

// Returns the first letter of each phone's top layer in each second.
fn Meeting.run(edit self, seconds: Size, is_lossy: Bool = false) -> List<Text> {
  var lines = @phones.map(_ => Text())
  for _ in 0..seconds {
    @stream_second(is_lossy)
    for id, phone in @phones {
      lines[id].add(@top(id).name[..1])
      @relay.report(id, phone.report)
    }
  }

  lines
}

fn Meeting.top(self, id: Int) -> Layer { @relay.top_layer(id) else panic("no phone leaves") }

test "each phone settles on what its own link carries, and tries for more less and less often" {
  var meeting = Meeting([150, 110, 60])
  expect meeting.run(24) == [
    "ssppdddddddddddddddddddd",
    "ssppddpppppppppddppppppp",
    "ssppsssssssssppsssssssss",
  ]
}

type Room = Int where 1 <= it <= 160

test "a phone gets the same layers alone as it does in a crowd" (a: Room, b: Room, c: Room) {
  var alone = Meeting([b]), crowd = Meeting([a, b, c])
  expect alone.run(12)[0] == crowd.run(12)[1]
}

test "a link that collapses goes straight to sound, and climbs back when it recovers" {
  var meeting = Meeting([150])
  _ = meeting.run(6)
  meeting.phones[0].room = 55
  expect meeting.run(3) == ["dds"]
  meeting.phones[0].room = 150
  expect meeting.run(12) == ["ssppppppppdd"]
}

// Half of the packets get through. That's room for the picture if detail is half of the bytes.
test "whether an overloaded link keeps the picture goes by bytes, and not by packets" {
  (detail_size, layers) = each((20, "ddp"), (19, "dds"))
  var meeting = Meeting([150])
  meeting.payload_sizes = [5, 15, detail_size]
  _ = meeting.run(6)
  meeting.phones[0].room = 75
  expect meeting.run(3) == [layers]
}

test "loss before the relay costs nobody a layer, however short the history" {
  var meeting = Meeting([150], capacity: each(1, 2048))
  expect meeting.run(10, is_lossy: true) == ["ssppdddddd"]
}

test "a report from a stranger, or about the future, is refused" {
  var meeting = Meeting([150])
  _ = meeting.run(1)
  report = meeting.phones[0].report
  expect meeting.relay.report(1, report) fails :not_joined
  future = Report { ..report, highest: report.highest +% 1 }
  expect meeting.relay.report(0, future) fails :impossible_report
  expect meeting.run(5) == ["sppdd"]
}

test "a phone that reports nonsense harms no other" (reports: List<Report>) {
  var meeting = Meeting([150, 150])
  for report in reports.first_items(6) {
    meeting.stream_second()
    meeting.relay.report(0, meeting.phones[0].report)
    near = Report { ..report, highest: meeting.phones[1].report.highest -% report.highest }
    meeting.relay.report(1, near) catch :impossible_report {}
  }

  expect meeting.run(5)[0].ends_with("d")
}

test "a phone that stops reporting drops to sound, and climbs back when it starts again" {
  var meeting = Meeting([150, 150])
  _ = meeting.run(6)
  for _ in 0..2 {
    meeting.stream_second()
    expect meeting.top(1) == :detail
    meeting.relay.report(0, meeting.phones[0].report)
    meeting.relay.check_links()
  }

  expect meeting.run(13) == ["ddddddddddddd", "sssppppppppdd"]
}

// Runs a lone phone, with a check of the links every five seconds. If it chokes, no report gets
// through in a second when its link is full. Returns the first letter of its top layer in each.
fn Meeting.run_with_checks(edit self, seconds: Size, chokes: Bool = true) -> Text {
  var line = Text()
  for second in 1..=seconds {
    @stream_second()
    line.add(@top(0).name[..1])
    is_full = 50 * (Int(@top(0)) + 1) > @phones[0].room
    if not (chokes and is_full) { @relay.report(0, @phones[0].report) }
    if second % 5 == 0 { @relay.check_links() }
  }

  line
}

test "a layer that chokes off a phone's reports is tried less and less often" {
  var meeting = Meeting([60])
  expect meeting.run_with_checks(50) == "ssppppppppsssssssssppppppsssssssssssssssssssssssss"
}

test "however an overload shows, a phone soon spends most of its time on the layers that fit" {
  (room, fitting) = each((50, "s"), (75, "s"), (100, "p"), (125, "p"), (150, "d"))
  var meeting = Meeting([room])
  line = meeting.run_with_checks(250, chokes: each(false, true))
  expect line[50..].count(fitting) >= 170
}

test "a phone that keeps repeating an old report counts as silent" {
  var meeting = Meeting([150])
  _ = meeting.run(6)
  meeting.phones[0].room = 0
  for _ in 0..2 {
    expect meeting.run(2) == ["dd"]
    meeting.relay.check_links()
  }

  expect meeting.run(2) == ["ss"]
}

test "a pause in the stream isn't silence, even if its last packet was lost" {
  var meeting = Meeting([149])
  _ = meeting.run(6)
  for _ in 0..3 { meeting.relay.check_links() }
  expect meeting.run(2) == ["dd"]
}

test "the stream resumes by itself after an outage of over half the source's numbers" {
  var meeting = Meeting([150])
  _ = meeting.run(6)
  meeting.relay.check_links()
  before = meeting.phones[0].report
  meeting.next +%= each(40_000, 65_000)
  meeting.stream_second()
  expect meeting.phones[0].report == before

  meeting.relay.check_links()
  meeting.stream_second()
  expect meeting.phones[0].report
    == Report { highest: before.highest +% 150, received: before.received + 150 }
}

test "a few strays aren't taken for a restart, in a pause or beside new packets" {
  var meeting = Meeting([150])
  _ = meeting.run(1)
  stray = Packet { sequence: meeting.next -% 1, layer: :sound, payload: "data" }
  for count in [100, 20, 20, 1] {
    for _ in 0..count {
      expect meeting.relay.push(stray, (_, _) => {}) == :duplicate
    }

    meeting.relay.check_links()
  }
}

test "twenty-one strays with nothing new are taken for a restart" {
  var meeting = Meeting([150])
  _ = meeting.run(1)
  meeting.relay.check_links()
  stray = Packet { sequence: meeting.next -% 1, layer: :sound, payload: "data" }
  for _ in 0..21 {
    meeting.relay.push(stray, (_, _) => {})
  }

  meeting.relay.check_links()
  expect meeting.relay.push(stray, (_, _) => {}) == :newest
}
