// These use the package as a caller would, with layers that are chosen only by reports.

import relay { Packet, Report }
import ./call { on_detail, on_links }

test "each phone settles on what its own link carries, and tries for more less and less often" {
  var call = on_links([150, 110, 60])
  call.stream_seconds()
  call.run([0; 23])
  expect call.phones.map(phone => phone.tops) == [
    "ssppdddddddddddddddddddd",
    "ssppddpppppppppddppppppp",
    "ssppsssssssssppsssssssss",
  ]
}

type Room = Int where 1 <= it <= 160

test "a phone gets the same layers alone as it does in a crowd" (a: Room, b: Room, c: Room) {
  var alone = on_links([b]), crowd = on_links([a, b, c])
  crowd.stream_seconds()
  crowd.run([0; 11])
  expect alone.stream_seconds() + alone.run([0; 11]) == crowd.phones[1].tops
}

test "a link that collapses goes straight to sound, and climbs back when it recovers" {
  var call = on_detail(on_links([150]))
  call.phones[0].room = 55
  expect call.run([0; 3]) == "dds"
  call.phones[0].room = 150
  expect call.run([0; 12]) == "ssppppppppdd"
}

// Half of the packets get through. That's room for the picture if detail is half of the bytes.
test "whether an overloaded link keeps the picture goes by bytes, and not by packets" {
  (detail_size, tops) = each((20, "ddp"), (19, "dds"))
  var call = on_detail(on_links([150]))
  call.payload_sizes = [5, 15, detail_size]
  call.phones[0].room = 75
  expect call.run([0; 3]) == tops
}

test "loss before the relay costs nobody a layer, however short the history" {
  var call = on_links([150], capacity: each(1, 2048))
  call.loses_sound_every = 3
  expect call.stream_seconds() + call.run([0; 9]) == "ssppdddddd"
}

test "a report from a stranger, or about the future, is refused" {
  var call = on_links([150])
  call.stream_seconds()
  call.report()
  report = call.phones[0].latest
  expect call.relay.report(1, report) fails :not_joined
  future = Report { ..report, highest: report.highest +% 1 }
  expect call.relay.report(0, future) fails :impossible_report
  expect call.stream_seconds() + call.run([0; 4]) == "sppdd"
}

test "a phone that reports nonsense harms no other" (reports: List<Report>) {
  var call = on_links([150, 150])
  for report in reports.first_items(6) {
    call.stream_seconds()
    call.relay.report(0, call.phones[0].latest)
    near = Report { ..report, highest: call.phones[1].latest.highest -% report.highest }
    call.relay.report(1, near) catch :impossible_report {}
  }

  call.stream_seconds()
  expect call.run([0; 4]).ends_with("d")
}

test "the stream resumes by itself after an outage of over half the source's numbers" {
  var call = on_detail(on_links([150]))
  call.report()
  call.relay.check_links()
  before = call.phones[0].latest
  call.next +%= each(40_000, 65_000)
  call.stream_seconds()
  expect call.phones[0].latest == before

  call.relay.check_links()
  call.stream_seconds()
  expect call.phones[0].latest
    == Report { highest: before.highest +% 150, received: before.received + 150 }
}

test "a few strays aren't taken for a restart, in a pause or beside new packets" {
  var call = on_links([150])
  call.stream_seconds()
  call.report()
  stray = Packet { sequence: call.next -% 1, layer: :sound, payload: "data" }
  for count in [100, 20, 20, 1] {
    for _ in 0..count {
      expect call.relay.push(stray, (_, _) => {}) == :duplicate
    }

    call.relay.check_links()
  }
}

test "twenty-one strays with nothing new are taken for a restart" {
  var call = on_links([150])
  call.stream_seconds()
  call.report()
  call.relay.check_links()
  stray = Packet { sequence: call.next -% 1, layer: :sound, payload: "data" }
  for _ in 0..21 {
    call.relay.push(stray, (_, _) => {})
  }

  call.relay.check_links()
  expect call.relay.push(stray, (_, _) => {}) == :newest
}
