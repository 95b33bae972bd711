// The source may start a new series of numbers, and say so or not.

import relay { Packet, Report }
import ./call { on_detail, on_links }

test "the stream resumes by itself after an outage of over half the source's numbers" {
  var call = on_detail(on_links([150]))
  call.report()
  call.relay.check_links()
  before = call.phones[0].latest
  call.next +%= each(40_000, 65_000)
  call.stream_seconds()
  expect call.phones[0].latest == before

  call.relay.check_links()
  call.stream_seconds()
  expect call.phones[0].latest
    == Report { highest: before.highest +% 150, received: before.received + 150 }
}

test "a few strays aren't taken for a restart, in a pause or beside new packets" {
  var call = on_links([150])
  call.stream_seconds()
  call.report()
  stray = Packet { sequence: call.next -% 1, layer: :sound, payload: "data" }
  for count in [100, 20, 20, 1] {
    for _ in 0..count {
      expect call.relay.push(stray, (_, _) => {}) == :duplicate
    }

    call.relay.check_links()
  }
}

test "twenty-one strays with nothing new are taken for a restart" {
  var call = on_links([150])
  call.stream_seconds()
  call.report()
  call.relay.check_links()
  stray = Packet { sequence: call.next -% 1, layer: :sound, payload: "data" }
  for _ in 0..21 {
    call.relay.push(stray, (_, _) => {})
  }

  call.relay.check_links()
  expect call.relay.push(stray, (_, _) => {}) == :newest
}
