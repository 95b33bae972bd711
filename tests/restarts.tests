// The source may start a new series of numbers, and say so or not.

import relay { Packet, Report }
import ./call { on_detail, on_links }
import ./transcript { ask, play, relay_with }

test "the stream resumes by itself after an outage of over half the source's numbers" {
  var call = on_detail(on_links([150]))
  call.report()
  call.relay.check_links()
  before = call.phones[0].latest
  call.next +%= each(40_000, 65_000)
  call.stream_seconds()
  expect call.phones[0].latest == before

  call.relay.check_links()
  call.stream_seconds()
  expect call.phones[0].latest
    == Report { highest: before.highest +% 150, received: before.received + 150 }
}

test "a few strays aren't taken for a restart, in a pause or beside new packets" {
  var call = on_links([150])
  call.stream_seconds()
  call.report()
  stray = Packet { sequence: call.next -% 1, layer: :sound, payload: "data" }
  for count in [100, 20, 20, 1] {
    for _ in 0..count {
      expect call.relay.push(stray, (_, _) => {}) == :duplicate
    }

    call.relay.check_links()
  }
}

test "twenty-one strays with nothing new are taken for a restart" {
  var call = on_links([150])
  call.stream_seconds()
  call.report()
  call.relay.check_links()
  stray = Packet { sequence: call.next -% 1, layer: :sound, payload: "data" }
  for _ in 0..21 {
    call.relay.push(stray, (_, _) => {})
  }

  call.relay.check_links()
  expect call.relay.push(stray, (_, _) => {}) == :newest
}

test "a restarted source carries on each listener's numbers, and can't fill an older hole" {
  var relay = relay_with([("ann", :sound)])
  _ = play(edit relay, 10, :sound)
  _ = play(edit relay, 12, :sound)
  relay.restart_source()
  expect play(edit relay, 12, :sound) == "ann 3=12"
  expect play(edit relay, 10, :sound) == "" and relay.missing().is_empty()
  expect ask(edit relay, "ann", 0) == "0=10 from 10" and ask(edit relay, "ann", 1) == "expired"
}

test "repeats in a pause aren't played again, and leave no gap when the stream comes back" {
  var relay = relay_with([("ann", :sound)])
  for sequence in 0..60 { _ = play(edit relay, u16(sequence), :sound) }
  relay.check_links()

  // The source answers requests for packets that had turned up after all.
  for sequence in 10..35 { _ = play(edit relay, u16(sequence), :sound) }
  relay.check_links()
  expect play(edit relay, 35, :sound) == ""
  expect play(edit relay, 60, :sound) == "ann 60=60" and relay.missing().is_empty()
}

test "new packets with old numbers are taken for a restart, though only their payloads differ" {
  var relay = relay_with([("ann", :sound)])
  for sequence in 0..60 { _ = play(edit relay, u16(sequence), :sound) }
  relay.check_links()
  for sequence in 10..35 {
    relay.push(Packet { sequence: u16(sequence), layer: :sound, payload: "new" }, (_, _) => {})
  }

  relay.check_links()
  expect play(edit relay, 35, :sound) == "ann 60=35"
}
