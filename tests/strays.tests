// A packet whose number is far ahead may be a stray, or the first after an outage at the source.

import random
import relay { Arrival, Layer }
import ./call { Call }
import ./phone { numbers }

// Streams so many seconds from the source's number 0, with a report after each.
fn after_seconds(seconds: Size) -> Call {
  var call = Call()
  call.next = 0
  for _ in 0..seconds {
    call.stream_seconds()
    call.report()
  }

  call
}

// Pushes a packet of sound. Returns what became of it, and the listener's numbers for what it sent.
fn Call.offer(edit self, sequence: u16) -> (Arrival, List<u16>) {
  before = @phones[0].sent.size
  arrival = @push(sequence, :sound, 20)
  (arrival, copy @phones[0].sent[before..])
}

test "a delayed packet from before a restart disturbs nobody" {
  var call = after_seconds(6)
  call.relay.restart_source()
  call.next = 60_000
  call.stream_seconds()
  expect call.offer(750) == (:too_far, []) and call.relay.missing().is_empty()
  expect call.offer(60_150) == (:newest, [750])
}

test "a packet that's 33,000 older than the newest leaves the history as it was" {
  var call = after_seconds(1)
  expect call.offer(u16.wrap(149 - 33_000)) == (:too_far, [])
  expect call.ask_for(0) == "resent" and call.offer(150) == (:newest, [50])
}

test "a packet may be 500 numbers ahead" {
  var call = after_seconds(1)
  expect call.offer(649) == (:newest, [549])
}

test "after a stray that's taken for the newest, the source's own packets are sent as late ones" {
  var call = after_seconds(1)
  expect call.offer(649) == (:newest, [549])
  call.phones[0].sent.clear()
  for i, sequence in numbers(150, 299) {
    layer = call.round[i % 3]
    expect call.push(sequence, layer, call.payload_sizes[Int(layer)], is_safe_point: i == 0)
      == :late
  }

  expect call.phones[0].sent == numbers(50, 199) and call.phones[0].fillers == 100
  expect call.relay.missing().size == 349
}

test "a jump of over 500 is taken at its second packet, and the first is then missing" {
  var call = after_seconds(1)
  expect call.offer(650) == (:too_far, []) and call.offer(651) == (:newest, [551])
  expect call.relay.missing() == numbers(150, 650)
  expect call.offer(650) == (:late, [550])
}

test "a stray isn't confirmed by its own copy, or after another packet" {
  var call = after_seconds(1)
  expect call.offer(1150) == (:too_far, []) and call.offer(1150) == (:too_far, [])
  expect call.offer(150) == (:newest, [50]) and call.offer(1151) == (:too_far, [])

  // Even a true copy comes between the two.
  expect call.offer(150) == (:duplicate, []) and call.offer(1152) == (:too_far, [])
}

test "over twenty packets that are too far, with nothing new, are taken for a restart" {
  (count, arrival) = each((20, Arrival.too_far), (21, Arrival.newest))
  var call = after_seconds(1)
  call.relay.check_links()
  for _ in 0..count { expect call.offer(9000).0 == :too_far }
  call.relay.check_links()
  expect call.offer(9000).0 == arrival
}

// A stray may be any distance from the stream but the 500 numbers ahead of it, and may be of any
// layer and size, or a safe point.
test "lone strays change nothing that a listener is sent, or can ask for" (seed: u16) {
  var rng = random.new(seed), calm = Call(), pestered = Call()
  for _ in 0..40 {
    packets = rng.between(1, 40)
    calm.stream(packets)
    pestered.stream(packets)
    if not calm.phones[0].sent.is_empty() {
      calm.report()
      pestered.report()
    }

    ahead = if rng.chance(0.3) { 501 } else { rng.between(501, 65_535) }
    stray = calm.next +% u16(ahead - 1)
    pestered.push(stray, Layer.all[rng.below(3)], rng.below(2000), is_safe_point: rng.chance(0.5))
    expect pestered.phones[0].sent == calm.phones[0].sent and pestered.relay.missing().is_empty()
    expect pestered.relay.cost(:detail) == calm.relay.cost(:detail)
    expect pestered.ask_for(0) == calm.ask_for(0)
  }
}
