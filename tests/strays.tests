// A packet whose number is far ahead may be a stray, or the first after an outage at the source.

import relay { Arrival }
import ./call { Call }

// Streams so many seconds from the source's number 0, with a report after each.
fn after_seconds(seconds: Size) -> Call {
  var call = Call()
  call.next = 0
  for _ in 0..seconds {
    call.stream_seconds()
    call.report()
  }

  call
}

// Pushes a packet of sound. Returns what became of it, and the listener's numbers for what it sent.
fn Call.offer(edit self, sequence: u16) -> (Arrival, List<u16>) {
  before = @sent.size
  arrival = @push(sequence, :sound, 20)
  (arrival, copy @sent[before..])
}

test "a delayed packet from before a restart disturbs nobody" {
  var call = after_seconds(6)
  call.relay.restart_source()
  call.next = 60_000
  call.stream_seconds()
  expect call.offer(750).1.is_empty() and call.relay.missing().is_empty()
  expect call.offer(60_150) == (:newest, [750])
}

test "a packet that's 33,000 behind leaves the history as it was" {
  var call = after_seconds(1)
  expect call.offer(u16.wrap(149 - 33_000)).1.is_empty()
  expect call.ask_for(0) == "resent" and call.offer(150) == (:newest, [50])
}
