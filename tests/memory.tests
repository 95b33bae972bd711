import relay { Packet, Relay }
import sim

fn push_some(edit relay: Relay<Int>, from: u16, count: u16) {
  payload = [u8(7); 1000]
  for sequence in from..from + count {
    relay.push(Packet { sequence: u16(sequence), layer: :sound, payload }, (_, _) => {})
  }
}

fn relay_with(listeners: Size) -> Relay<Int> {
  var relay = Relay<Int>.new(64)
  for id in 0..listeners { relay.join(id) }
  relay
}

test "packets take the same memory with five hundred listeners as with none" {
  var empty = relay_with(0), crowded = relay_with(500)
  alone = sim.bytes_allocated(() => push_some(edit empty, 0, 64))
  expect 64_000 <= alone < 2 * 64_000
  expect sim.bytes_allocated(() => push_some(edit crowded, 0, 64)) == alone
}

test "once the history is full, forwarding and repairing allocate nothing" {
  var relay = relay_with(500)
  push_some(edit relay, 0, 200)
  expect sim.bytes_allocated(() => push_some(edit relay, 200, 200)) == 0
  expect sim.bytes_allocated(() => { _ = relay.repair(7, 390) }) == 0
}
