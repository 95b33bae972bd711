// Each listener is sent their own layers under their own numbers, in whatever order packets come.

import random
import relay { Layer, Packet, Relay }
import ./transcript { play, relay_with }

test "each listener gets their own layers, numbered without gaps" {
  var relay = relay_with([("ann", :sound), ("bo", :picture), ("cy", :detail)])
  expect play(edit relay, 10, :picture, is_safe_point: true) == "bo 0=10, cy 0=10"
  expect play(edit relay, 11, :detail) == "cy 1=11"
  expect play(edit relay, 12, :sound) == "ann 0=12, bo 1=12, cy 2=12"
}

test "a switch waits for a safe point, both up and down" {
  var relay = relay_with([("ann", :picture)])
  expect relay.wants_safe_point()
  expect play(edit relay, 0, :picture) == ""
  expect play(edit relay, 1, :picture, is_safe_point: true) == "ann 0=1"
  expect relay.top_layer("ann") == :picture and not relay.wants_safe_point()

  relay.move("ann", :sound)
  expect play(edit relay, 2, :picture) == "ann 1=2"
  expect play(edit relay, 3, :picture, is_safe_point: true) == ""
  expect play(edit relay, 4, :sound) == "ann 2=4"
}

test "a late packet takes the number that was left for it, or a filler does" {
  var relay = relay_with([("ann", :sound), ("bo", :picture)])
  expect play(edit relay, 0, :sound, is_safe_point: true) == "ann 0=0, bo 0=0"
  expect play(edit relay, 2, :sound) == "ann 2=2, bo 2=2"
  relay.join("cy")
  expect play(edit relay, 1, :picture) == "ann 1=filler, bo 1=1"
  expect play(edit relay, 1, :picture) == ""
}

test "push says what became of each packet" {
  var relay = Relay<Text>.new(4)
  arrivals = [10, 12, 11, 11, 12, 9, 20, 16, 17].map(sequence => {
    relay.push(Packet { sequence: u16(sequence), layer: :sound, payload: [] }, (_, _) => {})
  })

  expect arrivals
    == [:newest, :newest, :late, :duplicate, :duplicate, :too_old, :newest, :too_old, :late]
}

test "a safe point that comes late switches nobody" {
  var relay = relay_with([("ann", :picture)])
  expect play(edit relay, 0, :sound) == "ann 0=0"
  expect play(edit relay, 2, :picture) == ""
  expect play(edit relay, 1, :picture, is_safe_point: true) == "ann 1=filler"
  expect relay.top_layer("ann") == :sound and relay.wants_safe_point()
}

test "the source's numbers and a listener's each wrap in their own time" {
  var relay = Relay<Text>.new()
  relay.join("ann", first_sequence: 65_534)
  expect play(edit relay, 65_535, :sound) == "ann 65534=65535"
  expect play(edit relay, 0, :sound) == "ann 65535=0"
  expect play(edit relay, 1, :sound) == "ann 0=1"
}

test "a listener who leaves is sent nothing, and comes back as a newcomer" {
  var relay = relay_with([("ann", :detail)])
  expect relay.join("ann") fails :already_joined
  expect relay.leave("ann") and not relay.leave("ann")
  expect relay.top_layer("ann") is none and play(edit relay, 0, :sound) == ""

  relay.join("ann")
  expect play(edit relay, 1, :sound, is_safe_point: true) == "ann 0=1"
  expect relay.top_layer("ann") == :sound
}

// This looks only at what a listener ends up with, and not at how the relay or the model got there.
test "however the source's packets are reordered, a listener ends up with a whole stream" (
  seed: u16,
) {
  var rng = random.new(seed)
  count = 120
  layers = List.filled_by(count, _ => Layer.all[rng.below(3)])

  // The first packet comes first. The others are up to 8 places out, and some come twice.
  var arrivals = List.filled_by(count, n => (if n == 0 { -1 } else { n + rng.below(9) }, n))
  for n in 0..count by 12 { arrivals.push((n + rng.below(30), n)) }
  arrivals.sort()

  var relay = relay_with([("ann", :sound)], capacity: 200), got = Map<u16, Int?>()
  for (_, n) in arrivals {
    if rng.chance(0.2) { relay.move("ann", Layer.all[rng.below(3)]) }
    payload = [u8(n)]
    packet = Packet {
      sequence: u16.wrap(n - 50),
      layer: layers[n],
      payload,
      is_safe_point: n % 10 == 0,
    }

    relay.push(packet, (_, delivery) => {
      expect not got.has(delivery.sequence())
      got[delivery.sequence()] = if delivery is :packet(sent) { Int(sent.payload[0]) } else { none }
    })
  }

  // There are no gaps, the order is the source's, and each number is repaired with its own packet.
  var played = List<Int>()
  for number in 0..got.size {
    expect got.has(u16(number))
    n = got[u16(number)] else continue
    played.push(n)
    relay.repair("ann", u16(number), answer => {
      expect answer is :resend(original, _) | :given_up(original, _)
        and original == u16.wrap(n - 50)
    })
  }

  expect played.is_sorted()

  // All the sound is there. Between two safe points, a packet comes with all of its own layer and
  // all of those beneath it.
  for n in 0..count {
    if layers[n] == :sound { expect played.has(n) }
    if not played.has(n) { continue }
    for other in n - n % 10..n - n % 10 + 10 {
      if Int(layers[other]) <= Int(layers[n]) { expect played.has(other) }
    }
  }
}
