// A listener asks the relay for a number again, and the relay asks the source for what it never
// had.

import relay { Packet }
import ./transcript { ask, play, relay_with }

test "one number leads to a different original for each listener" {
  var relay = relay_with([("ann", :sound), ("bo", :picture)])
  _ = play(edit relay, 10, :picture, is_safe_point: true)
  _ = play(edit relay, 11, :sound)
  expect ask(edit relay, "ann", 0) == "0=11 from 11" and ask(edit relay, "bo", 0) == "0=10 from 10"
  expect ask(edit relay, "ann", 1) == "never sent"
    and ask(edit relay, "ann", 65_535) == "never sent"
  expect ask(edit relay, "cy", 0) fails :not_joined
}

test "a repair reaches back across a switch, and says if its layer has been given up" {
  var relay = relay_with([("ann", :detail)])
  _ = play(edit relay, 10, :detail, is_safe_point: true)
  relay.move("ann", :sound)
  _ = play(edit relay, 11, :detail, is_safe_point: true)
  _ = play(edit relay, 12, :sound)
  expect ask(edit relay, "ann", 0) == "0=10 from 10, given up"
  expect ask(edit relay, "ann", 1) == "1=12 from 12"
}

test "a repair of a packet that the relay never had names the source's number" {
  var relay = relay_with([("ann", :sound)])
  _ = play(edit relay, 10, :sound)
  _ = play(edit relay, 12, :sound)
  expect ask(edit relay, "ann", 1) == "missing 11" and relay.missing() == [11]
  _ = play(edit relay, 11, :detail)
  expect ask(edit relay, "ann", 1) == "1=filler from 11" and relay.missing().is_empty()
}

test "a repair never gets the packet that took over its slot" {
  var relay = relay_with([("ann", :sound)], capacity: 2)
  for sequence in 0..3 { _ = play(edit relay, u16(sequence), :sound) }
  expect ask(edit relay, "ann", 0) == "expired" and ask(edit relay, "ann", 1) == "1=1 from 1"
}

test "all of the largest history can be repaired, after the numbers have wrapped" {
  var relay = relay_with([("ann", :sound)], capacity: 32_768)
  for n in 0..70_000 {
    relay.push(Packet { sequence: u16.wrap(n + 9), layer: :sound, payload: [] }, (_, _) => {})
  }

  for n in 70_000 - 32_768..70_000 {
    expect ask(edit relay, "ann", u16.wrap(n)) == "{u16.wrap(n)}= from {u16.wrap(n + 9)}"
  }

  expect ask(edit relay, "ann", u16.wrap(70_000)) == "never sent"
}

test "a packet that the relay asked for isn't taken for a new one when it comes" {
  var relay = relay_with([("ann", :sound)], capacity: 32_768)
  for sequence in 0..=32_768 {
    if sequence != 1 { _ = play(edit relay, u16(sequence), :sound) }
  }

  asked = relay.missing()
  for sequence in 32_769..32_800 { _ = play(edit relay, u16(sequence), :sound) }
  for sequence in asked { _ = play(edit relay, sequence, :sound) }
  expect ask(edit relay, "ann", 32_799) == "32799=32799 from 32799"
  expect relay.missing().is_empty()
}

test "a hole is asked for until it's 16,384 packets old, and can be filled after that" {
  var relay = relay_with([("ann", :sound)], capacity: 32_768)
  _ = play(edit relay, 0, :sound)
  for sequence in [u16(16_384), 16_385] { _ = play(edit relay, sequence, :sound) }
  expect relay.missing().first() == 2
  expect ask(edit relay, "ann", 1) == "expired" and ask(edit relay, "ann", 2) == "missing 2"
  expect play(edit relay, 1, :sound) == "ann 1=1"
}
