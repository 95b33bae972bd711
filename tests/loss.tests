// Loss before the relay and loss on a listener's link both leave gaps in that listener's numbers.
// These tests check that the link is blamed for all of its own, and for none of the source's.

import random
import relay { Report }
import ./call { on_links }
import ./link { Link }

test "a report that lags behind a lossy source still shows the link's own loss" {
  // With the shorter history, the number that's reported has expired.
  var link = Link(each(2048, 40))
  link.climb()
  link.stream(30, is_link_up: false)
  link.stream(70)
  lagging = link.report

  link.stream(50)
  link.lose_at_source(30)
  link.stream(5)
  expect link.hand_in(lagging) == -1
}

test "the source's loss after a lagging report isn't held against the link in the next" {
  var link = Link(each(2048, 40))
  link.climb()
  link.stream(100)
  lagging = link.report

  link.stream(50)
  link.lose_at_source(30)
  link.stream(5)
  expect link.hand_in(lagging) == 0
  link.stream(50)
  expect link.hand_in(link.report) == 0
}

test "the source's loss from before a phone joined doesn't hide the phone's own" {
  var link = Link(each(2048, 40))
  link.stream(1)
  link.lose_at_source(30)
  link.stream(1)

  link.relay.join(0)
  link.stream(30, is_link_up: false)
  link.stream(70)
  expect link.hand_in(link.report) == 0

  // That report wasn't clean, so it takes two more to climb.
  for step in [0, 1] {
    link.stream(50)
    expect link.hand_in(link.report) == step
  }
}

test "the source's old losses don't hide a link's own after a drop, however short the history" {
  var link = Link(each(2048, 5))
  link.stream(1)
  link.lose_at_source(500)
  link.stream(1)
  link.climb()

  // The second report spans the first drop, so it isn't judged.
  for step in [-1, 0, -1] {
    link.stream(30, is_link_up: false)
    link.stream(70)
    lagging = link.report
    link.stream(10)
    expect link.hand_in(lagging) == step
  }
}

test "late packets from before a phone joined aren't held against its link" {
  var link = Link()
  link.stream(1)
  link.lose_at_source(30)
  link.stream(1)
  link.climb()

  link.resend_missing()
  link.stream(50)
  expect link.hand_in(link.report) == 0
}

test "packets that are resent while a report is on its way aren't held against the link" {
  var link = Link()
  link.climb()
  link.lose_at_source(30)
  link.stream(50)
  on_its_way = link.report

  link.resend_missing()
  expect link.hand_in(on_its_way) == 0
  link.stream(50)
  expect link.hand_in(link.report) == 0
}

test "the source's loss isn't held against the link when a report is older than the history" {
  var link = Link(40)
  link.climb()
  link.stream(100)
  lagging = link.report

  link.lose_at_source(30)
  link.stream(50)
  expect link.hand_in(lagging) == 0
  link.stream(50)
  expect link.hand_in(link.report) == 0
}

// With a limit on lag it may, since a slow report looks like a slow link.
test "a perfect link never loses a layer, whatever the source loses and however reports lag" (
  seed: u16,
) {
  var rng = random.new(seed)
  var link = Link(each(1, 30, 100, 2048), lag_limit: none), on_their_way = Deque<Report>()
  for _ in 0..rng.below(4) {
    link.stream(1)
    link.lose_at_source(u16(rng.below(61)))
  }

  link.stream(1)
  link.climb()
  link.is_link_slow = each(false, true)
  for _ in 0..60 {
    match rng.below(15) {
      0..=3 => link.stream(rng.below(61))
      4..=5 => link.lose_at_source(u16(rng.below(61)))
      6..=7 => on_their_way.push_back(link.report)
      8..=10 => if on_their_way.pop_front() is some(report) { expect link.hand_in(report) == 0 }
      11..=12 => link.receive(rng.below(121))
      13 => link.resend_missing()
      else => for sequence in link.relay.missing() {
        if rng.chance(0.5) { link.push(sequence, is_link_up: true) }
      }
    }
  }
}

test "late packets don't hide a link's own loss" (seed: u16) {
  var rng = random.new(seed)
  var link = Link(each(40, 2048))
  link.climb()

  // The link loses 20 packets in each round, and the source sends up to 35 of them late.
  for _ in 0..4 {
    link.stream(20, is_link_up: false)
    link.lose_at_source(u16(rng.below(36)))
    link.stream(1)
    link.resend_missing()
    link.stream(rng.below(40))
    report = link.report

    link.stream(rng.below(50))
    _ = link.hand_in(report)
  }

  expect link.top() < 2
}

test "loss before the relay costs nobody a layer, however short the history" {
  var call = on_links([150], capacity: each(1, 2048))
  call.loses_sound_every = 3
  expect call.stream_seconds() + call.run([0; 9]) == "ssppdddddd"
}
