// A check of the links drops to sound a listener whose reports have stopped, but not one who's only
// far away, or whose source has paused.

import random
import relay { Layer, Relay }
import ./call { Call, in_either_order, on_detail, on_links }
import ./link { Link }

// As `run` does, but with no report for a lag that's none or has no packet to name. The links are
// checked after the report of every so many seconds.
fn Call.run_with_checks(edit self, lags: [Size?], seconds_per_check: Size = 5) -> Text {
  var tops = Text()
  for lag in lags {
    if lag is some(rounds) and rounds < @phones[0].rounds.size { @report(rounds) }
    if @streamed % (seconds_per_check * 150) == 0 { @relay.check_links() }
    tops.add(@stream_seconds())
  }

  tops
}

fn steady(lag: Size?, seconds: Size) -> List<Size?> { List.filled(seconds, lag) }

test "a perfect link that's six seconds away keeps detail until its reports stop" {
  var call = Call(Relay(lag_limit: each(25, none)))
  expect call.stream_seconds() + call.run_with_checks(steady(300, 600))
    == "s".repeat(8) + "p".repeat(8) + "d".repeat(585)
  expect call.run_with_checks(steady(none, 6)) == "ddddss"
}

test "a long delay that begins later is still taken for silence" {
  var call = Call(Relay(lag_limit: none))
  growing = List.filled_by(16, i => some(Size(min(25 * (i + 1), 300))))
  expect call.stream_seconds() + call.run_with_checks(steady(0, 20) + growing)
    == "sspp" + "d".repeat(31) + "ss"
}

// The history holds 682 packets of sound, and each delay may wander by 25 from where it began.
test "no delay that was there from the start costs a layer, however often the links are checked" (
  seed: u16,
) {
  var rng = random.new(seed)
  delay = 50 * rng.below(13) + rng.below(25)
  lags = List.filled_by(50, second => {
    some(Size(if 50 * second <= delay { delay } else { delay + rng.below(26) }))
  })

  var call = Call(Relay(lag_limit: each(25, none)))
  tops = call.stream_seconds() + call.run_with_checks(lags, seconds_per_check: rng.between(1, 8))
  expect tops.ends_with("d") and not ["dp", "ds", "ps"].any(drop => tops.contains(drop))
}

test "a delay is steady up to 25 above the first report's, and only inside the history" {
  (first, later, top) = each((300, 325, "d"), (300, 326, "s"), (682, 682, "d"), (683, 683, "s"))
  var call = Call(Relay(lag_limit: none))
  call.relay.move(0, :detail)
  expect call.stream_seconds(16) == "d".repeat(16)
  tops = call.run_with_checks(steady(Size(first), 1) + steady(Size(later), 9))
  expect tops == "d".repeat(9) + top
}

test "a phone that stops reporting drops to sound, and climbs back when it starts again" {
  var call = on_detail(on_links([150, 150]))
  call.report()
  for _ in 0..2 {
    call.stream_seconds()
    expect call.relay.top_layer(1) == :detail
    call.relay.report(0, call.phones[0].latest)
    call.relay.check_links()
  }

  expect call.stream_seconds() + call.run([0; 12]) == "ddddddddddddd"
  expect call.phones[1].tops.last_bytes(13) == "sssppppppppdd"
}

test "a layer that chokes off a phone's reports is tried less and less often" {
  var call = on_links([60])
  call.phones[0].chokes = true
  expect call.stream_seconds() + call.run_with_checks(steady(0, 49))
    == "ssppppppppsssssssssppppppsssssssssssssssssssssssss"
}

test "however an overload shows, a phone soon spends most of its time on the layers that fit" {
  (room, fitting) = each((50, "s"), (75, "s"), (100, "p"), (125, "p"), (150, "d"))
  var call = on_links([room])
  call.phones[0].chokes = each(false, true)
  tops = call.stream_seconds() + call.run_with_checks(steady(0, 249))
  expect tops[50..].count(fitting) >= 170
}

test "a phone that keeps repeating an old report counts as silent" {
  var call = on_detail(on_links([150]))
  call.phones[0].room = 0
  for _ in 0..2 {
    expect call.run([0, 0]) == "dd"
    call.relay.check_links()
  }

  expect call.run([0, 0]) == "ss"
}

test "a pause in the stream isn't silence, even if its last packet was lost" {
  var call = on_detail(on_links([149]))
  call.report()
  for _ in 0..3 { call.relay.check_links() }
  expect call.stream_seconds() + call.run([0]) == "dd"
}

// The stream pauses over one check of the links, and comes back too soon before the next for the
// phone to have reported it.
fn Link.pause_until_a_check(edit self) {
  @relay.check_links()
  @relay.report(0, @report)
  @stream(2)
  @relay.check_links()
  @stream(1)
}

test "a phone that lost the last packet before a pause isn't silent when the stream comes back" {
  var link = Link()
  link.climb()
  link.stream(100)
  link.stream(1, is_link_up: false)
  link.pause_until_a_check()
  expect link.relay.top_layer(0) == :detail
}

test "a phone isn't silent if its last numbers before a pause were the source's loss" {
  var link = Link()
  link.climb(:picture)

  // The phone has the picture, so it isn't sent the one packet that shows the loss.
  link.lose_at_source(30)
  link.stream(1, layer: :detail)
  link.pause_until_a_check()
  expect link.relay.top_layer(0) == :picture
}

test "silence costs a phone nothing while the stream is paused" {
  var link = Link()
  link.climb()
  link.stream(100, is_link_up: false)
  for _ in 0..3 { link.relay.check_links() }
  expect not link.relay.wants_safe_point()
}

test "silence takes twenty unreported packets, whatever the source lost earlier" {
  // A phone whose first report of these packets comes after the check is still keeping up.
  (unreported, reports_before_check, top) =
    each((19, true, Layer.detail), (20, true, Layer.sound), (20, false, Layer.detail))
  var link = Link()
  link.climb()
  link.lose_at_source(100)
  link.stream(50)
  if reports_before_check { link.relay.report(0, link.report) }
  link.stream(unreported, is_link_up: false)
  link.pause_until_a_check()
  expect link.relay.top_layer(0) == top
}

// The source does a few things, or none: it sends, loses or resends packets of any layer.
fn Link.run_source(edit self, edit rng: random.Rng) {
  for _ in 0..rng.below(4) {
    match rng.below(5) {
      0..=2 => @stream(rng.between(1, 30), layer: Layer.all[rng.below(3)])
      3 => @lose_at_source(u16(rng.below(61)))
      else => @resend_missing()
    }
  }
}

test "a phone that reports all it gets between every two checks is never silent" (seed: u16) {
  var rng = random.new(seed)
  var link = Link(each(1, 2048))
  link.climb(each(:picture, :detail))
  unlucky_round = rng.below(16)
  for round in 0..8 {
    before = link.top()
    link.run_source(edit rng)
    link.relay.report(0, link.report)
    link.run_source(edit rng)
    if round == unlucky_round {
      link.stream(1)
      link.stream(1, is_link_up: false)
    }

    link.relay.check_links()
    expect link.top() >= before
  }

  link.stream(1)
  expect link.top() > 0
}

test "a phone that leaves twenty packets of sound unreported for a whole check is silent" (
  seed: u16,
) {
  var rng = random.new(seed)
  var link = Link(each(1, 2048))
  link.climb(each(:picture, :detail))
  link.run_source(edit rng)
  link.stream(20)
  link.run_source(edit rng)
  link.relay.check_links()
  link.stream(1)
  link.relay.check_links()
  link.stream(1)
  expect link.relay.top_layer(0) == :sound
}

test "silence lengthens the wait for the layer being sent, and not for one still to be tried" {
  var call = in_either_order()
  call.stream_seconds()
  expect call.run([0, 0, 0]) == "spp"
  call.report(0)
  expect call.relay.wants_safe_point()

  call.has_safe_points = false
  for _ in 0..2 {
    expect call.stream_seconds() == "p"
    call.relay.check_links()
  }

  call.has_safe_points = true
  expect call.stream_seconds() + call.run([0; 9]) == "sssssssssp"
}

test "silence costs a layer that a move gave, and lengthens its wait" {
  var call = Call()
  call.relay.move(0, :detail)
  for _ in 0..2 {
    expect call.stream_seconds() == "d"
    call.relay.check_links()
  }

  expect call.stream_seconds() + call.run([0; 11]) == "sssppppppppd"
}

test "silence lengthens the wait for a layer that's over budget" {
  var call = on_detail()
  call.relay.check_links()
  call.stream_seconds()
  call.relay.set_budget(0, 9000)
  call.relay.check_links()
  expect call.stream_seconds() == "s"
  call.relay.set_budget(0, none)
  expect call.run([0; 11]) == "ssppppppppd"
}

test "a phone that lost everything up to a drop is silent, unless it reports before the check" {
  (reports_first, top) = each((true, "p"), (false, "s"))
  var call = on_detail()
  call.phones[0].room = 0
  expect call.run_with_checks(steady(0, 1) + steady(none, 8)) == "d".repeat(9)
  call.relay.move(0, :picture)
  call.phones[0].room = none
  expect call.stream_seconds() == "p"

  if reports_first { call.report() }
  call.relay.check_links()
  if not reports_first { call.report() }
  expect call.stream_seconds() == top
}
