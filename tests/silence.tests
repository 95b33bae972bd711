// A listener's reports may keep coming, though they're further behind than one check of the links.

import random
import relay { Relay }
import ./call { Call, on_detail, on_links }

// As `run` does, but with no report for a lag that's none or has no packet to name. The links are
// checked after the report of every so many seconds.
fn Call.run_with_checks(edit self, lags: [Size?], seconds_per_check: Size = 5) -> Text {
  var tops = Text()
  for lag in lags {
    if lag is some(rounds) and rounds < @phones[0].rounds.size { @report(rounds) }
    if @streamed % (seconds_per_check * 150) == 0 { @relay.check_links() }
    tops.add(@stream_seconds())
  }

  tops
}

fn steady(lag: Size?, seconds: Size) -> List<Size?> { List.filled(seconds, lag) }

test "a perfect link that's six seconds away keeps detail until its reports stop" {
  var call = Call(Relay(lag_limit: each(25, none)))
  expect call.stream_seconds() + call.run_with_checks(steady(300, 600))
    == "s".repeat(8) + "p".repeat(8) + "d".repeat(585)
  expect call.run_with_checks(steady(none, 6)) == "ddddss"
}

test "a long delay that begins later is still taken for silence" {
  var call = Call(Relay(lag_limit: none))
  growing = List.filled_by(16, i => some(Size(min(25 * (i + 1), 300))))
  expect call.stream_seconds() + call.run_with_checks(steady(0, 20) + growing)
    == "sspp" + "d".repeat(31) + "ss"
}

// The history holds 682 packets of sound, and each delay may wander by 25 from where it began.
test "no delay that was there from the start costs a layer, however often the links are checked" (
  seed: u16,
) {
  var rng = random.new(seed)
  delay = 50 * rng.below(13) + rng.below(25)
  lags = List.filled_by(50, second => {
    some(Size(if 50 * second <= delay { delay } else { delay + rng.below(26) }))
  })

  var call = Call(Relay(lag_limit: each(25, none)))
  tops = call.stream_seconds() + call.run_with_checks(lags, seconds_per_check: rng.between(1, 8))
  expect tops.ends_with("d") and not ["dp", "ds", "ps"].any(drop => tops.contains(drop))
}

test "a delay is steady up to 25 above the first report's, and only inside the history" {
  (first, later, top) = each((300, 325, "d"), (300, 326, "s"), (682, 682, "d"), (683, 683, "s"))
  var call = Call(Relay(lag_limit: none))
  call.relay.move(0, :detail)
  expect call.stream_seconds(16) == "d".repeat(16)
  tops = call.run_with_checks(steady(Size(first), 1) + steady(Size(later), 9))
  expect tops == "d".repeat(9) + top
}

test "a phone that stops reporting drops to sound, and climbs back when it starts again" {
  var call = on_detail(on_links([150, 150]))
  call.report()
  for _ in 0..2 {
    call.stream_seconds()
    expect call.relay.top_layer(1) == :detail
    call.relay.report(0, call.phones[0].latest)
    call.relay.check_links()
  }

  expect call.stream_seconds() + call.run([0; 12]) == "ddddddddddddd"
  expect call.phones[1].tops.last_bytes(13) == "sssppppppppdd"
}

test "a layer that chokes off a phone's reports is tried less and less often" {
  var call = on_links([60])
  call.phones[0].chokes = true
  expect call.stream_seconds() + call.run_with_checks(steady(0, 49))
    == "ssppppppppsssssssssppppppsssssssssssssssssssssssss"
}

test "however an overload shows, a phone soon spends most of its time on the layers that fit" {
  (room, fitting) = each((50, "s"), (75, "s"), (100, "p"), (125, "p"), (150, "d"))
  var call = on_links([room])
  call.phones[0].chokes = each(false, true)
  tops = call.stream_seconds() + call.run_with_checks(steady(0, 249))
  expect tops[50..].count(fitting) >= 170
}

test "a phone that keeps repeating an old report counts as silent" {
  var call = on_detail(on_links([150]))
  call.phones[0].room = 0
  for _ in 0..2 {
    expect call.run([0, 0]) == "dd"
    call.relay.check_links()
  }

  expect call.run([0, 0]) == "ss"
}

test "a pause in the stream isn't silence, even if its last packet was lost" {
  var call = on_detail(on_links([149]))
  call.report()
  for _ in 0..3 { call.relay.check_links() }
  expect call.stream_seconds() + call.run([0]) == "dd"
}
