// A listener's reports may keep coming, though they're further behind than one check of the links.

import random
import relay { Relay }
import ./call { Call }

// Streams a second for each lag, and then makes that report, if there's a packet for it to name.
// The links are checked after every so many. Returns the top layers of those seconds.
fn Call.run_with_checks(edit self, lags: [Size?], seconds_per_check: Size = 5) -> Text {
  var tops = Text()
  for lag in lags {
    tops.add(@stream_seconds())
    if lag is some(rounds) and rounds < @rounds.size { @report(rounds) }
    if @streamed % (seconds_per_check * 150) == 0 { @relay.check_links() }
  }

  tops
}

fn steady(lag: Size?, seconds: Size) -> List<Size?> { List.filled(seconds, lag) }

test "a perfect link that's six seconds away keeps detail until its reports stop" {
  var call = Call(Relay(lag_limit: each(25, none)))
  expect call.run_with_checks(steady(300, 600)) == "s".repeat(8) + "p".repeat(8) + "d".repeat(584)
  expect call.run_with_checks(steady(none, 7)) == "dddddss"
}

test "a long delay that begins later is still taken for silence" {
  var call = Call(Relay(lag_limit: none))
  growing = List.filled_by(16, i => some(Size(min(25 * (i + 1), 300))))
  expect call.run_with_checks(steady(0, 20) + growing) == "sspp" + "d".repeat(31) + "s"
}

// The history holds 682 packets of sound, and each delay may wander by 25 from where it began.
test "no delay that was there from the start costs a layer, however often the links are checked" (
  seed: u16,
) {
  var rng = random.new(seed)
  delay = 50 * rng.below(13) + rng.below(25)
  lags = List.filled_by(50, second => {
    some(Size(if 50 * second <= delay { delay } else { delay + rng.below(26) }))
  })

  var call = Call(Relay(lag_limit: each(25, none)))
  tops = call.run_with_checks(lags, seconds_per_check: rng.between(1, 8))
  expect tops.ends_with("d") and not ["dp", "ds", "ps"].any(drop => tops.contains(drop))
}

test "a delay is steady up to 25 above the first report's, and only inside the history" {
  (first, later, top) = each((300, 325, "d"), (300, 326, "s"), (682, 682, "d"), (683, 683, "s"))
  var call = Call(Relay(lag_limit: none))
  call.relay.move(0, :detail)
  call.stream_seconds(15)
  tops = call.run_with_checks(steady(Size(first), 1) + steady(Size(later), 10))
  expect tops == "d".repeat(10) + top
}
