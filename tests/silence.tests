// A listener's reports may keep coming, though they're further behind than one check of the links.

import relay { Relay }
import ./call { Call }

// Streams a second for each lag, and then makes that report, if there's a packet for it to name.
// The links are checked after every fifth. Returns the top layers of those seconds.
fn Call.run_with_checks(edit self, lags: [Size?]) -> Text {
  var tops = Text()
  for lag in lags {
    tops.add(@stream_seconds())
    if lag is some(rounds) and rounds < @rounds.size { @report(rounds) }
    if @streamed % (5 * 150) == 0 { @relay.check_links() }
  }

  tops
}

fn steady(lag: Size?, seconds: Size) -> List<Size?> { List.filled(seconds, lag) }

test "a perfect link that's six seconds away keeps detail until its reports stop" {
  var call = Call(Relay(lag_limit: each(25, none)))
  expect call.run_with_checks(steady(300, 600)) == "s".repeat(8) + "p".repeat(8) + "d".repeat(584)
  expect call.run_with_checks(steady(none, 7)) == "dddddss"
}

test "a long delay that begins later is still taken for silence" {
  var call = Call(Relay(lag_limit: none))
  growing = List.filled_by(16, i => some(Size(min(25 * (i + 1), 300))))
  expect call.run_with_checks(steady(0, 20) + growing) == "sspp" + "d".repeat(31) + "s"
}
