// A listener who loses nothing, and whose reports lag by as much as a test says.

import relay { Relay }
import ./call { Call, in_either_order, on_detail }

fn from_detail(lags: List<Size>) -> Text {
  var call = on_detail(in_either_order())
  call.run(lags)
}

// It takes two reports over the limit, and growth. The share that got through says what's kept.
test from_detail {
  [10, 20, 30, 40]     => "dddp"
  [26, 27]             => "dp"
  [25, 26, 26]         => "ddd"
  [40, 0]              => "dd"
  [40, 35, 30, 25]     => "dddd"
  [30, 55]             => "dp"
  [30, 56]             => "ds"
  [30, 55, 70, 80, 81] => "dppps"
}

test "the caller may give another limit on lag, or none" {
  var call = on_detail(in_either_order(Relay(lag_limit: each(30, none))))
  expect call.run([10, 20, 30, 40]) == "dddd"
}

test "with no limit, a lag that goes on growing costs nothing" {
  var call = on_detail(in_either_order(Relay(lag_limit: none)))
  expect call.run(List.filled_by(15, i => 10 * (i + 1))) == "d".repeat(15)
}

test "lag from before a drop costs no more, and the wait to try again is as long as for loss" {
  var call = on_detail(in_either_order())
  expect call.run([30, 55, 70, 80, 60, 40]) == "dppppp"
  expect call.run([20; 8]) == "pppppppd"
}

test "a report that's behind earns nothing, and ends a run of clean ones" {
  var call = in_either_order()
  call.stream_seconds()
  expect call.run([0, 30, 30, 0, 0]) == "ssssp"
}

test "packets that never reached the relay aren't lag" {
  var call = on_detail(in_either_order())
  for jump in [u16(500), 1000] {
    first = call.next +% jump
    for sequence in [first, first +% 1] { call.push(sequence, :sound, 20) }
    expect call.run([0]) == "d"
  }
}

test "reports that are too small to judge loss by count for lag at once" {
  var call = on_detail(in_either_order())
  call.stream_seconds()
  call.report(30)

  // Each of these shows one more round, and the last comes two packets of sound later.
  call.report(29)
  for _ in 0..2 { call.push(call.next, :sound, 20) }
  expect not call.relay.wants_safe_point()
  call.report(28)
  expect call.relay.wants_safe_point()
}

test "a report that shows nothing newer neither makes nor breaks a pair that are behind" {
  var call = on_detail(in_either_order())
  expect call.run([30]) == "d"
  call.report(each(80, 90))
  expect not call.relay.wants_safe_point()
  expect call.run([40]) == "p"
}

test "a report that's behind withdraws a climb, and doesn't lengthen the wait for it" {
  var call = in_either_order()
  call.stream_seconds()
  expect call.run([0]) == "s"
  call.report(0)
  call.has_safe_points = false
  call.stream_seconds()
  call.has_safe_points = true
  expect call.relay.wants_safe_point()
  expect call.run([30, 0, 0]) == "ssp"
}

// Just after a drop, says how many clean reports it takes to bring detail back. The first report
// spans the drop, so it isn't judged.
fn Call.reports_until_detail(edit self) -> Int {
  _ = @run([0])
  for count in 1..=200 {
    if @run([0]) == "d" { return count }
  }

  panic("detail never came back")
}

test "a report that's behind shortens no wait" {
  (lag, wait) = each((25, 4 * (8 - 4)), (26, 4 * (8 - 1)))
  var call = on_detail(in_either_order())
  expect call.run([30, 40]) == "dp" and call.reports_until_detail() == 8
  expect call.run([lag, lag, lag, 0, 40, 50]) == "dddddp"
  expect call.reports_until_detail() == wait
}

test "the loss in a report that's behind counts as in any other" {
  var call = on_detail(in_either_order())
  call.lose(7, lag: 30)
  expect call.run([30]) == "p"
}

test "a report that's behind and has no loss ends a run of light loss" {
  var call = on_detail(in_either_order())
  for (lag, lost) in [(0, 5), (0, 5), (0, 5), (0, 5), (30, 0), (0, 10)] {
    call.lose(u32(lost), lag)
    expect call.run([lag]) == "d"
  }
}

test "loss and lag in one report lengthen the wait once, and leave the lower of their layers" {
  (lag, lost, top) = each((40, 30, "p"), (40, 100, "s"), (56, 10, "s"))
  var call = on_detail(in_either_order())
  expect call.run([30]) == "d"
  call.lose(u32(lost), lag)
  expect call.run([lag]) == top

  // From sound, the picture takes two reports first.
  expect call.reports_until_detail() == if top == "p" { 8 } else { 10 }
}

test "lag stops growing where the history ends" {
  // These hold 30 and 31 packets of sound.
  (capacity, tops) = each((90, "dd"), (93, "dp"))
  var call = on_detail(in_either_order(Relay(capacity)))
  expect call.run([30, 50]) == tops
}

test "one slow report, or a delay that then stays the same, never costs a layer" {
  lag = each(0..50)
  expect from_detail([lag, 0, 0]) == "ddd" and from_detail(List.filled(8, lag)) == "d".repeat(8)
}
