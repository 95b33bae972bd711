// A lag that was there from the first report, or holds for ten, is taken for distance.

import relay { Relay }
import ./call { Call, in_either_order, on_detail }

// Says which of a newcomer's reports bring the picture and detail. The first has no lag, the next
// have these lags, and the last of those lasts.
fn climbs(lags: List<Size>) -> (Int, Int) {
  var call = Call()
  call.stream_seconds()
  tops = call.run([0] + lags + List.filled(30, lags[lags.size - 1]))
  (1 + (tops.find('p') else -1), 1 + (tops.find('d') else -1))
}

test climbs {
  [40]                 => (13, 15)
  [40, 40, 40, 40, 65] => (13, 16)
  [40, 40, 40, 40, 66] => (17, 20)
}

test "the count toward distance starts again from a lag that's over the limit from its first" {
  expect climbs([40, 55, 55, 55, 30]).0 == 13 and climbs([40, 55, 55, 55, 70]).0 == 17
  expect climbs([45, 80, 80, 80, 55]).0 == 14 and climbs([45, 80, 80, 80, 54]).0 == 17
}

test "a report that isn't behind clears the count toward distance" {
  expect climbs([40, 40, 40, 25, 40]).0 == 17
}

test "a report that shows nothing newer isn't counted toward distance" {
  var call = Call()
  expect call.stream_seconds() + call.run([0]) == "ss"
  var tops = Text()
  for _ in 0..12 {
    call.report(40)
    tops.add(call.run([40]))
  }

  expect tops == "s".repeat(11) + "p"
}

fn after_nine_behind(lags: List<Size>) -> Text {
  var call = on_detail()
  expect call.run([30; 9]) == "d".repeat(9)
  call.run(lags)
}

// The tenth is judged like any other, and its own lag is the new least. It was behind, so it can
// still be the first of a pair.
test after_nine_behind {
  [31]         => "p"
  [30, 55, 55] => "ddd"
  [28, 53, 53] => "ddd"
  [28, 54]     => "ds"
  [30, 30, 56] => "ddd"
}

test "a distant listener climbs again after an outage at the source" {
  var call = Call()
  expect call.stream_seconds() + call.run([30]) == "ss"

  // While nothing is sent, all that was on its way arrives. Two seconds of packets are lost.
  for _ in 0..2 { call.report(0) }
  call.next +%= 300
  call.stream_seconds()
  expect call.run([30; 20]).ends_with("d")
}

test "a link that's merely far away climbs as it would with no limit" {
  var call = in_either_order(each(Relay(), Relay(lag_limit: none)))
  call.stream_seconds(3)
  expect call.run([100; 12]) == "sppppddddddd"
}

test "a pause that lets a distant listener catch up lowers their least lag for ten reports" {
  var call = in_either_order()
  call.stream_seconds()
  call.report(40)
  call.report(0)
  call.stream_seconds()
  expect call.run([40; 14]) == "s".repeat(11) + "ppd"
}

test "sound that the source loses lowers a least lag, and the lag's return then costs a layer" {
  var call = in_either_order()
  call.stream_seconds(4)
  expect call.run([150; 12]).ends_with("d")

  // For three seconds, every other packet of sound is lost before the relay.
  call.loses_sound_every = 2
  expect call.run([150; 3]) == "ddd"
  call.loses_sound_every = none

  // The third report is the first of ten that are behind, and then detail has its wait of eight.
  expect call.run([150; 30]) == "ddd" + "p".repeat(8 + 8) + "d".repeat(11)
}
