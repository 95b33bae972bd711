// The caller moves a listener to a layer.

import relay { Layer, Relay }
import ./call { Call, on_detail }

// Streams a second, and checks that the listener is sent just these numbers, in order.
fn Call.expect_second(edit self, first: Int, last: Int) {
  @sent.clear()
  @stream_seconds()
  expect @sent == List.filled_by(last - first + 1, i => u16(first + i))
}

// Makes a report after each count of lost packets. Returns the top layers of the seconds after
// them.
fn Call.run_losing(edit self, losses: [u32]) -> Text {
  var tops = Text()
  for lost in losses {
    @lose(lost)
    tops.add(@run([0]))
  }

  tops
}

test "a newcomer who's moved before the first packet is sent all of it, and stays there" {
  var call = Call(Relay(lag_limit: each(25, none)))
  call.relay.move(0, :detail)
  call.expect_second(0, 149)
  expect call.run([0; 10]) == "d".repeat(10)
}

test "numbers carry on across a move up, and reports earn the next layer from there" {
  var call = Call()
  call.next = 0
  call.stream_seconds()
  call.relay.move(0, :picture)
  call.expect_second(50, 149)

  var originals = List<u16>()
  for number in 49..=51 {
    call.relay.repair(0, u16(number), answer => {
      if answer is :resend(original, _) { originals.push(original) }
    })
  }

  expect originals == [149, 150, 152] and call.run([0, 0]) == "pd"
}

test "a layer that's dropped by a move is given up, and has no longer a wait" {
  var call = on_detail()
  call.report()
  call.relay.move(0, :sound)
  call.expect_second(450, 499)
  expect call.ask_for(448) == "given up" and call.ask_for(449) == "resent"
  expect call.run([0; 4]) == "sppd"
}

test "a move skips a wait without shortening it, and another overload lengthens it" {
  var call = on_detail()
  expect call.run_losing([30]) == "p"
  call.report()
  call.relay.move(0, :detail)
  expect call.stream_seconds() + call.run_losing([30]) == "dp"
  expect call.run([0; 32]) == "p".repeat(31) + "d"
}

test "a newcomer who can't carry their move goes straight to sound, and waits for that layer" {
  var call = Call()
  call.relay.move(0, :detail)
  expect call.stream_seconds() + call.run_losing([120]) == "ds"
  expect call.run([0; 10]) == "sppppppppd"
}

test "a move replaces a climb that's waiting for its safe point" {
  var call = Call()
  expect call.stream_seconds() + call.run([0]) == "ss"
  call.report()
  expect call.relay.wants_safe_point()
  call.relay.move(0, :sound)
  expect not call.relay.wants_safe_point()
  expect call.stream_seconds() + call.run([0, 0]) == "ssp"
}

test "a move to the same layer ends a run of lossy reports" {
  (is_moved, tops) = each((false, "dp"), (true, "dddddp"))
  var call = on_detail()
  expect call.run_losing([6; 3]) == "ddd"
  call.lose(6)
  call.report()
  if is_moved { call.relay.move(0, :detail) }
  expect call.stream_seconds() + call.run_losing(List.filled(tops.size - 1, u32(6))) == tops
}

test "and a run of clean ones" {
  var call = Call()
  call.stream_seconds()
  call.report()
  call.relay.move(0, :sound)
  expect call.stream_seconds() + call.run([0, 0]) == "ssp"
}

test "a stranger can't be moved, and a listener who joins again starts on sound" {
  var call = Call()
  expect call.relay.move(1, each(Layer.all)) fails :not_joined
  expect call.relay.top_layer(1) is none and not call.relay.wants_safe_point()

  call.relay.move(0, :detail)
  call.stream_seconds(each(0, 1))
  call.relay.leave(0)
  expect call.relay.move(0, :detail) fails :not_joined
  call.relay.join(0)
  expect not call.relay.wants_safe_point() and call.stream_seconds() == "s"
}
