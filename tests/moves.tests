// The caller moves a listener to a layer.

import relay { Layer, Relay }
import ./call { Call, on_detail }
import ./phone { numbers }

// Streams a second, and checks that the listener is sent just these numbers, in order.
fn Call.expect_second(edit self, first: u16, last: u16) {
  @phones[0].sent.clear()
  @stream_seconds()
  expect @phones[0].sent == numbers(first, last)
}

test "a newcomer who's moved before the first packet is sent all of it, and stays there" {
  var call = Call(Relay(lag_limit: each(25, none)))
  call.relay.move(0, :detail)
  call.expect_second(0, 149)
  expect call.run([0; 10]) == "d".repeat(10)
}

test "numbers carry on across a move up, and reports earn the next layer from there" {
  var call = Call()
  call.next = 0
  call.stream_seconds()
  call.relay.move(0, :picture)
  call.expect_second(50, 149)

  var originals = List<u16>()
  for number in 49..=51 {
    call.relay.repair(0, u16(number), answer => {
      if answer is :resend(original, _) { originals.push(original) }
    })
  }

  expect originals == [149, 150, 152] and call.run([0, 0]) == "pd"
}

test "a layer that's dropped by a move is given up, and has no longer a wait" {
  var call = on_detail()
  call.report()
  call.relay.move(0, :sound)
  call.expect_second(450, 499)
  expect call.ask_for(448) == "given up" and call.ask_for(449) == "resent"
  expect call.run([0; 4]) == "sppd"
}

test "a move skips a wait without shortening it, and another overload lengthens it" {
  var call = on_detail()
  expect call.run_losing([30]) == "p"
  call.report()
  call.relay.move(0, :detail)
  expect call.stream_seconds() + call.run_losing([30]) == "dp"
  expect call.run([0; 32]) == "p".repeat(31) + "d"
}

test "a newcomer who can't carry their move goes straight to sound, and waits for that layer" {
  var call = Call()
  call.relay.move(0, :detail)
  expect call.stream_seconds() + call.run_losing([120]) == "ds"
  expect call.run([0; 10]) == "sppppppppd"
}

test "a move replaces a climb that's waiting for its safe point" {
  var call = Call()
  expect call.stream_seconds() + call.run([0]) == "ss"
  call.report()
  expect call.relay.wants_safe_point()
  call.relay.move(0, :sound)
  expect not call.relay.wants_safe_point()
  expect call.stream_seconds() + call.run([0, 0]) == "ssp"
}

test "a move to the same layer ends a run of lossy reports" {
  (is_moved, tops) = each((false, "dp"), (true, "dddddp"))
  var call = on_detail()
  expect call.run_losing([6; 3]) == "ddd"
  call.lose(6)
  call.report()
  if is_moved { call.relay.move(0, :detail) }
  expect call.stream_seconds() + call.run_losing(List.filled(tops.size - 1, u32(6))) == tops
}

test "a move to the same layer ends a run of clean reports" {
  var call = Call()
  call.stream_seconds()
  call.report()
  call.relay.move(0, :sound)
  expect call.stream_seconds() + call.run([0, 0]) == "ssp"
}

test "a stranger can't be moved, and a listener who joins again starts on sound" {
  var call = Call()
  expect call.relay.move(1, each(Layer.all)) fails :not_joined
  expect call.relay.top_layer(1) is none and not call.relay.wants_safe_point()

  call.relay.move(0, :detail)
  call.stream_seconds(each(0, 1))
  call.relay.leave(0)
  expect call.relay.move(0, :detail) fails :not_joined
  call.relay.join(0)
  expect not call.relay.wants_safe_point() and call.stream_seconds() == "s"
}

test "a move waits for a safe point, and changes nothing until then" {
  (layer, packets) = each((Layer.sound, 50), (Layer.detail, 150))
  var call = Call()
  call.relay.move(0, :picture)
  call.stream(30)
  call.relay.move(0, layer)
  call.stream(120)
  expect call.relay.top_layer(0) == :picture and call.relay.wants_safe_point()
  expect call.phones[0].sent.size == 100
  call.expect_second(100, u16(99 + packets))
}

fn moved_to_detail_with(budget: Size) -> Text {
  var call = Call()
  call.stream_seconds()
  call.relay.set_budget(0, budget)
  call.relay.move(0, :detail)
  is_waiting = call.relay.wants_safe_point()
  top = call.stream_seconds()
  expect is_waiting == (top != "s")

  // What didn't fit isn't kept for later.
  call.relay.set_budget(0, none)
  expect call.stream_seconds() == top
  top
}

// The layer has to fit, but needs no tenth to spare.
test moved_to_detail_with {
  16_000 => "d"
  15_999 => "p"
  9000   => "p"
  8999   => "s"
}

test "a move goes by the budget at its safe point" {
  (before, after, top) = each((0, 16_000, "d"), (16_000, 0, "s"))
  var call = Call()
  call.stream_seconds()
  call.relay.set_budget(0, before)
  call.relay.move(0, :detail)
  call.relay.set_budget(0, after)
  expect call.stream_seconds() == top
}

test "until the first second ends, any budget keeps a move from giving more than sound" {
  var call = Call()
  call.relay.set_budget(0, 1 << 56)
  call.relay.move(0, :detail)
  expect call.stream_seconds(2) == "ss"
}

test "a report that's lossy or behind withdraws a move up that's waiting, and no other does" {
  (lost, lag, top) = each((0, 0, "d"), (2, 0, "s"), (0, 30, "s"))
  var call = Call()
  expect call.stream_seconds() + call.run([0]) == "ss"
  call.relay.move(0, :detail)
  call.lose(u32(lost))
  expect call.run([lag]) == top
}

test "a move down isn't undone by a report, and what it drops isn't blamed for loss" {
  var call = on_detail()
  call.relay.move(0, :picture)
  expect call.run_losing([each(u32(0), 30)]) + call.run([0, 0]) == "ppd"
}

test "loss and lag from before a move down no longer count" {
  (lost, first_lag, second_lag) = each((100, 0, 0), (0, 60, 70))
  var call = on_detail()
  call.relay.move(0, :picture)
  expect call.stream_seconds() == "p"
  call.lose(u32(lost))
  expect call.run([first_lag, second_lag]) == "pp"
}

test "a move overrules a drop, but a link that's still falling behind loses the layer again" {
  var call = on_detail()
  expect call.run([30]) == "d"
  call.report(35)
  expect call.relay.wants_safe_point()
  call.relay.move(0, :detail)
  expect call.stream_seconds() + call.run([40]) == "dp"
}

test "moves don't put off a steady lag being taken for distance" {
  var call = Call()
  expect call.stream_seconds() + call.run([0]) == "ss"
  for _ in 0..10 {
    call.relay.move(0, :sound)
    expect call.run([40]) == "s"
  }

  expect call.run([40, 40]) == "sp"
}
