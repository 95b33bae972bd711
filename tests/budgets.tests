import relay { Layer, Relay, Report }
import ./call { Call, on_detail }
import ./phone { numbers }

test "a budget can be set, read and cleared, but not for a stranger, and a newcomer has none" {
  var relay = Relay<Int>.new()
  relay.join(0)
  expect relay.budget(0) is none
  for budget in [some(5000), 0, none, 7] {
    relay.set_budget(0, budget)
    expect relay.budget(0) == budget
  }

  relay.leave(0)
  expect relay.budget(0) fails :not_joined
  expect relay.set_budget(0, each(5000, none)) fails :not_joined
  relay.join(0)
  expect relay.budget(0) is none
}

fn newcomer_with(budget: Size?) -> Text {
  var call = Call()
  call.relay.set_budget(0, budget)
  call.stream_seconds()
  call.run([0; 8])
}

// A layer is earned only with a tenth to spare.
test newcomer_with {
  none   => "sppddddd"
  17_600 => "sppddddd"
  17_599 => "sppppppp"
  9900   => "sppppppp"
  9899   => "ssssssss"
}

test "raising a budget earns nothing by itself, but the clean reports before it have counted" {
  var call = Call()
  call.relay.set_budget(0, 9899)
  expect call.stream_seconds() + call.run([0; 8]) == "s".repeat(9)
  call.relay.set_budget(0, 9900)
  expect not call.relay.wants_safe_point()
  expect call.stream_seconds() + call.run([0]) == "sp"
}

test "a lower budget takes effect at the next safe point, and leaves no gap in the numbers" {
  (budget, top, packets) =
    each((16_000, "d", 150), (15_999, "p", 100), (9000, "p", 100), (8999, "s", 50), (0, "s", 50))
  var call = on_detail()
  call.relay.set_budget(0, budget)
  expect call.relay.wants_safe_point() == (top != "d") and call.relay.top_layer(0) == :detail

  before = call.phones[0].latest
  expect call.stream_seconds() == top and not call.relay.wants_safe_point()
  expect Int(call.phones[0].latest.highest - before.highest) == packets
  expect Int(call.phones[0].latest.received - before.received) == packets
  expect call.run([0; 4]) == top.repeat(4)
}

test "a budget that's lowered and restored between safe points loses nothing" {
  var call = on_detail()
  call.stream(30)
  call.relay.set_budget(0, 0)
  call.stream(120)
  call.report()
  expect call.relay.wants_safe_point()
    and call.phones[0].latest.received == 50 + 50 + 100 + 100 + 150 + 150
  call.relay.set_budget(0, each(none, 16_000))
  expect not call.relay.wants_safe_point() and call.stream_seconds() == "d"
}

test "a budget lengthens no wait, but loss does, even for a layer that's over budget" {
  (lost, tops) = each((0, "pd"), (30, "pppppppd"))
  var call = on_detail()
  call.relay.set_budget(0, 9000)
  call.lose(u32(lost))
  expect call.run([0]) == "p"
  call.relay.set_budget(0, none)
  expect call.run(List.filled(tops.size, 0)) == tops
}

test "a stream that grows past a budget loses a layer when the costs have caught up" {
  var call = on_detail()
  call.relay.set_budget(0, 18_000)
  call.payload_sizes[Int(Layer.detail)] = 200
  for cost in [17_000, 18_000, 19_000] {
    expect call.stream_seconds() == "d" and call.relay.cost(:detail) == cost
    expect call.relay.wants_safe_point() == (cost == 19_000)
  }

  expect call.stream_seconds() == "p"
}

test "a switch is called off if the costs come back down before a safe point" {
  var call = on_detail()
  call.relay.set_budget(0, 15_999)
  expect call.relay.wants_safe_point()
  for _ in 0..50 { call.push(call.next, :sound, 20) }
  expect not call.relay.wants_safe_point() and call.stream_seconds() == "d"
}

test "a safe point that ends a second goes by the costs from before it" {
  var call = on_detail()
  call.relay.set_budget(0, 16_000)
  call.push(call.next, :detail, 1)
  call.stream(149)
  call.push(call.next, :sound, 20, is_safe_point: true)
  expect call.relay.top_layer(0) == :detail and call.relay.wants_safe_point()
}

test "until the first second ends, any budget allows only sound" {
  var call = Call(Relay(sound_per_second: 1000))
  expect call.stream_seconds() + call.run([0; 4]) == "ssppd"
  call.relay.set_budget(0, 1 << 56)
  expect call.run([0; 4]) == "ssss"
}

test "a climb that no longer fits is withdrawn at the safe point, and has to be earned again" {
  (budget, tops) = each((9000, "ppd"), (8999, "ssp"))
  var call = Call()
  expect call.stream_seconds() + call.run([0]) == "ss"
  call.report()
  call.relay.set_budget(0, budget)
  expect call.relay.wants_safe_point() == (budget == 9000)

  first = call.stream_seconds()
  call.relay.set_budget(0, none)
  expect not call.relay.wants_safe_point() and first + call.run([0, 0]) == tops
}

test "a layer that's cut for a budget ends a run of clean reports" {
  var call = Call()
  expect call.stream_seconds() + call.run([0; 3]) == "sspp"
  call.relay.set_budget(0, 0)
  expect call.stream_seconds() == "s"
  call.relay.set_budget(0, none)

  // The first of these spans the drop, so it isn't judged.
  expect call.run([0; 3]) == "ssp"
}

test "a layer that's cut for a budget ends a run of lossy reports" {
  var call = on_detail()
  var tops = Text()
  for count in 1..=9 {
    if count == 4 { call.relay.set_budget(0, 9000) }
    call.lose(5)
    tops.add(call.run([0]))
  }

  expect tops == "dddppppps"
}

test "lag lengthens the wait for a layer that's over budget" {
  var call = on_detail()
  expect call.run([30]) == "d"
  call.relay.set_budget(0, 9000)
  expect call.run([40]) == "p"
  call.relay.set_budget(0, none)
  expect call.run([0; 9]) == "ppppppppd"
}

test "late packets go out under the layers that a listener had then, whatever their budget is now" {
  var call = on_detail(Call { ..Call(), next: 0 })
  call.report()
  call.stream(60)
  call.stream(30, is_withheld: true)
  call.stream(60)
  expect call.phones[0].latest == Report { highest: 599, received: 570 }
  call.report()
  call.relay.set_budget(0, 0)
  expect call.stream_seconds() == "s"

  before = call.phones[0]
  expect call.relay.missing() == numbers(810, 839) and call.resend_withheld() == 30
  expect call.relay.missing().is_empty()
  expect call.phones[0].sent == before.sent + numbers(510, 539)
  expect call.phones[0].fillers == 0
  expect call.ask_for(510) == "given up" and call.ask_for(512) == "resent"
}

test "layers are earned while the camera is off, and a budget takes back what then doesn't fit" {
  (budget, later) = each<(Size?, Text)>((none, "d".repeat(25)), (10_000, "ddd" + "p".repeat(22)))
  var call = Call()
  call.relay.set_budget(0, budget)
  for top in [Layer.sound, :sound, :picture, :picture, :detail] {
    for i in 0..50 { call.push(call.next, :sound, 20, is_safe_point: i == 0) }
    expect call.relay.top_layer(0) == top
    call.relay.report(0, call.phones[0].latest)
  }

  expect call.stream_seconds() + call.run([0; 24]) == later
}
