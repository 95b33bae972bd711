import relay { Layer, Relay }
import ./call { Call, on_detail }

// Asks for the listener's newest packet of each of these layers in turn.
fn Call.ask(edit self, layers: [Layer]) -> Text {
  layers.map(layer => @ask_for(@phones[0].numbers[Int(layer)])).join(", ")
}

test "picture and detail are resent only from this second's spare, and sound always is" {
  var call = on_detail()
  call.relay.set_budget(0, 16_300)
  expect call.ask([:sound, :sound, :sound, :detail, :picture, :picture, :sound])
    == "resent, resent, resent, over, resent, over, resent"
  call.stream_seconds()
  expect call.ask([:detail, :detail, :detail]) == "resent, resent, over"
}

test "resends from before a budget count, and the spare goes by the layer that's being sent" {
  var call = on_detail()
  expect call.ask([:detail, :detail]) == "resent, resent"
  call.relay.set_budget(0, 16_300)
  expect call.ask([:picture]) == "over"
  call.relay.set_budget(0, 9200)
  expect call.stream_seconds() == "p"
  expect call.ask([:detail, :picture, :picture]) == "given up, resent, over"
}

test "an answer of over budget has the original and the delivery, and can be asked for again" {
  var call = on_detail()
  call.relay.set_budget(0, 16_000)
  number = call.phones[0].numbers[Int(Layer.detail)]
  expect call.ask_for(number) == "over"
  call.relay.repair(0, number, answer => {
    expect answer is :over_budget(original, :packet(packet))
      and (original, packet.sequence, packet.payload.size) == (call.next -% 2, number, 100)
  })

  call.relay.set_budget(0, each(16_140, none))
  expect call.ask_for(number) == "resent"
}

test "a listener who is waiting to drop a layer has no spare, but still gets their sound" {
  var call = on_detail()
  call.relay.set_budget(0, each(0, 15_999))
  expect call.ask([:picture, :detail, :sound]) == "over, over, resent"
}

test "a filler is always resent and uses a header's worth, and no other answer uses any" {
  (budget, answer) = each((9160, "resent"), (9159, "over"))
  var call = on_detail()
  old_detail = call.phones[0].numbers[Int(Layer.detail)]
  call.relay.set_budget(0, budget)
  call.stream_seconds()

  // Two packets are jumped over, and the first turns out to be detail.
  hole = call.next
  number = call.phones[0].latest.highest + 1
  call.push(hole +% 2, :sound, 20)
  call.push(hole, :detail, 100)
  expect [old_detail, number + 1, number + 3, number].map(each => call.ask_for(each))
    == ["given up", "missing", "never sent", "filler"]
  expect call.ask([:picture]) == answer

  call.relay.set_budget(0, 0)
  expect call.ask_for(number) == "filler"
}

test "spare comes back only when the second ends, and isn't saved up" {
  var call = on_detail()
  call.relay.set_budget(0, 16_140)
  call.stream_seconds(3)
  expect call.ask([:detail, :detail, :sound]) == "resent, over, resent"
  call.relay.restart_source()
  call.stream(149)
  expect call.ask([:detail]) == "over"
  call.stream(1)
  expect call.ask([:detail, :detail]) == "resent, over"
}

test "until the first second ends, a budget has nothing to spare" {
  var call = Call(Relay(sound_per_second: 1000))
  expect call.stream_seconds() + call.run([0, 0]) == "ssp"
  expect call.ask([:picture]) == "resent"
  call.relay.set_budget(0, 1 << 56)
  expect call.ask([:picture, :sound]) == "over, resent"
}
