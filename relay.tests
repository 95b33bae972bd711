// Pushes a packet whose payload is its own number, and describes what's sent. For example, "ann
// 0=7" says that ann was sent the source's packet 7 with the number 0.
fn play(edit relay: Relay<Text>, sequence: u16, layer: Layer, is_safe_point: Bool = false) -> Text {
  var sent = List<Text>()
  payload = "{sequence}"
  relay.push(Packet { sequence, layer, payload, is_safe_point }, (id, delivery) => {
    sent.push("{id} {describe(delivery)}")
  })

  sent.sorted().join(", ")
}

fn describe(delivery: Delivery) -> Text {
  match delivery {
    :packet(packet) => "{packet.sequence}={packet.payload.utf8_lossy()}"
    :filler(sequence) => "{sequence}=filler"
  }
}

// Everyone will have their layer from the first safe point on.
fn relay_with(listeners: [(Str, Layer)], capacity: Capacity = 100) -> Relay<Text> {
  var relay = Relay<Text>.new(capacity)
  for (id, top) in listeners {
    relay.join(id)
    relay.plan_switch(id, top)
  }

  relay
}

test "each listener gets their own layers, numbered without gaps" {
  var relay = relay_with([("ann", :sound), ("bo", :picture), ("cy", :detail)])
  expect play(edit relay, 10, :picture, is_safe_point: true) == "bo 0=10, cy 0=10"
  expect play(edit relay, 11, :detail) == "cy 1=11"
  expect play(edit relay, 12, :sound) == "ann 0=12, bo 1=12, cy 2=12"
}

test "a switch waits for a safe point, both up and down" {
  var relay = relay_with([("ann", :picture)])
  expect relay.wants_safe_point()
  expect play(edit relay, 0, :picture) == ""
  expect play(edit relay, 1, :picture, is_safe_point: true) == "ann 0=1"
  expect relay.top_layer("ann") == :picture and not relay.wants_safe_point()

  relay.plan_switch("ann", :sound)
  expect play(edit relay, 2, :picture) == "ann 1=2"
  expect play(edit relay, 3, :picture, is_safe_point: true) == ""
  expect play(edit relay, 4, :sound) == "ann 2=4"
}

test "a late packet takes the number that was left for it, or a filler does" {
  var relay = relay_with([("ann", :sound), ("bo", :picture)])
  expect play(edit relay, 0, :sound, is_safe_point: true) == "ann 0=0, bo 0=0"
  expect play(edit relay, 2, :sound) == "ann 2=2, bo 2=2"
  relay.join("cy")
  expect play(edit relay, 1, :picture) == "ann 1=filler, bo 1=1"
  expect play(edit relay, 1, :picture) == ""
}

test "a safe point that comes late switches nobody" {
  var relay = relay_with([("ann", :picture)])
  expect play(edit relay, 0, :sound) == "ann 0=0"
  expect play(edit relay, 2, :picture) == ""
  expect play(edit relay, 1, :picture, is_safe_point: true) == "ann 1=filler"
  expect relay.top_layer("ann") == :sound and relay.wants_safe_point()
}

test "the source's numbers and a listener's each wrap in their own time" {
  var relay = Relay<Text>.new()
  relay.join("ann", first_sequence: 65_534)
  expect play(edit relay, 65_535, :sound) == "ann 65534=65535"
  expect play(edit relay, 0, :sound) == "ann 65535=0"
  expect play(edit relay, 1, :sound) == "ann 0=1"
}

test "a listener who leaves is sent nothing, and comes back as a newcomer" {
  var relay = relay_with([("ann", :detail)])
  expect relay.join("ann") fails :already_joined
  expect relay.leave("ann") and not relay.leave("ann")
  expect relay.top_layer("ann") is none and play(edit relay, 0, :sound) == ""

  relay.join("ann")
  expect play(edit relay, 1, :sound, is_safe_point: true) == "ann 0=1"
  expect relay.top_layer("ann") == :sound
}

fn ask(relay: Relay<Text>, id: Str, sequence: u16) -> Text {
  match relay.repair(id, sequence) {
    :resend(original, delivery) => "{describe(delivery)} from {original}"
    :missing(original) => "missing {original}"
    :expired => "expired"
    :never_sent => "never sent"
  }
}

test "one number leads to a different original for each listener" {
  var relay = relay_with([("ann", :sound), ("bo", :picture)])
  _ = play(edit relay, 10, :picture, is_safe_point: true)
  _ = play(edit relay, 11, :sound)
  expect ask(relay, "ann", 0) == "0=11 from 11" and ask(relay, "bo", 0) == "0=10 from 10"
  expect ask(relay, "ann", 1) == "never sent" and ask(relay, "ann", 65_535) == "never sent"
  expect ask(relay, "cy", 0) fails :not_joined
}

test "a repair reaches back across a switch" {
  var relay = relay_with([("ann", :detail)])
  _ = play(edit relay, 10, :detail, is_safe_point: true)
  relay.plan_switch("ann", :sound)
  _ = play(edit relay, 11, :detail, is_safe_point: true)
  _ = play(edit relay, 12, :sound)
  expect ask(relay, "ann", 0) == "0=10 from 10" and ask(relay, "ann", 1) == "1=12 from 12"
}

test "a repair of a packet that the relay never had names the source's number" {
  var relay = relay_with([("ann", :sound)])
  _ = play(edit relay, 10, :sound)
  _ = play(edit relay, 12, :sound)
  expect ask(relay, "ann", 1) == "missing 11" and relay.missing() == [11]
  _ = play(edit relay, 11, :detail)
  expect ask(relay, "ann", 1) == "1=filler from 11" and relay.missing().is_empty()
}

test "a repair never gets the packet that took over its slot" {
  var relay = relay_with([("ann", :sound)], capacity: 2)
  for sequence in 0..3 { _ = play(edit relay, u16(sequence), :sound) }
  expect ask(relay, "ann", 0) == "expired" and ask(relay, "ann", 1) == "1=1 from 1"
}

test "all of the largest history can be repaired, after the numbers have wrapped" {
  var relay = relay_with([("ann", :sound)], capacity: 32_768)
  for n in 0..70_000 {
    relay.push(Packet { sequence: u16.wrap(n + 9), layer: :sound, payload: [] }, (_, _) => {})
  }

  for n in 70_000 - 32_768..70_000 {
    expect relay.repair("ann", u16.wrap(n)) is :resend(original, _) and original == u16.wrap(n + 9)
  }

  expect ask(relay, "ann", u16.wrap(70_000)) == "never sent"
}

test "a restarted source carries on each listener's numbers, and can't fill an older hole" {
  var relay = relay_with([("ann", :sound)])
  _ = play(edit relay, 10, :sound)
  _ = play(edit relay, 12, :sound)
  relay.restart_source()
  expect play(edit relay, 12, :sound) == "ann 3=12"
  expect play(edit relay, 10, :sound) == "" and relay.missing().is_empty()
  expect ask(relay, "ann", 0) == "0=10 from 10" and ask(relay, "ann", 1) == "expired"
}
