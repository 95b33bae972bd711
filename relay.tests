// Pushes a packet whose payload is its own number, and describes what's sent. For example, "ann
// 0=7" says that ann was sent the source's packet 7 with the number 0.
fn play(edit relay: Relay<Text>, sequence: u16, layer: Layer, is_safe_point: Bool = false) -> Text {
  var sent = List<Text>()
  payload = "{sequence}"
  relay.push(Packet { sequence, layer, payload, is_safe_point }, (id, delivery) => {
    sent.push("{id} {describe(delivery)}")
  })

  sent.sorted().join(", ")
}

fn describe(delivery: Delivery) -> Text {
  match delivery {
    :packet(packet) => "{packet.sequence}={packet.payload.utf8_lossy()}"
    :filler(sequence) => "{sequence}=filler"
  }
}

// Everyone will have their layer from the first safe point on.
fn relay_with(listeners: [(Str, Layer)], capacity: Capacity = 100) -> Relay<Text> {
  var relay = Relay<Text>.new(capacity)
  for (id, top) in listeners {
    relay.join(id)
    relay.plan_switch(id, top)
  }

  relay
}

test "each listener gets their own layers, numbered without gaps" {
  var relay = relay_with([("ann", :sound), ("bo", :picture), ("cy", :detail)])
  expect play(edit relay, 10, :picture, is_safe_point: true) == "bo 0=10, cy 0=10"
  expect play(edit relay, 11, :detail) == "cy 1=11"
  expect play(edit relay, 12, :sound) == "ann 0=12, bo 1=12, cy 2=12"
}

test "a switch waits for a safe point, both up and down" {
  var relay = relay_with([("ann", :picture)])
  expect relay.wants_safe_point()
  expect play(edit relay, 0, :picture) == ""
  expect play(edit relay, 1, :picture, is_safe_point: true) == "ann 0=1"
  expect relay.top_layer("ann") == :picture and not relay.wants_safe_point()

  relay.plan_switch("ann", :sound)
  expect play(edit relay, 2, :picture) == "ann 1=2"
  expect play(edit relay, 3, :picture, is_safe_point: true) == ""
  expect play(edit relay, 4, :sound) == "ann 2=4"
}

test "a late packet takes the number that was left for it, or a filler does" {
  var relay = relay_with([("ann", :sound), ("bo", :picture)])
  expect play(edit relay, 0, :sound, is_safe_point: true) == "ann 0=0, bo 0=0"
  expect play(edit relay, 2, :sound) == "ann 2=2, bo 2=2"
  relay.join("cy")
  expect play(edit relay, 1, :picture) == "ann 1=filler, bo 1=1"
  expect play(edit relay, 1, :picture) == ""
}

test "a safe point that comes late switches nobody" {
  var relay = relay_with([("ann", :picture)])
  expect play(edit relay, 0, :sound) == "ann 0=0"
  expect play(edit relay, 2, :picture) == ""
  expect play(edit relay, 1, :picture, is_safe_point: true) == "ann 1=filler"
  expect relay.top_layer("ann") == :sound and relay.wants_safe_point()
}

test "the source's numbers and a listener's each wrap in their own time" {
  var relay = Relay<Text>.new()
  relay.join("ann", first_sequence: 65_534)
  expect play(edit relay, 65_535, :sound) == "ann 65534=65535"
  expect play(edit relay, 0, :sound) == "ann 65535=0"
  expect play(edit relay, 1, :sound) == "ann 0=1"
}

test "a listener who leaves is sent nothing, and comes back as a newcomer" {
  var relay = relay_with([("ann", :detail)])
  expect relay.join("ann") fails :already_joined
  expect relay.leave("ann") and not relay.leave("ann")
  expect relay.top_layer("ann") is none and play(edit relay, 0, :sound) == ""

  relay.join("ann")
  expect play(edit relay, 1, :sound, is_safe_point: true) == "ann 0=1"
  expect relay.top_layer("ann") == :sound
}
