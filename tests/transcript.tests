// For examples that spell out each packet, and all that the relay says to send.

import relay { Capacity, Delivery, Layer, Packet, Relay, Repair }

// Everyone will have their layer from the first safe point on.
pub fn relay_with(listeners: [(Str, Layer)], capacity: Capacity = 100) -> Relay<Text> {
  var relay = Relay<Text>.new(capacity)
  for (id, top) in listeners {
    relay.join(id)
    relay.move(id, top)
  }

  relay
}

// Pushes a packet whose payload is its own number, and describes what's sent. For example, "ann
// 0=7" says that ann was sent the source's packet 7 with the number 0.
pub fn play(
  edit relay: Relay<Text>,
  sequence: u16,
  layer: Layer,
  is_safe_point: Bool = false,
) -> Text {
  var sent = List<Text>()
  payload = "{sequence}"
  relay.push(Packet { sequence, layer, payload, is_safe_point }, (id, delivery) => {
    sent.push("{id} {describe(delivery)}")
  })

  sent.sorted().join(", ")
}

pub fn ask(edit relay: Relay<Text>, id: Str, sequence: u16) -> Text {
  var answers = List<Text>()
  relay.repair(id, sequence, answer => answers.push(describe_repair(answer)))
  answers.join(", ")
}

fn describe(delivery: Delivery) -> Text {
  match delivery {
    :packet(packet) => "{packet.sequence}={packet.payload.utf8_lossy()}"
    :filler(sequence) => "{sequence}=filler"
  }
}

fn describe_repair(answer: Repair) -> Text {
  match answer {
    :resend(original, delivery) => "{describe(delivery)} from {original}"
    :given_up(original, delivery) => "{describe(delivery)} from {original}, given up"
    :over_budget(original, delivery) => "{describe(delivery)} from {original}, over budget"
    :missing(original) => "missing {original}"
    :expired => "expired"
    :never_sent => "never sent"
  }
}
