import ./layers { Layer }

// The source numbers the packets of all its layers in one series. The relay never interprets a
// payload. It only counts its size, and compares it to tell a true copy from a stray.
pub data Packet {
  sequence: u16,
  layer: Layer,
  payload: [u8],
  // Whether any layer can be started or stopped just before this packet, as at a key frame.
  is_safe_point: Bool = false,
}

// What to send to a listener. Its sequence number is in that listener's own series.
//
// A filler has a number and nothing else. It closes a gap that was left for a missing packet, which
// then turned out to be in a layer that the listener wasn't getting.
pub type Delivery = packet(Packet) | filler(u16)

pub fn Delivery.sequence(self) -> u16 {
  match self {
    :packet(packet) => packet.sequence
    :filler(sequence) => sequence
  }
}

// What a listener with this top layer gets in a number that was set aside for a packet.
pub fn delivery_of(packet: Packet, top: Layer, sequence: u16) -> Delivery {
  claim result.sequence() == sequence
  claim (result is :packet(_)) == top.includes(packet.layer)
  claim if result is :packet(sent) {
    sent.payload == packet.payload
      and sent.layer == packet.layer
      and sent.is_safe_point == packet.is_safe_point
  }

  if top.includes(packet.layer) {
    :packet(Packet { ..packet, sequence })
  } else {
    :filler(sequence)
  }
}
