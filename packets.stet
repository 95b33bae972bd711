import ./layers { Layer }

// The source numbers the packets of all its layers in one series. The relay never looks inside a
// payload.
pub data Packet {
  sequence: u16,
  layer: Layer,
  payload: [u8],
  // Whether any layer can be started or stopped just before this packet, as at a key frame.
  is_safe_point: Bool = false,
}
