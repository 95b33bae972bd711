fn History.put(edit self, sequence: u16, layer: Layer) -> Stored {
  @store(Packet { sequence, layer, payload: sequence.be_bytes() })
}

test "a packet comes back as it was stored" {
  var history = History.new(4)
  packet = Packet { sequence: 900, layer: :picture, payload: "frame", is_safe_point: true }
  expect history.store(packet) == :newest(0)
  expect history.packet_at(0) == packet
}

test "a hole is kept for a late packet, even across the wrap" {
  var history = History.new(8)
  expect history.put(65_534, :sound) == :newest(0)
  expect history.put(1, :sound) == :newest(3)
  expect history.missing() == [65_535, 0] and history.packet_at(2) is none

  expect history.put(0, :detail) == :late(2)
  expect history.missing() == [65_535] and history.packet_at(2)?.layer == :detail
}

test "a duplicate doesn't replace the first copy" {
  var history = History.new(4)
  _ = history.put(5, :sound)
  expect history.put(5, :detail) == :duplicate
  expect history.packet_at(0)?.layer == :sound
}

test "a packet from before the history doesn't take a newer one's slot" {
  var history = History.new(2)
  _ = history.put(5, :sound)
  expect history.put(4, :sound) == :too_old
  _ = history.put(9, :sound)
  expect history.start() == 3 and history.missing() == [8]
  expect history.put(6, :sound) == :too_old
  expect history.packet_at(3) is none
}

test "a hole uses up a number under every top layer, and still does once it's filled" {
  var history = History.new(8)
  _ = history.put(0, :sound)
  _ = history.put(1, :picture)
  _ = history.put(2, :detail)
  _ = history.put(4, :detail)
  _ = history.put(3, :detail)
  expect history.place(5).ranks == [2, 3, 5]
  expect history.position_at(:sound, 1) == 3 and history.position_at(:sound, 2) is none
}

test "the longest jump leaves only a history's worth of holes" {
  var history = History.new(4)
  _ = history.put(0, :sound)
  expect history.put(32_767, :sound) == :newest(32_767)
  expect history.missing() == [32_764, 32_765, 32_766]
}

test "each layer's bytes count every payload once, whether it came in order or late" {
  var history = History.new(4)
  _ = history.store(Packet { sequence: 0, layer: :sound, payload: [0; 60] })
  _ = history.store(Packet { sequence: 2, layer: :detail, payload: [0; 700] })
  _ = history.store(Packet { sequence: 1, layer: :picture, payload: [0; 400] })
  _ = history.store(Packet { sequence: 1, layer: :picture, payload: [0; 400] })
  _ = history.store(Packet { sequence: 9, layer: :sound, payload: [0; 5] })
  _ = history.store(Packet { sequence: 3, layer: :detail, payload: [0; 700] })
  expect history.bytes == [65, 400, 700]
}

test "sound is counted once it has arrived, and for as long as it's kept" {
  var history = History.new(5)
  _ = history.put(0, :sound)
  _ = history.put(1, :picture)
  _ = history.put(4, :sound)
  expect [0, 1, 4, 5].map(position => history.sound_from(position)) == [2, 1, 1, 0]

  _ = history.put(2, :sound)
  _ = history.put(2, :sound)
  _ = history.put(3, :detail)
  expect [0, 2, 3].map(position => history.sound_from(position)) == [3, 2, 1]

  _ = history.put(7, :picture)
  expect history.sound_from(0) == 1 and history.sound_count() == 3
}
