// A source, a relay and the phones that joined at the start. Unless a test says otherwise, there's
// one phone, which loses nothing, and the layers cost 3,000, 9,000 and 16,000 bytes a second.

import relay { Arrival, Capacity, Layer, Packet, Relay }
import ./phone { Phone }

// The two orders that the source may send a round's packets in.
const sound_last: [Layer; 3] = [:picture, :detail, :sound]
const sound_first: [Layer; 3] = [:sound, :picture, :detail]

pub data Call {
  relay: Relay<Int>,
  // A phone's id is its index.
  phones: List<Phone>,
  round: [Layer; 3] = sound_last,
  payload_sizes: [Size; 3] = [20, 80, 100],
  has_safe_points: Bool = true,
  seconds_per_safe_point: Size = 1,
  // Each packet of picture is larger by this much in a second that starts with a safe point.
  key_frame_extra: Size = 0,
  // The source loses the sound of one round in so many.
  loses_sound_every: Size? = none,
  next: u16 = 65_000,
  // How many packets `stream` has sent.
  streamed: Size = 0,
  // The packets that the source has lost, and has yet to resend.
  withheld: List<(u16, Layer)> = [],
}

pub fn Call.new(take relay: Relay<Int> = Relay()) -> Call {
  var call = Call { relay, phones: [Phone()] }
  call.relay.join(0)
  call
}

// A report names the last packet of a round, so this tries it both with sound and with other
// layers.
pub fn in_either_order(take relay: Relay<Int> = Relay()) -> Call {
  Call { ..Call(relay), round: each(sound_last, sound_first) }
}

// Each phone's link carries so many packets a second. The packets are all of one size, and the
// phones' numbers soon wrap.
pub fn on_links(rooms: [Size], capacity: Capacity = 2048) -> Call {
  first_sequence: u16 = 65_500
  var call = Call {
    relay: Relay(capacity),
    phones: rooms.map(room => Phone { ..Phone(first_sequence), room }),
    round: sound_first,
    payload_sizes: [4, 4, 4],
  }

  for id in 0..rooms.size { call.relay.join(id, first_sequence) }
  call
}

// Pushes a packet outside the rounds.
pub fn Call.push(
  edit self,
  sequence: u16,
  layer: Layer,
  size: Size,
  is_safe_point: Bool = false,
) -> ignorable Arrival {
  payload = List.filled(size, u8(0))
  arrival = @relay.push(Packet { sequence, layer, payload, is_safe_point }, (id, delivery) => {
    @phones[id].send(delivery, layer)
  })

  if arrival == :newest { @next = sequence +% 1 }
  arrival
}

// A round has a packet of each layer. A second has 50 rounds, and may start with a safe point.
pub fn Call.stream(edit self, packets: Size, is_withheld: Bool = false) {
  for _ in 0..packets {
    if @streamed % 150 == 0 {
      for edit phone in @phones { phone.offered = 0 }
    }

    sequence = @next
    layer = @round[@streamed % 3]
    since_safe_point = @streamed % (150 * @seconds_per_safe_point)
    extra = if layer == :picture and since_safe_point < 150 { @key_frame_extra } else { 0 }
    is_lost =
      layer == :sound and @loses_sound_every is some(rounds) and @streamed % 150 / 3 % rounds == 1

    @next +%= 1
    if is_withheld or is_lost {
      @withheld.push((sequence, layer))
    } else {
      is_safe_point = @has_safe_points and since_safe_point == 0
      @push(sequence, layer, @payload_sizes[Int(layer)] + extra, is_safe_point)
    }

    @streamed += 1
    if @streamed % 3 == 0 {
      for edit phone in @phones { phone.rounds.push(phone.latest) }
    }
  }
}

// Returns how many packets that sent to the first phone.
pub fn Call.resend_withheld(edit self) -> ignorable Size {
  before = @phones[0].sent.size
  for (sequence, layer) in replace(edit @withheld, []) {
    @push(sequence, layer, @payload_sizes[Int(layer)])
  }

  for edit phone in @phones { phone.rounds[phone.rounds.size - 1] = phone.latest }
  @phones[0].sent.size - before
}

// Returns the first phone's `tops` for those seconds.
pub fn Call.stream_seconds(edit self, seconds: Size = 1) -> ignorable Text {
  for _ in 0..seconds {
    @stream(150)
    for id, edit phone in @phones {
      phone.tops.add((@relay.top_layer(id) else panic("the phone has joined")).name[..1])
    }
  }

  @phones[0].tops.last_bytes(seconds)
}

// Each phone reports its last packet of the round that's so many before the newest.
pub fn Call.report(edit self, lag: Size = 0) {
  for id, phone in @phones {
    if not phone.is_choked() { @relay.report(id, phone.rounds[phone.rounds.size - 1 - lag]) }
  }
}

// Makes each report, and streams a second after it. Returns the top layers of those seconds.
pub fn Call.run(edit self, lags: [Size]) -> ignorable Text {
  var tops = Text()
  for lag in lags {
    @report(lag)
    tops.add(@stream_seconds())
  }

  tops
}

// The first phone's reports show that so many more packets were lost, from the one with this lag
// on.
pub fn Call.lose(edit self, count: u32, lag: Size = 0) {
  edit phone = @phones[0]
  phone.latest.received -= count
  for back in 0..=lag { phone.rounds[phone.rounds.size - 1 - back].received -= count }
}

// As `run` does, but each report has no lag, and shows so many more packets lost.
pub fn Call.run_losing(edit self, losses: [u32]) -> Text {
  var tops = Text()
  for lost in losses {
    @lose(lost)
    tops.add(@run([0]))
  }

  tops
}

pub fn Call.ask_for(edit self, number: u16) -> Text {
  var text = Text()
  @relay.repair(0, number, answer => text.add(match answer {
    :resend(_, :packet(_)) => "resent"
    :resend(_, :filler(_)) => "filler"
    :given_up(_, _) => "given up"
    :over_budget(_, _) => "over"
    :missing(_) => "missing"
    :expired => "expired"
    :never_sent => "never sent"
  }))

  text
}

// Five seconds have passed, with a report after each of the first four.
pub fn on_detail(take newcomer: Call = Call()) -> Call {
  var call = newcomer
  expect call.stream_seconds() + call.run([0; 4]) == "ssppd"
  call
}
