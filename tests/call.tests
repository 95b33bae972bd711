// One listener, who joins at the start and loses nothing, and a source whose layers cost 3,000,
// 9,000 and 16,000 bytes a second.

import relay { Arrival, Layer, Packet, Relay, Report }

// The two orders that the source may send a round's packets in.
pub const sound_last: [Layer; 3] = [:picture, :detail, :sound]
pub const sound_first: [Layer; 3] = [:sound, :picture, :detail]

pub data Call {
  relay: Relay<Int>,
  round: [Layer; 3] = sound_last,
  payload_sizes: [Size; 3] = [20, 80, 100],
  has_safe_points: Bool = true,
  seconds_per_safe_point: Size = 1,
  // Each packet of picture is larger by this much in a second that starts with a safe point.
  key_frame_extra: Size = 0,
  // The source loses the sound of one round in so many.
  loses_sound_every: Size? = none,
  next: u16 = 65_000,
  // How many packets `stream` has sent.
  streamed: Size = 0,
  // The packets that the source has lost, and has yet to resend.
  withheld: List<(u16, Layer)> = [],
  // What the listener would report now, and what they'd have reported at the end of each round.
  latest: Report = Report { highest: 65_535, received: 0 },
  rounds: List<Report> = [],
  // The listener's number for their newest packet of each layer.
  numbers: [u16; 3] = [0; 3],
  // Every number that `push` has sent them.
  sent: List<u16> = [],
  // The size of all those packets, with the default header.
  bytes_sent: Size = 0,
}

pub fn Call.new(take relay: Relay<Int> = Relay()) -> Call {
  var call = Call { relay }
  call.relay.join(0)
  call
}

// Pushes a packet outside the rounds.
pub fn Call.push(
  edit self,
  sequence: u16,
  layer: Layer,
  size: Size,
  is_safe_point: Bool = false,
) -> ignorable Arrival {
  payload = List.filled(size, u8(0))
  arrival = @relay.push(Packet { sequence, layer, payload, is_safe_point }, (_, delivery) => {
    @numbers[Int(layer)] = delivery.sequence()
    @sent.push(delivery.sequence())
    @bytes_sent += 40 + if delivery is :packet(_) { size } else { 0 }
    @latest.received += 1
    if i16.wrap(delivery.sequence() -% @latest.highest) > 0 {
      @latest.highest = delivery.sequence()
    }
  })

  if arrival == :newest { @next = sequence +% 1 }
  arrival
}

// A round has a packet of each layer. A second has 50 rounds, and may start with a safe point.
pub fn Call.stream(edit self, packets: Size, is_withheld: Bool = false) {
  for _ in 0..packets {
    sequence = @next
    layer = @round[@streamed % 3]
    since_safe_point = @streamed % (150 * @seconds_per_safe_point)
    extra = if layer == :picture and since_safe_point < 150 { @key_frame_extra } else { 0 }
    is_lost =
      layer == :sound and @loses_sound_every is some(rounds) and @streamed % 150 / 3 % rounds == 1

    @next +%= 1
    if is_withheld or is_lost {
      @withheld.push((sequence, layer))
    } else {
      is_safe_point = @has_safe_points and since_safe_point == 0
      @push(sequence, layer, @payload_sizes[Int(layer)] + extra, is_safe_point)
    }

    @streamed += 1
    if @streamed % 3 == 0 { @rounds.push(@latest) }
  }
}

// Returns how many packets that sent to the listener.
pub fn Call.resend_withheld(edit self) -> ignorable Size {
  before = @sent.size
  for (sequence, layer) in replace(edit @withheld, []) {
    @push(sequence, layer, @payload_sizes[Int(layer)])
  }

  @rounds[@rounds.size - 1] = @latest
  @sent.size - before
}

// Returns the first letter of the top layer in each second.
pub fn Call.stream_seconds(edit self, seconds: Size = 1) -> ignorable Text {
  var tops = Text()
  for _ in 0..seconds {
    @stream(150)
    tops.add((@relay.top_layer(0) else panic("the listener has joined")).name[..1])
  }

  tops
}

pub fn Call.report(edit self, lag: Size = 0) { @relay.report(0, @rounds[@rounds.size - 1 - lag]) }

// Makes each report, and streams a second after it. Returns the top layers of those seconds.
pub fn Call.run(edit self, lags: [Size]) -> Text {
  var tops = Text()
  for lag in lags {
    @report(lag)
    tops.add(@stream_seconds())
  }

  tops
}

// The listener's reports show that so many more packets were lost, from the one with this lag on.
pub fn Call.lose(edit self, count: u32, lag: Size = 0) {
  @latest.received -= count
  for back in 0..=lag { @rounds[@rounds.size - 1 - back].received -= count }
}

pub fn Call.ask_for(edit self, number: u16) -> Text {
  var text = Text()
  @relay.repair(0, number, answer => text.add(match answer {
    :resend(_, :packet(_)) => "resent"
    :resend(_, :filler(_)) => "filler"
    :given_up(_, _) => "given up"
    :over_budget(_, _) => "over"
    :missing(_) => "missing"
    :expired => "expired"
    :never_sent => "never sent"
  }))

  text
}

// Five seconds have passed, with a report after each of the first four.
pub fn on_detail(take newcomer: Call = Call()) -> Call {
  var call = newcomer
  expect call.stream_seconds() + call.run([0; 4]) == "ssppd"
  call
}
