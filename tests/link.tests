// For tests that say what happens to each packet, where a Call would stream whole seconds.

import relay { Capacity, Layer, Packet, Relay, Report }
import ./phone { empty_report, note_arrival }

// The link to one phone, whose `report` is what it would say now. By default a packet is sound, so
// the phone's layers don't change what it's sent, and a safe point, so they show each choice at
// once.
pub data Link {
  relay: Relay<Int>,
  next: u16 = 65_000,
  report: Report,
  has_safe_points: Bool = true,
  // A slow link holds what it's sent, in order, until `receive` is called.
  is_link_slow: Bool = false,
  on_link: Deque<u16> = Deque(),
}

pub fn Link.new(capacity: Capacity = 2048, lag_limit: Size? = 25) -> Link {
  Link { relay: Relay(capacity, lag_limit), report: empty_report() }
}

pub fn Link.push(edit self, sequence: u16, is_link_up: Bool, layer: Layer = :sound) {
  packet = Packet { sequence, layer, payload: [], is_safe_point: @has_safe_points }
  @relay.push(packet, (_, delivery) => {
    if is_link_up { @on_link.push_back(delivery.sequence()) }
  })

  if not @is_link_slow { @receive(@on_link.size) }
}

pub fn Link.receive(edit self, at_most: Size) {
  for _ in 0..at_most {
    sequence = @on_link.pop_front() else return
    note_arrival(edit @report, sequence)
  }
}

pub fn Link.stream(edit self, count: Size, is_link_up: Bool = true, layer: Layer = :sound) {
  for _ in 0..count {
    @push(@next, is_link_up, layer)
    @next +%= 1
  }
}

pub fn Link.lose_at_source(edit self, count: u16) { @next +%= count }

pub fn Link.resend_missing(edit self) {
  for sequence in @relay.missing() { @push(sequence, is_link_up: true) }
}

pub fn Link.top(self) -> Int { Int(@relay.top_layer(0) else panic("the phone has joined")) }

// Hands in a report, and says by how many layers that moves the phone.
pub fn Link.hand_in(edit self, report: Report) -> Int {
  before = @top()
  @relay.report(0, report)
  @stream(1)
  @top() - before
}

// Joins, and climbs a layer for every two clean reports.
pub fn Link.climb(edit self, top: Layer = :detail) {
  @relay.join(0)
  for step in [0, 1, 0, 1].first_items(2 * Int(top)) {
    @stream(50)
    expect @hand_in(@report) == step
  }
}
