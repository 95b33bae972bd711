// Loss before the relay and loss on a listener's link both leave gaps in that listener's numbers.
// These tests check that the link is blamed for all of its own, and for none of the source's.

import random
import relay { Capacity, Layer, Packet, Relay, Report }

// One phone, whose `report` is what it would say now. By default a packet is sound, so the phone's
// layers don't change what it's sent, and a safe point, so they show each choice at once.
type Call {
  relay: Relay<Int>,
  next: u16 = 65_000,
  report: Report,
  has_safe_points: Bool = true,
  // A slow link holds what it's sent, in order, until `receive` is called.
  is_link_slow: Bool = false,
  on_link: Deque<u16> = Deque(),
}

fn Call.new(capacity: Capacity = 2048, lag_limit: Size? = 25) -> Call {
  Call { relay: Relay(capacity, lag_limit), report: Report { highest: 65_535, received: 0 } }
}

fn Call.push(edit self, sequence: u16, is_link_up: Bool, layer: Layer = :sound) {
  packet = Packet { sequence, layer, payload: [], is_safe_point: @has_safe_points }
  @relay.push(packet, (_, delivery) => {
    if is_link_up { @on_link.push_back(delivery.sequence()) }
  })

  if not @is_link_slow { @receive(@on_link.size) }
}

fn Call.receive(edit self, at_most: Size) {
  for _ in 0..at_most {
    sequence = @on_link.pop_front() else return
    @report.received += 1
    if i16.wrap(sequence -% @report.highest) > 0 { @report.highest = sequence }
  }
}

fn Call.stream(edit self, count: Size, is_link_up: Bool = true, layer: Layer = :sound) {
  for _ in 0..count {
    @push(@next, is_link_up, layer)
    @next +%= 1
  }
}

fn Call.lose_at_source(edit self, count: u16) { @next +%= count }

fn Call.top(self) -> Int { Int(@relay.top_layer(0) else panic("the phone has joined")) }

// Hands in a report, and says by how many layers that moves the phone.
fn Call.hand_in(edit self, report: Report) -> Int {
  before = @top()
  @relay.report(0, report)
  @stream(1)
  @top() - before
}

// Joins, and climbs a layer for every two clean reports.
fn Call.climb(edit self, top: Layer = :detail) {
  @relay.join(0)
  for step in [0, 1, 0, 1].first_items(2 * Int(top)) {
    @stream(50)
    expect @hand_in(@report) == step
  }
}

test "a first sample counts every packet since joining, up to and including the one reported" {
  (count, step) = each((20, 1), (19, 0))
  var call = Call()
  call.relay.join(0)
  call.stream(count)
  expect call.hand_in(call.report) == 0
  call.stream(50)
  expect call.hand_in(call.report) == step
}

test "clean reports earn only one layer until the phone has been sent it" {
  var call = Call()
  call.relay.join(0)
  call.has_safe_points = false
  for _ in 0..10 {
    call.stream(50)
    expect call.hand_in(call.report) == 0
  }

  call.has_safe_points = true
  call.stream(1)
  expect call.relay.top_layer(0) == :picture
}

test "clean reports from before a phone had the picture don't earn it detail" {
  var call = Call()
  call.relay.join(0)
  reports = List.filled_by(4, _ => {
    call.stream(50)
    call.report
  })

  expect reports.map(report => call.hand_in(report)) == [0, 1, 0, 0]
}

test "the first packet after a climb is enough for a report to count" {
  var call = Call()
  call.relay.join(0)
  for step in [0, 1] {
    call.stream(50)
    lagging = call.report
    call.stream(30)
    expect call.hand_in(lagging) == step
  }

  expect call.hand_in(call.report) == 0
  call.stream(50)
  expect call.hand_in(call.report) == 1
}

test "loss from before a climb takes the new layer away" {
  var call = Call()
  call.relay.join(0)
  reports = [0, 0, 20].map(lost => {
    call.stream(lost, is_link_up: false)
    call.stream(50)
    call.report
  })

  expect reports.map(report => call.hand_in(report)) == [0, 1, -1]
}

test "a report that lags behind a lossy source still shows the link's own loss" {
  // With the shorter history, the number that's reported has expired.
  var call = Call(each(2048, 40))
  call.climb()
  call.stream(30, is_link_up: false)
  call.stream(70)
  lagging = call.report

  call.stream(50)
  call.lose_at_source(30)
  call.stream(5)
  expect call.hand_in(lagging) == -1
}

test "the source's loss after a lagging report isn't held against the link in the next" {
  var call = Call(each(2048, 40))
  call.climb()
  call.stream(100)
  lagging = call.report

  call.stream(50)
  call.lose_at_source(30)
  call.stream(5)
  expect call.hand_in(lagging) == 0
  call.stream(50)
  expect call.hand_in(call.report) == 0
}

test "the source's loss from before a phone joined doesn't hide the phone's own" {
  var call = Call(each(2048, 40))
  call.stream(1)
  call.lose_at_source(30)
  call.stream(1)

  call.relay.join(0)
  call.stream(30, is_link_up: false)
  call.stream(70)
  expect call.hand_in(call.report) == 0

  // That report wasn't clean, so it takes two more to climb.
  for step in [0, 1] {
    call.stream(50)
    expect call.hand_in(call.report) == step
  }
}

test "the source's old losses don't hide a link's own after a drop, however short the history" {
  var call = Call(each(2048, 5))
  call.stream(1)
  call.lose_at_source(500)
  call.stream(1)
  call.climb()

  // The second report spans the first drop, so it isn't judged.
  for step in [-1, 0, -1] {
    call.stream(30, is_link_up: false)
    call.stream(70)
    lagging = call.report
    call.stream(10)
    expect call.hand_in(lagging) == step
  }
}

fn Call.resend_missing(edit self) {
  for sequence in @relay.missing() { @push(sequence, is_link_up: true) }
}

test "late packets from before a phone joined aren't held against its link" {
  var call = Call()
  call.stream(1)
  call.lose_at_source(30)
  call.stream(1)
  call.climb()

  call.resend_missing()
  call.stream(50)
  expect call.hand_in(call.report) == 0
}

test "packets that are resent while a report is on its way aren't held against the link" {
  var call = Call()
  call.climb()
  call.lose_at_source(30)
  call.stream(50)
  on_its_way = call.report

  call.resend_missing()
  expect call.hand_in(on_its_way) == 0
  call.stream(50)
  expect call.hand_in(call.report) == 0
}

test "the source's loss isn't held against the link when a report is older than the history" {
  var call = Call(40)
  call.climb()
  call.stream(100)
  lagging = call.report

  call.lose_at_source(30)
  call.stream(50)
  expect call.hand_in(lagging) == 0
  call.stream(50)
  expect call.hand_in(call.report) == 0
}

// With a limit on lag it may, since a slow report looks like a slow link.
test "a perfect link never loses a layer, whatever the source loses and however reports lag" (
  seed: u16,
) {
  var rng = random.new(seed)
  var call = Call(each(1, 30, 100, 2048), lag_limit: none), on_their_way = Deque<Report>()
  for _ in 0..rng.below(4) {
    call.stream(1)
    call.lose_at_source(u16(rng.below(61)))
  }

  call.stream(1)
  call.climb()
  call.is_link_slow = each(false, true)
  for _ in 0..60 {
    match rng.below(15) {
      0..=3 => call.stream(rng.below(61))
      4..=5 => call.lose_at_source(u16(rng.below(61)))
      6..=7 => on_their_way.push_back(call.report)
      8..=10 => if on_their_way.pop_front() is some(report) { expect call.hand_in(report) == 0 }
      11..=12 => call.receive(rng.below(121))
      13 => call.resend_missing()
      else => for sequence in call.relay.missing() {
        if rng.chance(0.5) { call.push(sequence, is_link_up: true) }
      }
    }
  }
}

test "late packets don't hide a link's own loss" (seed: u16) {
  var rng = random.new(seed)
  var call = Call(each(40, 2048))
  call.climb()

  // The link loses 20 packets in each round, and the source sends up to 35 of them late.
  for _ in 0..4 {
    call.stream(20, is_link_up: false)
    call.lose_at_source(u16(rng.below(36)))
    call.stream(1)
    call.resend_missing()
    call.stream(rng.below(40))
    report = call.report

    call.stream(rng.below(50))
    _ = call.hand_in(report)
  }

  expect call.top() < 2
}

// The stream pauses over one check of the links, and comes back too soon before the next for the
// phone to have reported it.
fn Call.pause_until_a_check(edit self) {
  @relay.check_links()
  @relay.report(0, @report)
  @stream(2)
  @relay.check_links()
  @stream(1)
}

test "a phone that lost the last packet before a pause isn't silent when the stream comes back" {
  var call = Call()
  call.climb()
  call.stream(100)
  call.stream(1, is_link_up: false)
  call.pause_until_a_check()
  expect call.relay.top_layer(0) == :detail
}

test "nor is one whose last numbers before a pause were the source's loss" {
  var call = Call()
  call.climb(:picture)

  // The phone has the picture, so it isn't sent the one packet that shows the loss.
  call.lose_at_source(30)
  call.stream(1, layer: :detail)
  call.pause_until_a_check()
  expect call.relay.top_layer(0) == :picture
}

test "silence costs a phone nothing while the stream is paused" {
  var call = Call()
  call.climb()
  call.stream(100, is_link_up: false)
  for _ in 0..3 { call.relay.check_links() }
  expect not call.relay.wants_safe_point()
}

test "silence takes twenty unreported packets, whatever the source lost earlier" {
  // A phone whose first report of these packets comes after the check is still keeping up.
  (unreported, reports_before_check, top) =
    each((19, true, Layer.detail), (20, true, Layer.sound), (20, false, Layer.detail))
  var call = Call()
  call.climb()
  call.lose_at_source(100)
  call.stream(50)
  if reports_before_check { call.relay.report(0, call.report) }
  call.stream(unreported, is_link_up: false)
  call.pause_until_a_check()
  expect call.relay.top_layer(0) == top
}

// The source does a few things, or none: it sends, loses or resends packets of any layer.
fn Call.run_source(edit self, edit rng: random.Rng) {
  for _ in 0..rng.below(4) {
    match rng.below(5) {
      0..=2 => @stream(rng.between(1, 30), layer: Layer.all[rng.below(3)])
      3 => @lose_at_source(u16(rng.below(61)))
      else => @resend_missing()
    }
  }
}

test "a phone that reports all it gets between every two checks is never silent" (seed: u16) {
  var rng = random.new(seed)
  var call = Call(each(1, 2048))
  call.climb(each(:picture, :detail))
  unlucky_round = rng.below(16)
  for round in 0..8 {
    before = call.top()
    call.run_source(edit rng)
    call.relay.report(0, call.report)
    call.run_source(edit rng)
    if round == unlucky_round {
      call.stream(1)
      call.stream(1, is_link_up: false)
    }

    call.relay.check_links()
    expect call.top() >= before
  }

  call.stream(1)
  expect call.top() > 0
}

test "a phone that leaves twenty packets of sound unreported for a whole check is silent" (
  seed: u16,
) {
  var rng = random.new(seed)
  var call = Call(each(1, 2048))
  call.climb(each(:picture, :detail))
  call.run_source(edit rng)
  call.stream(20)
  call.run_source(edit rng)
  call.relay.check_links()
  call.stream(1)
  call.relay.check_links()
  call.stream(1)
  expect call.relay.top_layer(0) == :sound
}
