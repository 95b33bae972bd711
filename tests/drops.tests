// An overloaded link drops to the layer that it can carry, and what it lost earlier then costs no
// other.

import random
import relay { Layer, Relay, Report }
import ./call { Call, on_detail, on_links }

// There's a safe point every five seconds, and second 21 is still to be reported.
fn on_detail_with_rare_safe_points() -> Call {
  var call = Call { ..Call(), seconds_per_safe_point: 5 }
  expect call.stream_seconds() + call.run([0; 20]) == "s".repeat(5) + "p".repeat(5) + "d".repeat(11)
  call
}

test "light loss while a drop waits for its safe point isn't held against the next layer" {
  var call = on_detail_with_rare_safe_points()
  expect call.run([0]) + call.run_losing([6; 9]) == "d".repeat(9) + "p"
  expect call.run_losing([3]) + call.run([0; 9]) == "p".repeat(9) + "d"
}

test "five lightly lossy reports after a drop that waited for its safe point cost the next layer" {
  var call = on_detail_with_rare_safe_points()
  expect call.run([0]) + call.run_losing([6; 9]) == "d".repeat(9) + "p"
  expect call.run_losing([3; 5]) == "pppps"
}

test "light loss while a move down waits isn't held against the next layer" {
  var call = on_detail_with_rare_safe_points()
  call.report()
  call.relay.move(0, :picture)
  expect call.stream_seconds() + call.run_losing([6; 4]) == "ddddp"
  expect call.run_losing([3, 0, 0, 0, 0]) == "ppppd"
}

// In second 6, the link loses a burst, and 30 other packets reach the relay only at the end.
fn after_a_burst_beside_resends() -> Call {
  var call = on_detail()
  call.report()
  call.stream(60)
  call.lose(60)
  call.stream(30, is_withheld: true)
  call.stream(60)
  call.resend_withheld()
  expect call.phones[0].latest == Report { highest: 599, received: 540 }
  call
}

test "a burst of loss costs one layer, though the source resent packets in that second" {
  var call = after_a_burst_beside_resends()
  expect call.run([0; 9]) == "p".repeat(8) + "d"
}

test "new loss counts at once after a drop for a burst beside resends" {
  var call = after_a_burst_beside_resends()
  expect call.run_losing([0, 50]) == "ps"
}

// The source may resend what it lost, and the link may lose those packets too.
fn Call.maybe_resend(edit self, edit rng: random.Rng) {
  if rng.chance(0.6) { return }
  count = @resend_withheld()
  if rng.chance(0.5) { @lose(u32(count)) }
}

// Streams all but the first packet of a second in which anything may go wrong.
fn Call.have_trouble(edit self, edit rng: random.Rng) {
  late = if rng.chance(0.5) { 0 } else { rng.below(60) }
  @stream(59)
  @stream(late, is_withheld: true)
  @stream(90 - late)
  @lose(u32([0, 6, 6, 6, rng.below(70)][rng.below(5)]))
  @maybe_resend(edit rng)
  if rng.chance(0.9) {
    @report(if rng.chance(0.7) { 0 } else { rng.below(45) })
  }

  @maybe_resend(edit rng)
  match rng.below(12) {
    0 => @relay.move(0, :picture)
    1 => @relay.set_budget(0, 14_000)
    else => {}
  }
}

// The drop may come from loss, lag, a move or a budget. After it, the link is perfect, or loses a
// little for one report fewer than would cost a layer.
test "whatever went wrong before a drop to the picture, a good link then keeps it" (seed: u16) {
  var rng = random.new(seed)
  var call = Call(Relay(each(40, 2048), lag_limit: each(25, none)))
  call.seconds_per_safe_point = rng.between(1, 6)
  call.relay.move(0, :detail)
  call.stream(1)
  for _ in 0..30 {
    call.have_trouble(edit rng)
    call.stream(1)
    if call.relay.top_layer(0) != :detail { break }
  }

  if call.relay.top_layer(0) != :picture { return }
  call.relay.set_budget(0, none)
  if rng.chance(0.5) { call.resend_withheld() }
  light = each(u32(0), 3)
  for second in 0..12 {
    call.stream(149)
    if second < 4 { call.lose(light) }
    call.report()
    call.stream(1)
    expect call.relay.top_layer(0) != :sound
  }
}

test "resends that the link loses count against the next layer only if they go out after the drop" {
  (packets_before_resends, top) = each((0, "p"), (1, "s"))
  var call = on_detail()
  call.report()
  call.stream(60)
  call.stream(30, is_withheld: true)
  call.stream(60)
  call.report()
  call.relay.move(0, :picture)

  call.stream(packets_before_resends)
  call.lose(u32(call.resend_withheld()))
  call.stream(150 - packets_before_resends)
  expect call.run([0]) == top
}

// The clean report of second 6 is handed in after so many packets of second 7, whose own report
// shows this loss. Returns the top layer in second 8.
fn after_a_slow_report(packets: Size, lost: u32) -> Text {
  var call = on_detail()
  call.report()
  call.stream_seconds()
  slow = call.phones[0].latest
  call.stream(packets)
  call.relay.report(0, slow)
  call.stream(150 - packets)
  call.lose(lost)
  call.run([0])
}

test after_a_slow_report {
  0, 18    => "p"
  149, 18  => "p"
  0, 120   => "s"
  150, 120 => "s"
}

// Four seconds have a report each, and the last shows heavy loss. The reports come in order, but at
// any time, and often together. The layers' sizes change every second, unless the history is too
// short to tell.
test "an overloaded link keeps the picture just if it carried that much, whenever it reports" (
  seed: u16,
) {
  var rng = random.new(seed), on_their_way = Deque<Report>()
  capacity = each(1, 40, 200, 2048)
  lost = if rng.chance(0.5) { rng.between(16, 70) } else { rng.between(80, 149) }
  var call = Call(Relay(capacity, lag_limit: none)), holds_picture = false
  call.relay.move(0, :detail)
  for second in 1..=6 {
    if capacity == 2048 { call.payload_sizes = [20, rng.below(200), rng.below(400)] }
    var left = 150
    while left > 0 {
      packets = min(left, [1, 149, rng.between(1, 150)][rng.below(3)])
      call.stream(packets)
      left -= packets
      while rng.chance(0.2) and on_their_way.pop_front() is some(report) {
        call.relay.report(0, report)
      }
    }

    if second == 4 {
      call.lose(u32(lost))
      [sound, picture, detail] = call.payload_sizes
      holds_picture = (sound + picture + detail) * (150 - lost) >= (sound + picture) * 150
    }

    if second <= 4 { on_their_way.push_back(call.phones[0].latest) }
  }

  for report in on_their_way { call.relay.report(0, report) }
  expect call.stream_seconds() == if holds_picture { "p" } else { "s" }
}

// Half of the packets get through. That's room for the picture if detail is half of the bytes.
test "whether an overloaded link keeps the picture goes by bytes, and not by packets" {
  (detail_size, tops) = each((20, "ddp"), (19, "dds"))
  var call = on_detail(on_links([150]))
  call.payload_sizes = [5, 15, detail_size]
  call.phones[0].room = 75
  expect call.run([0; 3]) == tops
}

// The history holds only the last second, whose large picture wouldn't fit in what got through.
test "a lossy report of packets that have left the history isn't weighed by the newest ones" {
  var call = on_detail(Call(Relay(150, lag_limit: none)))
  expect call.run([0]) == "d"
  call.lose(60)
  call.stream_seconds()
  call.payload_sizes[Int(Layer.picture)] = 1080
  call.stream_seconds()
  expect call.run([100]) == "p"
}
