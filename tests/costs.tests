import random
import relay { Layer, Relay }
import ./call { Call, on_detail }

fn Call.costs(self) -> List<Size> { Layer.all.filter_map(layer => @relay.cost(layer)) }

test "there are no costs until the first second ends" {
  var call = Call()
  call.stream(149)
  expect call.costs().is_empty()
  call.stream(1)
  expect call.costs() == [3000, 9000, 16_000]
}

test "the caller may give another size of header, or another length of second" {
  var bare = Call(Relay(header_size: 0)), brief = Call(Relay(sound_per_second: 25))
  bare.stream(150)
  brief.stream(150)
  expect bare.costs() == [1000, 5000, 10_000] and brief.costs() == [1500, 4500, 8000]
}

test "a cost is rounded up, leaves out duplicates, and remembers five seconds" {
  var call = on_detail()
  extra = call.next
  expect call.push(extra, :detail, 1) == :newest and call.push(extra, :detail, 1) == :duplicate
  call.stream_seconds(each(1, 5))
  expect call.costs() == [3000, 9000, 16_009]
  call.stream_seconds(5)
  expect call.costs() == [3000, 9000, 16_000]
}

test "before five seconds, a cost is the average of as many as there are" {
  var call = Call()
  call.stream_seconds()
  call.payload_sizes[Int(Layer.picture)] = 180
  call.stream_seconds(2)
  expect call.costs() == [3000, 12_334, 19_334]
}

test "a late packet counts when it comes and can end a second, but one that's too old never does" {
  var call = Call(Relay(sound_per_second: 3))
  call.push(10, :sound, 20)
  call.push(13, :sound, 20)
  expect call.push(9, :sound, 20) == :too_old and call.costs().is_empty()
  expect call.push(11, :sound, 20) == :late and call.costs() == [180, 180, 180]

  expect call.push(12, :picture, 60) == :late and call.costs() == [180, 180, 180]
  for _ in 0..3 { call.push(call.next, :sound, 20) }
  expect call.costs() == [180, 230, 230]
}

test "restarting the source resets neither the costs nor the second" {
  var call = Call()
  call.stream(150 + 75)
  call.relay.restart_source()
  call.next = 7
  call.payload_sizes[Int(Layer.detail)] = 200
  call.stream(74)
  expect call.costs() == [3000, 9000, 16_000]
  call.stream(1)
  expect call.costs() == [3000, 9000, 17_250]
}

fn with_key_frames(seconds_apart: Size, extra: Size = 1000) -> Call {
  Call { ..Call(), seconds_per_safe_point: seconds_apart, key_frame_extra: extra }
}

fn costs_after(seconds: Size, key_frames_apart: Size) -> List<Size> {
  var call = with_key_frames(key_frames_apart)
  call.stream_seconds(seconds)
  call.costs()
}

test costs_after {
  10, 10 => [3000, 14_000, 21_000]
  20, 10 => [3000, 14_000, 21_000]
  11, 10 => [3000, 19_000, 26_000]
  15, 10 => [3000, 19_000, 26_000]
  6, 3   => [3000, 25_667, 32_667]
}

test "key frames that are ten seconds apart count against a budget" {
  (budget, tops) = each((10_000, "s".repeat(600)), (16_000, "s".repeat(10) + "p".repeat(590)))
  var call = with_key_frames(10)
  call.relay.set_budget(0, budget)
  expect call.stream_seconds() + call.run([0; 599]) == tops
}

// This looks at what the listener is sent, and not at what the relay says that it costs.
test "a steady stream keeps to a budget from each key frame to the next" (seed: u16) {
  var rng = random.new(seed)
  period = each(1, 3, 4, 30, rng.between(5, 29))
  extra = rng.below(1000)
  average = each(9000, 16_000) + 50 * extra / period
  budget = average + if rng.chance(0.5) { rng.between(-1, 1) } else { rng.between(-3000, 3000) }

  var call = with_key_frames(period, extra)
  call.relay.set_budget(0, budget)
  for _ in 0..4 {
    before = call.phones[0].bytes_sent
    call.relay.move(0, :detail)
    call.stream_seconds(period)
    expect call.phones[0].bytes_sent - before <= budget * period
  }
}

test "a cost reaches back thirty seconds for a safe point, and no further" {
  expect costs_after(30, key_frames_apart: 40) == [3000, 10_667, 17_667]
  expect costs_after(31, key_frames_apart: 40) == [3000, 9000, 16_000]
}
