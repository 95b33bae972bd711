// A phone on a link that queues what it can't carry, as mobile links do. Time is in ticks of 20 ms.

import relay { Layer, Packet, Relay, Report }

const ticks_a_second = 50

// Sound takes 40 kbit/s, the picture 200 more, and detail another 600.
const bytes_a_tick: [Size; 3] = [100, 500, 1500]

data Queued { sequence: u16, layer: Layer, sent_at: Int, bits_left: Int }

type QueuedLink {
  relay: Relay<Int>,
  kbps: Int,
  // The link loses a packet only if it already holds this much.
  queue_seconds: Int,
  queue: Deque<Queued> = Deque(),
  queued_bits: Int = 0,
  next: u16 = 65_000,
  report: Report? = none,
  sound_sent: Int = 0,
  // For each packet of sound that has come, how many ticks it took.
  delays: List<Int> = [],
  tops: List<Layer> = [],
  // The seconds in which the link was sent more than it carries, while its sound was over a second
  // late and getting later.
  swamped_seconds: Int = 0,
}

fn QueuedLink.send(edit self, now: Int) {
  payload = [u8(0); 1500]
  for layer in Layer.all {
    size = bytes_a_tick[Int(layer)]
    is_safe_point = layer == :sound and now % ticks_a_second == 0
    packet = Packet { sequence: @next, layer, payload: payload[..size], is_safe_point }
    @next +%= 1
    @relay.push(packet, (_, delivery) => {
      @sound_sent += Int(delivery is :packet(sent) and sent.layer == :sound)
      if @queued_bits >= @queue_seconds * @kbps * 1000 { return }
      bits_left = 8 * size
      @queue.push_back(Queued { sequence: delivery.sequence(), layer, sent_at: now, bits_left })
      @queued_bits += bits_left
    })
  }
}

fn QueuedLink.carry(edit self, now: Int) {
  var room = @kbps * 1000 / ticks_a_second
  while room > 0 {
    edit head = @queue.first() else break
    carried = min(room, head.bits_left)
    head.bits_left -= carried
    room -= carried
    @queued_bits -= carried
    if head.bits_left == 0 and @queue.pop_front() is some(packet) {
      @report = Report { highest: packet.sequence, received: (@report?.received else 0) + 1 }
      if packet.layer == :sound { @delays.push(now - packet.sent_at) }
    }
  }
}

fn QueuedLink.delay(self) -> Int { @delays.last() else 0 }

// The phone reports once a second, and the links are checked every five.
fn five_minutes(kbps: Int, queue_seconds: Int, budget: Size? = none) -> QueuedLink {
  var link = QueuedLink { relay: Relay(header_size: 0), kbps, queue_seconds }
  link.relay.join(0)
  link.relay.set_budget(0, budget)
  for second in 1..=300 {
    delay_before = link.delay()
    for now in (second - 1) * ticks_a_second..second * ticks_a_second {
      link.send(now)
      link.carry(now)
    }

    top = link.relay.top_layer(0) else panic("the phone has joined")
    link.tops.push(top)
    is_overloaded = [40, 240, 840][Int(top)] > kbps
    link.swamped_seconds += Int(is_overloaded and link.delay() > max(delay_before, ticks_a_second))
    if link.report is some(report) { link.relay.report(0, report) }
    if second % 5 == 0 { link.relay.check_links() }
  }

  link
}

test "a link that queues its overload loses the detail, and its sound stays on time" {
  link = five_minutes(kbps: 700, queue_seconds: 3)
  late = link.delays.count(delay => delay > 2 * ticks_a_second)
  expect (late, link.delays.size) == (0, 300 * ticks_a_second)
  expect link.tops.count(top => top == :detail) <= 30
}

type Kbps = Int where 40 <= it <= 900

test "a link that falls behind is soon relieved, and is sent all the sound, whatever it queues" (
  kbps: Kbps,
) {
  link = five_minutes(kbps, queue_seconds: each(2, 10, 300))
  expect link.swamped_seconds <= 15
  expect link.sound_sent == 300 * ticks_a_second
}

test "a budget saves a slow phone's sound from tries at the picture" {
  (budget, late_or_lost) = each((none, 860), (some(60_000 / 8), 0))
  link = five_minutes(kbps: 60, queue_seconds: 3, budget)
  on_time = link.delays.count(delay => delay <= 2 * ticks_a_second)
  expect 300 * ticks_a_second - on_time == late_or_lost
}

test "with its rate as its budget, a link is never overloaded, and gets what it has room for" (
  kbps: Kbps,
) {
  link = five_minutes(kbps, queue_seconds: 3, budget: kbps * 1000 / 8)
  expect link.delays == List.filled(300 * ticks_a_second, 0)

  // The first second ends before its last packet of picture, so at the second report the picture
  // costs 238 kbit/s, and not 240. It's earned with a tenth more than that.
  expect link.tops.last() == if kbps >= 262 { Layer.picture } else { :sound }
}
