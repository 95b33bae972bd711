// Forwards each listener only the layers of a live stream that their link can carry, and renumbers
// the packets so that what's left out doesn't look like loss.
//
// The relay has no sockets and no clock. Its caller hands it what arrives, and sends what it says.

pub module

part promises, proofs/relay

import ./costs { Costs, Resends, Tally, fits, has_room_for, highest_earnable, highest_fitting }
import ./gauge { Gauge, Reading }
import ./history { History }
import ./layers { lower_of }
import ./ledger { Ledger, holes_have_numbers, no_gaps, numbers_rise, numbers_stay }
import ./meter { Meter, Totals }
import ./numbering { Numbering, current_span_is_last, fits_later, span_at_is_right }
import ./packets { delivery_of }
import ./policy { Pace, Policy }
import ./sequence { unwrap }

pub type Layer = layers.Layer
pub type Packet = packets.Packet
pub type Delivery = packets.Delivery
pub type Capacity = history.Capacity
pub type PacketRate = costs.PacketRate

// A source that has paused may still resend a few packets that are too old to recognize.
const most_stray_packets = 20

// One packet alone can't move the stream on by more numbers than this.
const longest_jump = 500

// An Id is whatever the caller knows a listener by, such as an address.
pub type Relay<Id: Key + Copy + Owned> {
  history: History,
  lag_limit: Size?,
  tally: Tally,
  listeners: Map<Id, Listener> = Map(),
  // The listeners by their top layer, each with the offset of their current span. Forwarding the
  // newest packet reads only this, and never visits a listener who doesn't get that packet.
  routes: [Map<Id, u16>; 3] = [Map(), Map(), Map()],
  // These are kept apart from the listeners, so that the end of a second reads little memory.
  budgets: Map<Id, Size> = Map(),
  plan: Plan<Id> = Plan {},
  // How many packets since the last check of the links were too old or too far, or had another
  // one's number.
  strays: Size = 0,
  // The end of the history at that check.
  checked_end: Size = 0,
  // The number of the packet that was pushed last, if it was too far.
  refused: u16? = none,
}
  claim every _, listener in @listeners { listener.numbering.fits(@history) }
  claim are_routes_of(@routes, @listeners)
  claim every id, _ in @budgets { @listeners.has(id) }
  claim @plan.names_only(@listeners)
  claim every id, listener in @listeners {
    @plan.is_right_for(id, listener, listener.due(@budgets.get(id), @tally.costs))
  }
  // No call changes what a number stands for.
  claim every pub method { @continues(old self) }
  claim every pub method except [join, leave] { have_same_ids(@listeners, old @listeners) }
  claim every pub method { @lag_limit == old @lag_limit }
  // Only a report can change what's known of a listener's lag.
  claim every pub method except [report] {
    every id, listener in @listeners {
      listener.gauge == ((old @listeners).get(id)?.gauge else Gauge())
    }
  }
  claim every pub method except [set_budget, leave] { identical(@budgets, old @budgets) }
  // Only a repair uses up spare.
  claim every pub method except [repair] {
    every id, listener in @listeners {
      listener.resends == ((old @listeners).get(id)?.resends else Resends())
    }
  }
  // Only a packet from the source can change the costs, or anyone's layers or numbers.
  claim every pub method except [push] { identical(@tally, old @tally) }
  claim every pub method except [push] { @refused == old @refused }
  claim every pub method except [push] {
    @history.end == old @history.end and every id, listener in @listeners {
      if (old @listeners).get(id) is some(before) {
        identical(listener.numbering, before.numbering)
      }
    }
  }

type Listener {
  numbering: Numbering,
  meter: Meter,
  gauge: Gauge = Gauge(),
  policy: Policy = Policy(),
  resends: Resends = Resends(),
}

// What the next safe point will do.
type Plan<Id: Key + Copy + Owned> {
  // The listeners who will switch, and the top layer that each will get.
  switches: Map<Id, Layer> = Map(),
  // The listeners whose choice doesn't fit their budget, and the layer that it will be cut to. One
  // who was only waiting to climb is here without a switch.
  cuts: Map<Id, Layer> = Map(),
}

// Whether the routes have every listener, just once, under their own top layer and offset.
spec fn are_routes_of<Id: Key + Copy + Owned>(
  routes: [Map<Id, u16>; 3],
  listeners: Map<Id, Listener>,
) -> Bool {
  (every id, listener in listeners { routes[Int(listener.numbering.current.top)].has(id) })
    and every top: Layer {
      every id, offset in routes[Int(top)] {
        listeners.get(id) is some(listener)
          and listener.numbering.current.top == top
          and offset == u16.wrap(listener.numbering.current.offset)
      }
    }
}

spec fn Plan.names_only(self, listeners: Map<Id, Listener>) -> Bool {
  (every id, _ in @switches { listeners.has(id) }) and every id, _ in @cuts { listeners.has(id) }
}

// Whether the plan will give a listener the layer that's due, both as their top and their choice.
spec fn Plan.is_right_for(self, id: Id, listener: Listener, due: Layer) -> Bool {
  @switches.get(id) == change_to(due, listener.numbering.current.top)
    and @cuts.get(id) == change_to(due, listener.policy.choice)
}

spec fn change_to(due: Layer, present: Layer) -> Layer? {
  if due == present { none } else { due }
}

// What a listener has received, in running totals such as RTCP's. One should come every second or
// so, from the first packet that they receive.
pub data Report {
  // The newest number that they've seen.
  highest: u16,
  // How many deliveries have reached them since they joined, with fillers and repairs. It may wrap.
  received: u32,
}

// What became of a packet from the source. The last three aren't stored or forwarded.
//
// A packet is `too_far` if it's over 500 numbers ahead of the newest, as a stray may be. But if the
// next packet that's pushed is 1 to 500 numbers after it, the jump is real, and that one is taken.
pub type Arrival = newest | late | duplicate | too_old | too_far

// The answer to a listener who asks for a number again. Each u16 is a number of the source's.
// - `resend` has the original packet's number, and what to send.
// - `given_up` has the same, for a packet in a layer that the listener has since dropped. It's best
//   not sent: a link that was overloaded asks for many, and they crowd out the layers that remain.
// - `over_budget` has the same, for picture or detail that's larger than what the listener's budget
//   has to spare in this second. Don't send it. They may ask again.
// - `missing` has the number of a packet that the relay hasn't had either. If the source sends it
//   again, `push` will forward it.
// - `expired` means that the packet has left the history, or that it's missing and can't be asked
//   for, because the source has restarted or is over 16,384 packets further on.
pub type Repair =
  | resend(u16, Delivery)
  | given_up(u16, Delivery)
  | over_budget(u16, Delivery)
  | missing(u16)
  | expired
  | never_sent

pub type Refusal = already_joined | not_joined | impossible_report

Refusal is Shown {
  fn text(self) -> Text {
    match self {
      :already_joined => "that listener has already joined"
      :not_joined => "that listener hasn't joined, or has left"
      :impossible_report => "the report names a number that the listener hasn't been sent"
    }
  }
}

// The relay keeps the source's last `capacity` packets, to place late ones and to make repairs.
//
// A report is behind if it lags by over `lag_limit` packets of sound more than that listener's
// reports did at their best. The default is half a second at 50 packets a second. With none, no
// report is behind.
//
// For costs, a packet's size is its payload plus `header_size`, and a second ends each time that
// `sound_per_second` packets of sound have been accepted.
pub fn Relay.new(
  capacity: Capacity = 2048,
  lag_limit: Size? = 25,
  header_size: Size = 40,
  sound_per_second: PacketRate = 50,
) -> Relay<Id> {
  claim result.history.capacity == capacity and result.listeners.is_empty()
  claim result.lag_limit == lag_limit and result.tally.header_size == header_size
  claim result.refused is none

  Relay { history: History(capacity), lag_limit, tally: Tally(header_size, sound_per_second) }
}

// Adds a listener, who gets sound from the next packet on.
pub fn Relay.join(edit self, id: Id, first_sequence: u16 = 0) fails Refusal {
  claim fails == (old @listeners).has(id)
  claim @changes_only(id, old self) and (succeeds or identical(self, old self))
  claim if succeeds { not @budgets.has(id) }
  claim if succeeds {
    @listeners.get(id) is some(listener)
      and listener.ledger()
        == Ledger { joined: @history.end, first_number: first_sequence, earlier: [], top: :sound }
  }

  if @listeners.has(id) { fail :already_joined }
  numbering = Numbering(@history, first_sequence)
  holes = @history.holes_before(@history.end)
  meter = Meter(@totals(numbering, first_sequence, holes, received: 0))
  @routes[Int(Layer.sound)][id] = u16.wrap(numbering.current.offset)
  @listeners[id] = Listener { numbering, meter }
}

// Forgets a listener. Returns false if there was no such listener.
pub fn Relay.leave(edit self, id: Id) -> ignorable Bool {
  claim result == (old @listeners).has(id) and not @listeners.has(id)
  claim @changes_only(id, old self)

  listener = @listeners.swap_remove(id) else return false
  @routes[Int(listener.numbering.current.top)].swap_remove(id)
  @budgets.swap_remove(id)
  @plan.switches.swap_remove(id)
  @plan.cuts.swap_remove(id)
  true
}

// Gives a listener a budget in bytes a second, or with none, clears it. From the next safe point,
// they're sent only the layers whose cost fits it, and always the sound.
pub fn Relay.set_budget(edit self, id: Id, budget: Size?) fails Refusal {
  claim fails == not @listeners.has(id)
  claim if succeeds { @budgets.get(id) == budget } else { identical(self, old self) }

  // By itself it neither earns nor costs a layer.
  claim @changes_only(id, old self) and identical(@listeners, old @listeners)

  listener = @listeners.get(id) else fail :not_joined
  if budget is some(bytes) { @budgets[id] = bytes } else { @budgets.swap_remove(id) }
  @plan.update(id, listener, highest_fitting(budget, @tally.costs))
}

pub fn Relay.budget(self, id: Id) -> Size? fails Refusal {
  claim if @listeners.has(id) { succeeds and result == @budgets.get(id) } else { fails }

  if not @listeners.has(id) { fail :not_joined }
  @budgets.get(id)
}

// Chooses a listener's top layer in place of their reports, up or down. They get it from the next
// safe point, as far as it fits their budget. It isn't a pin: later reports, lag and silence earn
// and cost layers as usual.
pub fn Relay.move(edit self, id: Id, layer: Layer) fails Refusal {
  claim fails == not @listeners.has(id)
  claim @changes_only(id, old self) and (succeeds or identical(self, old self))

  // It replaces their choice and ends any run of reports. Their waits, their numbers and what's
  // known of their link stay as they were.
  claim if succeeds {
    (old @listeners).get(id) is some(was)
      and @listeners.get(id) is some(listener)
      and listener.policy.starts_afresh(was.policy, layer)
      and identical(listener, Listener { ..was, policy: listener.policy })
  }

  // Nobody's picture starts or stops between safe points, and a move that fits never goes unnoticed
  // by a source that makes them on demand.
  claim every other: Id { @top_layer(other) == (old self).top_layer(other) }
  claim if succeeds and @top_layer(id) != layer and fits(layer, @budgets.get(id), @tally.costs) {
    @wants_safe_point()
  }

  edit listener = @listeners.get(id) else fail :not_joined
  listener.policy.move_to(layer)
  @plan.update(id, listener, highest_fitting(@budgets.get(id), @tally.costs))
}

// The highest layer that a listener is being sent. They're sent all those beneath it too.
pub fn Relay.top_layer(self, id: Id) -> Layer? {
  claim result == @listeners.get(id)?.ledger().top

  @listeners.get(id)?.numbering.current.top
}

// What a layer and those beneath it take, in bytes a second. That's the greater of two averages:
// over the last five seconds, and over the fewest from five to thirty that start with a second that
// had a safe point. Returns none until the first second has ended.
pub fn Relay.cost(self, layer: Layer) -> Size? { (try @tally.costs)[Int(layer)] }

// Whether any listener is waiting to switch. A source that can make a safe point on demand can be
// asked for one.
pub fn Relay.wants_safe_point(self) -> Bool {
  claim result == any id, listener in @listeners {
    listener.due(@budgets.get(id), @tally.costs) != listener.ledger().top
  }

  not @plan.switches.is_empty()
}

// Takes a packet from the source, and calls `send` once for each listener who should get something.
// The payload is only lent to `send`.
pub fn Relay.push(edit self, packet: Packet, send: fn(Id, Delivery)) -> ignorable Arrival {
  spec before = old @history
  spec at = before.position_of(packet.sequence)

  claim match result {
    :newest => at >= before.end and @history.end == at + 1
    :late => before.can_fill(at) and @history.end == before.end
    :duplicate =>
      max(before.start(), before.series_start) <= at < before.end and not before.can_fill(at)
    :too_old => at < max(before.start(), before.series_start)
    :too_far => before.end > before.series_start
  }

  // A long jump takes two packets in a row. The first changes nothing of the stream's or of any
  // listener's, and counts as a stray.
  claim (result is :too_far)
    == (at - (before.end - 1) > 500
      and ((old @refused) is not some(last)
        or not 1 <= u16.wrap(Int(packet.sequence) - last) <= 500))

  claim if result is :too_far {
    identical(self, Relay { ..old self, strays: @strays, refused: packet.sequence })
      and @strays == old @strays + 1
  } else {
    @refused is none
  }

  claim if result is :newest | :late {
    @history.holds(at, packet)
  } else {
    identical(@history, before)
  }

  // A copy of a packet that the relay already has changes nothing else, however often it comes.
  claim if at >= before.series_start and before.holds(at, packet) {
    identical(self, Relay { ..old self, refused: none })
  }

  // Any other packet that was awaited, or has just been jumped over, can still come late.
  claim every other in @history.start()..@history.end {
    other == at or @history.can_fill(other) == (other >= before.end or before.can_fill(other))
  }

  // Everyone who has a number for the packet is sent what they're owed, once. Nothing else is sent.
  claim if succeeds { has_sent_only_owed(@listeners, @history, at) } except [send]
  claim if succeeds {
    every id, listener in @listeners {
      times_sent(id)
        == Int(result is :newest | :late and listener.ledger().has_number(@history.stream, at))
    }
  } except [send]

  // Layers change only at a safe point that's the newest packet, and only to the highest that fits
  // a listener's own budget, up to their own choice.
  claim every id, was in old @listeners {
    due = was.due((old @budgets).get(id), (old @tally).costs)
    @listeners.get(id) is some(listener)
      and if result is :newest and packet.is_safe_point {
        listener.has_switched(was, at, due)
          and if Int(due) < Int(was.ledger().top) {
            listener.policy.starts_afresh(was.policy, due)
          } else {
            listener.has_choice_cut(was, due)
          }
      } else {
        identical(listener.numbering, was.numbering) and identical(listener.policy, was.policy)
      }
  }

  // No report from before a drop counts toward the next one.
  claim every id, listener in @listeners {
    (old @listeners).get(id) is some(was)
      and (Int(listener.ledger().top) >= Int(was.ledger().top) or listener.policy.has_no_run())
  }

  // A safe point leaves nobody with picture or detail that costs more than their budget.
  claim if result is :newest and packet.is_safe_point {
    every id, budget in @budgets {
      @top_layer(id) is some(top)
        and (top == :sound or ((old self).cost(top) is some(cost) and cost <= budget))
    }
  }

  claim if result is :duplicate | :too_old | :too_far { identical(@tally, old @tally) }

  // The next claims say what a listener would notice, without the ledger. The newest packet reaches
  // just those whose top layer is its own or higher, so sound reaches everyone.
  claim if succeeds and result is :newest {
    every id, _ in @listeners {
      @top_layer(id) is some(top) and times_sent(id) == Int(Int(packet.layer) <= Int(top))
    }
  } except [send]

  claim if succeeds and (result is :newest or packet.layer == :sound) {
    every deliver<Id>(_, delivery, _) returned _ {
      delivery is :packet(sent) and sent.payload == packet.payload
    }
  } except [send]

  // It has their next number, after one for each packet that the source's numbers jumped over. If
  // it's skipped, it uses up none.
  claim if succeeds and result is :newest {
    every deliver<Id>(id, delivery, _) returned _ {
      (old @listeners).get(id) is some(was)
        and delivery.sequence() == u16.wrap(was.next_number(before) + (at - before.end))
    }
  } except [send]

  claim if succeeds {
    every id, was in old @listeners {
      @listeners.get(id) is some(listener)
        and listener.next_number(@history) - was.next_number(before)
          == if result is :newest { at - before.end + times_sent(id) } else { 0 }
    }
  } except [send]

  if @is_too_far(packet.sequence) {
    @refused = packet.sequence
    @strays += 1
    return :too_far
  }

  @refused = none
  stored = @history.store(packet)
  prove every _, listener in @listeners {
    listener.numbering.fits(@history) and listener.numbering.current.first_position <= before.end
  } by {
    fits_later(listener.numbering, before, @history)
  }

  match stored {
    :newest(position) => {
      place = @history.place(position)
      if packet.is_safe_point {
        @make_cuts()
        @make_switches(place)
      }

      prove every id, listener in @listeners {
        (old @listeners).get(id) is some(was) and listener.follows_on_from(was, before, @history)
      } by {
        numbers_follow_on((old @listeners)[id], listener, before, @history)
      }

      @forward_newest(packet, place, send)
      @add_to_costs(packet)
      :newest
    }
    // Even if it's a safe point, it's too late to switch: the packets after it have their numbers.
    :late(position) => {
      @forward_late(packet, @history.place(position), send)
      @add_to_costs(packet)
      :late
    }
    :duplicate => {
      // A true copy shows that the source is in step. A new packet with an old number doesn't.
      kept = @history.packet_at(@history.position_of(packet.sequence))
      if kept != packet { @strays += 1 }
      :duplicate
    }
    :too_old => {
      @strays += 1
      :too_old
    }
  }
}

// The first packet of a series is always just one ahead, whatever its number.
fn Relay.is_too_far(self, sequence: u16) -> Bool {
  ahead = @history.position_of(sequence) - (@history.end - 1)
  is_confirmed = @refused is some(last) and 1 <= sequence -% last <= longest_jump
  ahead > longest_jump and not is_confirmed
}

// Call this when the source begins a new series of numbers, as it may after a power cut. Otherwise
// the jump is taken for loss, or the new packets for old ones until `check_links` notices. The
// listeners' numbers carry on without a gap.
pub fn Relay.restart_source(edit self) {
  claim identical(@listeners, old @listeners) and @history.series_start == @history.end

  @history.start_series()
  prove every _, listener in @listeners { listener.numbering.fits(@history) }
}

// Takes a listener's report, and chooses the layers that they'll get from the next safe point. A
// report that shows nothing newer than an earlier one has no effect.
pub fn Relay.report(edit self, id: Id, report: Report) fails Refusal {
  claim @changes_only(id, old self) and (succeeds or identical(self, old self))

  // It's accepted just when it names one of the listener's last 32,768 numbers.
  claim succeeds
    == ((old @listeners).get(id) is some(was)
      and any position in 0..@history.end { was.knows_as(@history, position, report.highest) })

  // A report earns at most one layer more than is being sent, and only if it shows a packet that
  // was sent under the listener's present layers, and their budget has room for it.
  claim if (old @listeners).get(id) is some(was) and @listeners.get(id) is some(listener) {
    if Int(listener.policy.choice) > Int(was.policy.choice) {
      Int(listener.policy.choice) <= Int(was.ledger().top) + 1
        and has_room_for(listener.policy.choice, @budgets.get(id), @tally.costs)
        and any position in was.numbering.current.first_position..@history.end {
          was.knows_as(@history, position, report.highest)
        }
    }
  }

  // A report that's behind earns nothing, and a second with a greater lag costs a layer.
  claim if (old @listeners).get(id) is some(was) and @listeners.get(id) is some(listener) {
    every position in 0..@history.end {
      if was.knows_as(@history, position, report.highest) {
        listener.has_judged_lag(was, @history, position, @lag_limit)
      }
    }
  }

  // Lag is held against a listener in no other case, and so never with the limit off.
  claim before Policy.judge(_, _, _, pace, _) {
    (old @listeners).get(id) is some(was) and every position in 0..(old @history).end {
      lag = (old @history).kept_sound(position + 1)
      if was.knows_as(old @history, position, report.highest) {
        (pace is :on_time) == not was.is_behind(lag, old @lag_limit)
          and (pace is :falling_behind(_)) == was.is_falling_behind(lag, old @lag_limit)
      }
    }
  }

  numbering = @listeners.get(id)?.numbering else fail :not_joined
  next = numbering.next_number(@history)
  highest = unwrap(report.highest, near: next)

  // The reported number has a position, which is before the last switch only if the number is.
  proof no_gaps(numbering.ledger, @history.stream, @history.end, highest)
  prove every position in 0..numbering.current.first_position {
    not numbering.ledger.has_number(@history.stream, position)
      or numbering.ledger.number_at(@history.stream, position) < numbering.current.first_number
  } by {
    current_span_is_last(numbering, @history, position)
  }

  prove every position in 0..@history.end {
    if @listeners[id].knows_as(@history, position, report.highest) {
      @listeners[id].is_only_position_of(@history, position, highest)
    }
  } by {
    one_position(@listeners[id], @history, report.highest, highest, position)
  }

  // A hole that was filled after the reported packet went out may or may not be in the report.
  origin = numbering.origin(@history, highest)
  (unreported, fewest_holes, most_holes) = match origin {
    :kept(position, _) =>
      (position + 1, @history.holes_before(position), @history.holes_then(position))
    :expired => {
      // Each number from the reported one on could have been a hole.
      fewest = @history.holes_before(@history.start()) - (next - highest)
      (@history.start(), max(fewest, 0), @history.most_holes_then)
    }
    :never_sent => fail :impossible_report
  }

  prove every position in 0..@history.end {
    if @listeners[id].knows_as(@history, position, report.highest) {
      numbering.ledger.number_at(@history.stream, position) == highest
        and @history.kept_sound(position + 1) == @history.kept_sound(unreported)
    }
  }

  // So a number from the last switch on has a position from then on, as a climb needs.
  prove if highest >= numbering.current.first_number {
    any position in numbering.current.first_position..@history.end {
      @listeners[id].knows_as(@history, position, report.highest)
    }
  }

  totals = @totals(numbering, highest + 1, fewest_holes, report.received)
  edit listener = @listeners[id]
  if not listener.meter.is_new(totals) { return }
  var reception = listener.meter.read(totals, unsure: most_holes - fewest_holes)
  span = listener.numbering.current

  // A report that lags may end before the last climb, and then it can't vouch for the new layer.
  if highest < span.first_number and reception is some(sample) and sample.is_clean() {
    reception = none
  }

  lag = @history.sound_from(unreported)
  listener.meter.note_lag(lag, is_in_history: origin is :kept(_, _))
  pace: Pace = if @lag_limit is some(limit) {
    reading = Reading { highest, lag, sound: @history.sound_count(), bytes: @history.bytes }
    listener.gauge.read(reading, limit, listener.meter.counts_from)
  } else {
    :on_time
  }

  budget = @budgets.get(id)
  listener.policy.judge(span.top, reception, pace, highest_earnable(budget, @tally.costs))

  // Only a clean sample raises the choice, and one from before the last switch was set aside.
  prove Int(listener.policy.choice) <= Int((old @listeners)[id].policy.choice)
    or highest >= numbering.current.first_number

  @plan.update(id, listener, highest_fitting(budget, @tally.costs))
}

// Call this every five seconds or so. It deals with two faults that only show as time passes.
// - A listener's link can be so full that no report gets through. Anyone whose reports are still
//   twenty packets behind the last call will drop to sound at the next safe point. One who's merely
//   far away won't: since that call, they've reported a newer packet that's in the history, with a
//   lag at most 25 above that of their first report.
// - After a long outage or an unannounced restart, the source's new packets can look like old ones.
//   If many have come since the last call and none looked new, the source is taken to have
//   restarted. Copies of packets that the relay has don't count.
pub fn Relay.check_links(edit self) {
  claim every id, listener in @listeners { listener.is_checked((old @listeners)[id], @history) }

  // A source is never restarted while it's sending new packets, or for just a few strays.
  claim if @history.end != old @checked_end or old @strays <= 20 {
    identical(@history, old @history)
  }

  if @history.end == @checked_end and @strays > most_stray_packets { @restart_source() }
  @checked_end = @history.end
  @strays = 0

  for id, edit listener in @listeners {
    invariant have_same_ids(@listeners, old @listeners)
    invariant every other, each in @listeners {
      identical(each.numbering, (old @listeners)[other].numbering)
    }

    invariant every other, each in @listeners {
      if _rest.has(other) {
        identical(each, (old @listeners)[other])
      } else {
        each.is_checked((old @listeners)[other], @history)
      }
    }

    next = listener.numbering.next_number(@history)
    if listener.meter.check_for_silence(next, last_holes: @history.holes_since_sound) {
      listener.policy.back_off(listener.numbering.current.top, keep: :sound)
      @plan.update(id, listener, highest_fitting(@budgets.get(id), @tally.costs))
    }
  }
}

// Maps a number in a listener's series back to the source's packet, and calls `reply` once with the
// answer. That's what was sent with the number the first time, even if the listener's layers have
// changed since. A `resend` uses up some of their spare, and its payload is only lent to `reply`.
pub fn Relay.repair(edit self, id: Id, sequence: u16, reply: fn(Repair)) fails Refusal {
  spec history = old @history
  spec tally = old @tally

  claim fails == not @listeners.has(id) and hand_over.calls.size == Int(succeeds) except [reply]
  claim @changes_only(id, old self) and (succeeds or identical(self, old self))

  claim every hand_over(answer, _) returned _ {
    (old @listeners).get(id) is some(asker)
      and asker.is_answer(history, sequence, answer)
      and asker.keeps_to_budget(answer, tally, (old @budgets).get(id))
  } except [reply]

  // A resend uses up its size in spare, and nothing else of the listener's changes.
  claim every hand_over(answer, _) returned _ {
    (old @listeners).get(id) is some(was)
      and @listeners.get(id) is some(listener)
      and listener.resent(tally) == was.resent(tally) + spare_used_by(answer, tally.header_size)
      and identical(listener, Listener { ..was, resends: listener.resends })
  } except [reply]

  edit listener = @listeners.get(id) else fail :not_joined
  answer = listener.answer(sequence, @history, @tally, @budgets.get(id))
  if answer is :resend(_, delivery) {
    listener.resends.add(@tally.seconds, @tally.size_of(delivery))
  }

  hand_over(answer, reply)
}

// As with `deliver`, this is for claims to name.
fn hand_over(answer: Repair, reply: fn(Repair)) { reply(answer) }

fn Listener.answer(self, sequence: u16, history: History, tally: Tally, budget: Size?) -> Repair {
  from history
  proved require @numbering.fits(history)
  claim @is_answer(history, sequence, result) and @keeps_to_budget(result, tally, budget)

  number = unwrap(sequence, near: @numbering.next_number(history))
  prove every position in 0..history.end {
    if @knows_as(history, position, sequence) { @is_only_position_of(history, position, number) }
  } by {
    one_position(self, history, sequence, number, position)
  }

  proof no_gaps(@ledger(), history.stream, history.end, number)
  proof numbers_rise(@ledger(), history.stream, history.start(), history.end)

  match @numbering.origin(history, number) {
    :kept(position, top) => {
      original = history.sequence_at(position)
      match history.packet_at(position) {
        some(packet) => {
          delivery = delivery_of(packet, top, sequence)
          if delivery is :filler(_) or packet.layer == :sound {
            :resend(original, delivery)
          } else if not @numbering.current.top.includes(packet.layer) {
            :given_up(original, delivery)
          } else if @can_spare(tally.size_of(delivery), tally, budget) {
            :resend(original, delivery)
          } else {
            :over_budget(original, delivery)
          }
        }
        none if position >= history.requests_start() => :missing(original)
        none => :expired
      }
    }
    :expired => :expired
    :never_sent => :never_sent
  }
}

// Until there are costs, a budget allows only sound.
fn Listener.can_spare(self, size: Size, tally: Tally, budget: Size?) -> Bool {
  bytes = budget else return true
  costs = tally.costs else return false
  size <= bytes - costs[Int(@numbering.current.top)] - @resends.size_in(tally.seconds)
}

// The source's numbers for the packets that haven't arrived and could still be used, oldest first,
// among its last 16,384. Asking the source for these repairs them for all the listeners at once.
pub fn Relay.missing(self) -> List<u16> {
  claim every sequence: u16 { result.has(sequence) == @history.awaits(sequence) }
  claim every sequence in result { is_safe_to_ask_for(@history, sequence) }

  @history.missing()
}

fn Relay.forward_newest(self, packet: Packet, place: history.Place, send: fn(Id, Delivery)) {
  spec at = place.position
  proved require place.is_in(@history)
    and @history.holds(at, packet)
    and @history.stream[at] == packet.layer
  proved require every _, listener in @listeners { listener.numbering.current.first_position <= at }
  claim if succeeds { has_sent_only_owed(@listeners, @history, at) } except [send]
  claim if succeeds {
    every id, listener in @listeners {
      times_sent(id) == Int(listener.ledger().has_number(@history.stream, at))
    }
  } except [send]

  for done, top in Layer.all {
    invariant has_sent_only_owed(@listeners, @history, at)
    invariant every each, listener in @listeners {
      own = Int(listener.numbering.current.top)
      times_sent(each) == Int(Int(packet.layer) <= own < done)
    }

    if not top.includes(packet.layer) { continue }
    rank = u16.wrap(place.ranks[Int(top)])
    route = @routes[Int(top)]
    for id, offset in route {
      invariant has_sent_only_owed(@listeners, @history, at)
      invariant every each, listener in @listeners {
        own = Int(listener.numbering.current.top)
        times_sent(each) == Int(Int(packet.layer) <= own <= done and not _rest.has(each))
      }

      delivery = delivery_of(packet, top, rank +% offset)
      prove @listeners.get(id) is some(listener) and listener.is_owed(@history, at, delivery) by {
        span_at_is_right(@listeners[id].numbering, @history, at)
      }

      deliver(id, delivery, send)
    }
  }
}

fn Relay.forward_late(edit self, packet: Packet, place: history.Place, send: fn(Id, Delivery)) {
  spec at = place.position
  spec before = old @listeners
  proved require place.is_in(@history)
    and @history.holds(at, packet)
    and @history.stream[at] is none
  claim if succeeds { has_sent_only_owed(before, old @history, at) } except [send]
  claim if succeeds {
    every id, listener in before {
      times_sent(id) == Int(listener.ledger().has_number((old @history).stream, at))
    }
  } except [send]

  claim identical(@history, old @history) and differ_only_in_meters(@listeners, before)

  for id, edit listener in @listeners {
    invariant differ_only_in_meters(@listeners, before)
    invariant has_sent_only_owed(before, @history, at)
    invariant every each, other in before {
      times_sent(each) == Int(at >= other.ledger().joined and not _rest.has(each))
    }

    proof span_at_is_right(listener.numbering, @history, at)
    match listener.numbering.span_at(place.position) {
      some(span) => {
        delivery = delivery_of(packet, span.top, u16.wrap(span.number_at(place)))
        prove before.get(id) is some(same) and same.is_owed(@history, at, delivery)
        deliver(id, delivery, send)
      }
      none => listener.meter.disregard_filled_hole()
    }
  }
}

// A claim can't name the calls of `send` itself, so every one of them has to be made here.
fn deliver<Id: Key + Copy + Owned>(id: Id, delivery: Delivery, send: fn(Id, Delivery)) {
  send(id, delivery)
}

fn Relay.totals(self, numbering: Numbering, through: Size, holes: Size, received: u32) -> Totals {
  proved require numbering.fits(@history)

  position = numbering.nearest_position(@history, through)
  Totals { through, holes, received, position, bytes: @history.bytes_until(position) }
}

// Call this after a packet has been forwarded, since a safe point goes by the costs from before it.
fn Relay.add_to_costs(edit self, packet: Packet) {
  claim identical(self, Relay { ..old self, tally: @tally, plan: @plan })

  before = @tally.costs
  if not @tally.add(packet) { return }

  after = @tally.costs
  for id, budget in @budgets {
    invariant @plan.names_only(@listeners)
    invariant every other, listener in @listeners {
      planned_by = if _rest.has(other) { before } else { after }
      @plan.is_right_for(other, listener, listener.due(@budgets.get(other), planned_by))
    }

    fitting = highest_fitting(budget, after)
    if fitting != highest_fitting(budget, before) { @plan.update(id, @listeners[id], fitting) }
  }
}

// Call this when a listener's choice, or the highest layer that fits their budget, may have
// changed.
fn Plan.update(edit self, id: Id, listener: Listener, fitting: Layer) {
  top = lower_of(listener.policy.choice, fitting)
  if top == listener.numbering.current.top {
    @switches.swap_remove(id)
  } else {
    @switches[id] = top
  }

  if top == listener.policy.choice { @cuts.swap_remove(id) } else { @cuts[id] = top }
}

fn Relay.make_cuts(edit self) {
  claim identical(self, Relay { ..old self, listeners: @listeners, plan: @plan })
  claim have_same_ids(@listeners, old @listeners) and @plan.cuts.is_empty()
  claim every id, listener in @listeners {
    was = (old @listeners)[id]
    identical(listener, Listener { ..was, policy: listener.policy })
      and listener.has_choice_cut(was, was.due(@budgets.get(id), @tally.costs))
  }

  for id, top in @plan.cuts {
    invariant have_same_ids(@listeners, old @listeners)
    invariant every other, each in @listeners {
      was = (old @listeners)[other]
      if _rest.has(other) {
        identical(each, was)
      } else {
        identical(each, Listener { ..was, policy: each.policy })
          and each.has_choice_cut(was, was.due(@budgets.get(other), @tally.costs))
      }
    }

    @listeners[id].policy.cut_to(top)
  }

  @plan.cuts.clear()
}

fn Relay.make_switches(edit self, place: history.Place) {
  proved require place.is_in(@history) and @plan.cuts.is_empty()
  proved require every _, listener in @listeners {
    listener.numbering.current.first_position <= place.position
  }

  claim identical(@history, old @history) and have_same_ids(@listeners, old @listeners)
  claim every id, listener in @listeners {
    was = (old @listeners)[id]
    listener.has_switched(was, place.position, was.policy.choice)
      and listener.has_ended_runs_at_drop(was)
  }

  holes = @history.holes_before(place.position)
  for id, top in @plan.switches {
    invariant have_same_ids(@listeners, old @listeners)
    invariant every other, each in @listeners {
      was = (old @listeners)[other]
      if _rest.has(other) {
        identical(each, was)
      } else {
        each.has_switched(was, place.position, was.policy.choice)
          and each.has_ended_runs_at_drop(was)
      }
    }

    invariant every _, each in @listeners {
      each.numbering.fits(@history) and each.numbering.current.first_position <= place.position
    }

    invariant are_routes_of(@routes, @listeners)
    invariant every other, _ in @plan.switches { @listeners.has(other) }
    invariant every other, each in @listeners {
      change_to(each.policy.choice, each.numbering.current.top) == _rest.get(other)
    }

    edit listener = @listeners[id]
    before = listener.numbering.current.top
    listener.numbering.switch(@history, place, top)
    span = listener.numbering.current
    if not top.includes(before) {
      listener.meter.disregard_before(span.first_number, holes)
      listener.policy.end_runs()
    }

    @routes[Int(before)].swap_remove(id)
    @routes[Int(top)][id] = u16.wrap(span.offset)
  }

  @plan.switches.clear()
}
