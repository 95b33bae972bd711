// Forwards each listener only the layers of a live stream that their link can carry, and renumbers
// the packets so that what's left out doesn't look like loss.
//
// The relay has no sockets and no clock. Its caller hands it what arrives, and sends what it says.
//
// This file has the relay's state, and the calls that manage its listeners. `push` is in
// forwarding.stet, `report` and `check_links` are in reports.stet, and `repair` is in repairs.stet.
// What a safe point does is in plan.stet and listener.stet.

pub module

part forwarding, listener, plan, promises, repairs, reports, proofs/relay

import ./costs { CostMeter, Costs, Resends, fits, has_room_for, highest_earnable, highest_fitting }
import ./history { History }
import ./lag_meter { LagMeter, Reading }
import ./layers { lower_of }
import ./ledger { Ledger, holes_have_numbers, no_gaps, numbers_rise, numbers_stay }
import ./loss_meter { LossMeter, Totals }
import ./numbering { Numbering, current_span_is_last, fits_later, span_at_is_right }
import ./packets { delivery_of }
import ./policy { Pace, Policy, Reception }
import ./sequence { unwrap }
import ./silence { SilenceWatch }
import ./strays { Strays }

pub type Layer = layers.Layer
pub type Packet = packets.Packet
pub type Delivery = packets.Delivery
pub type Capacity = history.Capacity
pub type PacketRate = costs.PacketRate

// An Id is whatever the caller knows a listener by, such as an address.
pub type Relay<Id: Key + Copy + Owned> {
  history: History,
  lag_limit: Size?,
  cost_meter: CostMeter,
  listeners: Map<Id, Listener> = Map(),
  // The listeners by their top layer, each with the offset of their current span. Forwarding the
  // newest packet reads only this, and never visits a listener who doesn't get that packet.
  routes: [Map<Id, u16>; 3] = [Map(), Map(), Map()],
  // These are kept apart from the listeners, so that the end of a second reads little memory.
  budgets: Map<Id, Size> = Map(),
  plan: Plan<Id> = Plan {},
  strays: Strays = Strays(),
}
  claim every _, listener in @listeners { listener.numbering.fits(@history) }
  claim are_routes_of(@routes, @listeners)
  claim every id, _ in @budgets { @listeners.has(id) }
  claim @plan.names_only(@listeners)
  claim every id, listener in @listeners {
    @plan.is_right_for(id, listener, listener.due(@budgets.get(id), @cost_meter.costs))
  }
  // No call changes what a number stands for.
  claim every pub method { @continues(old self) }
  claim every pub method except [join, leave] { have_same_ids(@listeners, old @listeners) }
  claim every pub method { @lag_limit == old @lag_limit }
  // Only a report can change what's known of a listener's lag.
  claim every pub method except [report] {
    every id, listener in @listeners {
      listener.lag == ((old @listeners).get(id)?.lag else LagMeter())
    }
  }
  claim every pub method except [set_budget, leave] { identical(@budgets, old @budgets) }
  // Only a repair uses up spare.
  claim every pub method except [repair] {
    every id, listener in @listeners {
      listener.resends == ((old @listeners).get(id)?.resends else Resends())
    }
  }
  // Only a packet from the source can change the costs, or anyone's layers or numbers.
  claim every pub method except [push] { identical(@cost_meter, old @cost_meter) }
  claim every pub method except [push] { @strays.unconfirmed == (old @strays).unconfirmed }
  claim every pub method except [push] {
    @history.end == old @history.end and every id, listener in @listeners {
      if (old @listeners).get(id) is some(before) {
        identical(listener.numbering, before.numbering)
      }
    }
  }

// Whether the routes have every listener, just once, under their own top layer and offset.
spec fn are_routes_of<Id: Key + Copy + Owned>(
  routes: [Map<Id, u16>; 3],
  listeners: Map<Id, Listener>,
) -> Bool {
  (every id, listener in listeners { routes[Int(listener.numbering.current.top)].has(id) })
    and every top: Layer {
      every id, offset in routes[Int(top)] {
        listeners.get(id) is some(listener)
          and listener.numbering.current.top == top
          and offset == u16.wrap(listener.numbering.current.offset)
      }
    }
}

pub type Refusal = already_joined | not_joined | impossible_report

Refusal is Shown {
  fn text(self) -> Text {
    match self {
      :already_joined => "that listener has already joined"
      :not_joined => "that listener hasn't joined, or has left"
      :impossible_report => "the report names a number that the listener hasn't been sent"
    }
  }
}

// The relay keeps the source's last `capacity` packets, to place late ones and to make repairs.
//
// A report is behind if it lags by over `lag_limit` packets of sound more than that listener's
// reports did at their best. The default is half a second at 50 packets a second. With none, no
// report is behind.
//
// For costs, a packet's size is its payload plus `header_size`, and a second ends each time that
// `sound_per_second` packets of sound have been accepted.
pub fn Relay.new(
  capacity: Capacity = 2048,
  lag_limit: Size? = 25,
  header_size: Size = 40,
  sound_per_second: PacketRate = 50,
) -> Relay<Id> {
  claim result.history.capacity == capacity and result.listeners.is_empty()
  claim result.lag_limit == lag_limit and result.cost_meter.header_size == header_size
  claim result.strays.unconfirmed is none

  Relay {
    history: History(capacity),
    lag_limit,
    cost_meter: CostMeter(header_size, sound_per_second),
  }
}

// Adds a listener, who gets sound from the next packet on.
pub fn Relay.join(edit self, id: Id, first_sequence: u16 = 0) fails Refusal {
  claim fails == (old @listeners).has(id)
  claim @changes_only(id, old self) and (succeeds or identical(self, old self))
  claim if succeeds { not @budgets.has(id) }
  claim if succeeds {
    @listeners.get(id) is some(listener)
      and listener.ledger()
        == Ledger { joined: @history.end, first_number: first_sequence, earlier: [], top: :sound }
  }

  if @listeners.has(id) { fail :already_joined }
  listener = Listener(@history, first_sequence)
  @routes[Int(Layer.sound)][id] = u16.wrap(listener.numbering.current.offset)
  @listeners[id] = listener
}

// Forgets a listener. Returns false if there was no such listener.
pub fn Relay.leave(edit self, id: Id) -> ignorable Bool {
  claim result == (old @listeners).has(id) and not @listeners.has(id)
  claim @changes_only(id, old self)

  listener = @listeners.swap_remove(id) else return false
  @routes[Int(listener.top())].swap_remove(id)
  @budgets.swap_remove(id)
  @plan.forget(id)
  true
}

// Gives a listener a budget in bytes a second, or with none, clears it. From the next safe point,
// they're sent only the layers whose cost fits it, and always the sound.
pub fn Relay.set_budget(edit self, id: Id, budget: Size?) fails Refusal {
  claim fails == not @listeners.has(id)
  claim if succeeds { @budgets.get(id) == budget } else { identical(self, old self) }

  // By itself it neither earns nor costs a layer.
  claim @changes_only(id, old self) and identical(@listeners, old @listeners)

  listener = @listeners.get(id) else fail :not_joined
  if budget is some(bytes) { @budgets[id] = bytes } else { @budgets.swap_remove(id) }
  @plan.update(id, listener, budget, @cost_meter.costs)
}

pub fn Relay.budget(self, id: Id) -> Size? fails Refusal {
  claim if @listeners.has(id) { succeeds and result == @budgets.get(id) } else { fails }

  if not @listeners.has(id) { fail :not_joined }
  @budgets.get(id)
}

// Chooses a listener's top layer in place of their reports, up or down. They get it from the next
// safe point, as far as it fits their budget. It isn't a pin: later reports, lag and silence earn
// and cost layers as usual.
pub fn Relay.move(edit self, id: Id, layer: Layer) fails Refusal {
  claim fails == not @listeners.has(id)
  claim @changes_only(id, old self) and (succeeds or identical(self, old self))

  // It replaces their choice and ends any run of reports. Their waits, their numbers and what's
  // known of their link stay as they were.
  claim if succeeds {
    (old @listeners).get(id) is some(was)
      and @listeners.get(id) is some(listener)
      and listener.policy.starts_afresh(was.policy, layer)
      and identical(listener, Listener { ..was, policy: listener.policy })
  }

  // Nobody's picture starts or stops between safe points, and a move that fits never goes unnoticed
  // by a source that makes them on demand.
  claim every other: Id { @top_layer(other) == (old self).top_layer(other) }
  claim if succeeds
      and @top_layer(id) != layer
      and fits(layer, @budgets.get(id), @cost_meter.costs) {
    @wants_safe_point()
  }

  edit listener = @listeners.get(id) else fail :not_joined
  listener.policy.move_to(layer)
  @plan.update(id, listener, @budgets.get(id), @cost_meter.costs)
}

// The highest layer that a listener is being sent. They're sent all those beneath it too.
pub fn Relay.top_layer(self, id: Id) -> Layer? {
  claim result == @listeners.get(id)?.ledger().top

  @listeners.get(id)?.top()
}

// What a layer and those beneath it take, in bytes a second. That's the greater of two averages:
// over the last five seconds, and over the fewest from five to thirty that start with a second that
// had a safe point. Returns none until the first second has ended.
pub fn Relay.cost(self, layer: Layer) -> Size? { (try @cost_meter.costs)[Int(layer)] }

// Whether any listener is waiting to switch. A source that can make a safe point on demand can be
// asked for one.
pub fn Relay.wants_safe_point(self) -> Bool {
  claim result == any id, listener in @listeners {
    listener.due(@budgets.get(id), @cost_meter.costs) != listener.ledger().top
  }

  not @plan.switches.is_empty()
}
