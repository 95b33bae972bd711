// What the next safe point will do to each listener, and the doing of it.
//
// A listener is due the highest layer that fits their budget, up to their choice. A safe point
// makes that both their top layer and their choice. The plan lists those for whom that's a change,
// so that a safe point needn't visit anyone else.

part of relay

// Nobody is in both of these.
type Plan<Id: Key + Copy + Owned> {
  // The listeners who will switch, and the top layer that each will get.
  switches: Map<Id, Layer> = Map(),
  // Those who were waiting to climb, but whose budget keeps them at this layer, which they have.
  withdrawals: Map<Id, Layer> = Map(),
}

spec fn Plan.names_only(self, listeners: Map<Id, Listener>) -> Bool {
  (every id, _ in @switches { listeners.has(id) })
    and every id, _ in @withdrawals { listeners.has(id) }
}

// Whether the plan will give a listener the layer that's due, both as their top and their choice.
spec fn Plan.is_right_for(self, id: Id, listener: Listener, due: Layer) -> Bool {
  if due == listener.numbering.current.top {
    not @switches.has(id)
      and @withdrawals.get(id) == if due == listener.policy.choice { none } else { due }
  } else {
    @switches.get(id) == due and not @withdrawals.has(id)
  }
}

// Call this when a listener's choice, their budget or the costs may have changed. It's inline
// because it's most of the work of a move.
inline fn Plan.update(edit self, id: Id, listener: Listener, budget: Size?, costs: Costs?) {
  due = lower_of(listener.policy.choice, highest_fitting(budget, costs))
  is_switch = due != listener.top()
  if is_switch { @switches[id] = due } else { @switches.swap_remove(id) }

  is_withdrawal = not is_switch and due != listener.policy.choice
  if is_withdrawal { @withdrawals[id] = due } else { @withdrawals.swap_remove(id) }
}

fn Plan.forget(edit self, id: Id) {
  @switches.swap_remove(id)
  @withdrawals.swap_remove(id)
}

// Call this after a packet has been forwarded, since a safe point goes by the costs from before it.
fn Relay.add_to_costs(edit self, packet: Packet) {
  claim identical(self, Relay { ..old self, cost_meter: @cost_meter, plan: @plan })

  before = @cost_meter.costs
  if not @cost_meter.add(packet) { return }

  after = @cost_meter.costs
  for id, budget in @budgets {
    invariant @plan.names_only(@listeners)
    invariant every other, listener in @listeners {
      planned_by = if _rest.has(other) { before } else { after }
      @plan.is_right_for(other, listener, listener.due(@budgets.get(other), planned_by))
    }

    if highest_fitting(budget, after) != highest_fitting(budget, before) {
      @plan.update(id, @listeners[id], budget, after)
    }
  }
}

// Carries out the plan, just before the packet at this place is forwarded. The two steps are for
// different listeners, so their order doesn't matter.
fn Relay.pass_safe_point(edit self, place: history.Place) {
  proved require @can_switch_at(place)
  claim identical(self, Relay { ..old self, listeners: @listeners, routes: @routes, plan: @plan })
  claim have_same_ids(@listeners, old @listeners)
  claim every id, listener in @listeners {
    was = (old @listeners)[id]
    listener.has_passed_safe_point(
      was,
      place.position,
      was.due(@budgets.get(id), @cost_meter.costs),
    )
  }

  @withdraw_climbs()
  @make_switches(place)
}

// Sets the choice of everyone whose climb doesn't fit back to the layer that they have.
fn Relay.withdraw_climbs(edit self) {
  claim identical(self, Relay { ..old self, listeners: @listeners, plan: @plan })
  claim have_same_ids(@listeners, old @listeners)
  claim every id, listener in @listeners {
    was = (old @listeners)[id]
    if (old @plan).withdrawals.has(id) {
      listener.has_withdrawn(was)
    } else {
      identical(listener, was)
    }
  }

  for id, top in @plan.withdrawals {
    invariant have_same_ids(@listeners, old @listeners)
    invariant every other, each in @listeners {
      was = (old @listeners)[other]
      is_done = @plan.withdrawals.has(other) and not _rest.has(other)
      if is_done { each.has_withdrawn(was) } else { identical(each, was) }
    }

    @listeners[id].policy.move_to(top)
  }

  @plan.withdrawals.clear()
}

// Gives everyone who's waiting to switch their new layer, and moves them to its route.
fn Relay.make_switches(edit self, place: history.Place) {
  proved require @can_switch_at(place)
  claim identical(self, Relay { ..old self, listeners: @listeners, routes: @routes, plan: @plan })
  claim have_same_ids(@listeners, old @listeners)
  claim every id, listener in @listeners {
    was = (old @listeners)[id]
    match (old @plan).switches.get(id) {
      some(due) => listener.has_passed_safe_point(was, place.position, due)
      none => identical(listener, was)
    }
  }

  for id, top in @plan.switches {
    invariant have_same_ids(@listeners, old @listeners)
    invariant every other, each in @listeners {
      was = (old @listeners)[other]
      if @plan.switches.get(other) is some(due) and not _rest.has(other) {
        each.has_passed_safe_point(was, place.position, due)
      } else {
        identical(each, was)
      }
    }

    invariant every _, each in @listeners { each.numbering.fits(@history) }
    invariant are_routes_of(@routes, @listeners)

    edit listener = @listeners[id]
    @routes[Int(listener.top())].swap_remove(id)
    listener.switch_to(top, @history, place)
    @routes[Int(top)][id] = u16.wrap(listener.numbering.current.offset)
  }

  @plan.switches.clear()
}
