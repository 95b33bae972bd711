// What the next safe point will do to each listener, and the doing of it.

part of relay

// What the next safe point will do.
type Plan<Id: Key + Copy + Owned> {
  // The listeners who will switch, and the top layer that each will get.
  switches: Map<Id, Layer> = Map(),
  // The listeners whose choice doesn't fit their budget, and the layer that it will be cut to. One
  // who was only waiting to climb is here without a switch.
  cuts: Map<Id, Layer> = Map(),
}

spec fn Plan.names_only(self, listeners: Map<Id, Listener>) -> Bool {
  (every id, _ in @switches { listeners.has(id) }) and every id, _ in @cuts { listeners.has(id) }
}

// Whether the plan will give a listener the layer that's due, both as their top and their choice.
spec fn Plan.is_right_for(self, id: Id, listener: Listener, due: Layer) -> Bool {
  @switches.get(id) == change_to(due, listener.numbering.current.top)
    and @cuts.get(id) == change_to(due, listener.policy.choice)
}

spec fn change_to(due: Layer, present: Layer) -> Layer? {
  if due == present { none } else { due }
}

// Call this when a listener's choice, or the highest layer that fits their budget, may have
// changed.
fn Plan.update(edit self, id: Id, listener: Listener, fitting: Layer) {
  top = lower_of(listener.policy.choice, fitting)
  if top == listener.top() { @switches.swap_remove(id) } else { @switches[id] = top }

  if top == listener.policy.choice { @cuts.swap_remove(id) } else { @cuts[id] = top }
}

// Call this after a packet has been forwarded, since a safe point goes by the costs from before it.
fn Relay.add_to_costs(edit self, packet: Packet) {
  claim identical(self, Relay { ..old self, cost_meter: @cost_meter, plan: @plan })

  before = @cost_meter.costs
  if not @cost_meter.add(packet) { return }

  after = @cost_meter.costs
  for id, budget in @budgets {
    invariant @plan.names_only(@listeners)
    invariant every other, listener in @listeners {
      planned_by = if _rest.has(other) { before } else { after }
      @plan.is_right_for(other, listener, listener.due(@budgets.get(other), planned_by))
    }

    fitting = highest_fitting(budget, after)
    if fitting != highest_fitting(budget, before) { @plan.update(id, @listeners[id], fitting) }
  }
}

fn Relay.make_cuts(edit self) {
  claim identical(self, Relay { ..old self, listeners: @listeners, plan: @plan })
  claim have_same_ids(@listeners, old @listeners) and @plan.cuts.is_empty()
  claim every id, listener in @listeners {
    was = (old @listeners)[id]
    identical(listener, Listener { ..was, policy: listener.policy })
      and listener.has_choice_cut(was, was.due(@budgets.get(id), @cost_meter.costs))
  }

  for id, top in @plan.cuts {
    invariant have_same_ids(@listeners, old @listeners)
    invariant every other, each in @listeners {
      was = (old @listeners)[other]
      if _rest.has(other) {
        identical(each, was)
      } else {
        identical(each, Listener { ..was, policy: each.policy })
          and each.has_choice_cut(was, was.due(@budgets.get(other), @cost_meter.costs))
      }
    }

    @listeners[id].policy.cut_to(top)
  }

  @plan.cuts.clear()
}

fn Relay.make_switches(edit self, place: history.Place) {
  proved require place.is_in(@history) and @plan.cuts.is_empty()
  proved require every _, listener in @listeners {
    listener.numbering.current.first_position <= place.position
  }

  claim identical(@history, old @history) and have_same_ids(@listeners, old @listeners)
  claim every id, listener in @listeners {
    was = (old @listeners)[id]
    listener.has_switched(was, place.position, was.policy.choice)
      and listener.has_ended_runs_at_drop(was)
  }

  holes = @history.holes_before(place.position)
  for id, top in @plan.switches {
    invariant have_same_ids(@listeners, old @listeners)
    invariant every other, each in @listeners {
      was = (old @listeners)[other]
      if _rest.has(other) {
        identical(each, was)
      } else {
        each.has_switched(was, place.position, was.policy.choice)
          and each.has_ended_runs_at_drop(was)
      }
    }

    invariant every _, each in @listeners {
      each.numbering.fits(@history) and each.numbering.current.first_position <= place.position
    }

    invariant are_routes_of(@routes, @listeners)
    invariant every other, _ in @plan.switches { @listeners.has(other) }
    invariant every other, each in @listeners {
      change_to(each.policy.choice, each.numbering.current.top) == _rest.get(other)
    }

    edit listener = @listeners[id]
    before = listener.top()
    listener.numbering.switch(@history, place, top)
    span = listener.numbering.current
    if not top.includes(before) {
      listener.dropped_at = span.first_number
      listener.loss.note_drop(holes)
      listener.policy.end_runs()
    }

    @routes[Int(before)].swap_remove(id)
    @routes[Int(top)][id] = u16.wrap(span.offset)
  }

  @plan.switches.clear()
}
