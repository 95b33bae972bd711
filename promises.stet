// The words that the relay's claims use for what a listener is promised. None of this is built.

part of relay

spec fn Listener.ledger(self) -> Ledger { @numbering.ledger }

// The number that a listener will be given next.
spec fn Listener.next_number(self, history: History) -> Int {
  @ledger().number_at(history.stream, history.end)
}

// Whether the listener had this number on the wire for a position, among their last 32,768.
spec fn Listener.knows_as(self, history: History, position: Int, sequence: u16) -> Bool {
  number = @ledger().number_at(history.stream, position)
  @ledger().has_number(history.stream, position)
    and u16.wrap(number) == sequence
    and @next_number(history) - number <= 32_768
}

// Whether a delivery is what this listener gets for the packet at a position: their own number for
// it, and the packet itself if they had its layer there, or else a filler.
spec fn Listener.is_owed(self, history: History, position: Int, delivery: Delivery) -> Bool {
  slot = history.slot_at(position)
  number = u16.wrap(@ledger().number_at(history.stream, position))
  history.start() <= position < history.end
    and @ledger().has_number(history.stream, position)
    and slot.layer is some(layer)
    and match delivery {
      :packet(packet) => Int(layer) <= Int(@ledger().top_at(position))
        and packet.sequence == number
        and slot.has_contents_of(packet)
      :filler(sequence) => Int(layer) > Int(@ledger().top_at(position)) and sequence == number
    }
}

// Whether this is the answer to a request for the listener's number for a position.
spec fn Listener.is_repair(self, history: History, position: Int, answer: Repair) -> Bool {
  slot = history.slot_at(position)
  match answer {
    :resend(original, delivery)
        | :given_up(original, delivery)
        | :over_budget(original, delivery) => {
      is_dropped = delivery is :packet(packet) and Int(packet.layer) > Int(@ledger().top)
      original == slot.sequence
        and @is_owed(history, position, delivery)
        and (answer is :given_up(_, _)) == is_dropped
    }
    :missing(original) => original == slot.sequence and history.can_ask_for(position)
    :expired =>
      position < history.start() or (slot.layer is none and not history.can_ask_for(position))
    :never_sent => false
  }
}

// Whether an answer is about the very position that was given this number, however long ago.
spec fn Listener.is_answer(self, history: History, sequence: u16, answer: Repair) -> Bool {
  (every position in 0..history.end {
    if @knows_as(history, position, sequence) { @is_repair(history, position, answer) }
  })
    and (answer is :never_sent
      or any position in 0..history.end { @knows_as(history, position, sequence) })
    and if answer is :missing(original) { is_safe_to_ask_for(history, original) }
}

// Whether resending this would be picture or detail that's larger than the listener's spare.
spec fn Listener.is_over_budget(
  self,
  delivery: Delivery,
  cost_meter: CostMeter,
  budget: Size?,
) -> Bool {
  delivery is :packet(packet)
    and packet.layer != :sound
    and budget is some(bytes)
    and (cost_meter.costs is not some(known)
      or packet.payload.size + cost_meter.header_size
        > bytes - known[Int(@ledger().top)] - @resent(cost_meter))
}

// The size of the listener's resends in the present second.
spec fn Listener.resent(self, cost_meter: CostMeter) -> Int {
  if @resends.second == cost_meter.seconds { @resends.size } else { 0 }
}

// Whether an answer holds back just what the listener's budget can't spare.
spec fn Listener.keeps_to_budget(
  self,
  answer: Repair,
  cost_meter: CostMeter,
  budget: Size?,
) -> Bool {
  match answer {
    :resend(_, delivery) => not @is_over_budget(delivery, cost_meter, budget)
    :over_budget(_, delivery) => @is_over_budget(delivery, cost_meter, budget)
    else => true
  }
}

spec fn spare_used_by(answer: Repair, header_size: Int) -> Int {
  match answer {
    :resend(_, :packet(packet)) => packet.payload.size + header_size
    :resend(_, :filler(_)) => header_size
    else => 0
  }
}

// Whether the source's answer for this number would still be taken for an old packet, even if
// 16,384 new ones came first.
spec fn is_safe_to_ask_for(history: History, sequence: u16) -> Bool {
  newest = history.slot_at(history.end - 1).sequence
  every more in 0..=16_384 { i16.wrap(sequence - (newest + more)) <= 0 }
}

// Whether a report with this lag is behind.
spec fn Listener.is_behind(self, lag: Int, limit: Size?) -> Bool {
  limit is some(most) and @lag.least_lag is some(least) and lag > least + most
}

// Whether it's also the second in a row, with the greater lag, since the listener's last drop.
spec fn Listener.is_falling_behind(self, lag: Int, limit: Size?) -> Bool {
  @is_behind(lag, limit)
    and @lag.behind is some(first)
    and first.lag < lag
    and first.highest >= @dropped_at
}

// Whether a listener is as a report of this position should leave them, as far as its lag goes.
spec fn Listener.has_judged_lag(
  self,
  before: Listener,
  history: History,
  position: Int,
  limit: Size?,
) -> Bool {
  number = before.ledger().number_at(history.stream, position)
  if number < before.acknowledged { return identical(self, before) }

  lag = history.kept_sound(position + 1)
  choice = Int(@policy.choice)
  top = Int(before.ledger().top)
  (limit is not some(most) or @lag.has_tracked_distance(before.lag, lag, most))
    and if before.is_behind(lag, limit) {
      (@lag.behind is some(last) and last.lag == lag and last.highest == number)
        and choice <= min(top, Int(before.policy.choice))
        and (not before.is_falling_behind(lag, limit) or choice <= max(top - 1, 0))
    } else {
      limit is none or @lag.behind is none
    }
}

spec fn have_same_ids<Id: Key + Copy + Owned>(a: Map<Id, Listener>, b: Map<Id, Listener>) -> Bool {
  (every id, _ in a { b.has(id) }) and every id, _ in b { a.has(id) }
}

// The highest layer that fits a listener's budget, up to their policy's choice.
spec fn Listener.due(self, budget: Size?, costs: Costs?) -> Layer {
  if @policy.choice == :detail and fits(:detail, budget, costs) { return :detail }
  if @policy.choice != :sound and fits(:picture, budget, costs) { :picture } else { :sound }
}

// Whether a listener is as a safe point at this position should leave them, if this layer was due.
// It's their top layer from there on, and their choice. If it's below what they had or what they'd
// chosen, their runs of reports end. Their waits, their lag and their resends are as before.
spec fn Listener.has_passed_safe_point(self, before: Listener, position: Int, due: Layer) -> Bool {
  is_setback = Int(due) < max(Int(before.ledger().top), Int(before.policy.choice))
  @numbering.current.top == due
    and @numbering.current.first_position <= position
    and @ledger().continues(before.ledger(), position)
    and identical(@lag, before.lag)
    and identical(@resends, before.resends)
    and if is_setback {
      @policy.starts_afresh(before.policy, due)
    } else {
      identical(@policy, before.policy)
    }
}

// Whether a check of the links has dropped a listener to sound, and blamed the layer that they were
// being sent, if they were silent themselves, and has otherwise left their policy alone.
spec fn Listener.is_checked(self, before: Listener, history: History) -> Bool {
  identical(@lag, before.lag)
    and identical(@resends, before.resends)
    and if before.silence.is_silent(before.acknowledged, before.next_number(history)) {
      @policy.choice == :sound and @policy.has_backed_off(before.policy, before.ledger().top)
    } else {
      identical(@policy, before.policy)
    }
}

// Whether a relay only adds to an older one. It has the same packets, as far as it has kept them,
// and each listener who is in both had the same layers at each of the older one's positions.
spec fn Relay.continues(self, older: Relay<Id>) -> Bool {
  @history.continues(older.history) and every id, listener in @listeners {
    if older.listeners.get(id) is some(before) {
      listener.ledger().continues(before.ledger(), older.history.end)
    }
  }
}

// Whether the history, and all the listeners but one and their budgets, are just as they were.
spec fn Relay.changes_only(self, id: Id, older: Relay<Id>) -> Bool {
  identical(@history, older.history) and every other: Id {
    other == id
      or (identical(@listeners.get(other), older.listeners.get(other))
        and @budgets.get(other) == older.budgets.get(other))
  }
}

// The terms from here to `times_sent` are for `push`, in the order of its claims. `older` is the
// relay that it was given, and `at` is the position that the packet's number stands for.

// Whether a long jump has taken two packets in a row. The first changes nothing of the stream's or
// of any listener's, and counts as a stray.
spec fn Relay.has_screened(
  self,
  older: Relay<Id>,
  packet: Packet,
  at: Int,
  arrival: Arrival,
) -> Bool {
  is_confirmed =
    older.strays.unconfirmed is some(last) and 1 <= u16.wrap(Int(packet.sequence) - last) <= 500
  if at - (older.history.end - 1) > 500 and not is_confirmed {
    arrival is :too_far
      and @has_only_noted(older, strays: 1)
      and @strays.unconfirmed == packet.sequence
  } else {
    arrival is not :too_far and @strays.unconfirmed is none
  }
}

// Whether nothing has changed but which packet was pushed last, and so many more strays.
spec fn Relay.has_only_noted(self, older: Relay<Id>, strays: Int) -> Bool {
  identical(self, Relay { ..older, strays: @strays })
    and @strays.count == older.strays.count + strays
    and @strays.checked_end == older.strays.checked_end
}

// Whether the arrival is right for the packet's position, and the packet has been stored if it's
// the newest or late. Otherwise neither the history nor the costs have changed. Any other packet
// that was awaited, or has just been jumped over, can still come late.
spec fn Relay.has_stored(
  self,
  older: Relay<Id>,
  packet: Packet,
  at: Int,
  arrival: Arrival,
) -> Bool {
  before = older.history
  oldest = max(before.start(), before.series_start)
  is_placed = match arrival {
    :newest => at >= before.end and @history.end == at + 1
    :late => before.can_fill(at) and @history.end == before.end
    :duplicate => oldest <= at < before.end and not before.can_fill(at)
    :too_old => at < oldest
    :too_far => before.end > before.series_start
  }

  is_stored_if_new = if arrival is :newest | :late {
    @history.holds(at, packet)
  } else {
    identical(@history, before) and identical(@cost_meter, older.cost_meter)
  }

  is_placed and is_stored_if_new and every other in @history.start()..@history.end {
    other == at or @history.can_fill(other) == (other >= before.end or before.can_fill(other))
  }
}

// Whether each listener has the highest layer that fits their own budget, up to their own choice.
spec fn Relay.has_given_what_was_due(self, older: Relay<Id>, at: Int) -> Bool {
  every id, was in older.listeners {
    due = was.due(older.budgets.get(id), older.cost_meter.costs)
    @listeners.get(id) is some(listener) and listener.has_passed_safe_point(was, at, due)
  }
}

// Whether everyone's layers, choice and waits are as they were.
spec fn Relay.has_same_layers(self, older: Relay<Id>) -> Bool {
  every id, was in older.listeners {
    @listeners.get(id) is some(listener)
      and identical(listener.numbering, was.numbering)
      and identical(listener.policy, was.policy)
  }
}

// Whether every call of `send` so far gave a listener what they're owed for this position.
spec fn has_sent_only_owed<Id: Key + Copy + Owned>(
  listeners: Map<Id, Listener>,
  history: History,
  position: Int,
) -> Bool {
  every deliver<Id>(id, delivery, _) returned _ {
    listeners.get(id) is some(listener) and listener.is_owed(history, position, delivery)
  }
}

// Whether a packet that was stored has gone once to everyone with a number for it, and nothing else
// has been sent.
spec fn Relay.has_sent_once_to_each(self, at: Int, arrival: Arrival) -> Bool {
  every id, listener in @listeners {
    times_sent(id)
      == Int(arrival is :newest | :late and listener.ledger().has_number(@history.stream, at))
  }
}

// Whether a packet has reached just those whose top layer is its own or higher. So sound reaches
// everyone.
spec fn Relay.has_reached_just_those_with(self, layer: Layer) -> Bool {
  every id, _ in @listeners {
    @top_layer(id) is some(top) and times_sent(id) == Int(Int(layer) <= Int(top))
  }
}

// Whether each delivery had its listener's next number, after one for each packet that the source's
// numbers jumped over.
spec fn has_sent_next_numbers<Id: Key + Copy + Owned>(older: Relay<Id>, at: Int) -> Bool {
  every deliver<Id>(id, delivery, _) returned _ {
    older.listeners.get(id) is some(was)
      and delivery.sequence() == u16.wrap(was.next_number(older.history) + (at - older.history.end))
  }
}

// Whether each delivery had this packet's payload, and none was a filler.
spec fn has_sent_unchanged<Id: Key + Copy + Owned>(packet: Packet) -> Bool {
  every deliver<Id>(_, delivery, _) returned _ {
    delivery is :packet(sent) and sent.payload == packet.payload
  }
}

// Whether each listener's numbers have moved on by just the packets that were jumped over and the
// one that they were sent. So one that's skipped uses up none.
spec fn Relay.has_left_no_gap(self, older: Relay<Id>, at: Int, arrival: Arrival) -> Bool {
  every id, was in older.listeners {
    @listeners.get(id) is some(listener)
      and listener.next_number(@history) - was.next_number(older.history)
        == if arrival is :newest { at - older.history.end + times_sent(id) } else { 0 }
  }
}

spec fn times_sent<Id: Key + Copy + Owned>(id: Id) -> Int { deliver<Id>(id).calls.size }

// What `push` sent with a number is the answer that `repair` finds for it, after any calls in
// between. If the packet has left the history, the answer is `expired`, and never another packet.
pub proof fn a_repair_finds_the_original<Id: Key + Copy + Owned>(
  then: Relay<Id>,
  now: Relay<Id>,
  id: Id,
  position: Size,
  sent: Delivery,
) {
  spec was = then.listeners[id]
  spec listener = now.listeners[id]
  spec number = was.ledger().number_at(then.history.stream, position)
  spec age = listener.next_number(now.history) - number

  require then.listeners.has(id), now.listeners.has(id), now.continues(then)
  require was.is_owed(then.history, position, sent)

  claim if listener.answer(
    sent.sequence(),
    now.history,
    now.cost_meter,
    now.budgets.get(id),
  ) returns answer {
    if position >= now.history.start() {
      answer is :resend(original, again)
          | :given_up(original, again)
          | :over_budget(original, again)
        and original == then.history.slot_at(position).sequence
        and again == sent
    } else if age <= 32_768 {
      answer is :expired
    } else if age <= 65_536 {
      answer is :never_sent
    }
  }

  prove listener.ledger().continues(was.ledger(), then.history.end)
  numbers_stay(was.ledger(), listener.ledger(), then.history.stream, now.history.stream, position)
  numbers_rise(listener.ledger(), now.history.stream, position, now.history.end)
  prove listener.ledger().top_at(position) == was.ledger().top_at(position)
  prove listener.ledger().has_number(now.history.stream, position)
  prove sent.sequence() == u16.wrap(number)
  prove if age <= 32_768 { listener.knows_as(now.history, position, sent.sequence()) }
  prove if position >= now.history.start() {
    now.history.slot_at(position) == then.history.slot_at(position)
  }

  prove every other in 0..now.history.end {
    if 32_768 < age <= 65_536 { not listener.knows_as(now.history, other, sent.sequence()) }
  } by {
    numbers_rise(listener.ledger(), now.history.stream, other, now.history.end)
  }
}

// Each call continues the relay that it was given, so any series of calls does too. A listener who
// leaves and joins again is a newcomer.
pub proof fn calls_add_up<Id: Key + Copy + Owned>(
  first: Relay<Id>,
  second: Relay<Id>,
  third: Relay<Id>,
) {
  require second.continues(first), third.continues(second)
  require every id, _ in third.listeners { second.listeners.has(id) or not first.listeners.has(id) }
  claim third.continues(first)
}
