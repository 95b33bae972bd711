// Takes in the source's packets, and sends each to the listeners who should get it.

part of relay

// What became of a packet from the source. The last three aren't stored or forwarded.
//
// A packet is `too_far` if it's over 500 numbers ahead of the newest, as a stray may be. But if the
// next packet that's pushed is 1 to 500 numbers after it, the jump is real, and that one is taken.
pub type Arrival = newest | late | duplicate | too_old | too_far

// Takes a packet from the source, and calls `send` once for each listener who should get something.
// The payload is only lent to `send`.
pub fn Relay.push(edit self, packet: Packet, send: fn(Id, Delivery)) -> ignorable Arrival {
  spec before = old @history
  spec at = before.position_of(packet.sequence)

  // 1. What becomes of the packet. A copy of one that the relay has never counts as a stray.
  claim @has_screened(old self, packet, at, result)
  claim @has_stored(old self, packet, at, result)
  claim if at >= before.series_start and before.holds(at, packet) {
    @has_only_noted(old self, strays: 0)
  }

  // 2. Whose layers change. That's only at a safe point that's the newest packet.
  claim if result is :newest and packet.is_safe_point {
    @has_given_what_was_due(old self, at)
  } else {
    @has_same_layers(old self)
  }

  // That leaves nobody with picture or detail that costs more than their budget.
  claim if result is :newest and packet.is_safe_point {
    every id, budget in @budgets {
      @top_layer(id) is some(top)
        and (top == :sound or ((old self).cost(top) is some(cost) and cost <= budget))
    }
  }

  // 3. What is sent. Everyone who has a number for the packet gets what they're owed, once.
  claim if succeeds {
    has_sent_only_owed(@listeners, @history, at) and @has_sent_once_to_each(at, result)
  } except [send]

  // 4. What a listener would notice of that, said without the ledger.
  claim if succeeds and result is :newest {
    @has_reached_just_those_with(packet.layer) and has_sent_next_numbers(old self, at)
  } except [send]

  claim if succeeds and (result is :newest or packet.layer == :sound) {
    has_sent_unchanged<Id>(packet)
  } except [send]

  claim if succeeds { @has_left_no_gap(old self, at, result) } except [send]

  // The first packet of a series is always just one ahead, whatever its number.
  ahead = @history.position_of(packet.sequence) - (@history.end - 1)
  if @strays.check_jump(packet.sequence, ahead) { return :too_far }

  stored = @history.store(packet)
  prove every _, listener in @listeners {
    listener.numbering.fits(@history) and listener.numbering.current.first_position <= before.end
  } by {
    fits_later(listener.numbering, before, @history)
  }

  match stored {
    :newest(position) => {
      place = @history.place(position)
      if packet.is_safe_point { @pass_safe_point(place) }

      prove every id, listener in @listeners {
        (old @listeners).get(id) is some(was) and listener.follows_on_from(was, before, @history)
      } by {
        numbers_follow_on((old @listeners)[id], listener, before, @history)
      }

      @forward_newest(packet, place, send)
      @add_to_costs(packet)
      :newest
    }
    // Even if it's a safe point, it's too late to switch: the packets after it have their numbers.
    :late(position) => {
      @forward_late(packet, @history.place(position), send)
      @add_to_costs(packet)
      :late
    }
    :duplicate => {
      // A true copy shows that the source is in step. A new packet with an old number doesn't.
      kept = @history.packet_at(@history.position_of(packet.sequence))
      if kept != packet { @strays.add() }
      :duplicate
    }
    :too_old => {
      @strays.add()
      :too_old
    }
  }
}

// Call this when the source begins a new series of numbers, as it may after a power cut. Otherwise
// the jump is taken for loss, or the new packets for old ones until `check_links` notices. The
// listeners' numbers carry on without a gap.
pub fn Relay.restart_source(edit self) {
  claim identical(@listeners, old @listeners) and @history.series_start == @history.end

  @history.start_series()
  prove every _, listener in @listeners { listener.numbering.fits(@history) }
}

fn Relay.forward_newest(self, packet: Packet, place: history.Place, send: fn(Id, Delivery)) {
  spec at = place.position
  proved require place.is_in(@history)
    and @history.holds(at, packet)
    and @history.stream[at] == packet.layer
  proved require every _, listener in @listeners { listener.numbering.current.first_position <= at }
  claim if succeeds { has_sent_only_owed(@listeners, @history, at) } except [send]
  claim if succeeds {
    every id, listener in @listeners {
      times_sent(id) == Int(listener.ledger().has_number(@history.stream, at))
    }
  } except [send]

  for done, top in Layer.all {
    invariant every each, listener in @listeners {
      own = Int(listener.numbering.current.top)
      times_sent(each) == Int(Int(packet.layer) <= own < done)
    }

    if not top.includes(packet.layer) { continue }
    rank = u16.wrap(place.ranks[Int(top)])
    route = @routes[Int(top)]
    for id, offset in route {
      invariant every each, listener in @listeners {
        own = Int(listener.numbering.current.top)
        times_sent(each) == Int(Int(packet.layer) <= own <= done and not _rest.has(each))
      }

      delivery = delivery_of(packet, top, rank +% offset)
      prove @listeners.get(id) is some(listener) and listener.is_owed(@history, at, delivery) by {
        span_at_is_right(@listeners[id].numbering, @history, at)
      }

      deliver(id, delivery, send)
    }
  }
}

fn Relay.forward_late(edit self, packet: Packet, place: history.Place, send: fn(Id, Delivery)) {
  spec at = place.position
  spec before = old @listeners
  proved require place.is_in(@history)
    and @history.holds(at, packet)
    and @history.stream[at] is none
  claim if succeeds { has_sent_only_owed(before, old @history, at) } except [send]
  claim if succeeds {
    every id, listener in before {
      times_sent(id) == Int(listener.ledger().has_number((old @history).stream, at))
    }
  } except [send]

  claim identical(@history, old @history) and differ_only_in_loss(@listeners, before)

  for id, edit listener in @listeners {
    invariant differ_only_in_loss(@listeners, before)
    invariant has_sent_only_owed(before, @history, at)
    invariant every each, other in before {
      times_sent(each) == Int(at >= other.ledger().joined and not _rest.has(each))
    }

    proof span_at_is_right(listener.numbering, @history, at)
    match listener.numbering.span_at(place.position) {
      some(span) => {
        delivery = delivery_of(packet, span.top, u16.wrap(span.number_at(place)))
        prove before.get(id) is some(same) and same.is_owed(@history, at, delivery)
        deliver(id, delivery, send)
      }
      none => listener.loss.disregard_filled_hole()
    }
  }
}

// A claim can't name the calls of `send` itself, so every one of them has to be made here.
fn deliver<Id: Key + Copy + Owned>(id: Id, delivery: Delivery, send: fn(Id, Delivery)) {
  send(id, delivery)
}
