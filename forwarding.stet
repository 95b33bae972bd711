// Takes in the source's packets, and sends each to the listeners who should get it.

part of relay

// What became of a packet from the source. The last three aren't stored or forwarded.
//
// A packet is `too_far` if it's over 500 numbers ahead of the newest, as a stray may be. But if the
// next packet that's pushed is 1 to 500 numbers after it, the jump is real, and that one is taken.
pub type Arrival = newest | late | duplicate | too_old | too_far

// Takes a packet from the source, and calls `send` once for each listener who should get something.
// The payload is only lent to `send`.
pub fn Relay.push(edit self, packet: Packet, send: fn(Id, Delivery)) -> ignorable Arrival {
  spec before = old @history
  spec at = before.position_of(packet.sequence)

  claim match result {
    :newest => at >= before.end and @history.end == at + 1
    :late => before.can_fill(at) and @history.end == before.end
    :duplicate =>
      max(before.start(), before.series_start) <= at < before.end and not before.can_fill(at)
    :too_old => at < max(before.start(), before.series_start)
    :too_far => before.end > before.series_start
  }

  // A long jump takes two packets in a row. The first changes nothing of the stream's or of any
  // listener's, and counts as a stray.
  claim (result is :too_far)
    == (at - (before.end - 1) > 500
      and ((old @strays).unconfirmed is not some(last)
        or not 1 <= u16.wrap(Int(packet.sequence) - last) <= 500))

  claim if result is :too_far {
    @has_only_noted(old self, strays: 1) and @strays.unconfirmed == packet.sequence
  } else {
    @strays.unconfirmed is none
  }

  claim if result is :newest | :late {
    @history.holds(at, packet)
  } else {
    identical(@history, before)
  }

  // A copy of a packet that the relay already has changes nothing else, however often it comes.
  claim if at >= before.series_start and before.holds(at, packet) {
    @has_only_noted(old self, strays: 0)
  }

  // Any other packet that was awaited, or has just been jumped over, can still come late.
  claim every other in @history.start()..@history.end {
    other == at or @history.can_fill(other) == (other >= before.end or before.can_fill(other))
  }

  // Everyone who has a number for the packet is sent what they're owed, once. Nothing else is sent.
  claim if succeeds { has_sent_only_owed(@listeners, @history, at) } except [send]
  claim if succeeds {
    every id, listener in @listeners {
      times_sent(id)
        == Int(result is :newest | :late and listener.ledger().has_number(@history.stream, at))
    }
  } except [send]

  // Layers change only at a safe point that's the newest packet, and only to the highest that fits
  // a listener's own budget, up to their own choice.
  claim every id, was in old @listeners {
    due = was.due((old @budgets).get(id), (old @cost_meter).costs)
    @listeners.get(id) is some(listener)
      and if result is :newest and packet.is_safe_point {
        listener.has_passed_safe_point(was, at, due)
      } else {
        identical(listener.numbering, was.numbering) and identical(listener.policy, was.policy)
      }
  }

  // A safe point leaves nobody with picture or detail that costs more than their budget.
  claim if result is :newest and packet.is_safe_point {
    every id, budget in @budgets {
      @top_layer(id) is some(top)
        and (top == :sound or ((old self).cost(top) is some(cost) and cost <= budget))
    }
  }

  claim if result is :duplicate | :too_old | :too_far { identical(@cost_meter, old @cost_meter) }

  // The next claims say what a listener would notice, without the ledger. The newest packet reaches
  // just those whose top layer is its own or higher, so sound reaches everyone.
  claim if succeeds and result is :newest {
    every id, _ in @listeners {
      @top_layer(id) is some(top) and times_sent(id) == Int(Int(packet.layer) <= Int(top))
    }
  } except [send]

  claim if succeeds and (result is :newest or packet.layer == :sound) {
    every deliver<Id>(_, delivery, _) returned _ {
      delivery is :packet(sent) and sent.payload == packet.payload
    }
  } except [send]

  // It has their next number, after one for each packet that the source's numbers jumped over. If
  // it's skipped, it uses up none.
  claim if succeeds and result is :newest {
    every deliver<Id>(id, delivery, _) returned _ {
      (old @listeners).get(id) is some(was)
        and delivery.sequence() == u16.wrap(was.next_number(before) + (at - before.end))
    }
  } except [send]

  claim if succeeds {
    every id, was in old @listeners {
      @listeners.get(id) is some(listener)
        and listener.next_number(@history) - was.next_number(before)
          == if result is :newest { at - before.end + times_sent(id) } else { 0 }
    }
  } except [send]

  // The first packet of a series is always just one ahead, whatever its number.
  ahead = @history.position_of(packet.sequence) - (@history.end - 1)
  if @strays.check_jump(packet.sequence, ahead) { return :too_far }

  stored = @history.store(packet)
  prove every _, listener in @listeners {
    listener.numbering.fits(@history) and listener.numbering.current.first_position <= before.end
  } by {
    fits_later(listener.numbering, before, @history)
  }

  match stored {
    :newest(position) => {
      place = @history.place(position)
      if packet.is_safe_point { @pass_safe_point(place) }

      prove every id, listener in @listeners {
        (old @listeners).get(id) is some(was) and listener.follows_on_from(was, before, @history)
      } by {
        numbers_follow_on((old @listeners)[id], listener, before, @history)
      }

      @forward_newest(packet, place, send)
      @add_to_costs(packet)
      :newest
    }
    // Even if it's a safe point, it's too late to switch: the packets after it have their numbers.
    :late(position) => {
      @forward_late(packet, @history.place(position), send)
      @add_to_costs(packet)
      :late
    }
    :duplicate => {
      // A true copy shows that the source is in step. A new packet with an old number doesn't.
      kept = @history.packet_at(@history.position_of(packet.sequence))
      if kept != packet { @strays.add() }
      :duplicate
    }
    :too_old => {
      @strays.add()
      :too_old
    }
  }
}

// Call this when the source begins a new series of numbers, as it may after a power cut. Otherwise
// the jump is taken for loss, or the new packets for old ones until `check_links` notices. The
// listeners' numbers carry on without a gap.
pub fn Relay.restart_source(edit self) {
  claim identical(@listeners, old @listeners) and @history.series_start == @history.end

  @history.start_series()
  prove every _, listener in @listeners { listener.numbering.fits(@history) }
}

fn Relay.forward_newest(self, packet: Packet, place: history.Place, send: fn(Id, Delivery)) {
  spec at = place.position
  proved require place.is_in(@history)
    and @history.holds(at, packet)
    and @history.stream[at] == packet.layer
  proved require every _, listener in @listeners { listener.numbering.current.first_position <= at }
  claim if succeeds { has_sent_only_owed(@listeners, @history, at) } except [send]
  claim if succeeds {
    every id, listener in @listeners {
      times_sent(id) == Int(listener.ledger().has_number(@history.stream, at))
    }
  } except [send]

  for done, top in Layer.all {
    invariant has_sent_only_owed(@listeners, @history, at)
    invariant every each, listener in @listeners {
      own = Int(listener.numbering.current.top)
      times_sent(each) == Int(Int(packet.layer) <= own < done)
    }

    if not top.includes(packet.layer) { continue }
    rank = u16.wrap(place.ranks[Int(top)])
    route = @routes[Int(top)]
    for id, offset in route {
      invariant has_sent_only_owed(@listeners, @history, at)
      invariant every each, listener in @listeners {
        own = Int(listener.numbering.current.top)
        times_sent(each) == Int(Int(packet.layer) <= own <= done and not _rest.has(each))
      }

      delivery = delivery_of(packet, top, rank +% offset)
      prove @listeners.get(id) is some(listener) and listener.is_owed(@history, at, delivery) by {
        span_at_is_right(@listeners[id].numbering, @history, at)
      }

      deliver(id, delivery, send)
    }
  }
}

fn Relay.forward_late(edit self, packet: Packet, place: history.Place, send: fn(Id, Delivery)) {
  spec at = place.position
  spec before = old @listeners
  proved require place.is_in(@history)
    and @history.holds(at, packet)
    and @history.stream[at] is none
  claim if succeeds { has_sent_only_owed(before, old @history, at) } except [send]
  claim if succeeds {
    every id, listener in before {
      times_sent(id) == Int(listener.ledger().has_number((old @history).stream, at))
    }
  } except [send]

  claim identical(@history, old @history) and differ_only_in_loss(@listeners, before)

  for id, edit listener in @listeners {
    invariant differ_only_in_loss(@listeners, before)
    invariant has_sent_only_owed(before, @history, at)
    invariant every each, other in before {
      times_sent(each) == Int(at >= other.ledger().joined and not _rest.has(each))
    }

    proof span_at_is_right(listener.numbering, @history, at)
    match listener.numbering.span_at(place.position) {
      some(span) => {
        delivery = delivery_of(packet, span.top, u16.wrap(span.number_at(place)))
        prove before.get(id) is some(same) and same.is_owed(@history, at, delivery)
        deliver(id, delivery, send)
      }
      none => listener.loss.disregard_filled_hole()
    }
  }
}

// A claim can't name the calls of `send` itself, so every one of them has to be made here.
fn deliver<Id: Key + Copy + Owned>(id: Id, delivery: Delivery, send: fn(Id, Delivery)) {
  send(id, delivery)
}
