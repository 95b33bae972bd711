// Chooses each listener's layers from their reports, or from the lack of them.

part of relay

// What a listener has received, in running totals such as RTCP's. One should come every second or
// so, from the first packet that they receive.
pub data Report {
  // The newest number that they've seen.
  highest: u16,
  // How many deliveries have reached them since they joined, with fillers and repairs. It may wrap.
  received: u32,
}

// Takes a listener's report, and chooses the layers that they'll get from the next safe point. A
// report that shows nothing newer than an earlier one has no effect.
pub fn Relay.report(edit self, id: Id, report: Report) fails Refusal {
  claim @changes_only(id, old self) and (succeeds or identical(self, old self))

  // It's accepted just when it names one of the listener's last 32,768 numbers.
  claim succeeds
    == ((old @listeners).get(id) is some(was)
      and any position in 0..@history.end { was.knows_as(@history, position, report.highest) })

  // A report earns at most one layer more than is being sent, and only if it shows a packet that
  // was sent under the listener's present layers, and their budget has room for it.
  claim if (old @listeners).get(id) is some(was) and @listeners.get(id) is some(listener) {
    if Int(listener.policy.choice) > Int(was.policy.choice) {
      Int(listener.policy.choice) <= Int(was.ledger().top) + 1
        and has_room_for(listener.policy.choice, @budgets.get(id), @cost_meter.costs)
        and any position in was.numbering.current.first_position..@history.end {
          was.knows_as(@history, position, report.highest)
        }
    }
  }

  // A report that's behind earns nothing, and a second with a greater lag costs a layer.
  claim if (old @listeners).get(id) is some(was) and @listeners.get(id) is some(listener) {
    every position in 0..@history.end {
      if was.knows_as(@history, position, report.highest) {
        listener.has_judged_lag(was, @history, position, @lag_limit)
      }
    }
  }

  // Lag is held against a listener in no other case, and so never with the limit off.
  claim before Policy.judge(_, _, _, pace, _) {
    (old @listeners).get(id) is some(was) and every position in 0..(old @history).end {
      lag = (old @history).kept_sound(position + 1)
      if was.knows_as(old @history, position, report.highest) {
        (pace is :on_time) == not was.is_behind(lag, old @lag_limit)
          and (pace is :falling_behind(_)) == was.is_falling_behind(lag, old @lag_limit)
      }
    }
  }

  numbering = @listeners.get(id)?.numbering else fail :not_joined
  next = numbering.next_number(@history)
  highest = unwrap(report.highest, near: next)

  // The reported number has a position, which is before the last switch only if the number is.
  proof no_gaps(numbering.ledger, @history.stream, @history.end, highest)
  prove every position in 0..numbering.current.first_position {
    not numbering.ledger.has_number(@history.stream, position)
      or numbering.ledger.number_at(@history.stream, position) < numbering.current.first_number
  } by {
    current_span_is_last(numbering, @history, position)
  }

  prove every position in 0..@history.end {
    if @listeners[id].knows_as(@history, position, report.highest) {
      @listeners[id].is_only_position_of(@history, position, highest)
    }
  } by {
    one_position(@listeners[id], @history, report.highest, highest, position)
  }

  // A hole that was filled after the reported packet went out may or may not be in the report.
  origin = numbering.origin(@history, highest)
  (unreported, fewest_holes, most_holes) = match origin {
    :kept(position, _) =>
      (position + 1, @history.holes_before(position), @history.holes_then(position))
    :expired => {
      // Each number from the reported one on could have been a hole.
      fewest = @history.holes_before(@history.start()) - (next - highest)
      (@history.start(), max(fewest, 0), @history.most_holes_then)
    }
    :never_sent => fail :impossible_report
  }

  prove every position in 0..@history.end {
    if @listeners[id].knows_as(@history, position, report.highest) {
      numbering.ledger.number_at(@history.stream, position) == highest
        and @history.kept_sound(position + 1) == @history.kept_sound(unreported)
    }
  }

  // So a number from the last switch on has a position from then on, as a climb needs.
  prove if highest >= numbering.current.first_number {
    any position in numbering.current.first_position..@history.end {
      @listeners[id].knows_as(@history, position, report.highest)
    }
  }

  totals = @totals(numbering, highest + 1, fewest_holes, report.received)
  edit listener = @listeners[id]
  if highest < listener.acknowledged { return }
  listener.acknowledged = highest + 1
  var reception = listener.loss.read(totals, most_holes - fewest_holes, listener.dropped_at)
  span = listener.numbering.current

  // A report that lags may end before the last climb, and then it can't vouch for the new layer.
  if highest < span.first_number and reception is some(sample) and sample.is_clean() {
    reception = none
  }

  lag = @history.sound_from(unreported)
  listener.silence.note_report(lag, is_in_history: origin is :kept(_, _))
  pace: Pace = if @lag_limit is some(limit) {
    reading = Reading { highest, lag, sound: @history.sound_count(), bytes: @history.bytes }
    listener.lag.read(reading, limit, listener.dropped_at)
  } else {
    :on_time
  }

  budget = @budgets.get(id)
  listener.policy.judge(span.top, reception, pace, highest_earnable(budget, @cost_meter.costs))

  // Only a clean sample raises the choice, and one from before the last switch was set aside.
  prove Int(listener.policy.choice) <= Int((old @listeners)[id].policy.choice)
    or highest >= numbering.current.first_number

  @plan.update(id, listener, highest_fitting(budget, @cost_meter.costs))
}

fn Relay.totals(self, numbering: Numbering, through: Size, holes: Size, received: u32) -> Totals {
  proved require numbering.fits(@history)

  position = numbering.nearest_position(@history, through)
  Totals { through, holes, received, position, bytes: @history.bytes_until(position) }
}

// Call this every five seconds or so. It deals with two faults that only show as time passes.
// - A listener's link can be so full that no report gets through. Anyone whose reports are still
//   twenty packets behind the last call will drop to sound at the next safe point. One who's merely
//   far away won't: since that call, they've reported a newer packet that's in the history, with a
//   lag at most 25 above that of their first report.
// - After a long outage or an unannounced restart, the source's new packets can look like old ones.
//   If many have come since the last call and none looked new, the source is taken to have
//   restarted. Copies of packets that the relay has don't count.
pub fn Relay.check_links(edit self) {
  claim every id, listener in @listeners { listener.is_checked((old @listeners)[id], @history) }

  // A source is never restarted while it's sending new packets, or for just a few strays.
  claim if @history.end != (old @strays).checked_end or (old @strays).count <= 20 {
    identical(@history, old @history)
  }

  if @strays.check_for_restart(@history.end) { @restart_source() }

  for id, edit listener in @listeners {
    invariant have_same_ids(@listeners, old @listeners)
    invariant every other, each in @listeners {
      identical(each.numbering, (old @listeners)[other].numbering)
    }

    invariant every other, each in @listeners {
      if _rest.has(other) {
        identical(each, (old @listeners)[other])
      } else {
        each.is_checked((old @listeners)[other], @history)
      }
    }

    next = listener.numbering.next_number(@history)
    if listener.silence.check(listener.acknowledged, next, @history.holes_since_sound) {
      listener.policy.back_off(listener.numbering.current.top, keep: :sound)
      @plan.update(id, listener, highest_fitting(@budgets.get(id), @cost_meter.costs))
    }
  }
}
