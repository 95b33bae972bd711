// Chooses each listener's layers from their reports, or from the lack of them.

part of relay

// What a listener has received, in running totals such as RTCP's. One should come every second or
// so, from the first packet that they receive.
pub data Report {
  // The newest number that they've seen.
  highest: u16,
  // How many deliveries have reached them since they joined, with fillers and repairs. It may wrap.
  received: u32,
}

// Takes a listener's report, and chooses the layers that they'll get from the next safe point. A
// report that shows nothing newer than an earlier one has no effect.
pub fn Relay.report(edit self, id: Id, report: Report) fails Refusal {
  claim @changes_only(id, old self) and (succeeds or identical(self, old self))

  // It's accepted just when it names one of the listener's last 32,768 numbers.
  claim succeeds
    == ((old @listeners).get(id) is some(was)
      and any position in 0..@history.end { was.knows_as(@history, position, report.highest) })

  // A report earns at most one layer more than is being sent, and only if it shows a packet that
  // was sent under the listener's present layers, and their budget has room for it.
  claim if (old @listeners).get(id) is some(was) and @listeners.get(id) is some(listener) {
    if Int(listener.policy.choice) > Int(was.policy.choice) {
      Int(listener.policy.choice) <= Int(was.ledger().top) + 1
        and has_room_for(listener.policy.choice, @budgets.get(id), @cost_meter.costs)
        and any position in was.numbering.current.first_position..@history.end {
          was.knows_as(@history, position, report.highest)
        }
    }
  }

  // A report that's behind earns nothing, and a second with a greater lag costs a layer.
  claim if (old @listeners).get(id) is some(was) and @listeners.get(id) is some(listener) {
    every position in 0..@history.end {
      if was.knows_as(@history, position, report.highest) {
        listener.has_judged_lag(was, @history, position, @lag_limit)
      }
    }
  }

  // Lag is held against a listener in no other case, and so never with the limit off.
  claim before Policy.judge(_, _, _, pace, _) {
    (old @listeners).get(id) is some(was) and every position in 0..(old @history).end {
      lag = (old @history).kept_sound(position + 1)
      if was.knows_as(old @history, position, report.highest) {
        (pace is :on_time) == not was.is_behind(lag, old @lag_limit)
          and (pace is :falling_behind(_)) == was.is_falling_behind(lag, old @lag_limit)
      }
    }
  }

  edit listener = @listeners.get(id) else fail :not_joined
  named = listener.find_named(report.highest, @history) else fail :impossible_report
  if named.number < listener.acknowledged { return }

  listener.acknowledged = named.number + 1
  listener.silence.note_report(named.lag, is_in_history: named.position is not none)
  reception = listener.measure_loss(named, report.received, @history)
  pace = listener.measure_pace(named, @lag_limit, @history)

  budget = @budgets.get(id)
  costs = @cost_meter.costs
  listener.policy.judge(listener.top(), reception, pace, highest_earnable(budget, costs))
  @plan.update(id, listener, budget, costs)
}

// The packet that a report names: the listener's number for it in full, its position unless it has
// left the history, and how many packets of sound in the history come after it.
data Named { number: Size, position: Size?, lag: Size }

// Returns none if the listener hasn't been given that number.
fn Listener.find_named(self, sequence: u16, history: History) -> Named? {
  proved require @numbering.fits(history)
  claim (result is not none)
    == any position in 0..history.end { @knows_as(history, position, sequence) }
  claim if result is some(named) { @is_named(named, history, sequence) }

  number = unwrap(sequence, near: @numbering.next_number(history))
  proof places_number(self, history, sequence, number)
  match @numbering.origin(history, number) {
    :kept(position, _) => Named { number, position, lag: history.sound_from(position + 1) }
    :expired => Named { number, position: none, lag: history.sound_from(history.start()) }
    :never_sent => none
  }
}

// Returns none if the report's loss isn't to be judged.
fn Listener.measure_loss(edit self, named: Named, received: u32, history: History) -> Reception? {
  proved require @numbering.fits(history)
  claim identical(self, Listener { ..old self, loss: @loss })
  claim if result is some(sample) and sample.lost * 50 <= sample.sent {
    named.number >= @numbering.current.first_number
  }

  (fewest_holes, most_holes) = @bound_holes(named, history)
  totals = totals_at(named.number + 1, fewest_holes, received, @numbering, history)
  sample = try @loss.read(totals, unsure: most_holes - fewest_holes, dropped_at: @dropped_at)

  // A report that lags may end before the last climb, and then it can't vouch for the new layer.
  if named.number < @numbering.current.first_number and sample.is_clean() { none } else { sample }
}

// The fewest and the most holes that there may have been before a packet when it was reported. One
// that was filled after that packet went out may or may not be in the report.
fn Listener.bound_holes(self, named: Named, history: History) -> (Size, Size) {
  proved require @numbering.fits(history)

  if named.position is some(position) {
    return (history.holes_before(position), history.holes_then(position))
  }

  // Each number from the reported one on could have been a hole.
  numbers_since = @numbering.next_number(history) - named.number
  (max(history.holes_before(history.start()) - numbers_since, 0), history.most_holes_then)
}

fn totals_at(
  through: Size,
  holes: Size,
  received: u32,
  numbering: Numbering,
  history: History,
) -> Totals {
  proved require numbering.fits(history)

  position = numbering.nearest_position(history, through)
  Totals { through, holes, received, position, bytes: history.bytes_until(position) }
}

fn Listener.measure_pace(edit self, named: Named, lag_limit: Size?, history: History) -> Pace {
  claim identical(self, Listener { ..old self, lag: @lag })
  claim (result is :on_time) == not (old self).is_behind(named.lag, lag_limit)
  claim (result is :falling_behind(_)) == (old self).is_falling_behind(named.lag, lag_limit)
  claim if lag_limit is some(most) { @lag.has_tracked_distance(old @lag, named.lag, most) }
  claim if result is :on_time {
    lag_limit is none or @lag.behind is none
  } else {
    @lag.behind is some(last) and last.lag == named.lag and last.highest == named.number
  }

  limit = lag_limit else return :on_time
  reading = Reading {
    highest: named.number,
    lag: named.lag,
    sound: history.sound_count(),
    bytes: history.bytes,
  }

  @lag.read(reading, limit, @dropped_at)
}

// Call this every five seconds or so. It deals with two faults that only show as time passes.
// - A listener's link can be so full that no report gets through. Anyone whose reports are still
//   twenty numbers short of where they were at the last call will drop to sound at the next safe
//   point. One who's merely far away won't: since that call, they've reported a newer packet that's
//   in the history, with a lag at most 25 above that of their first report.
// - After a long outage or an unannounced restart, the source's new packets can look like strays.
//   If over twenty have come since the last call and none looked new, the source is taken to have
//   restarted. Copies of packets that the relay has don't count.
pub fn Relay.check_links(edit self) {
  claim every id, listener in @listeners { listener.is_checked((old @listeners)[id], @history) }

  // A source is never restarted while it's sending new packets, or for just a few strays.
  claim if @history.end != (old @strays).checked_end or (old @strays).count <= 20 {
    identical(@history, old @history)
  }

  if @strays.check_for_restart(@history.end) { @restart_source() }

  for id, edit listener in @listeners {
    invariant have_same_ids(@listeners, old @listeners)
    invariant every other, each in @listeners {
      identical(each.numbering, (old @listeners)[other].numbering)
    }

    invariant every other, each in @listeners {
      if _rest.has(other) {
        identical(each, (old @listeners)[other])
      } else {
        each.is_checked((old @listeners)[other], @history)
      }
    }

    next = listener.numbering.next_number(@history)
    if listener.silence.check(listener.acknowledged, next, @history.holes_since_sound) {
      listener.policy.back_off(listener.top(), keep: :sound)
      @plan.update(id, listener, @budgets.get(id), @cost_meter.costs)
    }
  }
}
