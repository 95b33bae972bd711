// Answers a listener who asks for a packet again, and says what to ask the source for.

part of relay

// The answer to a listener who asks for a number again. Each u16 is a number of the source's.
// - `resend` has the original packet's number, and what to send.
// - `given_up` has the same, for a packet in a layer that the listener has since dropped. It's best
//   not sent: a link that was overloaded asks for many, and they crowd out the layers that remain.
// - `over_budget` has the same, for picture or detail that's larger than what the listener's budget
//   has to spare in this second. Don't send it. They may ask again.
// - `missing` has the number of a packet that the relay hasn't had either. If the source sends it
//   again, `push` will forward it.
// - `expired` means that the packet has left the history, or that it's missing and can't be asked
//   for, because the source has restarted or is over 16,384 packets further on.
pub type Repair =
  | resend(u16, Delivery)
  | given_up(u16, Delivery)
  | over_budget(u16, Delivery)
  | missing(u16)
  | expired
  | never_sent

// Maps a number in a listener's series back to the source's packet, and calls `reply` once with the
// answer. That's what was sent with the number the first time, even if the listener's layers have
// changed since. A `resend` uses up some of their spare, and its payload is only lent to `reply`.
pub fn Relay.repair(edit self, id: Id, sequence: u16, reply: fn(Repair)) fails Refusal {
  spec history = old @history
  spec cost_meter = old @cost_meter

  claim fails == not @listeners.has(id) and hand_over.calls.size == Int(succeeds) except [reply]
  claim @changes_only(id, old self) and (succeeds or identical(self, old self))

  claim every hand_over(answer, _) returned _ {
    (old @listeners).get(id) is some(asker)
      and asker.is_answer(history, sequence, answer)
      and asker.keeps_to_budget(answer, cost_meter, (old @budgets).get(id))
  } except [reply]

  // A resend uses up its size in spare, and nothing else of the listener's changes.
  claim every hand_over(answer, _) returned _ {
    (old @listeners).get(id) is some(was)
      and @listeners.get(id) is some(listener)
      and listener.resent(cost_meter)
        == was.resent(cost_meter) + spare_used_by(answer, cost_meter.header_size)
      and identical(listener, Listener { ..was, resends: listener.resends })
  } except [reply]

  edit listener = @listeners.get(id) else fail :not_joined
  answer = listener.answer(sequence, @history, @cost_meter, @budgets.get(id))
  if answer is :resend(_, delivery) {
    listener.resends.add(@cost_meter.seconds, @cost_meter.size_of(delivery))
  }

  hand_over(answer, reply)
}

// As with `deliver`, this is for claims to name.
fn hand_over(answer: Repair, reply: fn(Repair)) { reply(answer) }

fn Listener.answer(
  self,
  sequence: u16,
  history: History,
  cost_meter: CostMeter,
  budget: Size?,
) -> Repair {
  from history
  proved require @numbering.fits(history)
  claim @is_answer(history, sequence, result) and @keeps_to_budget(result, cost_meter, budget)

  number = unwrap(sequence, near: @numbering.next_number(history))
  proof places_number(self, history, sequence, number)
  proof numbers_rise(@ledger(), history.stream, history.start(), history.end)

  match @numbering.origin(history, number) {
    :kept(position, top) => {
      original = history.sequence_at(position)
      match history.packet_at(position) {
        some(packet) => {
          delivery = delivery_of(packet, top, sequence)
          if delivery is :filler(_) or packet.layer == :sound {
            :resend(original, delivery)
          } else if not @top().includes(packet.layer) {
            :given_up(original, delivery)
          } else if @can_spare(cost_meter.size_of(delivery), cost_meter, budget) {
            :resend(original, delivery)
          } else {
            :over_budget(original, delivery)
          }
        }
        none if position >= history.requests_start() => :missing(original)
        none => :expired
      }
    }
    :expired => :expired
    :never_sent => :never_sent
  }
}

// Until there are costs, a budget allows only sound.
fn Listener.can_spare(self, size: Size, cost_meter: CostMeter, budget: Size?) -> Bool {
  bytes = budget else return true
  costs = cost_meter.costs else return false
  size <= bytes - costs[Int(@top())] - @resends.size_in(cost_meter.seconds)
}

// The source's numbers for the packets that haven't arrived and could still be used, oldest first,
// among its last 16,384. Asking the source for these repairs them for all the listeners at once.
pub fn Relay.missing(self) -> List<u16> {
  claim every sequence: u16 { result.has(sequence) == @history.awaits(sequence) }
  claim every sequence in result { is_safe_to_ask_for(@history, sequence) }

  @history.missing()
}
