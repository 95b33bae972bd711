// All that the relay knows of one listener.

part of relay

type Listener {
  numbering: Numbering,
  // The number after the highest that they've reported.
  acknowledged: Size,
  // Their first number since they last dropped a layer. Loss and lag from before it don't count.
  dropped_at: Size = 0,
  loss: LossMeter,
  lag: LagMeter = LagMeter(),
  silence: SilenceWatch = SilenceWatch(),
  policy: Policy = Policy(),
  resends: Resends = Resends(),
}

fn Listener.new(history: History, first_number: Size) -> Listener {
  numbering = Numbering(history, first_number)
  holes = history.holes_before(history.end)
  loss = LossMeter(totals_at(first_number, holes, 0, numbering, history))
  Listener { numbering, acknowledged: first_number, loss }
}

// The highest layer that they're being sent.
fn Listener.top(self) -> Layer { @numbering.current.top }
