// All that the relay knows of one listener.

part of relay

type Listener {
  numbering: Numbering,
  // The number after the highest that they've reported.
  acknowledged: Size,
  // Their first number since they last dropped a layer. Loss and lag from before it don't count.
  dropped_at: Size = 0,
  loss: LossMeter,
  lag: LagMeter = LagMeter(),
  silence: SilenceWatch = SilenceWatch(),
  policy: Policy = Policy(),
  resends: Resends = Resends(),
}

fn Listener.new(history: History, first_number: Size) -> Listener {
  numbering = Numbering(history, first_number)
  holes = history.holes_before(history.end)
  loss = LossMeter(totals_at(first_number, holes, 0, numbering, history))
  Listener { numbering, acknowledged: first_number, loss }
}

// The highest layer that they're being sent.
fn Listener.top(self) -> Layer { @numbering.current.top }

// Changes their top layer from a safe point on.
fn Listener.switch_to(edit self, layer: Layer, history: History, place: history.Place) {
  proved require @numbering.fits(history)
    and place.is_in(history)
    and place.position >= @numbering.current.first_position
  proved require Int(layer) <= Int(@policy.choice)
  claim @numbering.fits(history) and @has_passed_safe_point(old self, place.position, layer)

  is_climb = layer.includes(@top())
  @numbering.switch(history, place, layer)
  if is_climb { @note_climb() } else { @note_drop(history.holes_before(place.position)) }
}

// Their budget may have stopped the climb short of their choice, and the rest is then forgotten.
fn Listener.note_climb(edit self) {
  if @policy.choice != @top() { @policy.move_to(@top()) }
}

// This is all that a drop does, whatever caused it. The reports, loss and lag from before it were
// about the layer that has gone, so none of them counts against those that remain.
fn Listener.note_drop(edit self, holes: Size) {
  @policy.move_to(@top())
  @dropped_at = @numbering.current.first_number
  @loss.note_drop(holes)
}
