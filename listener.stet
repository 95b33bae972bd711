// All that the relay knows of one listener.

part of relay

type Listener {
  numbering: Numbering,
  // The number after the highest that they've reported.
  acknowledged: Size,
  // Their first number since they last dropped a layer. Loss and lag from before it don't count.
  dropped_at: Size = 0,
  loss: LossMeter,
  lag: LagMeter = LagMeter(),
  silence: SilenceWatch = SilenceWatch(),
  policy: Policy = Policy(),
  resends: Resends = Resends(),
}
