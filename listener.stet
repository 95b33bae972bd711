// All that the relay knows of one listener.

part of relay

type Listener {
  numbering: Numbering,
  loss: LossMeter,
  lag: LagMeter = LagMeter(),
  policy: Policy = Policy(),
  resends: Resends = Resends(),
}
