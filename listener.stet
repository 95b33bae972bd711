// All that the relay knows of one listener.

part of relay

type Listener {
  numbering: Numbering,
  meter: Meter,
  gauge: Gauge = Gauge(),
  policy: Policy = Policy(),
  resends: Resends = Resends(),
}
