fn at(through: Size, received: u32, holes: Size = 0) -> Totals {
  Totals { through, holes, received, position: through, bytes: [through, 2 * through, 0] }
}

fn LossMeter.sample(
  edit self,
  totals: Totals,
  unsure: Size = 0,
  dropped_at: Size = 0,
) -> Reception? {
  @read(totals, unsure, dropped_at)
}

test "a sample runs from one report to the next" {
  var meter = LossMeter(at(100, 0))
  expect meter.sample(at(150, 45)) == Reception { sent: 50, lost: 5, bytes: [50, 100, 0] }
  expect meter.sample(at(170, 65)) == Reception { sent: 20, lost: 0, bytes: [20, 40, 0] }
}

test "small samples are saved up" {
  var meter = LossMeter(at(0, 0))
  expect meter.sample(at(19, 18)) is none
  expect meter.sample(at(25, 24))?.lost == 1
}

test "a packet that the relay never had counts only once it has been forwarded" {
  var meter = LossMeter(at(0, 0))
  expect meter.sample(at(100, 70, holes: 30)) is some(first)
    and first.sent == 70
    and first.lost == 0
  expect meter.sample(at(200, 195, holes: 0)) is some(next) and next.sent == 130 and next.lost == 5
}

test "a report that can't be placed is credited with no more holes than it needs, or than there are" {
  var meter = LossMeter(at(100, 90, holes: 10))
  (received, holes) = each((190, 10), (170, 30), (100, 50), (195, 5), (1000, 0))
  expect meter.sample(at(200, u32(received)), unsure: 50)?.sent == 110 - holes
  expect meter.baseline.holes == holes
}

test "a late packet counts once, in the sample that it reached or else in the next" {
  (received, first_sent, later_sent, later_lost) =
    each(((100, 200), 100, 100, 0), ((70, 200), 70, 130, 0), ((70, 170), 70, 130, 30))
  var meter = LossMeter(at(0, 0))
  expect meter.sample(at(100, u32(received.0)), unsure: 30) is some(first)
    and (first.sent, first.lost) == (first_sent, 0)
  expect meter.sample(at(200, u32(received.1))) is some(later)
    and (later.sent, later.lost) == (later_sent, later_lost)
}

test "the count of packets received may wrap, or run ahead after repairs" {
  var meter = LossMeter(at(0, 0xffff_fff0))
  expect meter.sample(at(40, 16))?.lost == 8
  expect meter.sample(at(80, 64))?.lost == 0
}

test "no sample reaches back past a dropped layer" {
  var meter = LossMeter(at(0, 0))
  meter.note_drop(holes: 0)
  expect meter.sample(at(100, 20), dropped_at: 120) is none
  expect meter.sample(at(200, 105), dropped_at: 120) is none
  expect meter.sample(at(300, 205), dropped_at: 120)?.lost == 0
}

test "late packets don't carry loss from before a dropped layer into the next sample" {
  var meter = LossMeter(at(0, 0))
  meter.note_drop(holes: 0)
  expect meter.sample(at(100, 50), unsure: 30, dropped_at: 80) is none
  expect meter.sample(at(200, 150), dropped_at: 80)?.lost == 0
}
