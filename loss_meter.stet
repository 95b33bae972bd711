// Turns one listener's reports into the loss on their own link.
//
// Reports give running totals, so the next one makes up for any that's lost.

import ./policy { Reception }

// With fewer packets than this, one unlucky loss would look like congestion.
const smallest_sample = 20

// The totals at one report. `through` is the number after the highest that the listener had seen.
// `holes` counts the packets before that which never reached the relay. They aren't the link's
// fault, and dropping a layer wouldn't bring them back.
//
// `position` is where `through` is in the stream, as nearly as the history can tell, and `bytes` is
// what the source had sent in each layer by then. So a slow report has the same as a prompt one.
pub data Totals { through: Size, holes: Size, received: u32, position: Size, bytes: [Size; 3] }

pub type LossMeter {
  // Where the sample that's being gathered begins.
  baseline: Totals,
  // The `bytes` that the last sample's were counted from.
  bytes_from: [Size; 3],
}

pub fn LossMeter.new(start: Totals) -> LossMeter {
  LossMeter { baseline: start, bytes_from: start.bytes }
}

// Takes each report that shows a newer number. Returns the reception since the last sample, once
// there's enough of it to judge by. A sample that begins before `dropped_at` isn't used.
//
// There may have been up to `unsure` more holes when the report was made, such as those whose
// packets were still on their way. The sample takes only as many of them as it needs to explain
// what's missing. If that hides the link's own loss, a later sample shows it.
pub fn LossMeter.read(edit self, totals: Totals, unsure: Size, dropped_at: Size) -> Reception? {
  before = @baseline
  if before.through < dropped_at {
    @baseline = totals
    return none
  }

  numbers = totals.through - before.through
  received = totals.received -% before.received
  holes = (before.holes + numbers - received).clamp(totals.holes, totals.holes + unsure)
  sent = numbers - (holes - before.holes)
  if sent < smallest_sample { return none }
  @baseline = Totals { ..totals, holes }

  // Repairs of earlier loss can make more arrive than were sent for the first time.
  lost = max(sent - received, 0)

  // Reports of packets that have left the history may have too little of the stream between them to
  // show the layers' shares. The last sample's stretch is then used as well.
  if totals.position - before.position >= numbers { @bytes_from = before.bytes }
  var bytes = totals.bytes
  for layer, earlier in @bytes_from { bytes[layer] -= earlier }
  Reception { sent, lost, bytes }
}

// Call this when a layer is dropped, with the count of earlier holes that are still unfilled. A
// sample that begins just there would otherwise answer for the late packets that have gone out
// already, and for any loss that they put off.
pub fn LossMeter.note_drop(edit self, holes: Size) { @baseline.holes = min(@baseline.holes, holes) }

// Call this when a hole from before the listener joined is filled. They aren't sent that packet, so
// it mustn't look as if they'd been sent one more.
pub fn LossMeter.disregard_filled_hole(edit self) { @baseline.holes -= 1 }
