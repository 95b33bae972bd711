// Turns one listener's reports into the loss on their own link.
//
// Reports give running totals, so the next one makes up for any that's lost, and a repeated or
// overtaken one is easy to spot.

import ./policy { Reception }

// With fewer packets than this, one unlucky loss would look like congestion.
const smallest_sample = 20

// A listener is keeping up if their lag is at most this much above that of their first report.
const steady_lag_margin = 25

// The totals at one report. `through` is the number after the highest that the listener had seen.
// `holes` counts the packets before that which never reached the relay. They aren't the link's
// fault, and dropping a layer wouldn't bring them back.
//
// `position` is where `through` is in the stream, as nearly as the history can tell, and `bytes` is
// what the source had sent in each layer by then. So a slow report has the same as a prompt one.
pub data Totals { through: Size, holes: Size, received: u32, position: Size, bytes: [Size; 3] }

pub type LossMeter {
  // Where the sample that's being gathered begins.
  baseline: Totals,
  // The `bytes` that the last sample's were counted from.
  bytes_from: [Size; 3],
  // `through`, in the newest report.
  pub readonly acknowledged: Size,
  // A sample that begins before this number isn't used.
  pub readonly counts_from: Size = 0,
  // The listener's next number at the last check for silence.
  checked: Size = 0,
  // They have to report this number, or a later one, by the next check.
  due: Int = -1,
  // The lag of their first report.
  first_lag: Size? = none,
  // Whether any report since the last check has had about that lag, or less.
  has_kept_up: Bool = false,
}

pub fn LossMeter.new(start: Totals) -> LossMeter {
  LossMeter { baseline: start, bytes_from: start.bytes, acknowledged: start.through }
}

// Whether a report shows a newer number than any before it.
pub fn LossMeter.is_new(self, totals: Totals) -> Bool { totals.through > @acknowledged }

// Returns the reception since the last sample, once there's enough of it to judge by.
//
// There may have been up to `unsure` more holes when the report was made, such as those whose
// packets were still on their way. The sample takes only as many of them as it needs to explain
// what's missing. If that hides the link's own loss, a later sample shows it.
pub fn LossMeter.read(edit self, totals: Totals, unsure: Size = 0) -> Reception? {
  if not @is_new(totals) { return none }
  @acknowledged = totals.through

  before = @baseline
  if before.through < @counts_from {
    @baseline = totals
    return none
  }

  numbers = totals.through - before.through
  received = totals.received -% before.received
  holes = (before.holes + numbers - received).clamp(totals.holes, totals.holes + unsure)
  sent = numbers - (holes - before.holes)
  if sent < smallest_sample { return none }
  @baseline = Totals { ..totals, holes }

  // Repairs of earlier loss can make more arrive than were sent for the first time.
  lost = max(sent - received, 0)

  // Reports of packets that have left the history may have too little of the stream between them to
  // show the layers' shares. The last sample's stretch is then used as well.
  if totals.position - before.position >= numbers { @bytes_from = before.bytes }
  var bytes = totals.bytes
  for layer, earlier in @bytes_from { bytes[layer] -= earlier }
  Reception { sent, lost, bytes }
}

// Call this when a layer is dropped, so that the loss it caused isn't blamed on those that remain.
//
// `holes` counts those before `number` that are still unfilled. A sample that begins just there
// would otherwise answer for the late packets that have gone out already, and for any loss that
// they put off.
pub fn LossMeter.disregard_before(edit self, number: Size, holes: Size) {
  @counts_from = number
  @baseline.holes = min(@baseline.holes, holes)
}

// Call this when a hole from before the listener joined is filled. They aren't sent that packet, so
// it mustn't look as if they'd been sent one more.
pub fn LossMeter.disregard_filled_hole(edit self) { @baseline.holes -= 1 }

// Takes the lag of each report that shows a newer number. If its packet has left the history, the
// true lag may be any amount more.
pub fn LossMeter.note_lag(edit self, lag: Size, is_in_history: Bool) {
  first_lag = @first_lag else lag
  @first_lag = first_lag
  if is_in_history and lag - first_lag <= steady_lag_margin { @has_kept_up = true }
}

// Whether the listener has yet to report what they'd been sent by the last check, and hasn't kept
// up at a distance either. If they've been sent nothing since, the source has paused, and there's
// no load to relieve them of.
pub spec fn LossMeter.is_silent(self, next_number: Int) -> Bool {
  @acknowledged <= @due and @checked < next_number and not @has_kept_up
}

// Only a later packet shows a listener what they've missed, and the stream may pause before there
// is one. So they needn't report the last few numbers, or the holes that the stream may end with.
pub fn LossMeter.check_for_silence(edit self, next_number: Size, last_holes: Size) -> Bool {
  claim result == (old self).is_silent(next_number)

  is_silent = @acknowledged <= @due and @checked < next_number and not @has_kept_up
  @has_kept_up = false
  @checked = next_number
  @due = next_number - last_holes - smallest_sample
  is_silent
}
