// Tells whether one listener's reports have stopped, as they do when a link is too full to carry
// any. Reports that keep coming from far away aren't silence.

// A listener is silent if their reports are this many numbers short of the last check.
const silent_shortfall = 20

// A listener is keeping up if their lag is at most this much above that of their first report.
const steady_lag_margin = 25

pub type SilenceWatch {
  // The listener's next number at the last check.
  checked: Size = 0,
  // They have to report this number, or a later one, by the next check.
  due: Int = -1,
  first_report_lag: Size? = none,
  // Whether any report since the last check has had about that lag, or less.
  has_kept_up: Bool = false,
}

pub fn SilenceWatch.new() -> SilenceWatch { SilenceWatch {} }

// Takes the lag of each report that shows a newer number. If its packet has left the history, the
// true lag may be any amount more.
pub fn SilenceWatch.note_report(edit self, lag: Size, is_in_history: Bool) {
  first = @first_report_lag else lag
  @first_report_lag = first
  if is_in_history and lag - first <= steady_lag_margin { @has_kept_up = true }
}

// Whether the listener has yet to report what they'd been sent by the last check, and hasn't kept
// up at a distance either. If they've been sent nothing since, the source has paused, and there's
// no load to relieve them of.
pub spec fn SilenceWatch.is_silent(self, acknowledged: Int, next_number: Int) -> Bool {
  acknowledged <= @due and @checked < next_number and not @has_kept_up
}

// Returns whether the listener is silent, and sets what they have to report by the next check.
//
// Only a later packet shows a listener what they've missed, and the stream may pause before there
// is one. So they needn't report the last few numbers, or the holes that the stream may end with.
pub fn SilenceWatch.check(
  edit self,
  acknowledged: Size,
  next_number: Size,
  last_holes: Size,
) -> Bool {
  claim result == (old self).is_silent(acknowledged, next_number)

  is_silent = acknowledged <= @due and @checked < next_number and not @has_kept_up
  @has_kept_up = false
  @checked = next_number
  @due = next_number - last_holes - silent_shortfall
  is_silent
}
