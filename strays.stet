// Keeps watch on the packets whose numbers don't fit the stream. One alone is only a stray, but two
// in a row may show that the source's numbers have jumped, and many that it has restarted.

import ./sequence { unwrap }

// One packet alone can't move the stream on by more numbers than this.
const longest_jump = 500

// A source that has paused may still resend a few packets that are too old to recognize.
const most_strays = 20

pub type Strays {
  // How many packets since the last check were too old or too far, or had another one's number.
  pub readonly count: Size = 0,
  // The end of the history at that check.
  pub readonly checked_end: Size = 0,
  // The number of the packet that was pushed last, if it was too far.
  pub readonly unconfirmed: u16? = none,
}

pub fn Strays.new() -> Strays { Strays {} }

// Call this for every packet, with how far its number is ahead of the newest. Returns whether
// that's too far, and then counts it as a stray.
pub fn Strays.check_jump(edit self, sequence: u16, ahead: Int) -> Bool {
  last = @unconfirmed.take()
  if ahead <= longest_jump or (last is some(first) and confirms(sequence, first)) { return false }
  @unconfirmed = sequence
  @add()
  true
}

fn confirms(second: u16, first: u16) -> Bool {
  1 <= unwrap(second, near: first) - first <= longest_jump
}

pub fn Strays.add(edit self) { @count += 1 }

// Returns whether the source has sent many strays since the last check, and nothing newer. The
// count then starts again.
pub fn Strays.check_for_restart(edit self, history_end: Size) -> Bool {
  has_restarted = history_end == @checked_end and @count > most_strays
  @checked_end = history_end
  @count = 0
  has_restarted
}
