// Tells from one listener's reports whether their link is falling behind.
//
// The relay has no clock, so time is measured in packets of sound, which every listener is sent.

import ./policy { Backlog, Pace }

// A lag that has held for this many reports is taken for distance.
const reports_to_settle = 10

// How things stood when a report came. Its `lag` is the sound in the history after the packet that
// it names. `sound` and `bytes` are running totals of what has reached the relay.
pub data Reading { highest: Size, lag: Size, sound: Size, bytes: [Size; 3] }

// Reports in a row that were behind, all within the limit of the first one's lag.
data Run { starting_lag: Size, count: Size }

pub type LagMeter {
  // So much of the lag is only distance.
  pub readonly least_lag: Size? = none,
  // The last report, if it was behind.
  pub readonly behind: Reading? = none,
  run: Run? = none,
}

pub fn LagMeter.new() -> LagMeter { LagMeter {} }

// Whether the least lag and the run are what a report with this lag makes of an earlier meter's.
pub spec fn LagMeter.has_tracked_distance(self, before: LagMeter, lag: Int, limit: Int) -> Bool {
  opaque
  least = @least_lag else return false
  if before.least_lag is not some(earlier) or lag <= earlier + limit {
    least == min(before.least_lag else lag, lag) and @run is none
  } else if before.run is some(run)
      and run.starting_lag - limit <= lag <= run.starting_lag + limit {
    if run.count + 1 >= 10 {
      least == lag and @run is none
    } else {
      @least_lag == before.least_lag and @has_run(run.starting_lag, run.count + 1)
    }
  } else {
    @least_lag == before.least_lag and @has_run(lag, 1)
  }
}

spec fn LagMeter.has_run(self, starting_lag: Int, count: Int) -> Bool {
  @run is some(run) and run.starting_lag == starting_lag and run.count == count
}

// Takes each report that shows a newer number. The numbers before `dropped_at` were sent with a
// layer that has since been dropped, so their delay isn't blamed on the layers that remain.
pub fn LagMeter.read(edit self, reading: Reading, limit: Size, dropped_at: Size) -> Pace {
  // One slow report is never held against a link, and nor is a lag that's steady or shrinking.
  claim if result is :falling_behind(_) { (old @behind) is some(last) and last.lag < reading.lag }
  claim @has_tracked_distance(old self, reading.lag, limit)

  least_lag = min(@least_lag else reading.lag, reading.lag)
  @least_lag = least_lag
  if reading.lag - least_lag <= limit {
    @behind = none
    @run = none
    return :on_time
  }

  @count_toward_distance(reading.lag, limit)
  before = replace(edit @behind, reading) else return :behind
  if reading.lag <= before.lag or before.highest < dropped_at { return :behind }

  var bytes = reading.bytes
  for layer, earlier in before.bytes { bytes[layer] -= earlier }
  :falling_behind(Backlog {
    sound: reading.sound - before.sound,
    growth: reading.lag - before.lag,
    bytes,
  })
}

// A pause in the source's sound lets a distant listener catch up, and lowers their least lag.
// Without this, they'd be behind for good once the sound was back.
fn LagMeter.count_toward_distance(edit self, lag: Size, limit: Size) {
  run = match @run {
    some(last) if (lag - last.starting_lag).abs() <= limit => Run { ..last, count: last.count + 1 }
    else => Run { starting_lag: lag, count: 1 }
  }

  if run.count < reports_to_settle {
    @run = run
  } else {
    @least_lag = lag
    @run = none
  }
}
