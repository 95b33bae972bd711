// A plain relay to compare the real one with. It writes down every number that it gives to every
// listener, never forgets anything, and shares no code with the real one but its types.

import ./layers { Layer }

// A packet's payload is its serial, which no other packet has.
pub data Sent { sequence: u16, layer: Layer, serial: Int, is_safe_point: Bool }

// A filler has no serial.
pub data Output { id: Int, sequence: u16, serial: Int? }

pub type Fate = newest | late | duplicate | too_old | too_far

pub type Answer =
  | resend(u16, Output)
  | given_up(u16, Output)
  | over_budget(u16, Output)
  | missing(u16)
  | expired
  | never_sent

// One of the source's numbers, and its packet if that has arrived.
data Entry { sequence: u16, packet: Sent?, series: Int }

// One of a listener's numbers: the entry that it was given to, and their layers at the time.
data Given { entry: Int, layers: List<Layer> }

// A report that was heeded: which of the listener's numbers it named, and how many packets the
// relay had stored by then.
data Heard { given: Int, is_kept: Bool, lag: Int, is_behind: Bool, stored: Int }

// How many numbers a listener had been given at a check of the links, how many of the last were the
// source's loss, and how many of their reports had been heeded.
data Check { given: Int, holes: Int, reports: Int }

data Member {
  first: u16,
  layers: List<Layer>,
  planned: List<Layer>,
  given: List<Given>,
  reports: List<Heard> = [],
  // The lags of their reports since one was last taken for distance, starting with that one.
  lags: List<Int> = [],
  // The lags of the reports in a row that are being counted toward that.
  steady: List<Int> = [],
  // How many numbers they'd been given when they last dropped a layer.
  dropped_at: Int = 0,
  // How many of their reports had been heeded when they were last moved.
  moved_at: Int = 0,
  last_check: Check? = none,
  budget: Int? = none,
  // The sizes of their resends in this second.
  resent: List<Int> = [],
}

pub type Model {
  capacity: Int,
  lag_limit: Int?,
  sound_per_second: Int,
  entries: List<Entry> = [],
  members: Map<Int, Member> = Map(),
  series: Int = 0,
  // The number and the fate of every packet that was pushed.
  pushed: List<(u16, Fate)> = [],
  // The numbers that the source has jumped over since its newest packet of sound.
  holes_since_sound: Int = 0,
  // The packets in the order that they came.
  stored: List<Sent> = [],
  // How many had come when each second ended.
  second_ends: List<Int> = [],
}

pub fn Model.new(capacity: Int, lag_limit: Int?, sound_per_second: Int) -> Model {
  Model { capacity, lag_limit, sound_per_second }
}

pub fn Model.has(self, id: Int) -> Bool { @members.has(id) }

pub fn Model.join(edit self, id: Int, first: u16) {
  @members[id] = Member { first, layers: [:sound], planned: [:sound], given: [] }
}

pub fn Model.leave(edit self, id: Int) { @members.swap_remove(id) }

pub fn Model.restart_source(edit self) { @series += 1 }

pub fn Model.plan(edit self, id: Int, top: Layer) {
  @members[id].planned = match top {
    :sound => [:sound]
    :picture => [:sound, :picture]
    :detail => [:sound, :picture, :detail]
  }
}

pub fn Model.move(edit self, id: Int, top: Layer) {
  @plan(id, top)
  @members[id].moved_at = @members[id].reports.size
}

pub fn Model.set_budget(edit self, id: Int, budget: Int?) { @members[id].budget = budget }

// The layers that a safe point would give a listener now.
fn Model.due(self, id: Int) -> List<Layer> {
  @members[id].planned.filter(layer => layer == :sound or @affords(id, layer, tenths: 10))
}

// Whether a listener's budget is at least so many tenths of a layer's cost.
pub fn Model.affords(self, id: Int, layer: Layer, tenths: Int) -> Bool {
  budget = @members[id].budget else return true
  @cost(layer) is some(cost) and budget * 10 >= cost * tenths
}

pub fn Model.is_anyone_waiting(self) -> Bool {
  @members.any((id, member) => @due(id) != member.layers)
}

pub fn Model.top(self, id: Int) -> Layer? { (try @members.get(id)).layers.last() }

// The number that a listener will get next.
pub fn Model.next_sequence(self, id: Int) -> u16 {
  u16.wrap(@members[id].first + @members[id].given.size)
}

pub fn Model.planned(self, id: Int) -> Layer? { @members[id].planned.last() }

pub fn Model.numbers_given(self, id: Int) -> Int { @members[id].given.size }

// Takes a report that shows no loss, of the number that's so far back from the listener's newest.
// Returns whether it may earn them a layer, which the model leaves to the relay.
pub fn Model.report(edit self, id: Int, back: Int) -> Bool {
  edit member = @members[id]
  given = member.given.size - 1 - back
  if member.reports.any(earlier => earlier.given >= given) { return false }

  later = @entries[member.given[given].entry + 1..].last_items(@capacity)
  lag = later.count(entry => entry.packet?.layer == :sound)
  is_behind = @lag_limit is some(limit) and member.lags.any(earlier => lag > earlier + limit)
  is_kept = member.given[given].entry >= @entries.size - @capacity
  last = member.reports.last()
  member.reports.push(Heard { given, is_kept, lag, is_behind, stored: @stored.size })
  member.lags.push(lag)
  if not is_behind {
    member.steady.clear()

    // It takes a run of two, and a move ends any run.
    return member.reports.size - member.moved_at >= 2
  }

  if member.steady.first() is some(first) and (lag - first).abs() > (@lag_limit else 0) {
    member.steady.clear()
  }

  member.steady.push(lag)
  if member.steady.size == 10 {
    member.lags = [lag]
    member.steady.clear()
  }

  var keep = member.layers.size
  if last is some(first)
      and first.is_behind
      and lag > first.lag
      and first.given >= member.dropped_at {
    between = @stored[first.stored..]
    sound = between.count(packet => packet.layer == :sound)
    all_bytes = between.sum(bytes_of)
    basic_bytes = between.filter(packet => packet.layer != :detail).sum(bytes_of)
    holds_picture = all_bytes * (sound - (lag - first.lag)) >= basic_bytes * sound
    keep = if holds_picture { max(keep - 1, 1) } else { 1 }
  }

  member.planned.truncate(keep)
  false
}

// This looks only for silent listeners, and never restarts the source.
pub fn Model.check_links(edit self) {
  for _, edit member in @members {
    if member.is_silent() { member.planned = [:sound] }
    member.last_check = Check {
      given: member.given.size,
      holes: @holes_since_sound,
      reports: member.reports.size,
    }
  }
}

fn Member.is_silent(self) -> Bool {
  check = @last_check else return false
  since = @reports[check.reports..]
  if since.any(report => report.is_kept and report.lag <= @reports[0].lag + 25) { return false }
  reported = (@reports.last()?.given else -1) + 1
  check.given - check.holes - reported >= 20 and @given.size > check.given
}

fn bytes_of(packet: Sent) -> Int { "{packet.serial}".size }

fn size_of(packet: Sent) -> Int { bytes_of(packet) + 40 }

fn Model.store(edit self, packet: Sent) {
  @stored.push(packet)
  this_second = @stored[(@second_ends.last() else 0)..]
  if this_second.count(each => each.layer == :sound) == @sound_per_second {
    @second_ends.push(@stored.size)
    for _, edit member in @members { member.resent.clear() }
  }
}

pub fn Model.cost(self, top: Layer) -> Int? {
  if @second_ends.is_empty() { return none }
  recent = @average(top, min(@second_ends.size, 5))
  for seconds in 5..=min(@second_ends.size, 30) {
    earliest = @stored[@start_of_last(seconds)..@start_of_last(seconds - 1)]
    if earliest.any(packet => packet.is_safe_point) { return max(recent, @average(top, seconds)) }
  }

  recent
}

// How many packets had come before the last so many whole seconds.
fn Model.start_of_last(self, seconds: Int) -> Int {
  @second_ends.get(@second_ends.size - seconds - 1) else 0
}

fn Model.average(self, top: Layer, seconds: Int) -> Int {
  packets = @stored[@start_of_last(seconds)..@start_of_last(0)]
  total = packets.filter(packet => Int(packet.layer) <= Int(top)).sum(size_of)
  (total + seconds - 1) / seconds
}

pub fn Model.missing(self) -> List<u16> {
  @entries.last_items(min(@capacity, 16_384))
    .filter(entry => entry.packet is none and entry.series == @series)
    .map(entry => entry.sequence)
}

pub fn Model.push(edit self, packet: Sent) -> (Fate, List<Output>) {
  (fate, outputs) = @take_in(packet)
  @pushed.push((packet.sequence, fate))
  (fate, outputs)
}

fn Model.take_in(edit self, packet: Sent) -> (Fate, List<Output>) {
  if @entries.last() is some(last) and last.series == @series {
    ahead = Int(packet.sequence -% last.sequence)
    if ahead == 0 or ahead >= 32_768 { return @push_old(packet) }
    is_real =
      @pushed.last() is some((previous, :too_far)) and (packet.sequence -% previous) is 1..=500
    if ahead > 500 and not is_real { return (:too_far, []) }
    for step in 1..ahead { _ = @add(last.sequence +% u16(step), none) }
  }

  if packet.is_safe_point {
    for id in @members.keys() { @members[id].planned = @due(id) }
    for _, edit member in @members {
      if member.planned.size < member.layers.size { member.dropped_at = member.given.size }
      member.layers = member.planned
    }
  }

  @store(packet)
  (:newest, @add(packet.sequence, packet))
}

fn Model.add(edit self, sequence: u16, packet: Sent?) -> List<Output> {
  @entries.push(Entry { sequence, packet, series: @series })
  entry = @entries.size - 1
  if packet is none { @holes_since_sound += 1 }
  if packet?.layer == :sound { @holes_since_sound = 0 }
  for _, edit member in @members {
    if packet is not some(known) or member.layers.has(known.layer) {
      member.given.push(Given { entry, layers: member.layers })
    }
  }

  if packet is none { [] } else { @outputs_for(entry) }
}

fn Model.push_old(edit self, packet: Sent) -> (Fate, List<Output>) {
  for at in max(0, @entries.size - @capacity)..@entries.size {
    if @entries[at].sequence != packet.sequence or @entries[at].series != @series { continue }
    if @entries[at].packet is not none { return (:duplicate, []) }
    @entries[at].packet = packet
    @store(packet)
    return (:late, @outputs_for(at))
  }

  (:too_old, [])
}

fn Model.outputs_for(self, entry: Int) -> List<Output> {
  var outputs = List<Output>()
  for id, member in @members {
    at = member.given.find_last_where(given => given.entry == entry) else continue
    outputs.push(@output(id, at))
  }

  outputs.sorted_by(output => output.id)
}

fn Model.output(self, id: Int, at: Int) -> Output {
  given = @members[id].given[at]
  packet = @entries[given.entry].packet else panic("only a packet that has arrived is sent")
  serial: Int? = if given.layers.has(packet.layer) { packet.serial } else { none }
  Output { id, sequence: u16.wrap(@members[id].first + at), serial }
}

// Returns none for a listener with no budget.
fn Model.spare(self, id: Int) -> Int? {
  budget = try @members[id].budget
  cost = @cost(@top(id) else panic("everyone has sound")) else return 0
  budget - cost - @members[id].resent.sum()
}

pub fn Model.repair(edit self, id: Int, sequence: u16) -> Answer {
  back = Int(@next_sequence(id) -% sequence)
  at = @members[id].given.size - back
  if back == 0 or back > 32_768 or at < 0 { return :never_sent }

  index = @members[id].given[at].entry
  entry = @entries[index]
  if index < @entries.size - @capacity { return :expired }
  if entry.packet is some(packet) {
    output = @output(id, at)
    is_wanted = output.serial is none or @members[id].layers.has(packet.layer)
    if not is_wanted { return :given_up(entry.sequence, output) }

    size = if output.serial is none { 40 } else { size_of(packet) }
    is_video = output.serial is not none and packet.layer != :sound
    if is_video and size > (@spare(id) else size) { return :over_budget(entry.sequence, output) }
    @members[id].resent.push(size)
    return :resend(entry.sequence, output)
  }

  is_recent = @entries.size - index <= 16_384
  if entry.series == @series and is_recent { :missing(entry.sequence) } else { :expired }
}
