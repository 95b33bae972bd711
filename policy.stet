// Chooses one listener's top layer from how well they've been receiving.
//
// Loss or a growing lag shows that a link is too full, but nothing shows that it has room. So a
// listener who is receiving well tries the next layer, and each time that a layer overloads their
// link, they wait longer before they try it again. Waits are counted in reports, which should come
// every second or so.

import ./layers { Layer, lower_of }

// Loss up to the first of these is normal for a radio link. Above the second, a layer goes at once.
const clean_loss_percent = 2
const heavy_loss_percent = 10

// Loss between the two may be passing, so a layer goes only after this many such reports in a row.
const strain_limit = 5

const shortest_wait = 2
const longest_wait = 120
const backoff = 4

type Wait = Int where shortest_wait <= it <= longest_wait

// What happened between two reports: how many packets the listener was sent, how many of them were
// lost, and how many bytes the source sent in each layer over that stretch of the stream.
pub data Reception { sent: Size, lost: Size, bytes: [Size; 3] } where lost <= sent

// What happened between the arrivals of two reports that were behind: how many packets of sound
// reached the relay, by how many the lag grew, and how many bytes came in each layer.
pub data Backlog { sound: Size, growth: Size, bytes: [Size; 3] } where growth <= sound

// What a report's lag shows. A link is falling behind if it was behind at the last report too, and
// its lag has grown.
pub type Pace = on_time | behind | falling_behind(Backlog)

pub type Policy {
  pub readonly choice: Layer = :sound,
  // How many reports in a row were clean, and how many weren't.
  clean: Size = 0,
  strained: Size = 0,
  // For each layer, how many clean reports it takes to try it.
  waits: [Wait; 3] = [shortest_wait; 3],
}

pub fn Policy.new() -> Policy { Policy {} }

// Whether the waits are what an overload at `top` makes of an earlier policy's: four times as long
// for that layer, unless it had already been given up, and the same for the others.
pub spec fn Policy.has_backed_off(self, before: Policy, top: Layer) -> Bool {
  every layer: Layer {
    wait = before.waits[Int(layer)]
    is_blamed = layer == top and Int(before.choice) >= Int(top)
    @waits[Int(layer)] == if is_blamed { min(4 * wait, 120) } else { wait }
  }
}

// Whether this is an earlier policy with this choice and the same waits, and with no run of
// reports, clean or lossy.
pub spec fn Policy.starts_afresh(self, before: Policy, choice: Layer) -> Bool {
  @choice == choice and @clean == 0 and @strained == 0 and @waits == before.waits
}

// Takes in a report, which has no reception if its loss isn't to be judged. `top` is what the
// listener is being sent, which differs from the choice while they wait for a safe point. No
// layer above `earnable` is tried.
pub fn Policy.judge(edit self, top: Layer, reception: Reception?, pace: Pace, earnable: Layer) {
  // A link that loses over a tenth is relieved of a layer, if it has any but sound.
  claim if reception is some(sample) and sample.lost * 10 > sample.sent {
    @choice == :sound or Int(@choice) < Int(top)
  }

  // A link that loses over a fiftieth, or is behind, is never given more. Any other never gets
  // less.
  claim if pace is not :on_time or (reception is some(sample) and sample.lost * 50 > sample.sent) {
    Int(@choice) <= min(Int(top), Int(old @choice))
  } else {
    Int(@choice) >= Int(old @choice)
  }

  // A link that's falling behind is relieved too, and its wait grows once, whatever its loss.
  claim if pace is :falling_behind(_) {
    (@choice == :sound or Int(@choice) < Int(top))
      and (top == :sound or @has_backed_off(old self, top))
  }

  // One that's merely behind shortens no wait, and unless it has loss, keeps what it's being sent.
  claim if pace is :behind {
    @clean == 0 and every layer in 0..3 { @waits[layer] >= (old @waits)[layer] }
  }

  claim if pace is :behind and (reception is not some(sample) or sample.lost * 50 <= sample.sent) {
    Int(@choice) == min(Int(top), Int(old @choice)) and @waits == old @waits
  }

  // Layers are tried one at a time.
  claim @choice == old @choice or Int(@choice) <= Int(top) + 1
  claim Int(@choice) <= max(Int(old @choice), Int(earnable))

  match reception {
    some(sample) if sample.is_clean() => {
      @strained = 0
      if pace is :on_time and @choice == top { @count_clean_report(earnable) }
    }
    some(sample) => @count_lossy_report(top, sample)
    none => {}
  }

  match pace {
    :on_time => {}
    :behind => @hold_at(top)
    :falling_behind(backlog) => @back_off(top, keep: backlog.layer_to_keep(top))
  }
}

// Gives up the layers above `keep`, and waits longer before trying `top` again.
pub fn Policy.back_off(edit self, top: Layer, keep: Layer) {
  claim Int(@choice) == min(Int(old @choice), Int(keep)) and @has_backed_off(old self, top)

  // Only the first complaint about a layer counts against it. More may come before it's dropped.
  if @choice.includes(top) {
    @waits[Int(top)] = min(@waits[Int(top)] * backoff, longest_wait)
  }

  @move_to(lower_of(@choice, keep))
}

// Chooses a layer whatever the reports had chosen, and starts counting them afresh.
pub fn Policy.move_to(edit self, layer: Layer) {
  @choice = layer
  @clean = 0
  @strained = 0
}

fn Policy.count_clean_report(edit self, earnable: Layer) {
  // A layer that's carried well slowly earns back its short wait.
  for layer in 0..=Int(@choice) { @waits[layer] = max(@waits[layer] - 1, shortest_wait) }

  next = Layer.all.get(Int(@choice) + 1) else return
  @clean += 1
  if @clean >= @waits[Int(next)] and earnable.includes(next) {
    @choice = next
    @clean = 0
  }
}

fn Policy.count_lossy_report(edit self, top: Layer, reception: Reception) {
  @strained += 1
  if reception.loses_over(heavy_loss_percent) or @strained >= strain_limit {
    @back_off(top, keep: reception.layer_to_keep(top))
  } else {
    @hold_at(top)
  }
}

// Ends a run of clean reports, and withdraws a climb that's waiting for a safe point.
fn Policy.hold_at(edit self, top: Layer) {
  @choice = lower_of(@choice, top)
  @clean = 0
}

pub fn Reception.is_clean(self) -> Bool { not @loses_over(clean_loss_percent) }

fn Reception.loses_over(self, percent: u8) -> Bool { i128(@lost) * 100 > i128(@sent) * percent }

fn Reception.layer_to_keep(self, top: Layer) -> Layer {
  layer_carried(top, got_through: @sent - @lost, offered: @sent, bytes: @bytes)
}

// The sound that was added to the link's queue didn't get through.
fn Backlog.layer_to_keep(self, top: Layer) -> Layer {
  layer_carried(top, got_through: @sound - @growth, offered: @sound, bytes: @bytes)
}

// What an overloaded link drops to. If the share that got through is too small even for the basic
// picture, it goes straight to sound, which would otherwise suffer for another round of reports.
fn layer_carried(top: Layer, got_through: Size, offered: Size, bytes: [Size; 3]) -> Layer {
  with_picture = i128(bytes[0]) + bytes[1]
  with_detail = with_picture + bytes[2]
  fits = with_picture * offered <= with_detail * got_through
  if top == :detail and fits { :picture } else { :sound }
}
