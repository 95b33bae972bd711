import random
import ./model { Answer, Model, Output, Sent }

// Pushes a packet whose payload is its own number, and describes what's sent. For example, "ann
// 0=7" says that ann was sent the source's packet 7 with the number 0.
fn play(edit relay: Relay<Text>, sequence: u16, layer: Layer, is_safe_point: Bool = false) -> Text {
  var sent = List<Text>()
  payload = "{sequence}"
  relay.push(Packet { sequence, layer, payload, is_safe_point }, (id, delivery) => {
    sent.push("{id} {describe(delivery)}")
  })

  sent.sorted().join(", ")
}

fn describe(delivery: Delivery) -> Text {
  match delivery {
    :packet(packet) => "{packet.sequence}={packet.payload.utf8_lossy()}"
    :filler(sequence) => "{sequence}=filler"
  }
}

// Has a listener's policy choose this layer, as reports would. Unlike a move, it resets waits.
fn Relay.plan_switch(edit self, id: Id, top: Layer) {
  edit listener = @listeners[id]
  listener.policy = policy.choosing(top)
  @plan.update(id, listener, highest_fitting(@budgets.get(id), @tally.costs))
}

// Everyone will have their layer from the first safe point on.
fn relay_with(listeners: [(Str, Layer)], capacity: Capacity = 100) -> Relay<Text> {
  var relay = Relay<Text>.new(capacity)
  for (id, top) in listeners {
    relay.join(id)
    relay.plan_switch(id, top)
  }

  relay
}

test "each listener gets their own layers, numbered without gaps" {
  var relay = relay_with([("ann", :sound), ("bo", :picture), ("cy", :detail)])
  expect play(edit relay, 10, :picture, is_safe_point: true) == "bo 0=10, cy 0=10"
  expect play(edit relay, 11, :detail) == "cy 1=11"
  expect play(edit relay, 12, :sound) == "ann 0=12, bo 1=12, cy 2=12"
}

test "a switch waits for a safe point, both up and down" {
  var relay = relay_with([("ann", :picture)])
  expect relay.wants_safe_point()
  expect play(edit relay, 0, :picture) == ""
  expect play(edit relay, 1, :picture, is_safe_point: true) == "ann 0=1"
  expect relay.top_layer("ann") == :picture and not relay.wants_safe_point()

  relay.plan_switch("ann", :sound)
  expect play(edit relay, 2, :picture) == "ann 1=2"
  expect play(edit relay, 3, :picture, is_safe_point: true) == ""
  expect play(edit relay, 4, :sound) == "ann 2=4"
}

test "a late packet takes the number that was left for it, or a filler does" {
  var relay = relay_with([("ann", :sound), ("bo", :picture)])
  expect play(edit relay, 0, :sound, is_safe_point: true) == "ann 0=0, bo 0=0"
  expect play(edit relay, 2, :sound) == "ann 2=2, bo 2=2"
  relay.join("cy")
  expect play(edit relay, 1, :picture) == "ann 1=filler, bo 1=1"
  expect play(edit relay, 1, :picture) == ""
}

test "push says what became of each packet" {
  var relay = Relay<Text>.new(4)
  arrivals = [10, 12, 11, 11, 12, 9, 20, 16, 17].map(sequence => {
    relay.push(Packet { sequence: u16(sequence), layer: :sound, payload: [] }, (_, _) => {})
  })

  expect arrivals
    == [:newest, :newest, :late, :duplicate, :duplicate, :too_old, :newest, :too_old, :late]
}

test "a safe point that comes late switches nobody" {
  var relay = relay_with([("ann", :picture)])
  expect play(edit relay, 0, :sound) == "ann 0=0"
  expect play(edit relay, 2, :picture) == ""
  expect play(edit relay, 1, :picture, is_safe_point: true) == "ann 1=filler"
  expect relay.top_layer("ann") == :sound and relay.wants_safe_point()
}

test "the source's numbers and a listener's each wrap in their own time" {
  var relay = Relay<Text>.new()
  relay.join("ann", first_sequence: 65_534)
  expect play(edit relay, 65_535, :sound) == "ann 65534=65535"
  expect play(edit relay, 0, :sound) == "ann 65535=0"
  expect play(edit relay, 1, :sound) == "ann 0=1"
}

test "a listener who leaves is sent nothing, and comes back as a newcomer" {
  var relay = relay_with([("ann", :detail)])
  expect relay.join("ann") fails :already_joined
  expect relay.leave("ann") and not relay.leave("ann")
  expect relay.top_layer("ann") is none and play(edit relay, 0, :sound) == ""

  relay.join("ann")
  expect play(edit relay, 1, :sound, is_safe_point: true) == "ann 0=1"
  expect relay.top_layer("ann") == :sound
}

fn ask(edit relay: Relay<Text>, id: Str, sequence: u16) -> Text {
  var answers = List<Text>()
  relay.repair(id, sequence, answer => answers.push(describe_repair(answer)))
  answers.join(", ")
}

fn describe_repair(answer: Repair) -> Text {
  match answer {
    :resend(original, delivery) => "{describe(delivery)} from {original}"
    :given_up(original, delivery) => "{describe(delivery)} from {original}, given up"
    :over_budget(original, delivery) => "{describe(delivery)} from {original}, over budget"
    :missing(original) => "missing {original}"
    :expired => "expired"
    :never_sent => "never sent"
  }
}

test "one number leads to a different original for each listener" {
  var relay = relay_with([("ann", :sound), ("bo", :picture)])
  _ = play(edit relay, 10, :picture, is_safe_point: true)
  _ = play(edit relay, 11, :sound)
  expect ask(edit relay, "ann", 0) == "0=11 from 11" and ask(edit relay, "bo", 0) == "0=10 from 10"
  expect ask(edit relay, "ann", 1) == "never sent"
    and ask(edit relay, "ann", 65_535) == "never sent"
  expect ask(edit relay, "cy", 0) fails :not_joined
}

test "a repair reaches back across a switch, and says if its layer has been given up" {
  var relay = relay_with([("ann", :detail)])
  _ = play(edit relay, 10, :detail, is_safe_point: true)
  relay.plan_switch("ann", :sound)
  _ = play(edit relay, 11, :detail, is_safe_point: true)
  _ = play(edit relay, 12, :sound)
  expect ask(edit relay, "ann", 0) == "0=10 from 10, given up"
  expect ask(edit relay, "ann", 1) == "1=12 from 12"
}

test "a repair of a packet that the relay never had names the source's number" {
  var relay = relay_with([("ann", :sound)])
  _ = play(edit relay, 10, :sound)
  _ = play(edit relay, 12, :sound)
  expect ask(edit relay, "ann", 1) == "missing 11" and relay.missing() == [11]
  _ = play(edit relay, 11, :detail)
  expect ask(edit relay, "ann", 1) == "1=filler from 11" and relay.missing().is_empty()
}

test "a repair never gets the packet that took over its slot" {
  var relay = relay_with([("ann", :sound)], capacity: 2)
  for sequence in 0..3 { _ = play(edit relay, u16(sequence), :sound) }
  expect ask(edit relay, "ann", 0) == "expired" and ask(edit relay, "ann", 1) == "1=1 from 1"
}

test "all of the largest history can be repaired, after the numbers have wrapped" {
  var relay = relay_with([("ann", :sound)], capacity: 32_768)
  for n in 0..70_000 {
    relay.push(Packet { sequence: u16.wrap(n + 9), layer: :sound, payload: [] }, (_, _) => {})
  }

  for n in 70_000 - 32_768..70_000 {
    expect ask(edit relay, "ann", u16.wrap(n)) == "{u16.wrap(n)}= from {u16.wrap(n + 9)}"
  }

  expect ask(edit relay, "ann", u16.wrap(70_000)) == "never sent"
}

test "a restarted source carries on each listener's numbers, and can't fill an older hole" {
  var relay = relay_with([("ann", :sound)])
  _ = play(edit relay, 10, :sound)
  _ = play(edit relay, 12, :sound)
  relay.restart_source()
  expect play(edit relay, 12, :sound) == "ann 3=12"
  expect play(edit relay, 10, :sound) == "" and relay.missing().is_empty()
  expect ask(edit relay, "ann", 0) == "0=10 from 10" and ask(edit relay, "ann", 1) == "expired"
}

// With so few listeners and such short jumps, the steps often run into each other.
type Member = Int where 0 <= it <= 2
type Jump = Int where -12 <= it <= 4
type Back = Int where 0 <= it <= 12

// A second of the pair's has some six packets of 42 bytes.
type Budget = Int where 0 <= it <= 500

type Step =
  | next(Layer, Bool)
  | jump(Jump, Layer, Bool)
  | join(Member, u16)
  | leave(Member)
  | plan(Member, Layer)
  | move(Member, Layer)
  | report(Member, Back)
  | budget(Member, Budget?)
  | restart(u16)

// The real relay and the model, which are given the same steps.
type Pair { relay: Relay<Int>, model: Model, newest: u16, serial: Int = 0 }

// Seconds are short, so that many pass in a run.
fn Pair.new(capacity: Capacity, newest: u16, lag_limit: Size? = 0) -> Pair {
  Pair {
    relay: Relay(capacity, lag_limit, sound_per_second: 2),
    model: Model(capacity, lag_limit, sound_per_second: 2),
    newest,
  }
}

fn output_of(id: Int, delivery: Delivery) -> Output {
  serial: Int? = if delivery is :packet(packet) { packet.payload.utf8()?.to_int() } else { none }
  Output { id, sequence: delivery.sequence(), serial }
}

fn Pair.push(edit self, jump: Int, layer: Layer, is_safe_point: Bool) {
  sequence = @newest +% u16.wrap(jump)
  @serial += 1
  payload = "{@serial}"
  var outputs = List<Output>()
  arrival = @relay.push(Packet { sequence, layer, payload, is_safe_point }, (id, delivery) => {
    outputs.push(output_of(id, delivery))
  })

  if arrival == :newest { @newest = sequence }
  (fate, expected) = @model.push(Sent { sequence, layer, serial: @serial, is_safe_point })
  expect arrival.name == fate.name
  expect outputs.sorted_by(output => output.id) == expected
  for top in Layer.all { expect @relay.cost(top) == @model.cost(top) }
}

// The report counts so many packets that it can't show loss, and only its lag can cost a layer.
fn Pair.report(edit self, id: Int, back: Int) {
  highest = @model.next_sequence(id) -% u16(back + 1)
  received = u32(1000 * (@model.numbers_given(id) - back))
  @relay.report(id, Report { highest, received })
  may_earn = @model.report(id, back)

  choice = @relay.listeners[id].policy.choice
  planned = @model.planned(id) else panic("everyone has sound")
  if may_earn and Int(choice) == Int(planned) + 1 {
    expect @model.affords(id, choice, tenths: 11)
    @model.plan(id, choice)
  } else {
    expect choice == planned
  }
}

fn Pair.repair(edit self, id: Int, sequence: u16) {
  var answers = List<Answer>()
  @relay.repair(id, sequence, answer => answers.push(match answer {
    :resend(original, delivery) => :resend(original, output_of(id, delivery))
    :given_up(original, delivery) => :given_up(original, output_of(id, delivery))
    :over_budget(original, delivery) => :over_budget(original, output_of(id, delivery))
    :missing(original) => :missing(original)
    :expired => :expired
    :never_sent => :never_sent
  }))

  expect answers == [@model.repair(id, sequence)]
}

fn Pair.step(edit self, step: Step) {
  match step {
    :next(layer, is_safe_point) => @push(1, layer, is_safe_point)
    :jump(jump, layer, is_safe_point) => @push(jump, layer, is_safe_point)
    :join(id, first) => if not @model.has(id) {
      @relay.join(id, first)
      @model.join(id, first)
    }
    :leave(id) => {
      expect @relay.leave(id) == @model.has(id)
      @model.leave(id)
    }
    :plan(id, top) => if @model.has(id) {
      @relay.plan_switch(id, top)
      @model.plan(id, top)
    }
    :move(id, top) => if @model.has(id) {
      @relay.move(id, top)
      @model.move(id, top)
    } else {
      expect @relay.move(id, top) fails :not_joined
    }
    :report(id, back) => if @model.has(id) and back < @model.numbers_given(id) { @report(id, back) }
    :budget(id, budget) => if @model.has(id) {
      @relay.set_budget(id, budget)
      @model.set_budget(id, budget)
    }
    :restart(newest) => {
      @relay.restart_source()
      @model.restart_source()
      @newest = newest
    }
  }

  expect @relay.wants_safe_point() == @model.is_anyone_waiting()
}

// Asks for each of a listener's latest numbers, and for a few that are still to come.
fn Pair.compare_repairs(edit self, depth: Int) {
  expect @relay.missing() == @model.missing()
  for id in 0..=2 {
    expect @relay.top_layer(id) == @model.top(id)
    if not @model.has(id) { continue }
    for back in -2..=depth { @repair(id, @model.next_sequence(id) -% u16.wrap(back)) }
  }
}

type SmallCapacity = Int where 1 <= it <= 12

test "it sends and repairs as the model does" (
  capacity: SmallCapacity,
  start: u16,
  steps: List<Step>,
) {
  var pair = Pair(capacity, start)
  pair.step(:join(0, start))
  for step in steps {
    pair.step(step)
    pair.compare_repairs(depth: 14)
  }
}

fn random_step(edit rng: random.Rng, may_plan: Bool = true) -> Step {
  layer = Layer.all[rng.below(3)]
  id = rng.below(3)
  match rng.below(200) {
    0 => :leave(id)
    1 => :restart(u16.wrap(rng.next()))
    2..=9 => :join(id, 65_535 - u16(rng.below(50)))
    10..=29 if may_plan => :plan(id, layer)
    30..=49 if may_plan => :move(id, layer)
    50..=99 => :jump(rng.between(-12, 4), layer, rng.chance(0.3))
    else => :next(layer, rng.chance(0.3))
  }
}

// Generated lists are short, so this makes runs that go many times around the history.
test "it keeps to the model on long runs" {
  var rng = random.new(each(1..=8))
  var pair = Pair(rng.between(5, 40), 65_400)
  for _ in 0..1500 {
    pair.step(random_step(edit rng))
    pair.compare_repairs(depth: 42)
  }
}

// Here the listener's reports fall behind and catch up by turns, and most switches are their doing.
test "it judges lag as the model does" (seed: u16) {
  var rng = random.new(seed), back = 0
  var pair = Pair(each(4, 25, 100), 65_400, lag_limit: each(0, 3, none))
  pair.step(:join(0, 65_500))
  for _ in 0..60 {
    for _ in 0..rng.below(12) { pair.step(random_step(edit rng, may_plan: false)) }
    if rng.chance(0.2) { pair.step(:plan(0, :detail)) }
    if rng.chance(0.1) { pair.step(:move(0, Layer.all[rng.below(3)])) }
    back = if rng.chance(0.15) { 0 } else { max(back + rng.between(-3, 5), 0) }
    if pair.model.has(0) and back < pair.model.numbers_given(0) { pair.report(0, back) }
    pair.compare_repairs(depth: 0)
  }
}

// Here each lag lasts long enough that it may be taken for distance.
test "it judges distance as the model does" (seed: u16) {
  var rng = random.new(seed), back = 0
  var pair = Pair(100, 65_400, lag_limit: each(0, 3))
  pair.step(:join(0, 65_500))
  for _ in 0..120 {
    for i in 0..6 { pair.step(:next(:sound, i == 0)) }
    if rng.chance(0.08) { back = rng.below(13) }
    if rng.chance(0.1) { back = (back + rng.between(-2, 2)).clamp(0, 12) }
    pair.step(:report(0, back))
  }
}

// Here lags wander around 25 above the first, and around the end of the history.
test "it finds the silent as the model does" (seed: u16) {
  var rng = random.new(seed)
  var pair = Pair(each(60, 200), 65_400, lag_limit: each(0, 100, none))
  pair.step(:join(0, 65_500))
  for _ in 0..40 { pair.step(:next(:sound, false)) }
  first = rng.between(20, 39)
  pair.report(0, first)
  for _ in 0..20 {
    pair.step(:plan(0, :detail))
    for _ in 0..rng.below(3) {
      for _ in 0..rng.below(15) {
        pair.push(1 + Int(rng.chance(0.03)), :sound, is_safe_point: true)
      }

      back = if rng.chance(0.5) { first + rng.between(24, 27) } else { rng.below(80) }
      if back < pair.model.numbers_given(0) { pair.report(0, back) }
    }

    pair.relay.check_links()
    pair.model.check_links()
    expect pair.relay.listeners[0].policy.choice == pair.model.planned(0)
  }
}

// Here budgets come and go around the costs, and requests are few enough to leave some spare.
test "it keeps to budgets as the model does" (seed: u16) {
  var rng = random.new(seed)
  var pair = Pair(each(5, 40), 65_400, lag_limit: none)
  for id in 0..=2 { pair.step(:join(id, 65_500)) }
  for _ in 0..300 {
    pair.step(random_step(edit rng))
    id = rng.below(3)
    if not pair.model.has(id) { continue }

    // Half of the budgets are within a byte of a cost, or of a cost and a packet.
    cost = pair.model.cost(Layer.all[rng.below(3)]) else 1
    match rng.below(20) {
      0 => pair.step(:budget(id, none))
      1 => pair.step(:budget(id, rng.below(500)))
      2 => pair.step(:budget(id, min(cost + 43 * rng.below(2) + rng.between(-1, 1), 500)))
      3..=8 => pair.step(:report(id, 0))
      else => pair.repair(id, pair.model.next_sequence(id) -% u16(rng.below(8)))
    }

    expect pair.relay.top_layer(id) == pair.model.top(id)
  }
}

// Here safe points are up to a minute apart, and some come late, twice or too far ahead.
test "it works out costs as the model does" (seed: u16) {
  var rng = random.new(seed)
  var pair = Pair(8, 65_400)
  rarity = each(20, 150)
  for _ in 0..600 {
    jump = if rng.chance(0.02) { 900 } else if rng.chance(0.3) { rng.between(-9, 4) } else { 1 }
    pair.push(jump, Layer.all[rng.below(3)], is_safe_point: rng.below(rarity) == 0)
  }
}

test "it keeps to the model when the source's numbers leap half way around" {
  var pair = Pair(each(3, 32_768), 0)
  pair.step(:join(0, 0))
  pair.step(:plan(0, :picture))
  for jump in [1, 32_766, 32_767, -1, 32_768, 32_766, 32_767, -32_767, 5, 32_767, 32_768, 1] {
    pair.push(jump, :picture, is_safe_point: true)
    pair.compare_repairs(depth: 6)
  }
}

// Here jumps are near the limit, or near it from one another, and other steps come between them.
test "it tells strays from real jumps as the model does" (seed: u16) {
  var rng = random.new(seed)
  var pair = Pair(each(5, 600), 65_400)
  pair.step(:join(0, 65_500))
  for _ in 0..30 {
    if rng.chance(0.4) {
      pair.step(random_step(edit rng))
    } else if rng.chance(0.1) {
      pair.step(:restart(pair.newest))
    } else {
      jump = 500 * rng.between(1, 3) + rng.between(0, 2)
      pair.push(jump, Layer.all[rng.below(3)], is_safe_point: rng.chance(0.5))
    }

    pair.compare_repairs(depth: 3)
  }
}

// This looks only at what a listener ends up with, and not at how the relay or the model got there.
test "however the source's packets are reordered, a listener ends up with a whole stream" (
  seed: u16,
) {
  var rng = random.new(seed)
  count = 120
  layers = List.filled_by(count, _ => Layer.all[rng.below(3)])

  // The first packet comes first. The others are up to 8 places out, and some come twice.
  var arrivals = List.filled_by(count, n => (if n == 0 { -1 } else { n + rng.below(9) }, n))
  for n in 0..count by 12 { arrivals.push((n + rng.below(30), n)) }
  arrivals.sort()

  var relay = relay_with([("ann", :sound)], capacity: 200), got = Map<u16, Int?>()
  for (_, n) in arrivals {
    if rng.chance(0.2) { relay.plan_switch("ann", Layer.all[rng.below(3)]) }
    payload = [u8(n)]
    packet = Packet {
      sequence: u16.wrap(n - 50),
      layer: layers[n],
      payload,
      is_safe_point: n % 10 == 0,
    }

    relay.push(packet, (_, delivery) => {
      expect not got.has(delivery.sequence())
      got[delivery.sequence()] = if delivery is :packet(sent) { Int(sent.payload[0]) } else { none }
    })
  }

  // There are no gaps, the order is the source's, and each number is repaired with its own packet.
  var played = List<Int>()
  for number in 0..got.size {
    expect got.has(u16(number))
    n = got[u16(number)] else continue
    played.push(n)
    relay.repair("ann", u16(number), answer => {
      expect answer is :resend(original, _) | :given_up(original, _)
        and original == u16.wrap(n - 50)
    })
  }

  expect played.is_sorted()

  // All the sound is there. Between two safe points, a packet comes with all of its own layer and
  // all of those beneath it.
  for n in 0..count {
    if layers[n] == :sound { expect played.has(n) }
    if not played.has(n) { continue }
    for other in n - n % 10..n - n % 10 + 10 {
      if Int(layers[other]) <= Int(layers[n]) { expect played.has(other) }
    }
  }
}

test "repeats in a pause aren't played again, and leave no gap when the stream comes back" {
  var relay = relay_with([("ann", :sound)])
  for sequence in 0..60 { _ = play(edit relay, u16(sequence), :sound) }
  relay.check_links()

  // The source answers requests for packets that had turned up after all.
  for sequence in 10..35 { _ = play(edit relay, u16(sequence), :sound) }
  relay.check_links()
  expect play(edit relay, 35, :sound) == ""
  expect play(edit relay, 60, :sound) == "ann 60=60" and relay.missing().is_empty()
}

test "new packets with old numbers are taken for a restart, though only their payloads differ" {
  var relay = relay_with([("ann", :sound)])
  for sequence in 0..60 { _ = play(edit relay, u16(sequence), :sound) }
  relay.check_links()
  for sequence in 10..35 {
    relay.push(Packet { sequence: u16(sequence), layer: :sound, payload: "new" }, (_, _) => {})
  }

  relay.check_links()
  expect play(edit relay, 35, :sound) == "ann 60=35"
}

test "a packet that the relay asked for isn't taken for a new one when it comes" {
  var relay = relay_with([("ann", :sound)], capacity: 32_768)
  for sequence in 0..=32_768 {
    if sequence != 1 { _ = play(edit relay, u16(sequence), :sound) }
  }

  asked = relay.missing()
  for sequence in 32_769..32_800 { _ = play(edit relay, u16(sequence), :sound) }
  for sequence in asked { _ = play(edit relay, sequence, :sound) }
  expect ask(edit relay, "ann", 32_799) == "32799=32799 from 32799"
  expect relay.missing().is_empty()
}

test "a hole is asked for until it's 16,384 packets old, and can be filled after that" {
  var relay = relay_with([("ann", :sound)], capacity: 32_768)
  _ = play(edit relay, 0, :sound)
  for sequence in [u16(16_384), 16_385] { _ = play(edit relay, sequence, :sound) }
  expect relay.missing().first() == 2
  expect ask(edit relay, "ann", 1) == "expired" and ask(edit relay, "ann", 2) == "missing 2"
  expect play(edit relay, 1, :sound) == "ann 1=1"
}
