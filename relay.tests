// Compares the relay with the plain one in model.tests. This reads each listener's choice, which is
// private. The tests in tests/ use the package only as a caller can.

import random
import ./model { Answer, Model, Output, Sent }

// Has a listener's policy choose this layer, as reports would. Unlike a move, it resets their
// waits, so that they go on climbing through a long run.
fn Relay.plan_switch(edit self, id: Id, top: Layer) {
  edit listener = @listeners[id]
  listener.policy = policy.choosing(top)
  @plan.update(id, listener, @budgets.get(id), @cost_meter.costs)
}

// With so few listeners and such short jumps, the steps often run into each other.
type Member = Int where 0 <= it <= 2
type Jump = Int where -12 <= it <= 4
type Back = Int where 0 <= it <= 12

// A second of the pair's has some six packets of 42 bytes.
type Budget = Int where 0 <= it <= 500

type Step =
  | next(Layer, Bool)
  | jump(Jump, Layer, Bool)
  | join(Member, u16)
  | leave(Member)
  | plan(Member, Layer)
  | move(Member, Layer)
  | report(Member, Back)
  | budget(Member, Budget?)
  | restart(u16)

// The real relay and the model, which are given the same steps.
type Pair { relay: Relay<Int>, model: Model, newest: u16, serial: Int = 0 }

// Seconds are short, so that many pass in a run.
fn Pair.new(capacity: Capacity, newest: u16, lag_limit: Size? = 0) -> Pair {
  Pair {
    relay: Relay(capacity, lag_limit, sound_per_second: 2),
    model: Model(capacity, lag_limit, sound_per_second: 2),
    newest,
  }
}

fn output_of(id: Int, delivery: Delivery) -> Output {
  serial: Int? = if delivery is :packet(packet) { packet.payload.utf8()?.to_int() } else { none }
  Output { id, sequence: delivery.sequence(), serial }
}

fn Pair.push(edit self, jump: Int, layer: Layer, is_safe_point: Bool) {
  sequence = @newest +% u16.wrap(jump)
  @serial += 1
  payload = "{@serial}"
  var outputs = List<Output>()
  arrival = @relay.push(Packet { sequence, layer, payload, is_safe_point }, (id, delivery) => {
    outputs.push(output_of(id, delivery))
  })

  if arrival == :newest { @newest = sequence }
  (fate, expected) = @model.push(Sent { sequence, layer, serial: @serial, is_safe_point })
  expect arrival.name == fate.name
  expect outputs.sorted_by(output => output.id) == expected
  for top in Layer.all { expect @relay.cost(top) == @model.cost(top) }
}

// The report counts so many packets that it can't show loss, and only its lag can cost a layer.
fn Pair.report(edit self, id: Int, back: Int) {
  highest = @model.next_sequence(id) -% u16(back + 1)
  received = u32(1000 * (@model.numbers_given(id) - back))
  @relay.report(id, Report { highest, received })
  may_earn = @model.report(id, back)

  choice = @relay.listeners[id].policy.choice
  planned = @model.planned(id) else panic("everyone has sound")
  if may_earn and Int(choice) == Int(planned) + 1 {
    expect @model.affords(id, choice, tenths: 11)
    @model.plan(id, choice)
  } else {
    expect choice == planned
  }
}

fn Pair.repair(edit self, id: Int, sequence: u16) {
  var answers = List<Answer>()
  @relay.repair(id, sequence, answer => answers.push(match answer {
    :resend(original, delivery) => :resend(original, output_of(id, delivery))
    :given_up(original, delivery) => :given_up(original, output_of(id, delivery))
    :over_budget(original, delivery) => :over_budget(original, output_of(id, delivery))
    :missing(original) => :missing(original)
    :expired => :expired
    :never_sent => :never_sent
  }))

  expect answers == [@model.repair(id, sequence)]
}

fn Pair.step(edit self, step: Step) {
  match step {
    :next(layer, is_safe_point) => @push(1, layer, is_safe_point)
    :jump(jump, layer, is_safe_point) => @push(jump, layer, is_safe_point)
    :join(id, first) => if not @model.has(id) {
      @relay.join(id, first)
      @model.join(id, first)
    }
    :leave(id) => {
      expect @relay.leave(id) == @model.has(id)
      @model.leave(id)
    }
    :plan(id, top) => if @model.has(id) {
      @relay.plan_switch(id, top)
      @model.plan(id, top)
    }
    :move(id, top) => if @model.has(id) {
      @relay.move(id, top)
      @model.move(id, top)
    } else {
      expect @relay.move(id, top) fails :not_joined
    }
    :report(id, back) => if @model.has(id) and back < @model.numbers_given(id) { @report(id, back) }
    :budget(id, budget) => if @model.has(id) {
      @relay.set_budget(id, budget)
      @model.set_budget(id, budget)
    }
    :restart(newest) => {
      @relay.restart_source()
      @model.restart_source()
      @newest = newest
    }
  }

  expect @relay.wants_safe_point() == @model.is_anyone_waiting()
}

// Asks for each of a listener's latest numbers, and for a few that are still to come.
fn Pair.compare_repairs(edit self, depth: Int) {
  expect @relay.missing() == @model.missing()
  for id in 0..=2 {
    expect @relay.top_layer(id) == @model.top(id)
    if not @model.has(id) { continue }
    for back in -2..=depth { @repair(id, @model.next_sequence(id) -% u16.wrap(back)) }
  }
}

type SmallCapacity = Int where 1 <= it <= 12

test "the relay sends and repairs as the model does" (
  capacity: SmallCapacity,
  start: u16,
  steps: List<Step>,
) {
  var pair = Pair(capacity, start)
  pair.step(:join(0, start))
  for step in steps {
    pair.step(step)
    pair.compare_repairs(depth: 14)
  }
}

fn random_step(edit rng: random.Rng, may_plan: Bool = true) -> Step {
  layer = Layer.all[rng.below(3)]
  id = rng.below(3)
  match rng.below(200) {
    0 => :leave(id)
    1 => :restart(u16.wrap(rng.next()))
    2..=9 => :join(id, 65_535 - u16(rng.below(50)))
    10..=29 if may_plan => :plan(id, layer)
    30..=49 if may_plan => :move(id, layer)
    50..=99 => :jump(rng.between(-12, 4), layer, rng.chance(0.3))
    else => :next(layer, rng.chance(0.3))
  }
}

// Generated lists are short, so this makes runs that go many times around the history.
test "the relay keeps to the model on long runs" {
  var rng = random.new(each(1..=8))
  var pair = Pair(rng.between(5, 40), 65_400)
  for _ in 0..1500 {
    pair.step(random_step(edit rng))
    pair.compare_repairs(depth: 42)
  }
}

// Here the listener's reports fall behind and catch up by turns, and most switches are their doing.
test "the relay judges lag as the model does" (seed: u16) {
  var rng = random.new(seed), back = 0
  var pair = Pair(each(4, 25, 100), 65_400, lag_limit: each(0, 3, none))
  pair.step(:join(0, 65_500))
  for _ in 0..60 {
    for _ in 0..rng.below(12) { pair.step(random_step(edit rng, may_plan: false)) }
    if rng.chance(0.2) { pair.step(:plan(0, :detail)) }
    if rng.chance(0.1) { pair.step(:move(0, Layer.all[rng.below(3)])) }
    back = if rng.chance(0.15) { 0 } else { max(back + rng.between(-3, 5), 0) }
    if pair.model.has(0) and back < pair.model.numbers_given(0) { pair.report(0, back) }
    pair.compare_repairs(depth: 0)
  }
}

// Here each lag lasts long enough that it may be taken for distance.
test "the relay judges distance as the model does" (seed: u16) {
  var rng = random.new(seed), back = 0
  var pair = Pair(100, 65_400, lag_limit: each(0, 3))
  pair.step(:join(0, 65_500))
  for _ in 0..120 {
    for i in 0..6 { pair.step(:next(:sound, i == 0)) }
    if rng.chance(0.08) { back = rng.below(13) }
    if rng.chance(0.1) { back = (back + rng.between(-2, 2)).clamp(0, 12) }
    pair.step(:report(0, back))
  }
}

// Here lags wander around 25 above the first, and around the end of the history.
test "the relay finds the silent as the model does" (seed: u16) {
  var rng = random.new(seed)
  var pair = Pair(each(60, 200), 65_400, lag_limit: each(0, 100, none))
  pair.step(:join(0, 65_500))
  for _ in 0..40 { pair.step(:next(:sound, false)) }
  first = rng.between(20, 39)
  pair.report(0, first)
  for _ in 0..20 {
    pair.step(:plan(0, :detail))
    for _ in 0..rng.below(3) {
      for _ in 0..rng.below(15) {
        pair.push(1 + Int(rng.chance(0.03)), :sound, is_safe_point: true)
      }

      back = if rng.chance(0.5) { first + rng.between(24, 27) } else { rng.below(80) }
      if back < pair.model.numbers_given(0) { pair.report(0, back) }
    }

    pair.relay.check_links()
    pair.model.check_links()
    expect pair.relay.listeners[0].policy.choice == pair.model.planned(0)
  }
}

// Here budgets come and go around the costs, and requests are few enough to leave some spare.
test "the relay keeps to budgets as the model does" (seed: u16) {
  var rng = random.new(seed)
  var pair = Pair(each(5, 40), 65_400, lag_limit: none)
  for id in 0..=2 { pair.step(:join(id, 65_500)) }
  for _ in 0..300 {
    pair.step(random_step(edit rng))
    id = rng.below(3)
    if not pair.model.has(id) { continue }

    // Half of the budgets are within a byte of a cost, or of a cost and a packet.
    cost = pair.model.cost(Layer.all[rng.below(3)]) else 1
    match rng.below(20) {
      0 => pair.step(:budget(id, none))
      1 => pair.step(:budget(id, rng.below(500)))
      2 => pair.step(:budget(id, min(cost + 43 * rng.below(2) + rng.between(-1, 1), 500)))
      3..=8 => pair.step(:report(id, 0))
      else => pair.repair(id, pair.model.next_sequence(id) -% u16(rng.below(8)))
    }

    expect pair.relay.top_layer(id) == pair.model.top(id)
  }
}

// Here safe points are up to a minute apart, and some come late, twice or too far ahead.
test "the relay works out costs as the model does" (seed: u16) {
  var rng = random.new(seed)
  var pair = Pair(8, 65_400)
  rarity = each(20, 150)
  for _ in 0..600 {
    jump = if rng.chance(0.02) { 900 } else if rng.chance(0.3) { rng.between(-9, 4) } else { 1 }
    pair.push(jump, Layer.all[rng.below(3)], is_safe_point: rng.below(rarity) == 0)
  }
}

test "the relay keeps to the model when the source's numbers leap half way around" {
  var pair = Pair(each(3, 32_768), 0)
  pair.step(:join(0, 0))
  pair.step(:plan(0, :picture))
  for jump in [1, 32_766, 32_767, -1, 32_768, 32_766, 32_767, -32_767, 5, 32_767, 32_768, 1] {
    pair.push(jump, :picture, is_safe_point: true)
    pair.compare_repairs(depth: 6)
  }
}

// Here jumps are near the limit, or near it from one another, and other steps come between them.
test "the relay tells strays from real jumps as the model does" (seed: u16) {
  var rng = random.new(seed)
  var pair = Pair(each(5, 600), 65_400)
  pair.step(:join(0, 65_500))
  for _ in 0..30 {
    if rng.chance(0.4) {
      pair.step(random_step(edit rng))
    } else if rng.chance(0.1) {
      pair.step(:restart(pair.newest))
    } else {
      jump = 500 * rng.between(1, 3) + rng.between(0, 2)
      pair.push(jump, Layer.all[rng.below(3)], is_safe_point: rng.chance(0.5))
    }

    pair.compare_repairs(depth: 3)
  }
}
