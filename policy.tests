// Sound and picture together are 40% of this stream.
fn losing(percent: Size) -> Reception { Reception { sent: 100, lost: percent, bytes: [5, 35, 60] } }

// Judges a report that's on time, from a listener with no budget.
fn Policy.judge_loss(edit self, top: Layer, reception: Reception) {
  @judge(top, reception, :on_time, earnable: :detail)
}

// Gives clean reports until the next layer is chosen, and says how many that took.
fn Policy.reports_to_climb(edit self) -> Int {
  top = @choice
  for count in 1..=1000 {
    @judge_loss(top, losing(0))
    if @choice != top { return count }
  }

  panic("it never climbed")
}

fn at_detail() -> Policy { Policy { choice: :detail } }

test "a good link climbs a layer at a time, and stays at the top" {
  var policy = Policy()
  expect policy.reports_to_climb() == 2 and policy.choice == :picture
  expect policy.reports_to_climb() == 2 and policy.choice == :detail
  for _ in 0..200 { policy.judge_loss(:detail, losing(2)) }
  expect policy.choice == :detail
}

test "a link doesn't climb again before the last layer has been tried" {
  var policy = Policy()
  for _ in 0..50 { policy.judge_loss(:sound, losing(0)) }
  expect policy.choice == :picture
}

test "an overloaded link keeps the picture only if what got through would hold it" {
  (lost, kept) =
    each((11, Layer.picture), (60, Layer.picture), (61, Layer.sound), (100, Layer.sound))
  var policy = at_detail()
  policy.judge_loss(:detail, losing(lost))
  expect policy.choice == kept
}

test "light loss costs a layer only if it lasts" {
  lost = each(3, 10)
  var policy = at_detail()
  for percent in [lost, lost, lost, lost, 0, lost, lost, lost, lost] {
    policy.judge_loss(:detail, losing(percent))
  }

  expect policy.choice == :detail
  policy.judge_loss(:detail, losing(lost))
  expect policy.choice == :picture
}

test "loss calls off a climb that's waiting for its safe point" {
  var policy = Policy { choice: :picture }
  policy.judge_loss(:sound, losing(3))
  expect policy.choice == :sound
}

test "each failed try makes the next wait longer, however many reports complain of it" {
  var policy = Policy(), waits = List<Int>()
  for _ in 0..5 {
    waits.push(policy.reports_to_climb())
    for _ in 0..3 { policy.judge_loss(:picture, losing(80)) }
  }

  expect waits == [2, 8, 32, 120, 120]
}

test "failing at detail doesn't delay the picture" {
  var policy = at_detail()
  policy.judge_loss(:detail, losing(90))
  expect policy.reports_to_climb() == 2 and policy.reports_to_climb() == 8
}

test "a long good spell is remembered over old failures" {
  var policy = Policy { choice: :detail, waits: [longest_wait; 3] }
  for _ in 0..longest_wait { policy.judge_loss(:detail, losing(0)) }
  policy.judge_loss(:detail, losing(20))
  expect policy.reports_to_climb() == 8
}
