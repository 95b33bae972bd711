import ./packets { Packet }

// Adds a packet of each layer, from sound to detail.
fn add_frame(edit history: History) {
  for layer in Layer.all {
    _ = history.store(Packet { sequence: u16(history.end), layer, payload: [] })
  }
}

fn Numbering.switch_now(edit self, history: History, top: Layer) {
  @switch(history, history.place(history.end), top)
}

test "numbers run on through switches, and lead back to their positions" {
  var history = History.new(100)
  add_frame(edit history)
  var numbering = Numbering.new(history, 50)
  add_frame(edit history)
  numbering.switch_now(history, :detail)
  add_frame(edit history)
  numbering.switch_now(history, :picture)
  add_frame(edit history)

  expect numbering.next_number(history) == 56
  for i, position in [3, 6, 7, 8, 9, 10] {
    span = try numbering.span_at(position)
    expect span.number_at(history.place(position)) == 50 + i
    expect numbering.origin(history, 50 + i) == :kept(position, span.top)
  }

  expect numbering.span_at(2) is none
  expect numbering.origin(history, 49) == :never_sent
  expect numbering.origin(history, 56) == :never_sent
}

test "a listener who keeps switching keeps only the spans that the history reaches" {
  var history = History.new(7)
  var numbering = Numbering.new(history, 0)
  for frame in 0..100 {
    numbering.switch_now(history, if frame % 2 == 0 { :detail } else { :sound })
    add_frame(edit history)
  }

  expect numbering.past.size == 3
  expect numbering.origin(history, 0) == :expired
  expect numbering.origin(history, 195) == :expired
  expect numbering.origin(history, 196) == :kept(294, :detail)
}
