// Streams ten simulated minutes of a council meeting to six phones, and shows what each one got.

import relay { Layer, Packet, Relay }
import ./phone { Phone, ticks_a_second }

const seconds = 600
const seconds_shown = 100

// With headers, sound takes 40 kbit/s, the picture 200 more, and detail another 600.
table payload_sizes(layer: Layer) -> List<Size> {
  :sound   => [60]
  :picture => [460]
  :detail  => [710, 710]
}

// A phone's id is its index in the list.
type Meeting { relay: Relay<Int>, phones: List<Phone>, next_sequence: u16 = 60_000 }

// Each tick has a packet or two of each layer, and each second starts at a safe point.
fn Meeting.stream(edit self, tick: Int) {
  for layer in Layer.all {
    for size in payload_sizes(layer) {
      packet = Packet {
        sequence: @next_sequence,
        layer,
        payload: List.filled(size, u8(0)),
        is_safe_point: layer == :sound and tick % ticks_a_second == 0,
      }

      @next_sequence +%= 1
      @relay.push(packet, (id, delivery) => @phones[id].send(delivery))
    }
  }
}

fn Meeting.answer_phones(edit self, tick: Int) {
  for id, edit phone in @phones {
    for sequence in phone.tick() {
      @relay.repair(id, sequence, answer => {
        if answer is :resend(_, delivery) { phone.send(delivery) }
      })
    }

    // The phones report once a second, each at its own moment.
    if (tick + 7 * id) % ticks_a_second == 0 and phone.report() is some(report) {
      @relay.report(id, report)
    }
  }

  if tick % (5 * ticks_a_second) == 0 { @relay.check_links() }
}

table symbol(top: Layer) -> Str {
  :sound   => "."
  :picture => "o"
  :detail  => "#"
}

const bus = 5

// The bus leaves town, goes behind a hill, and comes back to town.
table bus_kbps(second: Int) -> Int {
  20..=39 => 300
  40..=54 => 60
  55..=59 => 0
  else    => 1500
}

fn main() {
  var meeting = Meeting {
    relay: Relay(),
    phones: [
      Phone("school, 2000k", 2000),
      Phone("market, 1200k, noisy", 1200, noise: 0.05),
      Phone("clinic, 700k", 700),
      Phone("farm, 300k", 300, noise: 0.01),
      Phone("hamlet, 60k", 60),
      Phone("bus, 0 to 1500k", 1500),
    ],
  }

  for id in 0..meeting.phones.size { meeting.relay.join(id) }

  var tops = meeting.phones.map(_ => List<Layer>())
  for second in 0..seconds {
    meeting.phones[bus].kbps = bus_kbps(second)
    for tick in second * ticks_a_second..(second + 1) * ticks_a_second {
      meeting.stream(tick)
      meeting.answer_phones(tick)
    }

    for id, edit line in tops {
      line.push(meeting.relay.top_layer(id) else panic("nobody leaves"))
    }
  }

  Console.print("The first {seconds_shown} seconds: . is sound, o adds the picture, # adds detail")
  for id, phone in meeting.phones {
    timeline = tops[id].first_items(seconds_shown).map(top => symbol(top)).join("")
    Console.print("{phone.name.pad_end(21)}{timeline}")
  }

  Console.print("\nAll {seconds} seconds:")
  for id, phone in meeting.phones {
    heard = 100.0 * F64(phone.sound_heard) / F64(seconds * ticks_a_second)
    spent = Layer.all.map(layer => "{tops[id].count(top => top == layer)} s at {layer.name}")
    Console.print(
      "{phone.name.pad_end(21)}heard {heard.to_fixed(1)}% of the sound; {spent.join(", ")}; "
        + "{phone.repaired} repairs"
    )
  }
}
