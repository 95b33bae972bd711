# relay
A Stet package that forwards each listener only the layers of a live stream that their link can carry: sound, then the basic picture, then extra detail. It chooses from each listener's reception reports and switches at the source's safe points. Each listener gets their own run of sequence numbers, so what's left out doesn't look like loss, and their repair requests are mapped back to the source's packets.

It has no sockets, clock or wire format. You hand it what arrives, and send what it says. Sequence numbers have 16 bits and wrap, as in RTP.

## Using it
Add it to your program with `stet add PATH/TO/THIS/FOLDER council/relay`.

```stet
import council/relay { Delivery, Packet, Relay, Report }

fn send(listener: Str, delivery: Delivery) {
  match delivery {
    :packet(packet) => Console.print("{listener} #{packet.sequence} {packet.payload.utf8_lossy()}")
    :filler(sequence) => Console.print("{listener} #{sequence} (empty)")
  }
}

fn main() {
  // A listener's id can be any key, such as an address. Everyone starts with sound alone.
  var meeting = Relay<Text>.new()
  meeting.join("asha")

  for packet in [
    Packet { sequence: 500, layer: :sound, payload: "namaste", is_safe_point: true },
    Packet { sequence: 501, layer: :picture, payload: "a frame" },
    Packet { sequence: 502, layer: :sound, payload: "first item" },
  ] {
    meeting.push(packet, (listener, delivery) => send(listener, delivery))
  }

  // Asha asks for her number 1 again.
  if meeting.repair("asha", 1) is :resend(original, delivery) {
    Console.print("that was the source's #{original}")
    send("asha", delivery)
  }

  meeting.report("asha", Report { highest: 1, received: 2 })  // about once a second
  meeting.check_links()  // about every five seconds
}
```
```text
asha #0 namaste
asha #1 first item
that was the source's #502
asha #1 first item
```

| Call | What it does |
|-|-|
| `Relay<Id>.new(capacity)` | Keeps the source's last `capacity` packets: 2,048 by default, and at most 32,768, which is half of what 16 bits can number. |
| `join(id, first_sequence)`, `leave(id)` | Adds or removes a listener. Their numbers start at 0 by default. |
| `push(packet, send)` | Stores a packet, and calls `send` for each listener who gets something. It returns `newest`, `late`, `duplicate` or `too_old`. |
| `report(id, report)` | Takes the highest number that a listener has seen and how many packets they've received in all, and chooses their layers. |
| `repair(id, sequence)` | Returns `resend` with the original. Otherwise it's `given_up` (the original, in a layer since dropped, and best not sent), `missing` (the relay never had it), `expired` or `never_sent`. |
| `check_links()` | Drops to sound anyone whose reports have stopped, and picks up a source whose numbers are out of step. |
| `missing()` | Lists the packets to ask the source for. |
| `restart_source()` | Says that the source is starting new numbers. The listeners' numbers carry on. |
| `top_layer(id)`, `wants_safe_point()` | Say what a listener is getting, and whether anyone is waiting to switch. |

`join`, `report` and `repair` fail with a `Refusal` for an id that's taken or unknown, or a report of a number that wasn't sent. A listener's message can cause any of those, so a server should catch it. The relay trusts whatever is pushed, so check that a packet is from your source first.

A packet that's missing when later ones arrive keeps a number for every listener, since it may be real loss. If it then arrives in a layer that a listener wasn't getting, they're sent a **filler**: send it as an empty packet with that number.

## How layers are chosen
- Two reports in a row with at most 2% loss earn a try at the next layer.
- One report with over 10% loss, or five in a row with over 2%, costs a layer. If what got through wouldn't hold the basic picture either, the listener goes straight to sound. Sound is never dropped.
- Each time a layer is lost that way, the wait before trying it again is four times as long, up to 120 reports. Each clean report with that layer takes one off the wait.
- Packets that never reached the relay aren't held against a listener's link.

## The demo
    stet build demo/main.stet -o tmp/demo && tmp/demo

It streams ten simulated minutes to six phones, with queues, radio loss and repairs. Each column is a second: `.` is sound, `o` adds the picture (240 kbit/s in all), and `#` adds detail (840 kbit/s).
```text
school, 2000k        ...oo#######################################################
market, 1200k, noisy ..oo########################################################
clinic, 700k         ..oo#####ooooooooo#####ooooooooooooooooooooo#####ooooooooooo
farm, 300k           ..oo##ooooooooo##oooooooooooooooooooooooooooooooooo##ooooooo
hamlet, 60k          ..oo..........oo..............................oo............
bus, 0 to 1500k      ...oo#################oooooooooo##oooooooo..........oo......
```
Every phone gets over 98% of the sound. The weaker ones lose the rest during their tries at a higher layer.

## Speed and memory
A listener costs a few hundred bytes, and a few words more for each recent switch, but nothing for each packet. test/crowd.stet streams 140,000 packets of 1,200 bytes through the longest history. These times are for one core, without any real sending:

| Listeners | A delivery | A report | A repair | Peak memory |
|-:|-:|-:|-:|-:|
| 2,000 | 2.4 ns | 45 ns | 110 ns | 48 MB, of which 39 MB is payloads |
| 100,000 | 2.1 ns | 66 ns | 150 ns | 104 MB |

## What's proved, and what's tested
These parts are proved, for calls that return:
- Every choice of layers has sound, and has detail only with the picture.
- A delivery has the number that it was given, and is the unchanged packet if the listener's choice has its layer, or else a filler.
- At a switch, a listener's numbers carry on from where they were.
- A 16-bit number is read back as the right full number, if it's less than 32,768 from the one expected.
- In the shared index, going from a rank to a packet's position and back gives the same rank.
- Once loss has been measured, over 10% always chooses a lower layer than the one being sent, unless that's sound. Over 2% never raises the choice, 2% or less never lowers it, and it's never raised more than one layer above what's being sent.

How the parts fit together is only tested. That covers the rules as a listener sees them: no layer without those beneath it, all of the sound, switches only at safe points, no gaps from skipped packets, and repairs that find the right original. They're compared with a plain model that records every number for every listener, on generated and long random runs with loss, reordering, duplicates, restarts and wrapping. Measuring loss from reports, the waits between tries, and storing each payload once are tested too. Indexes and sums are checked at run time.
