# relay
A Stet package that forwards each listener only the layers of a live stream that their link can carry: sound, then the basic picture, then extra detail. It chooses from each listener's reception reports and switches at the source's safe points. Each listener gets their own run of sequence numbers, so what's left out doesn't look like loss, and their repair requests are mapped back to the source's packets.

It has no sockets, clock or wire format. You hand it what arrives, and send what it says. Sequence numbers have 16 bits and wrap, as in RTP.

## Using it
Add it to your program with `stet add PATH/TO/THIS/FOLDER council/relay`.

```stet
import council/relay { Delivery, Packet, Relay, Report }

fn send(listener: Str, delivery: Delivery) {
  match delivery {
    :packet(packet) => Console.print("{listener} #{packet.sequence} {packet.payload.utf8_lossy()}")
    :filler(sequence) => Console.print("{listener} #{sequence} (empty)")
  }
}

fn main() {
  // A listener's id can be any key, such as an address. Everyone starts with sound alone.
  var meeting = Relay<Text>.new()
  meeting.join("asha")

  for packet in [
    Packet { sequence: 500, layer: :sound, payload: "namaste", is_safe_point: true },
    Packet { sequence: 501, layer: :picture, payload: "a frame" },
    Packet { sequence: 502, layer: :sound, payload: "first item" },
  ] {
    meeting.push(packet, (listener, delivery) => send(listener, delivery))
  }

  // Asha asks for her number 1 again.
  if meeting.repair("asha", 1) is :resend(original, delivery) {
    Console.print("that was the source's #{original}")
    send("asha", delivery)
  }

  meeting.report("asha", Report { highest: 1, received: 2 })  // about once a second
  meeting.check_links()  // about every five seconds
}
```
```text
asha #0 namaste
asha #1 first item
that was the source's #502
asha #1 first item
```

| Call | What it does |
|-|-|
| `Relay<Id>.new(capacity, lag_limit)` | Keeps the source's last `capacity` packets: 2,048 by default, and at most 32,768, which is half of what 16 bits can number. `lag_limit` is in packets of sound: 25 by default, which is half a second at 50 a second. With `none`, lag counts for nothing. |
| `join(id, first_sequence)`, `leave(id)` | Adds or removes a listener. Their numbers start at 0 by default. |
| `push(packet, send)` | Stores a packet, and calls `send` for each listener who gets something. It returns `newest`, `late`, `duplicate` or `too_old`. |
| `report(id, report)` | Takes the highest number that a listener has seen and how many packets they've received in all, and chooses their layers. |
| `repair(id, sequence)` | Returns `resend` with the original. Otherwise it's `given_up` (the original, in a layer since dropped, and best not sent), `missing` (the relay never had it), `expired` or `never_sent`. |
| `check_links()` | Drops to sound anyone whose reports have stopped, and picks up a source whose numbers are out of step. |
| `missing()` | Lists the packets to ask the source for, among its last 16,384. |
| `restart_source()` | Says that the source is starting new numbers. The listeners' numbers carry on. |
| `top_layer(id)`, `wants_safe_point()` | Say what a listener is getting, and whether anyone is waiting to switch. |

`join`, `report` and `repair` fail with a `Refusal` for an id that's taken or unknown, or a report of a number that the listener wasn't given. A listener's message can cause any of those, so a server should catch it. The relay trusts whatever is pushed, so check that a packet is from your source first.

Have the source keep sending sound, even with the microphone off. Nobody climbs while they're sent nothing, so someone who joined during a silence would otherwise get no picture until it ended.

A packet that's missing when later ones arrive keeps a number for every listener, since it may be real loss. If it then arrives in a layer that a listener wasn't getting, they're sent a **filler**: send it as an empty packet with that number.

## How layers are chosen
- Two reports in a row with at most 2% loss earn a try at the next layer. One that shows nothing since the listener last switched earns nothing.
- One report with over 10% loss, or five in a row with over 2%, costs a layer. If what got through wouldn't hold the basic picture either, the listener goes straight to sound. Sound is never dropped.
- A report's **lag** is how many packets of sound in the history come after the packet that it names. It's **behind** if that's more than `lag_limit` above the least lag of the listener's reports since they joined, so a link that's merely far away isn't.
- A report that's behind earns nothing and shortens no wait. It ends a run of clean reports, and withdraws a climb that's waiting for a safe point. Its loss counts as usual.
- Two reports in a row that are behind, the second with the greater lag, cost a layer, if both name packets sent since the listener last dropped one. The share that got through is then the sound that reached the relay between them, less the growth in lag, over that same sound. If it wouldn't hold the basic picture, the listener goes straight to sound.
- A listener whose reports stop goes straight to sound too.
- Each time a top layer is lost in one of those ways, the wait before trying it again is four times as long, up to 120 reports. Loss and lag together lengthen it once. Each clean report with that layer takes one off the wait, unless it's behind.
- Packets that never reached the relay, or reached it late, aren't held against a listener's link as loss.

Lag has two limits:
- **The relay can't tell a slow report from a slow link.** Reports that take longer and longer to come back cost a layer, even if the packets arrive on time.
- **It can't see lag beyond its history.** A report of an older packet lags by just the sound that's kept, so its lag stops growing. Give it a `capacity` that holds several seconds of all the layers, and more than your farthest listener's delay. The default holds over ten seconds at 200 packets a second.

Two things follow from those rules:
- **Distant listeners need steady sound.** While the source's sound pauses or is lost, lag shrinks, and that lowers a listener's least lag for as long as they stay. If their usual lag is more than `lag_limit` above that, its return can cost them a layer, and they won't climb again until they rejoin. A limit above your farthest listener's usual lag avoids that.
- **A lag that isn't growing costs nothing, however long it is.** After a failed try, a link with little room to spare drains slowly. With a deep queue, a simulated 250 kbit/s phone kept the 240 kbit/s picture, and had 58% of its sound over two seconds late. At 300 kbit/s that was 12%, and at 600 or 700, none.

## The demo
    stet build demo/main.stet -o tmp/demo && tmp/demo

It streams ten simulated minutes to six phones, with queues, radio loss and repairs. Each column is a second: `.` is sound, `o` adds the picture (240 kbit/s in all), and `#` adds detail (840 kbit/s).
```text
school, 2000k        ...oo#######################################################
market, 1200k, noisy ..oo########################################################
clinic, 700k         ..oo#####ooooooooo#####ooooooooooooooooooooo#####ooooooooooo
farm, 300k           ..oo##ooooooooo##oooooooooooooooooooooooooooooooooo##ooooooo
hamlet, 60k          ..oo..........oo..............................oo............
bus, 0 to 1500k      ...oo#################oooooooooo##oooooooo..........oo......
```
Every phone gets over 98% of the sound. The weaker ones lose the rest during their tries at a higher layer.

## Speed and memory
A listener costs a few hundred bytes, and a few words more for each recent switch, but nothing for each packet. test/crowd.stet streams 140,000 packets of 1,200 bytes through the longest history. These times are for one core, without any real sending:

| Listeners | A delivery | A report | A repair | Peak memory |
|-:|-:|-:|-:|-:|
| 2,000 | 2.5 ns | 60 ns | 170 ns | 48 MB, of which 39 MB is payloads |
| 100,000 | 2.2 ns | 100 ns | 215 ns | 110 MB |

## What's proved, and what's tested
These are proved of `Relay`'s own calls, after any series of earlier ones:
- **Layers.** A listener always has one top layer. The newest packet is sent, once and unchanged but for its number, to just those whose top is its layer or higher. So everyone gets sound, and nobody gets detail without the picture.
- **Late packets.** A packet that was jumped over is accepted until it leaves the history or the source restarts. It's sent once to everyone who had joined by its place in the stream: as itself if they had its layer there, which is always so for sound, and otherwise as a filler. A duplicate, or a packet that's too old, is sent to nobody. `missing()` lists just the packets that are still awaited among the last 16,384. If the source resends one of them before 16,384 more have come, its number can't be taken for a new one.
- **Switches.** A listener's top layer changes only at a safe point that's the newest packet, and then to what their own policy chose. No call changes the layers that they had earlier in the stream.
- **No gaps.** Each newest packet that a listener is sent has their next number, after one for each packet that the source's numbers jumped over. A skipped packet uses up none.
- **Repairs.** While a packet is in the history, asking for its number gives the source's number for it and just what `push` sent, whatever has happened since, as long as the listener hasn't left. After that the answer is `expired`, or `never_sent` once the listener is over 32,768 numbers further on. It's never another packet, until 65,536 numbers have passed and the number is given out again.
- **Neighbors.** Joining, leaving and reporting change nothing of any other listener's, or of the history. `check_links` lowers a listener's choice just when they've been silent themselves. It then lengthens the wait for the layer that they were being sent, unless it was already due to be dropped, and changes no other wait.
- **Reports.** A report is accepted just when it names one of the listener's last 32,768 numbers. It never raises their choice more than one layer above what's being sent, and raises it only if that number is from their last switch or later.
- **Lag.** A report's lag is the count of sound in the history after the packet that it names, and only a listener's own reports change their least lag. A report that's behind never raises their choice, and withdraws a waiting climb. A second in a row with a greater lag chooses a lower layer than is being sent, unless that's sound or the first is from before the last drop. The policy is told that a link is behind, or falling behind, in just those cases, and so never with the limit off. That the relay keeps track of the last drop, and of the newest number reported, is only tested.
- **Repeats.** A copy of a packet that's been kept since the last restart changes nothing, so it never counts toward a restart. `check_links` leaves the history alone unless it has counted over 20 strays, and no new packet, since the last check.

These limits are proved of the policy alone. That `report` hands it the right loss, and every sample that it should, is only tested. Over 10% loss always chooses a lower layer than the one being sent, unless that's sound. Over 2% never raises the choice. With 2% or less, a report that isn't behind never lowers it, and one that's behind but not falling behind only withdraws a climb. So one slow report, or a steady lag, costs no layer. Falling behind lengthens the wait for a layer that wasn't already due to be dropped, once, with or without loss, and a report that's merely behind shortens none.

The first sending reads one set of tables and a repair reads another, so it's also proved that they agree: the routes and the planned switches with each listener's numbering, and the history's tracks with its slots. The claims are in relay.stet, in terms that promises.stet and ledger.stet define. `stet prove` in a program that imports the package proves part of this again, which takes some 25 seconds the first time.

Where the proofs stop:
- They cover calls that return. Indexes and sums are checked at run time, and that no call panics is only tested, with nonsense reports among the inputs.
- They're made for the types of id and the `send` closures that this project uses. They see `send` only through the helper `deliver`, so that nothing else calls it is only tested.
- They take a packet's 16-bit number to mean the nearest one to the newest. That a source which is out of step does get restarted is only tested.

These are only tested:
- That reports lead to the right choice. That covers measuring loss, telling a link's loss from the source's, finding silence, the count of reports between tries, and what an overloaded link keeps. The tests include reports that lag, links that queue up to five minutes, resends that overtake them, pauses in the stream, links too full to report, and listeners who join after the source has lost packets.
- That a listener is sent the very same stream alone as among others.
- That each payload is stored once, through switches, late packets and repairs, and the figures for speed and memory.

Sending, repairs and the judging of lag are also compared with a plain model that records every number and report for every listener, on generated and long random runs with loss, reordering, duplicates, restarts and wrapping.
