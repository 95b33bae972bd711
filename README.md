# relay
A Stet package that forwards each listener only the layers of a live stream that their link can carry: sound, then the basic picture, then extra detail. It chooses from each listener's reception reports and any budget that they have, and switches at the source's safe points. Each listener gets their own run of sequence numbers, so what's left out doesn't look like loss, and their repair requests are mapped back to the source's packets.

It has no sockets, clock or wire format. You hand it what arrives, and send what it says. Sequence numbers have 16 bits and wrap, as in RTP.

## Using it
Add it to your program with `stet add PATH/TO/THIS/FOLDER council/relay`.

```stet
import council/relay { Delivery, Packet, Relay, Report }

fn send(listener: Str, delivery: Delivery) {
  match delivery {
    :packet(packet) => Console.print("{listener} #{packet.sequence} {packet.payload.utf8_lossy()}")
    :filler(sequence) => Console.print("{listener} #{sequence} (empty)")
  }
}

fn main() {
  // A listener's id can be any key, such as an address. Everyone starts with sound alone.
  var meeting = Relay<Text>.new()
  meeting.join("asha")
  meeting.set_budget("asha", 60_000 / 8)  // Her phone says that its link carries 60 kbit/s.

  for packet in [
    Packet { sequence: 500, layer: :sound, payload: "namaste", is_safe_point: true },
    Packet { sequence: 501, layer: :picture, payload: "a frame" },
    Packet { sequence: 502, layer: :sound, payload: "first item" },
  ] {
    meeting.push(packet, (listener, delivery) => send(listener, delivery))
  }

  // Asha asks for her number 1 again.
  meeting.repair("asha", 1, answer => {
    if answer is :resend(original, delivery) {
      Console.print("that was the source's #{original}")
      send("asha", delivery)
    }
  })

  meeting.report("asha", Report { highest: 1, received: 2 })  // about once a second
  meeting.check_links()  // about every five seconds

  // Asha presses "show the picture". She gets it from the next safe point, if it fits her budget.
  meeting.move("asha", :picture)
}
```
```text
asha #0 namaste
asha #1 first item
that was the source's #502
asha #1 first item
```

| Call | What it does |
|-|-|
| `Relay<Id>.new(capacity, lag_limit, header_size, sound_per_second)` | Keeps the source's last `capacity` packets: 2,048 by default, and at most 32,768, which is half of what 16 bits can number. `lag_limit` is in packets of sound: 25 by default, which is half a second at 50 a second. With `none`, lag counts for nothing. The last two are for costs, and are 40 and 50 by default. |
| `join(id, first_sequence)`, `leave(id)` | Adds or removes a listener. Their numbers start at 0 by default. |
| `push(packet, send)` | Stores a packet, and calls `send` for each listener who gets something. It returns `newest`, `late`, `duplicate` or `too_old`. |
| `report(id, report)` | Takes the highest number that a listener has seen and how many packets they've received in all, and chooses their layers. |
| `repair(id, sequence, reply)` | Calls `reply` with the answer: `resend` with the original. Otherwise it's `given_up` (the original, in a layer since dropped, and best not sent), `over_budget` (the original, not to be sent now), `missing` (the relay never had it), `expired` or `never_sent`. |
| `set_budget(id, budget)`, `budget(id)` | Set and read a listener's budget, in bytes a second. `none` clears it, and a newcomer has none. |
| `move(id, layer)` | Moves a listener to a layer, up or down, from the next safe point and within their budget. |
| `cost(layer)` | Says what a layer and those beneath it take, in bytes a second, or `none` until the first second ends. |
| `check_links()` | Drops to sound anyone whose reports have stopped, and picks up a source whose numbers are out of step. |
| `missing()` | Lists the packets to ask the source for, among its last 16,384. |
| `restart_source()` | Says that the source is starting new numbers. The listeners' numbers carry on. |
| `top_layer(id)`, `wants_safe_point()` | Say what a listener is getting, and whether anyone is waiting to switch, which is when a safe point would now change their layers. |

`join`, `report`, `repair`, `move`, `set_budget` and `budget` fail with a `Refusal` for an id that's taken or unknown, or a report of a number that the listener wasn't given. A listener's message can cause any of those, so a server should catch it. The relay trusts whatever is pushed, so check that a packet is from your source first.

Have the source keep sending sound, even with the microphone off. Nobody earns a layer while they're sent nothing, so someone who joined during a silence would otherwise get no picture until it ended.

A packet that's missing when later ones arrive keeps a number for every listener, since it may be real loss. If it then arrives in a layer that a listener wasn't getting, they're sent a **filler**: send it as an empty packet with that number.

## How layers are chosen
- Two reports in a row with at most 2% loss earn a try at the next layer. One that shows nothing since the listener last switched earns nothing.
- One report with over 10% loss, or five in a row with over 2%, costs a layer. If what got through wouldn't hold the basic picture either, the listener goes straight to sound. Sound is never dropped.
- A report's **lag** is how many packets of sound in the history come after the packet that it names. It's **behind** if that's more than `lag_limit` above the least lag of the listener's reports since they joined, so a link that's merely far away isn't.
- Reports in a row that are behind are counted, starting again from any whose lag differs from the first one's by more than `lag_limit`. The tenth is judged like any other. Then its lag is taken for distance: it becomes the least lag, and the count is cleared.
- A report that's behind earns nothing and shortens no wait. It ends a run of clean reports, and withdraws a climb that's waiting for a safe point. Its loss counts as usual.
- Two reports in a row that are behind, the second with the greater lag, cost a layer, if both name packets sent since the listener last dropped one. The share that got through is then the sound that reached the relay between them, less the growth in lag, over that same sound. If it wouldn't hold the basic picture, the listener goes straight to sound.
- A listener whose reports stop goes straight to sound too.
- Each time a top layer is lost in one of those ways, the wait before trying it again is four times as long, up to 120 reports. Loss and lag together lengthen it once. Each clean report with that layer takes one off the wait, unless it's behind.
- Packets that never reached the relay, or reached it late, aren't held against a listener's link as loss.

Lag has three limits:
- **The relay can't tell a slow report from a slow link.** Reports that take longer and longer to come back cost a layer, even if the packets arrive on time.
- **A queue that barely changes passes for distance.** After ten reports, a listener behind one can earn a layer again, though their sound is no less late.
- **It can't see lag beyond its history.** A report of an older packet lags by just the sound that's kept, so its lag stops growing, and passes for distance too. Give it a `capacity` that holds several seconds of all the layers, and more than your farthest listener's delay. The default holds over ten seconds at 200 packets a second.

Two things follow from those rules:
- **Distant listeners need steady sound.** While the source's sound pauses or is lost, lag shrinks, and that lowers a listener's least lag. If their usual lag is more than `lag_limit` above that, its return can cost them a layer, and they won't climb again until it has held for ten reports. A limit above your farthest listener's usual lag avoids that.
- **A lag that isn't growing costs nothing, however long it is.** After a failed try, a link with little room to spare drains slowly. With a deep queue, a simulated 250 kbit/s phone kept the 240 kbit/s picture, and had 58% of its sound over two seconds late. At 300 kbit/s that was 12%, and at 600 or 700, none.

## Moving a listener
Call `move` when you know better than the reports: for a screen on a cable, as soon as it has joined, or for a "show the picture" button.

- The layer replaces whatever the listener's reports had chosen, and needn't be earned. Every move ends any run of clean or lossy reports, even a move to the layer that they have. It neither lengthens nor shortens a wait.
- **It takes effect at the next safe point,** like any switch. Until then, a report that's lossy or behind withdraws a move up, as it would any climb. So have the source make one when `wants_safe_point()` says so, and read the outcome from `top_layer`.
- **It doesn't outrank a budget.** The listener gets the highest layer that fits, up to the one that you named, though they need no tenth to spare. The rest of the move is then forgotten. Until the first second ends, only sound fits any budget.
- **It isn't a pin.** From there, reports, lag and silence earn and cost layers as usual, and a layer that overloads the link has its wait lengthened. So someone on a good link who's moved down soon climbs back. To hold them down, give them a budget.

## Budgets
Without a budget, the relay finds a link's rate only by overloading it, and the sound pays. Behind a three-second queue, a simulated 60 kbit/s phone had 6% of its sound lost or over two seconds late. With its rate as its budget, it had none.

- A packet's **size** is its payload plus `header_size`. A filler's is just the header.
- A **second** ends after every `sound_per_second` packets of sound that the relay accepts.
- A layer's **cost** is the total size of its packets and those of lower layers, averaged over the last five whole seconds (or as many as there are), and rounded up. Late packets count when they come, and duplicate or too old ones never do. Restarting the source resets none of this.
- A layer **fits** if its cost is at most the budget. Sound always fits, even a budget of 0. Until the first second ends, nothing else does.
- At a safe point, a listener gets the highest layer that fits, up to what their reports or a move chose. If that's below the choice, it becomes the choice and ends any run of clean or lossy reports, but lengthens no wait. So a budget that's lowered and restored between safe points loses nothing.
- A report earns a layer only if the budget is at least a tenth above its cost. Clean reports go on counting meanwhile, but raising a budget earns nothing until the next one. Loss, lag and silence cost layers and lengthen waits whatever the budget.
- A listener's **spare** is their budget, less the cost of the layer that they're being sent, less the sizes of their resends in this second, even those from before the budget was set. A resend of picture or detail that's larger than that is `over_budget`, and they may ask again. Sound and fillers are always resent, and use up spare. No other answer uses any.

### Choosing a budget
- **For a link whose rate is known,** give a little less than that rate. One kbit/s is 125 bytes a second, so a 300 kbit/s link carries 37,500. Set `header_size` to all that you add to a payload on the wire.
- **For a data pack,** divide what's left of it by the length of the meeting. 50 MB over an hour is about 13,800 bytes a second. The sound is sent even if it costs more, so have the listener leave when the pack runs out.
- **To allow a layer and no more,** give at least 1.1 times its `cost`, and less than the next one's. If the layers cost 3,000, 9,000 and 16,000, it takes 9,900 to earn the picture, 9,000 to keep it, and 17,600 to earn detail. What's above the cost pays for repairs, so give a lossy link more.

A budget isn't a hard limit:
- **A growing stream can exceed it,** until the costs catch up and a safe point comes. The average takes five seconds to show all of a rise. A lowered budget also waits for a safe point, so have the source make one when `wants_safe_point()` says so.
- **Sound and fillers are never held back,** whether they're sent for the first time or again.
- **Seconds need steady sound.** While the source's sound pauses or is lost, a second lasts longer. Spare is then renewed less often, and the other layers seem to cost more, which can lose a listener one.

## The demo
    stet build demo/main.stet -o tmp/demo && tmp/demo

It streams ten simulated minutes to six phones, with queues, radio loss and repairs. Each column is a second: `.` is sound, `o` adds the picture (240 kbit/s in all), and `#` adds detail (840 kbit/s).
```text
school, 2000k        ...oo#######################################################
market, 1200k, noisy ..oo########################################################
clinic, 700k         ..oo#####ooooooooo#####ooooooooooooooooooooo#####ooooooooooo
farm, 300k           ..oo##ooooooooo##oooooooooooooooooooooooooooooooooo##ooooooo
hamlet, 60k          ..oo..........oo..............................oo............
bus, 0 to 1500k      ...oo#################oooooooooo##oooooooo..........oo......
```
Every phone gets over 98% of the sound. The weaker ones lose the rest during their tries at a higher layer.

## Speed and memory
A listener costs a few hundred bytes, and a few words more for each recent switch, but nothing for each packet. test/crowd.stet streams 140,000 packets of 1,200 bytes through the longest history. These times are for one core, without any real sending, and the memory is the peak of a run with budgets and one without:

| Listeners | Budgets | A delivery | A report | A repair | Peak memory |
|-:|-|-:|-:|-:|-:|
| 2,000 | none | 2.0 ns | 55 ns | 100 ns | 49 MB, of which 39 MB is payloads |
| 2,000 | all | 2.1 ns | 65 ns | 115 ns | |
| 100,000 | none | 2.1 ns | 85 ns | 145 ns | 113 MB |
| 100,000 | all | 2.2 ns | 105 ns | 150 ns | |

A move costs less than a report. The packet that ends a second also looks at each budget once. `wants_safe_point()` looks at no listener.

## What's proved, and what's tested
These are proved of `Relay`'s own calls, after any series of earlier ones:
- **Layers.** A listener always has one top layer. The newest packet is sent, once and unchanged but for its number, to just those whose top is its layer or higher. So everyone gets sound, and nobody gets detail without the picture.
- **Late packets.** A packet that was jumped over is accepted until it leaves the history or the source restarts. It's sent once to everyone who had joined by its place in the stream: as itself if they had its layer there, which is always so for sound, and otherwise as a filler. A duplicate, or a packet that's too old, is sent to nobody. `missing()` lists just the packets that are still awaited among the last 16,384. If the source resends one of them before 16,384 more have come, its number can't be taken for a new one.
- **Switches.** A listener's top layer changes only at a safe point that's the newest packet, and then to the highest layer that fits their own budget, up to what their own policy or move chose. `wants_safe_point()` is true just when that would change someone's. No call changes the layers that they had earlier in the stream.
- **Budgets.** A safe point leaves nobody with picture or detail that cost more than their budget just before it. A choice that it lowers keeps its waits. A report raises a choice only to a layer whose cost the budget is a tenth above. Setting a budget changes nobody's choice or layers by itself. That the costs are worked out rightly, and that seconds end when they should, is only tested.
- **Moves.** A move is refused just when the listener is unknown, and then changes nothing. Otherwise its layer becomes their choice, and their runs of clean and lossy reports end. Their waits, their numbers and what's known of their loss and lag stay as they were, and so does everyone's top layer until a safe point. All that's proved here of switches, budgets, gaps and repairs holds across moves.
- **Spare.** `repair` answers once. It says `over_budget` for just the picture and detail that it would have resent, but that's larger than the listener's spare, and so never for sound or a filler. Each resend takes its size off their spare, and no other answer or call changes their count of resends.
- **No gaps.** Each newest packet that a listener is sent has their next number, after one for each packet that the source's numbers jumped over. A skipped packet uses up none.
- **Repairs.** While a packet is in the history, asking for its number gives the source's number for it and just what `push` sent, whatever has happened since, as long as the listener hasn't left. After that the answer is `expired`, or `never_sent` once the listener is over 32,768 numbers further on. It's never another packet, until 65,536 numbers have passed and the number is given out again.
- **Neighbors.** Joining, leaving, reporting, repairing, moving and setting a budget change nothing of any other listener's, or of the history or the costs. `check_links` lowers a listener's choice just when they've been silent themselves. It then lengthens the wait for the layer that they were being sent, unless it was already due to be dropped, and changes no other wait.
- **Reports.** A report is accepted just when it names one of the listener's last 32,768 numbers. It never raises their choice more than one layer above what's being sent, and raises it only if that number is from their last switch or later.
- **Lag.** A report's lag is the count of sound in the history after the packet that it names, and only a listener's own reports change their least lag. It rises just at the tenth report of a run that's behind, to that report's lag. A report that's behind never raises their choice, and withdraws a waiting climb. A second in a row with a greater lag chooses a lower layer than is being sent, unless that's sound or the first is from before the last drop. The policy is told that a link is behind, or falling behind, in just those cases, and so never with the limit off. That the relay keeps track of the last drop, and of the newest number reported, is only tested.
- **Repeats.** A copy of a packet that's been kept since the last restart changes nothing, so it never counts toward a restart. `check_links` leaves the history alone unless it has counted over 20 strays, and no new packet, since the last check.

These limits are proved of the policy alone. That `report` hands it the right loss, and every sample that it should, is only tested. Over 10% loss always chooses a lower layer than the one being sent, unless that's sound. Over 2% never raises the choice. With 2% or less, a report that isn't behind never lowers it, and one that's behind but not falling behind only withdraws a climb. So one slow report, or a steady lag, costs no layer. Falling behind lengthens the wait for a layer that wasn't already due to be dropped, once, with or without loss, and a report that's merely behind shortens none.

The first sending reads one set of tables and a repair reads another, so it's also proved that they agree: the routes and the planned switches with each listener's numbering and budget, and the history's tracks with its slots. The claims are in relay.stet, in terms that promises.stet and ledger.stet define. `stet prove` in a program that imports the package proves part of this again, which takes some 25 seconds the first time.

Where the proofs stop:
- They cover calls that return. Indexes and sums are checked at run time, and that no call panics is only tested, with nonsense reports among the inputs.
- They're made for the types of id and the closures that this project uses. They see `send` and `reply` only through the helpers `deliver` and `hand_over`, so that nothing else calls them is only tested.
- They take a packet's 16-bit number to mean the nearest one to the newest. That a source which is out of step does get restarted is only tested.

These are only tested:
- That reports lead to the right choice. That covers measuring loss, telling a link's loss from the source's, finding silence, the count of reports between tries, and what an overloaded link keeps. The tests include reports that lag, links that queue up to five minutes, resends that overtake them, pauses in the stream, links too full to report, and listeners who join after the source has lost packets.
- That a listener is sent the very same stream and resends alone as among others, whatever their budgets and moves.
- That each payload is stored once, through switches, late packets and repairs, and the figures for speed and memory.

Sending, repairs, costs, budgets, moves and the judging of lag are also compared with a plain model that records every number and report for every listener, on generated and long random runs with loss, reordering, duplicates, restarts and wrapping.
