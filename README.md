# relay
This Stet package passes one live stream on to many listeners whose connections differ widely. It was written for a village council that streams its meetings to phones.

The stream has three **layers**: the sound, the basic picture, and extra detail. The relay sends each listener as many of them as their link can carry, and it never gives up the sound. It numbers each listener's packets afresh, so that what it leaves out doesn't look like loss. When a listener asks for one of those numbers again, it finds the original packet.

The relay has no sockets, clock or wire format. Your program hands it what arrives, and sends what it says to send.

## Using it
Add the package to your program with `stet add PATH/TO/THIS/FOLDER council/relay`. Your program then does five things:

1. It calls `join` for each listener. Everyone starts with the sound alone.
2. It calls `push` for each packet from the source, and sends the deliveries that it's given. The source marks some packets as **safe points**. A safe point is a place where any layer can be started or stopped cleanly, such as the start of a key frame, and a listener's layers change only there.
3. About once a second, it calls `report` with the highest number that a listener has seen, and how many packets they've received. Good reports earn a listener the next layer, and bad ones cost them a layer.
4. About every five seconds, it calls `check_links`, which drops to the sound anyone whose reports have stopped.
5. It calls `repair` when a listener asks for a packet again.

In this example, Asha has a good link, and earns the picture with her first two reports. Bala's link loses packets, so he stays on the sound. To try it, make a project with `stet new DIR tool empty`, and add the package there. Then save the example as src/main.stet, and run `stet run src/main.stet`.

```stet
import council/relay { Delivery, Layer, Packet, Relay, Report }

// This stands in for a real phone, and for the link that leads to it.
type Phone {
  name: Text,
  is_lossy: Bool,
  report: Report = Report { highest: 0, received: 0 },
  pictures: Int = 0,
}

fn Phone.receive(edit self, delivery: Delivery) {
  // A lossy link loses one packet in five.
  if @is_lossy and delivery.sequence() % 5 == 2 { return }
  @report = Report { highest: delivery.sequence(), received: @report.received + 1 }
  if delivery is :packet(packet) and packet.layer == :picture { @pictures += 1 }
}

fn main() {
  var phones = [Phone { name: "Asha", is_lossy: false }, Phone { name: "Bala", is_lossy: true }]

  // A listener's id can be any key, such as an address. Here it's an index.
  var meeting = Relay<Int>.new()
  for id in 0..phones.size { meeting.join(id) }

  var sequence: u16 = 0
  for second in 1..=5 {
    // Each second has 50 packets of sound and 50 of picture, and starts with a safe point.
    for i in 0..100 {
      layer: Layer = if i % 2 == 0 { :sound } else { :picture }
      packet = Packet { sequence, layer, payload: "some bytes", is_safe_point: i == 0 }
      sequence +%= 1
      meeting.push(packet, (id, delivery) => phones[id].receive(delivery))
    }

    // Each phone reports once a second, and the links are checked every five.
    for id, phone in phones { meeting.report(id, phone.report) }
    if second % 5 == 0 { meeting.check_links() }

    totals = phones.map(phone => "{phone.name} has {phone.pictures}")
    Console.print("Packets of picture after second {second}: {totals.join(", ")}")
  }

  // Bala asks for a packet that he lost. A real program would send him the delivery.
  meeting.repair(1, 7, answer => {
    if answer is :resend(original, delivery) {
      Console.print("Bala's packet {delivery.sequence()} is the source's packet {original}")
    }
  })
}
```
```text
Packets of picture after second 1: Asha has 0, Bala has 0
Packets of picture after second 2: Asha has 0, Bala has 0
Packets of picture after second 3: Asha has 50, Bala has 0
Packets of picture after second 4: Asha has 100, Bala has 0
Packets of picture after second 5: Asha has 150, Bala has 0
Bala's packet 7 is the source's packet 14
```

Bala's packet 7 is the source's packet 14, because he wasn't sent the seven packets of picture before it.

Two more calls help when you know more than the reports do. `set_budget` gives a listener a **budget**, which is how many bytes a second they can take. `move` picks their layer for them, as a "show the picture" button would. A call fails with a `Refusal` if it names an unknown listener or an impossible report, so a server should catch that.

## What is proved, and what is only tested
The compiler proves these things, whatever calls came before:
- Each new packet that the relay accepts goes to just the listeners who have its layer. So everyone is sent the sound, and nobody is sent detail without the picture.
- A packet that is skipped on purpose leaves no gap in a listener's numbers.
- A request for one of a listener's recent numbers finds the packet that had that number, or says that it's missing or has expired. It never finds another packet.
- A listener's layers change only at a safe point. If you've given them a budget, any picture or detail that they get there fits it, by the costs that the relay has worked out.
- One listener's reports and requests change nothing that the relay keeps for another.

These things are only tested:
- The relay measures a link's loss correctly, and a listener ends up with the layers that their link can carry.
- It notices a listener whose reports have stopped, and a source that has restarted.
- It works out correctly what each layer costs.
- It stores each payload once, however many listeners there are.
- No call panics.

[Exactly what is proved](#exactly-what-is-proved), further down, has the full lists and their limits.

## The demo
Run this from the package's folder:

    stet build demo/main.stet -o tmp/demo && tmp/demo

The demo streams ten simulated minutes to six phones, with queues, radio loss and repairs. Each column is a second: `.` is sound, `o` adds the picture (240 kbit/s in all), and `#` adds detail (840 kbit/s).
```text
school, 2000k        ...oo#######################################################
market, 1200k, noisy ..oo########################################################
clinic, 700k         ..oo#####ooooooooo#####ooooooooooooooooooooo#####ooooooooooo
farm, 300k           ..oo##ooooooooo##oooooooooooooooooooooooooooooooooo##ooooooo
hamlet, 60k          ..oo..........oo..............................oo............
bus, 0 to 1500k      ...oo#################oooooooooo##oooooooo..........oo......
```
Every phone gets over 98% of the sound. The weaker ones lose the rest during their tries at a higher layer.

## The exact rules
You can use the package without reading further. What follows is for when you need to know just what it does, and where it falls short. NOTES.md has a few finer points.

### Terms
- A listener's **top layer** is the highest that they're being sent. They're sent all those beneath it too.
- Their **choice** is the layer that their reports, their silence or a move last picked for them. It becomes their top layer at the next safe point, as far as it fits their budget.
- A **switch** is a change of top layer. A switch up is a **climb**, and a switch down is a **drop**.
- The **history** is the source's most recent packets, which the relay keeps to place late ones and to make repairs.
- A packet is the **newest** if its number is after all that came before it. It's **late** if it arrives after later ones, and its number is still missing from the history.
- A report is **clean** if it shows at most 2% loss, and **lossy** if it shows more. Reports of one kind in a row are a **run**.
- A layer's **wait** is how many clean reports in a row it takes to earn it. It starts at two.

### The calls
| Call | What it does |
|-|-|
| `Relay<Id>.new(capacity, lag_limit, header_size, sound_per_second)` | Keeps the source's last `capacity` packets: 2,048 by default, and at most 32,768, which is half of what 16 bits can number. `lag_limit` is in packets of sound: 25 by default, which is half a second at 50 a second. With `none`, no report is behind. The last two are for costs, and are 40 and 50 by default. |
| `join(id, first_sequence)`, `leave(id)` | Adds or removes a listener. Their numbers start at 0 by default. |
| `push(packet, send)` | Stores a packet, and calls `send` for each listener who gets something. It returns `newest`, `late`, `duplicate`, `too_old` or `too_far`. |
| `report(id, report)` | Takes the highest number that a listener has seen and how many packets they've received in all, and chooses their layers. |
| `repair(id, sequence, reply)` | Calls `reply` with the answer: `resend` with the original. Otherwise it's `given_up` (the original, in a layer since dropped, and best not sent), `over_budget` (the original, not to be sent now), `missing` (the relay never had it), `expired` or `never_sent`. |
| `set_budget(id, budget)`, `budget(id)` | Set and read a listener's budget, in bytes a second. `none` clears it, and a newcomer has none. |
| `move(id, layer)` | Moves a listener to a layer, up or down, from the next safe point and within their budget. |
| `cost(layer)` | Says what a layer and those beneath it take, in bytes a second, or `none` until the first second ends. |
| `check_links()` | Drops to sound anyone whose reports have stopped, and picks up a source whose numbers are out of step. |
| `missing()` | Lists the packets to ask the source for, among its last 16,384. |
| `restart_source()` | Says that the source is starting new numbers. The listeners' numbers carry on. |
| `top_layer(id)`, `wants_safe_point()` | Say what a listener is getting, and whether anyone is waiting to switch, which is when a safe point would now change their layers. |

`join`, `report`, `repair`, `move`, `set_budget` and `budget` fail with a `Refusal` for an id that's taken or unknown, or a report of a number that the listener wasn't given. A listener's message can cause any of those, so a server should catch it. The relay trusts whatever is pushed, so check that a packet is from your source first.

### Packets
Sequence numbers have 16 bits and wrap, as in RTP.

A safe point is for all layers: any of them may start or stop just before it. One that arrives after a later packet switches nobody.

A packet that's missing when later ones arrive keeps a number for every listener, since it may be real loss. If it then arrives in a layer that a listener wasn't getting, they're sent a **filler**: send it as an empty packet with that number.

Have the source keep sending sound, even with the microphone off. Nobody earns a layer while they're sent nothing, so someone who joined during a pause would otherwise get no picture until it ended.

### Stray packets
A packet that's over 500 numbers ahead of the newest is **too far**. It isn't stored or sent, costs nothing, and counts as a stray toward a restart. But if the packet pushed just before it was too far, and this one is 1 to 500 numbers after that, the jump is real and is accepted. Any packet between the two prevents that, even a duplicate or one that's too old. The first packet of a series is never too far.

`check_links` takes the source to have restarted if no packet since the previous check was newer than the newest, and over 20 were strays. A stray is too old or too far, or differs from the kept packet with its number. That comparison is the only use made of a payload's bytes.

A number alone can't show that a packet is a stray, so the rule has limits:
- **A real jump loses its first packet,** even if that's sound. It's then missing like the others that were jumped over, so ask the source for it.
- **Some strays are still taken for the newest:** one that's at most 500 ahead, the second of two in a row that look like a real jump, and one that's the first packet after a restart. The source's own packets then look old. Up to 500 ahead, those that were jumped over are sent as late packets. After a longer jump, there may be no sound until `check_links` restarts the source, which takes up to two checks.
- **It doesn't cover numbers that look old.** After an outage of over 32,768 packets, the source may also have to wait for `check_links`. And if a paused source repeats over 20 packets that have left the history, it's taken to have restarted, and its next repeat is sent as new.

### Earning a layer
- Two clean reports in a row earn a try at the next layer, unless its wait has grown. A report that shows nothing since the listener last switched earns nothing.
- Clean reports earn layers even while the camera is off, and only sound is sent. So a listener with no budget may get the whole stream at once when it comes on.
- After a climb, a report that names only earlier packets can't vouch for the new layer. If it's clean, it's set aside, and doesn't end a run of lossy reports. If it's lossy, it counts against the new layer, even after a move.
- Each time a top layer is lost for loss, lag or silence, its wait becomes four times as long, up to 120 reports. Loss and lag together lengthen it once.
- Each clean report with that layer takes one off its wait, unless the report is behind (see "Lag"), or a climb or a drop is waiting for its safe point.

### Loss
- A listener loses a layer after one report with over 10% loss, or after five lossy reports in a row.
- They go straight to sound if the share that got through is less than the share of sound and picture in the stream's payloads. That goes by the packets that the report covers, however slow it is.
- Sound is never dropped, even on a link that can't carry it, though you can have such a listener leave.
- Packets that never reached the relay aren't held against a listener's link as loss, and nor is their being late. But once a late packet is sent, the link's losing it counts, even if it's of a layer that has since been dropped.

### Lag
- A report's **lag** is how many packets of sound in the history come after the packet that it names. It's **behind** if that's more than `lag_limit` above the least lag of the listener's reports since they joined, so a link that's merely far away isn't.
- A report that's behind earns nothing and shortens no wait. It ends a run of clean reports, and withdraws a climb that's waiting for a safe point. Its loss counts as usual.
- Two reports in a row that are behind, the second with the greater lag, cost a layer, if both name packets sent since the listener last dropped one. Any growth is enough, even one packet of jitter. The share that got through is then the sound that reached the relay between them, less the growth in lag, over that same sound. If it wouldn't hold the basic picture, the listener goes straight to sound.
- A lag that holds for ten reports is taken for distance. The relay counts the reports in a row that are behind, and starts again from any whose lag differs from the first one's by more than `lag_limit`. The tenth is judged like any other. Then its lag becomes the least lag, and the count is cleared.

Lag has these limits:
- **The relay can't tell a slow report from a slow link.** Reports that take longer and longer to come back cost a layer, even if the packets arrive on time.
- **A queue that barely changes passes for distance.** After ten reports, a listener with such a queue can earn a layer again, though their sound is no less late.
- **It can't see lag beyond its history.** A report of an older packet lags by just the sound that's kept, so its lag stops growing, and passes for distance too. Give it a `capacity` that holds several seconds of all the layers, and more than your farthest listener's delay. The default holds over ten seconds at 200 packets a second.
- **Distant listeners need steady sound.** While the source's sound pauses or is lost, lag shrinks, and that lowers a listener's least lag. If their usual lag is more than `lag_limit` above that, its return can cost them a layer, and they won't climb again until it has held for ten reports. A limit above your farthest listener's usual lag avoids that.
- **A lag that isn't growing costs nothing, unless it's taken for silence.** After a failed try, a link with little room to spare drains slowly. With a deep queue, a simulated 250 kbit/s phone kept the 240 kbit/s picture, and had 58% of its sound over two seconds late. At 300 kbit/s that was 12%, and at 600 or 700, none.

### Silence
- A listener is **silent** at a check of the links if their reports are still at least 20 numbers short of where they were at the previous check, unless the source has paused since. They go straight to sound.
- But they aren't silent if, since the previous check, a report of theirs named a newer packet that's in the history, with a lag at most 25 above that of their first report. That holds whatever `lag_limit` is, even `none`.

**Only a delay that was there from the first report is safe from the checks.** One that begins later, or reaches beyond the history, is taken for silence once it's longer than the time between two checks. That's what rescues a phone whose link has a deep queue, but a link that has only moved further away is then kept mostly on sound, until the listener leaves and joins again. In turn, a slow first report lets a queue that's as long pass the checks, and a listener can be silent before their first report has come.

### After a drop
- Once a layer is dropped, for whatever reason, earlier loss no longer counts, and nor does a run of lossy reports. A report that covers packets from both before and after the drop isn't judged for loss at all, so an overload may last one report longer. A listener who lost so much that they have nothing newer to report can still be found silent.
- A layer that's dropped for a budget or by a move is dropped like any other: earlier lag no longer counts either, and a request for it is answered as given up.

### Moving a listener
A **move** sets a listener's choice. Call `move` when you know better than the reports: for a screen on a cable, as soon as it has joined, or for a "show the picture" button.

- The layer replaces whatever the listener's reports had chosen, and needn't be earned. Every move ends any run of clean or lossy reports, even a move to the layer that they have. It neither lengthens nor shortens a wait.
- **It takes effect at the next safe point,** like any switch. Until then, a report that's lossy or behind withdraws a move up, as it would any climb. So have the source make one when `wants_safe_point()` says so, and read the outcome from `top_layer`.
- **It doesn't outrank a budget.** The listener gets the highest layer that fits, up to the one that you named, though they need no tenth to spare. The rest of the move is forgotten at the next safe point, so a budget that's raised before then still lets it through. Until the first second ends, only sound fits any budget.
- **It isn't a pin.** From there, reports, lag and silence earn and cost layers as usual, and a layer that overloads the link has its wait lengthened. So someone on a good link who's moved down soon climbs back. To hold them down, give them a budget.

### Budgets
Without a budget, the relay finds a link's rate only by overloading it, and the sound pays. With a three-second queue, a simulated 60 kbit/s phone had 6% of its sound lost or over two seconds late. With its rate as its budget, it had none.

- A packet's **size** is its payload plus `header_size`. A filler's is just the header.
- A **second** ends after every `sound_per_second` packets of sound that the relay accepts.
- A layer's **cost** is the total size of its packets and those of lower layers, as the greater of two averages, each rounded up. One is over the last five whole seconds, or as many as there are. The other is over the fewest whole seconds, from five to thirty, of which the earliest had a safe point. That gives key frames their share. If there's no such second, the first stands alone.
- Late packets count when they come, even as safe points. Those that are duplicates, too old or too far never do. Restarting the source resets neither the costs nor the second.
- A layer **fits** if its cost is at most the budget. Sound always fits, even a budget of 0. Until the first second ends, nothing else does.
- At a safe point, a listener gets the highest layer that fits, up to what their reports or a move chose. If that's below the choice, it becomes the choice and ends any run of clean or lossy reports, but lengthens no wait. So a budget that's lowered and restored between safe points loses nothing.
- A report earns a layer only if the budget is at least a tenth above its cost. Clean reports go on counting meanwhile, but raising a budget earns nothing until the next one. Loss, lag and silence cost layers and lengthen waits whatever the budget.
- A listener's **spare** is their budget, less the cost of the layer that they're being sent, less the sizes of their resends in this second, even those from before the budget was set. A resend of picture or detail that's larger than that is `over_budget`, and they may ask again. Sound and fillers are always resent, and use up spare. No other answer uses any.

#### Choosing a budget
- **For a link whose rate is known,** give a little less than that rate. One kbit/s is 125 bytes a second, so a 300 kbit/s link carries 37,500. Set `header_size` to all that you add to a payload on the wire.
- **For a data pack,** divide what's left of it by the length of the meeting. 50 MB over an hour is about 13,800 bytes a second. The sound is sent even if it costs more, so have the listener leave when the pack runs out.
- **To allow a layer and no more,** give at least 1.1 times its `cost`, and less than the next one's. If the layers cost 3,000, 9,000 and 16,000, it takes 9,900 to earn the picture, 9,000 to keep it, and 17,600 to earn detail. What's above the cost pays for repairs, so give a lossy link more.

A budget isn't a hard limit:
- **A growing stream can exceed it,** until the costs catch up and a safe point comes. The average takes five seconds to show all of a rise. A lowered budget also waits for a safe point, so have the source make one when `wants_safe_point()` says so.
- **It's kept on average, and not in each second.** A second with a key frame can be far over it. A key frame also raises the cost, and so lowers the spare, for the next five seconds. After a fall in the stream's rate, the cost can take up to thirty to follow.
- **Key frames over thirty seconds apart are missed.** At a safe point, the cost then leaves them out, so even a steady stream can exceed a budget. So can large frames that aren't marked as safe points, if they're over five seconds apart.
- **Sound and fillers are never held back,** whether they're sent for the first time or again, however often they're asked for.
- **Nor are late packets.** They go out under the layers that the listener had at their place in the stream, whatever the budget is now.
- **Seconds need steady sound.** While the source's sound pauses or is lost, a second lasts longer. Spare is then renewed less often, and the other layers seem to cost more, which can lose a listener one.

## Speed and memory
A listener costs a few hundred bytes, and a few words more for each recent switch, but nothing for each packet. test/crowd.stet streams 140,000 packets of 1,200 bytes through the longest history. These times are for one core, without any real sending, and the memory is the peak of a run with budgets and one without:

| Listeners | Budgets | A delivery | A report | A repair | Peak memory |
|-:|-|-:|-:|-:|-:|
| 2,000 | none | 2.0 ns | 55 ns | 100 ns | 50 MB, of which 39 MB is payloads |
| 2,000 | all | 2.1 ns | 65 ns | 115 ns | |
| 100,000 | none | 2.1 ns | 85 ns | 145 ns | 119 MB |
| 100,000 | all | 2.2 ns | 105 ns | 150 ns | |

A move costs less than a report. The packet that ends a second also looks at each budget once. `wants_safe_point()` looks at no listener.

## Exactly what is proved
These are proved of `Relay`'s calls, after any series of earlier ones:
- **Layers.** The newest packet is sent once, unchanged but for its number, to just those whose top layer is that packet's or higher. So everyone gets sound, and nobody gets detail without the picture.
- **No gaps.** Each newest packet that a listener is sent has their next number, after one for each packet that the source's numbers jumped over. A skipped packet uses up none.
- **Repairs.** While a packet is in the history, a listener who asks for its number is answered with just what `push` sent them, and the source's number for it. That holds whatever has happened since, unless they've left. Later the answer is `expired`, or `never_sent` once they're over 32,768 numbers further on. It's never another packet, until the number is given out again after 65,536.
- **Late packets.** A packet that was jumped over is accepted until it leaves the history or the source restarts. It's sent once to everyone who had joined by its place in the stream. They get the packet if they had its layer there, as they always do for sound, and otherwise a filler. A duplicate, or a packet that's too old, is sent to nobody.
- **Packets that are too far.** A packet is too far just when "Stray packets" says so. It's then sent to nobody and counted as a stray, and changes neither the history, the costs nor anything of a listener's.
- **Missing packets.** `missing()` lists just the packets that would still be accepted late, among the source's last 16,384. A resend of one can't be taken for a new packet, unless the source has restarted or gone over 16,384 numbers further.
- **Switches.** A listener's top layer changes only at a safe point that's the newest packet. It becomes the highest layer that fits their budget, up to their choice. `wants_safe_point()` is true just when that would change someone's. No call changes the layers that they had earlier in the stream. Any drop ends their runs of clean and lossy reports.
- **Budgets.** Such a safe point leaves nobody with picture or detail that costs more than their budget, by the costs from just before it. Losing a layer this way lengthens no wait. A report earns a layer only if the budget is at least a tenth above its cost. Setting a budget changes nobody's choice or layers by itself.
- **Spare.** `repair` answers once. It says `over_budget` just when picture or detail that it would have resent is larger than the listener's spare, and never for sound or a filler. Each resend takes its size off their spare, and no other answer uses any.
- **Moves.** A move is refused just when the listener is unknown, and then changes nothing. Otherwise its layer becomes their choice, and their runs of clean and lossy reports end. Their waits, their numbers and what's known of their link stay as they were. The other rules here hold across moves.
- **Neighbors.** Joining, leaving, reporting, repairing, moving and setting a budget change nothing of any other listener's, or of the history or the costs.
- **Reports.** A report is accepted just when it names one of the listener's last 32,768 numbers. It never earns more than one layer above their top layer, and earns none if it names a packet from before their last switch.
- **Lag.** A report's lag, the listener's least lag and what passes for distance are as "Lag" says. A report that's behind earns nothing, and withdraws a waiting climb. A second in a row with a greater lag costs a layer, unless the listener has only sound, or the first named a packet from before their last drop. With the limit off, no report is judged to be behind.
- **Silence.** `check_links` drops the choice of anyone it finds silent to sound. It lengthens the wait for their top layer, unless that was already due to be dropped. It changes no other choice or wait.
- **Repeats.** A copy of a packet in the history, if that packet came since the last restart, changes nothing but which packet was pushed last. So it never counts toward a restart. `check_links` restarts the source only if it has counted over 20 strays (packets that are too old or too far, or differ from the kept one with their number), and seen nothing newer.

These are proved of the step that weighs a report, once its loss and lag have been measured:
- Over 10% loss costs a layer, unless the listener has only sound. Over 2% earns nothing.
- With 2% or less, a report costs a layer only if the link is **falling behind**: the report is the second in a row that's behind, and has the greater lag. So this step takes no layer for one slow report, or for a steady lag.
- A layer that's lost for lag has its wait lengthened once, with or without loss, unless it was already due to be dropped. A report that's behind, but not falling behind, shortens no wait.

The rest is only tested:
- **Who is silent,** and so that a steady delay from the start costs no layer at a check of the links.
- **That reports lead to the right choice,** and that a good link climbs at all. That covers measuring loss, telling a link's loss from the source's, and which reports are weighed or ignored. It also covers remembering the last drop, counting reports in a row and between tries, and what an overloaded link keeps.
- **That packets lost before a drop never cost another layer.** Only the end of the run of lossy reports is proved.
- **Costs and seconds.** Budgets and spare are proved against the costs that the relay has worked out. That those are right, that they keep a steady stream with key frames within a budget, and that seconds end and renew spare when they should, is tested.
- **Restarts.** That covers counting strays and newer packets from one check to the next, and that a source which is out of step does get restarted.
- **That a listener is sent the same stream and resends alone as among others,** whatever their budgets and moves.
- **That each payload is stored once,** through switches, late packets and repairs, and the figures for speed and memory.
- **That no call panics,** even on nonsense reports. Indexes and sums are checked at run time, and the proofs cover only calls that return.

The proofs take a packet's 16-bit number to mean the nearest one to the newest, so they don't protect you from a source that restarts unannounced. They're made for the types of id and the closures that this project uses. They see `send` and `reply` only through the helpers `deliver` and `hand_over`, so that nothing else calls them is only tested.

The claims are at the top of each call, below the type `Relay` and in policy.stet, in terms that promises.stet and ledger.stet define. `stet prove` in a program that imports the package proves part of them again, which can take a minute the first time.

The tests include reports that lag, links that queue up to five minutes, resends that overtake them, pauses in the stream, links too full to report, and listeners who join after the source has lost packets. Sending, repairs, costs, budgets, moves, silence and the judging of lag are also compared with a plain model that records every number and report for every listener, on generated and long random runs with loss, reordering, duplicates, strays, restarts and wrapping.

## Finding your way in the code
| Files | What they hold |
|-|-|
| relay.stet | `Relay`, and the calls that manage listeners |
| forwarding.stet, reports.stet, repairs.stet | `push`; `report` and `check_links`; `repair` and `missing` |
| listener.stet, plan.stet | What is known of one listener, and what a safe point does |
| history.stet, track.stet, numbering.stet, sequence.stet | The stored packets, and each listener's numbers for them |
| loss_meter.stet, lag_meter.stet, silence.stet, costs.stet, strays.stet | One measurement each |
| policy.stet | How loss, lag and silence lead to a choice |
| promises.stet, ledger.stet, proofs/ | The terms and lemmas of the claims |
| relay.tests, model.tests | The comparison with the plain model |
| tests/ | The tests by subject, and their helpers: call, phone, link and transcript |

The model, the ledger and the spec functions repeat the code in order to check it, so keep them apart from it.
