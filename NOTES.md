# Notes

## Rules that must always hold
1. I'm never sent a layer without the layers beneath it.
2. I'm sent all the sound that the relay accepts, whatever my link or my budget, and whatever else is
   given up.
3. My layers change only at a marked safe point.
4. Neither a packet that was skipped on purpose nor a move leaves a gap in my numbers.
5. When I ask for a number again, I get the packet that had that number, and never another, even if
   I've been moved since.
6. Each payload is stored once, however many of us are listening.
7. Nobody else's link, reports, budget, repairs or moves change what I'm sent.
8. If my link falls further and further behind, I lose detail or picture. The relay sees that only as
   far back as its history goes, and only with a limit on lag. A queue that barely changes for ten
   reports passes for distance.
9. One slow report never costs me a layer. Nor does a steady delay, if it has been there since my
   first report and is within the history. A long delay that begins later may be taken for silence.
   Delay is measured in packets of sound, so a distant listener's is steady only while the sound
   reaches the relay at a steady rate. Once it has been steady again for ten reports, it no longer
   keeps me from climbing.
10. With the limit on lag off, only loss, silence, my own budget and my own moves decide my layers.
11. Whenever a safe point sets my layers, they fit my budget, and no resend of picture or detail
    exceeds my spare.
12. A packet that's too far reaches nobody, and changes none of my numbers.
13. Once a layer is dropped, what my link lost earlier never costs me another. This rule is about
    loss, and silence is judged apart from it. So if I lost everything up to the drop, and have
    reported nothing newer by the next check of the links, I can still be found silent.

## Other rules
These are the ones that neither SPEC.md nor README.md gives.

### Numbers
- The first copy of a packet wins. A packet from before the first one that the relay saw is too old.
- A number in a request or a report means the nearest one with those 16 bits. So a request that's
  delayed by 65,536 packets gets the newer packet that now has its number. Likewise, a packet from
  the source that's over 32,768 older than the newest is taken for one that's ahead.
- What was lost in a restart leaves no gap, and can't be repaired.
- A listener who leaves and joins again is a newcomer. They lose their budget and the count of their
  resends, and can't repair what they had before. A request from before they left is read in their
  new numbers, so give them a new `first_sequence`.

### Loss
- A report that shows no newer number than an earlier one is ignored. So it isn't one of the ten that
  make a lag pass for distance either.
- Loss is judged on at least 20 packets, so smaller reports are added together. Lag is judged on
  each report at once, however small.
- A late packet can't count as lost until the listener reports a packet that was sent after it.
  Until then, it may put off the link's own loss to a later report. One whose place is before a
  listener joined never counts in their loss.
- Late packets that went out just before a drop aren't counted as sent after it. If they arrive after
  the listener's last report before it, they may excuse as much loss in their next one.
- A report of a number that has left the history gives the link the benefit of the doubt: the
  source's losses from before the history's start, even those that were resent, may put off the
  link's own. Just after a dropped layer, they may excuse as many packets as the report lags by.
- If the packets that a lossy report covers have left the history, the layers' shares are taken from a
  nearby stretch of the stream.

### Lag and silence
- Sound that came late counts toward lag, and toward the sound between two reports, once it has
  come. A duplicate, or a packet that's too old, never does.
- For lag, a late packet counts as sent at its place in the stream. So if that's before a dropped
  layer, a report that names it can't help to cost another.
- If a report costs a layer both for loss and for lag, the listener keeps the lower of what the two
  would leave.
- The report that's taken for distance still counts as the first of two that are behind. With a least
  lag of 0, ten reports that lag by 40 and then one by 66 cost a layer.
- What the source lost after its last packet of sound doesn't count toward the 20 numbers that make a
  listener silent.
- A listener's first report is the first that's accepted since they joined, even if it names a number
  that has left the history. Its lag is never revised, by a move, a restart or a lag that's taken for
  distance.

### Budgets and moves
- The packet that ends a second belongs to it. If that packet is a safe point, it goes by the costs
  from before that second ended.
- A climb that no longer fits the budget is withdrawn at the next safe point, though the listener
  isn't waiting to switch. One that still fits goes ahead, even without a tenth to spare.
- Until the first second ends, a listener with a budget has no spare, so any resend of picture or
  detail is over budget.
- A resend uses up spare when it's answered, whether or not the caller sends it. Spare isn't carried
  over to the next second, and nor is what sound and fillers took beyond it.
- A move replaces any choice that's waiting for a safe point, whether it came from loss, lag, silence
  or an earlier move. A link that's still overloaded loses the layer again at its next such report.
- Once a move has made a layer due to be dropped, overloading the link doesn't lengthen its wait.
