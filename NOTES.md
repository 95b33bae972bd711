# Notes

## Open questions about the spec
- **Is sound ever given up?** The spec calls it the last thing given up. Here it never is, even on
  a link that can't carry it, since a listener who is sent nothing has nothing to report on and
  could never recover. The caller can make such a listener leave.
- **Is a safe point for one layer or for all?** Here it's for all: any layer may start or stop just
  before a marked packet. Dropping a layer waits for one too.
- **What does a listener see of a packet that the relay itself never got?** That's real loss, of an
  unknown layer, so it keeps a number for every listener. If it turns up late in a layer that a
  listener wasn't getting, that listener is sent an empty filler to close the gap.
- **What's in a reception report?** Here it's what an RTCP report gives: the highest number seen and
  a count of packets received. That can't show spare room on a link, so the relay finds room by
  trying the next layer, and a try that fails overloads the link until the next safe point.

## Rules that must always hold
1. I'm never sent a layer without the layers beneath it.
2. I'm sent all the sound, whatever else is given up.
3. My layers change only at a marked safe point.
4. A packet that was skipped on purpose leaves no gap in my numbers.
5. When I ask for a number again, I get the packet that had that number, and never another.
6. Each payload is stored once, however many of us are listening.
7. Another listener's link or reports never change my layers.

## Other rules
- A safe point that arrives after a later packet switches nobody.
- A late packet goes out under the layers that each listener had at its place in the stream, and not
  to anyone who joined after that place. It isn't counted in such a newcomer's loss either.
- The first copy of a packet wins. A packet from before the first one that the relay saw is too old.
- A number in a request or a report means the nearest one with those 16 bits. So a request that's
  delayed by 65,536 packets gets the newer packet that now has its number.
- A report that shows no newer number than an earlier one is ignored.
- Loss is judged on at least 20 packets, so smaller reports are added together. A listener therefore
  can't climb from sound while the source sends no sound.
- A late packet can't count as lost until the listener reports a packet that was sent after it.
  Until then, it may put off the link's own loss to a later report.
- A report of a number that has left the history gives the link the benefit of the doubt too. It may
  be excused as many packets as the source ever had missing at once, up to that history's start.
  Just after a dropped layer, the source's earlier losses may excuse as many as the report lags by.
- After a layer is dropped, loss among the packets from before the drop no longer counts.
- A listener is silent if their reports are at least 20 numbers short of where they were at the
  previous check of the links, unless the source has paused since. What the source lost after its
  last packet of sound doesn't count toward the 20.
- The source is taken to have restarted if no packet between two checks of the links is newer than
  the newest, and over 20 are strays. A stray is too old, or differs from the kept packet with its
  number. That comparison is the only use made of a payload's bytes.
- What was lost in a restart leaves no gap, and can't be repaired.
- A listener who leaves and joins again is a newcomer, and can't repair what they had before.
