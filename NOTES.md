# Notes

## Open questions about the spec
- **Is sound ever given up?** The spec calls it the last thing given up. Here it never is, even on
  a link that can't carry it, since a listener who is sent nothing has nothing to report on and
  could never recover. The caller can make such a listener leave.
- **Is a safe point for one layer or for all?** Here it's for all: any layer may start or stop just
  before a marked packet. Dropping a layer waits for one too.
- **What does a listener see of a packet that the relay itself never got?** That's real loss, of an
  unknown layer, so it keeps a number for every listener. If it turns up late in a layer that a
  listener wasn't getting, that listener is sent an empty filler to close the gap.
- **What's in a reception report?** Here it's what an RTCP report gives: the highest number seen and
  a count of packets received. That can't show spare room on a link, so the relay finds room by
  trying the next layer, and a try that fails overloads the link until the next safe point.

## Rules that must always hold
1. I'm never sent a layer without the layers beneath it.
2. I'm sent all the sound, whatever else is given up.
3. My layers change only at a marked safe point.
4. A packet that was skipped on purpose leaves no gap in my numbers.
5. When I ask for a number again, I get the packet that had that number, and never another.
6. Each payload is stored once, however many of us are listening.
7. Only my own reports decide my layers.
