# Reviews

## 2027-01-07, of 6d5b431
I read the code and its claims, and called the package from a separate program. I tried steady delays, queued links, source outages of up to 36,000 packets, restarts, and moves against budgets, old loss and silence. Twelve million random calls, with nonsense reports and histories of 1 to 32,768, gave no panic. Nothing was slow with 100,000 listeners, or with 30,000 late packets in random order. README.md's example and demo print what it says.

Unless a case says otherwise, the relay has its defaults, and the stream is the ticket's. Each second has 50 rounds of picture, detail and sound, with payloads of 80, 100 and 20 bytes, and starts with a safe point. One listener joins at the start, and reports after each second, once there's a packet to name. A report with lag L names their last packet of the round that's L before the newest.

### Bugs
1. **A steady delay of just over five seconds keeps a perfect link on sound for good.**
   - Input: for 600 seconds, every report has lag 300 (six seconds, well inside the history) and no loss. Call `check_links` after every fifth report, as README.md advises.
   - Right answer: the listener reaches detail and keeps it. Rule 9 in NOTES.md says that a steady delay never costs a layer, and README.md that "a lag that isn't growing costs nothing, however long it is". Their reports never stop, and each names a newer packet. NOTES.md's line on who is silent does cover this listener, so that line contradicts rule 9 too.
   - What it did: they had the picture in seconds 9 and 10, and sound alone in the other 598. It's the same with `lag_limit: none`. Moved to detail at the start, they lose it after ten seconds and never get it back. Lag 260 gives 549 seconds of sound alone, while lag 256 keeps detail, and so does lag 300 if `check_links` is never called.
2. **Just after a climb, four lossy reports in a row can cost a layer.** This one is minor.
   - Input: every report has lag 100. With no loss, the listener first has detail in second 9. The six reports from the end of that second show 5, 0, 5, 5, 5 and 5 more packets lost, which is 3% to 5% in each lossy one.
   - Right answer: they keep detail. README.md says that it takes five in a row with over 2%, and the second report was clean.
   - What it did: it dropped them to the picture after the sixth report. With lag 0, the same losses after reaching detail cost nothing.

### For the owner to decide
I saw each of these, and each follows the rules as they're written.
1. **Should loss from before a move count against the new layer?** A listener on sound is moved to the picture, and gets it. Their next report (lag 50) names only sound from before the move, with 20 of 50 lost. They lose the picture, and wait eight reports for it in place of two. This is the phone that has just walked into the Wi-Fi.
2. **Should the button have a limit?** Moved to the picture after every report, a listener who loses 70% of their packets keeps it throughout. On a 60 kbit/s link that queues everything (an 840 kbit/s stream, for five minutes), one move to detail at the start made 63% of the sound over two seconds late, against 18% without it.
3. **Should a move be lost so easily?** These are NOTES.md's open questions. A newcomer with a budget of 1,000,000 who's moved to detail before the first packet stays on sound. One report with 4% loss before the safe point withdraws a move up. Also, a screen that never reports loses its move after ten seconds.
4. **Should a move that doesn't fit be remembered?** If the source makes safe points only on demand, it can be. A listener on the picture with a budget of 10,000 was moved to detail. A minute later the budget rose to 16,000, and they got detail at once, with no tenth to spare.
5. **Is up to ten seconds without sound acceptable when the source is out of step?** After `restart_source()` and a second of new numbers from 60,000, one delayed packet of the old series (750) was taken for the newest. No sound was forwarded for ten seconds, until `check_links` noticed. An outage of 36,000 packets cost five more seconds of sound after it ended.
6. **May an unannounced restart fill an old gap?** The source lost its 750, and later restarted from 0 without `restart_source()`. Its new 750 was accepted as the old one, and a request for the listener's old number got it. A request from before a listener left and rejoined also gets another packet, unless they were given a new `first_sequence`.
7. **Should a budget limit late packets and repeated requests?** A listener who had detail during a five-second outage, and then dropped to sound with a budget of 0, was sent all 80,000 bytes when the source resent them. README.md's list of ways to exceed a budget leaves this out. And 10,000 requests in one second for one packet of sound were all resent.
8. **Should a long queue that isn't growing cost a layer?** With the 840 kbit/s stream, a 250 kbit/s link that queues everything had 63% of its sound over two seconds late. A 700 kbit/s one had none late, but 55% with a history of only 64 packets.
9. **Should a pause in the sound cost a layer under a budget?** Two seconds without sound cost a listener with a budget of 18,000 their detail for five seconds, though the stream hadn't grown.
