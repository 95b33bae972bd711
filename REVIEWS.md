# Reviews
Since these two reviews, the first one's bug 1 and the second one's bugs 1 to 3 have been fixed. So have the stray packet in the first one's question 5, and the key frames in the second one's question 1. The owner decided that the other findings stay as they are.

## 2027-01-07, of 6d5b431
I read the code and its claims, and called the package from a separate program. I tried steady delays, queued links, source outages of up to 36,000 packets, restarts, and moves against budgets, old loss and silence. Twelve million random calls, with nonsense reports and histories of 1 to 32,768, gave no panic. Nothing was slow with 100,000 listeners, or with 30,000 late packets in random order. README.md's example and demo print what it says.

Unless a case says otherwise, the relay has its defaults, and the stream is the ticket's. Each second has 50 rounds of picture, detail and sound, with payloads of 80, 100 and 20 bytes, and starts with a safe point. One listener joins at the start, and reports after each second, once there's a packet to name. A report with lag L names their last packet of the round that's L before the newest.

### Bugs
1. **A steady delay of just over five seconds keeps a perfect link on sound for good.**
   - Input: for 600 seconds, every report has lag 300 (six seconds, well inside the history) and no loss. Call `check_links` after every fifth report, as README.md advises.
   - Right answer: the listener reaches detail and keeps it. Rule 9 in NOTES.md says that a steady delay never costs a layer, and README.md that "a lag that isn't growing costs nothing, however long it is". Their reports never stop, and each names a newer packet. NOTES.md's line on who is silent does cover this listener, so that line contradicts rule 9 too.
   - What it did: they had the picture in seconds 9 and 10, and sound alone in the other 598. It's the same with `lag_limit: none`. Moved to detail at the start, they lose it after ten seconds and never get it back. Lag 260 gives 549 seconds of sound alone, while lag 256 keeps detail, and so does lag 300 if `check_links` is never called.
2. **Just after a climb, four lossy reports in a row can cost a layer.** This one is minor.
   - Input: every report has lag 100. With no loss, the listener first has detail in second 9. The six reports from the end of that second show 5, 0, 5, 5, 5 and 5 more packets lost, which is 3% to 5% in each lossy one.
   - Right answer: they keep detail. README.md says that it takes five in a row with over 2%, and the second report was clean.
   - What it did: it dropped them to the picture after the sixth report. With lag 0, the same losses after reaching detail cost nothing.

### For the owner to decide
I saw each of these, and each follows the rules as they're written.
1. **Should loss from before a move count against the new layer?** A listener on sound is moved to the picture, and gets it. Their next report (lag 50) names only sound from before the move, with 20 of 50 lost. They lose the picture, and wait eight reports for it in place of two. This is the phone that has just walked into the Wi-Fi.
2. **Should the button have a limit?** Moved to the picture after every report, a listener who loses 70% of their packets keeps it throughout. On a 60 kbit/s link that queues everything (an 840 kbit/s stream, for five minutes), one move to detail at the start made 63% of the sound over two seconds late, against 18% without it.
3. **Should a move be lost so easily?** These are NOTES.md's open questions. A newcomer with a budget of 1,000,000 who's moved to detail before the first packet stays on sound. One report with 4% loss before the safe point withdraws a move up. Also, a screen that never reports loses its move after ten seconds.
4. **Should a move that doesn't fit be remembered?** If the source makes safe points only on demand, it can be. A listener on the picture with a budget of 10,000 was moved to detail. A minute later the budget rose to 16,000, and they got detail at once, with no tenth to spare.
5. **Is up to ten seconds without sound acceptable when the source is out of step?** After `restart_source()` and a second of new numbers from 60,000, one delayed packet of the old series (750) was taken for the newest. No sound was forwarded for ten seconds, until `check_links` noticed. An outage of 36,000 packets cost five more seconds of sound after it ended.
6. **May an unannounced restart fill an old gap?** The source lost its 750, and later restarted from 0 without `restart_source()`. Its new 750 was accepted as the old one, and a request for the listener's old number got it. A request from before a listener left and rejoined also gets another packet, unless they were given a new `first_sequence`.
7. **Should a budget limit late packets and repeated requests?** A listener who had detail during a five-second outage, and then dropped to sound with a budget of 0, was sent all 80,000 bytes when the source resent them. README.md's list of ways to exceed a budget leaves this out. And 10,000 requests in one second for one packet of sound were all resent.
8. **Should a long queue that isn't growing cost a layer?** With the 840 kbit/s stream, a 250 kbit/s link that queues everything had 63% of its sound over two seconds late. A 700 kbit/s one had none late, but 55% with a history of only 64 packets.
9. **Should a pause in the sound cost a layer under a budget?** Two seconds without sound cost a listener with a budget of 18,000 their detail for five seconds, though the stream hadn't grown.

## 2027-01-07, of 8fb381c
The code is the same as in the last review, so its two bugs still stand. I looked where it didn't: safe points several seconds apart, reports that arrive together, late packets around a drop, key frames under a budget, jitter, and a source that repeats old packets. I called the package from a separate program.

In 3,000 random runs with all three layers, moves, restarts, source loss and lagging reports, a perfect link never lost a layer with the limit on lag off. A count of packets received that wraps was read correctly. Nothing was slow with 200,000 listeners joining and leaving, a switch at every packet, or 1,000 jumps of 32,000 numbers.

The stream and the listener are as in the last review. Seconds count from 1, and reports have lag 0 unless a case says otherwise. The first three bugs are the same with `lag_limit: none`.

### Bugs
1. **Light loss from before a drop costs the next layer too, when the drop had to wait for its safe point.**
   - Input: a safe point starts every fifth second (1, 6, 11 and so on). The listener has detail from second 11. The reports of seconds 22 to 30 each show 6 of 150 lost, so they have the picture from second 31. That second's report shows 3 of 100 lost, and all later ones show none.
   - Right answer: they keep the picture. NOTES.md says that after a layer is dropped, loss among the packets from before the drop no longer counts. They've had one lossy report since, and it takes five.
   - What it did: they had sound alone in seconds 36 to 45, and no detail until 56. If the reports of seconds 27 to 30 are clean, they keep the picture. A drop by a move does the same: four such reports between the move and its safe point, and one after it, cost the picture.
2. **When two reports arrive together, an overloaded listener drops to the wrong layer.**
   - Input: the listener is on detail. Their clean report of second 6 is slow, and is handed in just before the last packet of second 7. Their report of second 7 is on time, and shows 18 of 150 lost.
   - Right answer: they keep the picture. README.md sends a listener straight to sound only if what got through wouldn't hold the picture. Here 88% got through, and the picture needs 56% at most. Rule 9 also says that one slow report never costs a layer.
   - What it did: it dropped them to sound. With the first report on time, they keep the picture.
   - It errs the other way too. With both reports handed in after second 7, and the second showing 120 of 150 lost, they keep the picture. The ticket's case 5 sends that loss straight to sound, as the relay does when the first report is on time.
3. **One burst of loss costs two layers if the source resent packets in the same second.**
   - Input: the listener is on detail. Their link loses the first 60 packets of second 6, and nothing ever again. The source's 810 to 839 reach the relay only at the end of that second, and the listener gets them before reporting `highest: 599, received: 540`.
   - Right answer: they drop to the picture and keep it. NOTES.md lets a late packet put off the link's loss to a later report, but says that loss from before a drop no longer counts.
   - What it did: they had the picture in second 7, and lost none of it. That second's report then dropped them to sound for eight seconds. If 810 to 839 come on time, the very same reports keep the picture.
4. **Clean reports shorten no wait while a climb is waiting for its safe point.** This one is minor.
   - Input: the report of second 3 shows 50 of 100 lost, so the picture's wait is 8, and it's back in second 12. No safe point comes in seconds 13 to 22. Ten clean reports with the picture are followed by one with 50 of 100 lost. Then each second starts with a safe point again.
   - Right answer: they wait 8 reports for the picture. README.md says that each clean report with a layer takes one off its wait, unless it's behind, so the wait was back to 2.
   - What it did: they waited 24.

### For the owner to decide
I saw each of these too.
1. **Should a budget count key frames that are over five seconds apart?** A safe point starts every tenth second, and that second's packets of picture have 1,080 bytes. A listener with a budget of 10,000 kept the picture for ten minutes, and was sent 13,816 bytes a second. The stream wasn't growing, but the five seconds before a safe point never hold a key frame. A data pack that was budgeted as README.md advises would run out after 43 minutes of an hour.
2. **Should one packet of jitter count as a growing lag?** A listener on detail whose lag goes from 0 to a steady 40 keeps it. If it goes to 40, 41, 40, 41 and so on, which is 20 ms of jitter, they lose both layers and have sound alone for 14 seconds.
3. **Should the report that spans a drop be ignored, whatever it shows?** After a drop to the picture, a listener lost 80 of its first 100 packets. Their report also covered one round from before the drop, and they kept the picture. Reports will seldom line up with safe points, so this is the usual case, and an overload lasts one report longer.
4. **Should late packets from before a drop count when the link loses them?** Just after a drop to the picture, the source resent 30 packets from before it, ten of them detail. The link lost those alone, and the listener had sound alone for eight seconds. NOTES.md can be read either way, and README.md says that late packets aren't held against a link.
5. **Should headers count in what would hold the picture?** A listener on detail who loses 75 of 150 keeps the picture. That link carried 8,000 bytes a second, and `cost(:picture)` says 9,000.
6. **May old packets be played again during a pause?** After 30 seconds the source paused, and repeated its first 21 packets between two checks of the links. Its next repeat, of sound from second 1, was sent as new. When the stream came back, the listener's numbers jumped by over 4,000, and `missing()` listed 2,047 packets that had all been sent.
7. **Should layers be earned while the camera is off?** Four clean reports of sound alone earn detail. So any link that carries the sound gets the whole stream when the camera comes on, unless it has a budget.
