# Reviews

## 2027-01-09, of 6dd17d8
I tried the built server on real sockets with odd readings, reports and site files, unsigned and overheard datagrams, copies, 1,000 crews asking 64 at a time, kills, a second server on linked data, and each data file cut short, altered or removed. Clock changes and a full disk were simulated. Nothing panicked, was overbooked or was lost without warning, and 1,000 reports took 0.2 s.

The cases below are on the example site, outside no-work hours. A crew has 8 workers with 30 days in the heat, and has rested unless it says otherwise. "45/15" is 45 minutes of work and 15 of rest.

### Bugs
**1. A stranger with no key can make a crew's handheld reject its recalls.**
- **Input:** basement reads 27.5. A stranger overhears steel-1's report of rebar there, changes its signature to upper case, and gets that to the server first. steel-1's own datagram follows, and gets 60/0. steel-1 checks in from its own address, and then basement reads 33.0.
- **Right answer:** the altered datagram gets no reply, since README.md says that signatures are in lower-case hex. Whatever becomes of it, steel-1 gets a recall at once that's "signed as a reply to the recalled report".
- **What happened:** the altered datagram was accepted. The recall and its repeats reached steel-1, but were signed over the upper-case signature, which steel-1 never sent. device.py's `replies` threw all of them away. The crew only learns of the recall at its next check-in, up to 30 seconds later.

**2. Up to a minute of work beside a sensor that's above the limit can count as cool work.**
- **Input, with right clocks:** basement reads 85.0 at 09:00:58, and 24.0 at 09:01:58. steel-1 does rebar there from 09:01:01 to 09:01:55, and first reports it at 09:02:01.
- **Right answer:** 0/60, with `exposure_percent` 101. The server's own answer during that work is `too_hot`. NOTES.md says that "work that was done meanwhile counts as forbidden", and that such work, "however brief, stops a crew until it has left the moving hour".
- **What happened:** 60/0, with `exposure_percent` 2. steel-2 sent the same activity at 09:01:55 as well as at 09:02:01, and got 0/60 and 101 both times. So the crew that reports later skips an hour's rest. If heat by the minute is meant to allow this, NOTES.md has to say so.

### For the owner to decide
These look deliberate, or follow from a rule in README.md or NOTES.md, but could hurt a crew. I saw each of them. The worst comes first.

1. **While the disk is full, nobody is recalled.** steel-1 got 60/0 at 24.0, and the disk filled. A reading of 40.0 and a check-in were both refused as `unavailable`, and no recall had been sent six minutes later. A crew that already has its advice works on. Should a recall be sent even if it can't be saved, or a handheld stop work when a check-in is refused?
2. **A hot reading from a sensor with a wrong clock is ignored.** deck-east read 24.0, and then 40.0 with a clock that was 70 seconds slow. A crew got 60/0 for rebar with no failed sensors, and 30/30 once the fallback applied. A bare NaN likewise leaves the last reading trusted. Should a signed reading that's refused count as a fault?
3. **With no limit, a far hotter reading allows more work.** 85.0 and 9e17 give 0/60 for rebar, but 1e18 and 3.4028235e38 (the largest 32-bit float) are faults that give 30/30. That breaks rule 1, though the last ticket asks for the same answers as before. Should rule 1 win?
4. **Whoever gets an overheard report to the server first gets its recalls.** It needn't be altered. The handheld's own datagram then counts as the copy, so it gets its advice, and no recall until it checks in.
5. **A crew can be left with no shelter while every shelter is empty.** At 09:00, two crews of 10 got 45/15, with a place in each shelter from 09:45. At 09:02 both locations read 33.0, and a crew of 12 got 0/60 with no shelter. A place has to cover the whole break, and recalled crews keep their bookings. Should it be offered the first 43 minutes?
6. **One fault costs an hour's work for a crew that stops at once.** A crew was digging at 24.0 when deck-east sent null at 09:02:30. It stopped that instant, and got 0/60 even for a survey in the basement, since the 30 seconds before the fault count as forbidden. That gives foremen a reason to leave work out of their reports.
7. **A recall for a lost location can't be answered truthfully.** The crew is told to report again, but a report from the deck is refused as `unknown_location` if its last hour has work at the lost place.
8. **A reading above the limit can allow work once the tables change.** With a limit of 32.6, basement read 40.0. After a restart with a limit of 45.0 and a new row up to 33.0, a crew got 15/45 for a survey there, at a `wbgt` of 32.6.
9. **Nobody is told when a shelter shrinks.** A crew of 20 had a place in ground-canteen. After a restart with a capacity of 5, its check-in got `no_recall`.

I also tried a slow handheld, a resting crew that asks again and stays put, and a good reading after the clock is set back. They went as README.md and NOTES.md say.
