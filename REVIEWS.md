# Reviews

## 2027-01-09, of 6dd17d8
I tried the built server on real sockets with odd readings, reports and site files, unsigned and overheard datagrams, copies, 1,000 crews asking 64 at a time, kills, a second server on linked data, and each data file cut short, altered or removed. Clock changes and a full disk were simulated. Nothing panicked, was overbooked or was lost without warning, and 1,000 reports took 0.2 s.

The cases below are on the example site, outside no-work hours. A crew has 8 workers with 30 days in the heat, and has rested unless it says otherwise. "45/15" is 45 minutes of work and 15 of rest.

### Bugs
**1. A stranger with no key can make a crew's handheld reject its recalls.**
- **Input:** basement reads 27.5. A stranger overhears steel-1's report of rebar there, changes its signature to upper case, and gets that to the server first. steel-1's own datagram follows, and gets 60/0. steel-1 checks in from its own address, and then basement reads 33.0.
- **Right answer:** the altered datagram gets no reply, since README.md says that signatures are in lower-case hex. Whatever becomes of it, steel-1 gets a recall at once that's "signed as a reply to the recalled report".
- **What happened:** the altered datagram was accepted. The recall and its repeats reached steel-1, but were signed over the upper-case signature, which steel-1 never sent. device.py's `replies` threw all of them away. The crew only learns of the recall at its next check-in, up to 30 seconds later.

**2. Up to a minute of work beside a sensor that's above the limit can count as cool work.**
- **Input, with right clocks:** basement reads 85.0 at 09:00:58, and 24.0 at 09:01:58. steel-1 does rebar there from 09:01:01 to 09:01:55, and first reports it at 09:02:01.
- **Right answer:** 0/60, with `exposure_percent` 101. The server's own answer during that work is `too_hot`. NOTES.md says that "work that was done meanwhile counts as forbidden", and that such work, "however brief, stops a crew until it has left the moving hour".
- **What happened:** 60/0, with `exposure_percent` 2. steel-2 sent the same activity at 09:01:55 as well as at 09:02:01, and got 0/60 and 101 both times. So the crew that reports later skips an hour's rest. If heat by the minute is meant to allow this, NOTES.md has to say so.

### For the owner to decide
These look deliberate, or follow from a rule in README.md or NOTES.md, but could hurt a crew. I saw each of them. The worst comes first.

1. **While the disk is full, nobody is recalled.** steel-1 got 60/0 at 24.0, and the disk filled. A reading of 40.0 and a check-in were both refused as `unavailable`, and no recall had been sent six minutes later. A crew that already has its advice works on. Should a recall be sent even if it can't be saved, or a handheld stop work when a check-in is refused?
2. **A hot reading from a sensor with a wrong clock is ignored.** deck-east read 24.0, and then 40.0 with a clock that was 70 seconds slow. A crew got 60/0 for rebar with no failed sensors, and 30/30 once the fallback applied. A bare NaN likewise leaves the last reading trusted. Should a signed reading that's refused count as a fault?
3. **With no limit, a far hotter reading allows more work.** 85.0 and 9e17 give 0/60 for rebar, but 1e18 and 3.4028235e38 (the largest 32-bit float) are faults that give 30/30. That breaks rule 1, though the last ticket asks for the same answers as before. Should rule 1 win?
4. **Whoever gets an overheard report to the server first gets its recalls.** It needn't be altered. The handheld's own datagram then counts as the copy, so it gets its advice, and no recall until it checks in.
5. **A crew can be left with no shelter while every shelter is empty.** At 09:00, two crews of 10 got 45/15, with a place in each shelter from 09:45. At 09:02 both locations read 33.0, and a crew of 12 got 0/60 with no shelter. A place has to cover the whole break, and recalled crews keep their bookings. Should it be offered the first 43 minutes?
6. **One fault costs an hour's work for a crew that stops at once.** A crew was digging at 24.0 when deck-east sent null at 09:02:30. It stopped that instant, and got 0/60 even for a survey in the basement, since the 30 seconds before the fault count as forbidden. That gives foremen a reason to leave work out of their reports.
7. **A recall for a lost location can't be answered truthfully.** The crew is told to report again, but a report from the deck is refused as `unknown_location` if its last hour has work at the lost place.
8. **A reading above the limit can allow work once the tables change.** With a limit of 32.6, basement read 40.0. After a restart with a limit of 45.0 and a new row up to 33.0, a crew got 15/45 for a survey there, at a `wbgt` of 32.6.
9. **Nobody is told when a shelter shrinks.** A crew of 20 had a place in ground-canteen. After a restart with a capacity of 5, its check-in got `no_recall`.

I also tried a slow handheld, a resting crew that asks again and stays put, and a good reading after the clock is set back. They went as README.md and NOTES.md say.

## 2027-01-09, of c42c1dd
The code is the same as in the review above, so its bugs are still open. This one looked at what that one left out: small steps of the server's clock, refused datagrams that are sent again, and edits to the site file while crews are at work. Cases with a set time of day ran the unchanged `main` on a simulated clock and network, on 1 July, and the rest ran the built server. The site and the crews are as above.

I found nothing wrong with upgrading data from five earlier builds, a data folder that's removed or replaced while in use, odd JSON, times, keys and site files, or a recall for silence and its repeats in real time. 4,000 crews that competed for two shelters were answered in under 5 s. Over 3.5 million requests, memory stayed near 13 MB, and the data under 6 MB whenever I looked.

### Bugs
**1. If the server's clock is set back by under a minute, a crew can be told to work in no-work hours, and a hot reading can be refused.**
- **Input A:** every sensor reads 27.5 at 15:00:05. The clock is then corrected by 50 seconds, to 14:59:15, and steel-1 asks about rebar on the deck with that `sent_at`.
- **Right answer:** no work, for `no_work_hours`. That's rule 4, and NOTES.md says that "the server's clock decides no-work hours". It also says that a sensor has failed if its last report is in a later minute than that clock.
- **What happened:** 60/0 with no failed sensors, 45 seconds before the midday break ends. A step of 70 seconds gave 0/2 for `no_work_hours`, with both sensors failed.
- **Input B:** basement reads 24.0 at 09:00:00, and steel-1 gets 60/0 for rebar there at 09:02:00. The clock is then corrected to 09:01:10, and basement sends 40.0 with a `sent_at` of 09:00:55.
- **Right answer:** it's recorded, and steel-1 is recalled. It's in order, and 15 seconds from the server's clock, where README.md allows 60.
- **What happened:** `wrong_clock`, with a `detail` that gave the server's time as 09:02:00. steel-2 then got 60/0 there, at a `wbgt` of 24.0. After a step of 70 seconds, a reading that was 15 seconds slow was recorded, and steel-1 was recalled.

**2. A copy of a reading gets the opposite reply once `coolest_credible_wbgt` has changed.** This one is minor.
- **Input:** basement sends 4.9, and gets `as_fault` true. The server restarts with a `coolest_credible_wbgt` of 4.0, and the same datagram arrives again within the minute.
- **Right answer:** `as_fault` true. README.md says that a copy of a reading "gets the same reply", and that `as_fault` "says how the reading was taken".
- **What happened:** `as_fault` false, while advice still named basement as failed. The other way round, a copy of 6.0 got `as_fault` true after a change to 10.0, while a crew got 60/0 at a `wbgt` of 6.0 with no failed sensors.

### For the owner to decide
These follow from README.md or NOTES.md, but could hurt a crew. I saw each of them. The worst comes first.

1. **A stranger with no key can override a sensor whose clock was once fast.** From 06:00, basement sent 24.0 each minute with a clock that was four hours fast, as when Dubai time is sent as UTC. All ten readings were refused, and the clock was mended. From 09:59:05 a stranger sent those datagrams again, each 55 seconds before its `sent_at`. All were recorded, and all ten of the sensor's real readings of 40.0 were refused as `superseded`. A crew that had been given 0/60 then got 60/0, at 24.0 with no failed sensors. Should a request that was refused as too early stay refused, or should README.md say to give such a device a new key?
2. **Taking a sensor off a location's list erases the heat of work that hasn't been reported yet.** deck-east read 31.0 and deck-west 24.0, while two crews did 30 minutes of rebar. steel-2 reported it and got 0/30. deck-east was then taken off the list, and steel-1 got 60/0 for the same activity, at 51% where steel-2 had 101%. A crew usually reports its work only after doing it. Should past work go by the sensors that its location had then? Rule 3 suggests so.
3. **After a clock reset, a handheld's activity doesn't restore all of its exposure.** The deck read 24.0 until 09:10, and then 31.0 while steel-1 did 30 minutes of rebar. All the clocks were set back by 30 minutes, and its report in the new time got 14/30 at 51%. Before the reset, the same work got 0/30. The settled note on clock resets doesn't say that past heat moves too. Should it count as at least the fallback?
4. **Renaming a shelter lets it be booked twice.** A crew of 12 had all of deck-cabin for an hour. After a restart with it renamed deck-hut, another crew of 12 was sent there for the same hour. Should README.md warn of that?
5. **A crew whose key is revoked is shut out by its own booking.** A crew of 15 had 0/60 in ground-canteen, and was renamed as NOTES.md says. It then got 0/60 with no shelter, though nobody else had a booking. Should a booking lapse when the site file loses its crew?
6. **A hot reading is ignored just after a sensor's clock is corrected.** basement sent 24.0 with a clock that was 50 seconds fast, which is allowed. Thirty seconds later it sent 40.0 with the right time, and got `superseded`. A crew on 60/0 got `no_recall`. This belongs with question 2 of the review above.
7. **Work that kept to the tables can later count as forbidden, and cost an hour.** A crew dug for 10 minutes at 24.0, and a second sensor was then added to its location. Though that read 24.0 too, the crew got 0/60 even for a survey, at 1,001%. Another dug for 5 minutes at 29.0, and then reported that a newcomer had joined. It went from 39/16 to 0/60, and still got 0/60 without the newcomer. Both err on the safe side, but the second gives foremen a reason to leave newcomers out.
