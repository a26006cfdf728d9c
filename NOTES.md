# Notes

## Rules that must always hold
1. Hotter conditions, heavier work or a newcomer never give my crew a longer working period. Nor does a hotter reading, however large the number is.
2. We're never told to work more than the tables allow in any hour.
3. Changing location never erases the exposure that we've built up, and nor does a later report or a restart.
4. We're never told to work in no-work hours.
5. If a sensor near us has failed, we get the cautious fallback, or something stricter.
6. We're sent to the nearest shelter that has room for all of us, and never to one that's full. No shelter is booked beyond its capacity at any instant.
7. Nobody can pass off a request as another device's.
8. If we're rested and keep to our advice in steady heat, asking again costs us less than a minute of our period.
9. We're recalled if the tables come to allow us less during our period, and never otherwise.
10. Only our own new report ends a recall early. Cooling, a copy, a check-in, a refused report or a restart doesn't.
11. A recall, a check-in or an officer's request never changes our exposure or our place in a shelter.
12. A sensor near us that reads above the limit, or sends a number that's too large to hold, is named as failed, until it sends a good reading in a later minute.
13. If our check-in is refused, we're told to stop. While the server can't save, a new check-in never gets `no_recall`.
14. Reporting late never makes our work count as cooler than it was while we did it.

## Other rules that a user would notice
These are the ones that SPEC.md, README.md, SAFETY-OFFICER.md and PROTOCOL.md don't give.

### Work and rest
- **Work is what a foreman reports,** and not the minutes that were offered. The moving hour ends at `sent_at`, and earlier activity counts for nothing. Work that was reported by mistake counts until it has left the hour.
- **Unrestricted work uses the moving hour too,** so after an hour of it a crew has to rest before restricted work.
- **Reported work in one minute on the clock counts as its hardest,** and a pause between two spells within it counts as work. Advised work doesn't, so a crew that resumes or changes its task partway through a minute can keep to its advice and still show over 100%.
- **A report's `days_in_heat` applies to its whole hour,** so a newcomer's arrival can make earlier work count as forbidden.
- **A crew that has overrun** doesn't start again until all of its last 60 minutes is within the tables. Work where they allow none, however brief, stops it until that work has left the hour.
- **A rest counts the same anywhere,** and the walk to the shelter isn't work. It's 60 minutes when it's too hot to work, and never over a day. A crew that asks again sooner may be given work, if it has cooled or the moving hour has room for a shorter period.
- **Tables with no rows allow no work,** and their fallback has no first row to be above.
- **No-work hours belong to the season of the day that they begin on.** A season with only a `first_day` runs to 31 December, and one with only a `last_day` from 1 January. The offset from UTC is fixed, with no daylight saving.

### Heat
- **A minute counts at its hottest reading,** rounded up to a tenth, and any fault counts for all of it. So a fault can cost an hour's rest for a crew that stopped at once.
- **Silence is counted from when the last reading arrived.** With a `max_age_minutes` of 5, one at 09:00:20 is trusted until 09:05:20. A sensor that has never reported has failed. A reading that's refused counts as silence, however hot it is, and isn't recorded afterward.
- **Past work counts at the heat as its minute ended, or at any that stood while it was done,** whichever is more. So work from before a sensor's first ever reading gets the fallback. Readings that an earlier build saved are taken to have arrived as their minute began.

### Shelters
- **Each new piece of advice replaces the crew's booking.** If every copy of the reply is lost, or a resting crew asks again and stays put, it may be in a shelter that has been given to others.
- **A crew is never split between shelters,** and a tie goes to the one that its location lists first. A new place has to last until the break ends, so a crew can get none while every shelter is still empty.
- **A crew that keeps its old place keeps the whole booking,** even a part that its new break doesn't need, and even if its new location doesn't list that shelter.
- **A place is held to the millisecond.** If `sent_at` is earlier than the server's time, the request may have been delayed, so the place, any wait and its limit of 60 seconds count from that much sooner. `minutes` leaves out the extra time.

### Recalls and copies
- **A recall is only made during a period.** A crew that's given no work has none. One whose period ends while the server is down or can't save isn't recalled afterward, and the officer's list doesn't show it.
- **A silence recalls crews however briefly it has been too long,** even if the late reading is cool.
- **A check-in from a new address doesn't bring the next repeat forward.** After a restart, the crew's first accepted request does start the repeats at once.
- **Once a save has failed, check-ins are refused until there's room** for more than a reading that recalls every crew: 8 KB, and 1,200 bytes for each crew that has been given work.
- **The rules on clocks and order come before those on copies.** A copy that's over 60 seconds old is `wrong_clock`, and one that follows a check-in is `superseded`, even if its report was recalled. So a copy's advice can be up to two minutes old, and only a new `sent_at` gets it afresh.

### Clocks
- **The server's clock decides** no-work hours, the minute that a reading belongs to, and when periods, recalls and breaks end. A handheld's decides how long its crew has worked, and which minute's heat that work had.
- **The server can't tell a wrong clock from a delay.** A slow handheld can have a minute's work weighed at the cooler minute before, and miss an hour's rest. Its crew also reaches a kept place late, and may overstay it by up to the clock's error.
- **The server follows its clock at once when that's set back,** by any amount, and doesn't move the times that it has saved.
  - A sensor that was last heard in a later minute has failed, until it reports again or the clock catches up. A good reading then clears an old fault, though its minute is earlier. One that was last heard in the present minute may be trusted for longer, by the step.
  - Work after the step counts at no less than the heat that was given while it was done, unless the server was down or couldn't save. After a step of about a minute, it may also count at the reading from just before the step, for all of that reading's minute.
  - Periods, recalls and bookings last until the clock reaches their end again, even if it had already passed it. A recall that seems to be in the future has an age of 0.
  - A device whose clock was corrected is `superseded` until it reaches its last `sent_at` again, unless that's over 60 seconds ahead.
  - If all the site's clocks are reset, exposure, bookings and past heat move with them. Until the crews have reported again, a shelter may be booked twice, and only a handheld's own activity restores its crew's exposure, perhaps at a cooler heat.

### The site file
- **Names are 1 to 32 lower-case letters, digits or hyphens.** To revoke a device's key, rename it.
- **After an edit, what was saved stays as it was, and all else goes by the new file.**
  - Past work goes by the file as it is when the work is reported, including its fallback. Taking a sensor off a location, lowering `fallback.wbgt` or raising `max_age_minutes` can make unreported work count as cooler. Adding a sensor makes earlier work count at the fallback.
  - A reading above the limit is kept as the limit of its time, so it allows work if the tables gain a row that's as hot.
  - A report with work at a lost location is refused until that work has left the moving hour, even after a recall for the loss. That recall has no failed sensors, and one for a lost task has its location's heat.
  - A crew that's renamed or removed holds its old booking until that ends. A renamed one's exposure starts again from its next report, and one that's put back still has its recall, if that stands.
  - A crew that asks again loses a place that it would have kept, if the file no longer has room for it there.
