# Notes

## Decisions
The owner has settled these.

- **Mixed work.** A minute of work uses 1/n of the moving hour, where n is the table's minutes per hour for that heat and workload. So an hour of unrestricted work also uses the whole hour, and a crew has to rest before it moves on to restricted work.
- **Earlier hours of activity** are accepted, and count for nothing.
- **A last reading that's hotter than the fallback** stands until the sensor reports again, however long that takes. Otherwise a failure could lengthen a working period.
- **The site file says which sensors are nearby, and which shelter is nearest,** for each location. Straight lines mislead on a tower, where a basement can be a few metres from an open deck.
- **Work that was reported by mistake** can't be taken back. It counts until it has left the moving hour.
- **A crew keeps a place in a shelter that its new location doesn't list,** if nowhere else has room. It keeps the whole booking, even a part that its new break doesn't need.
- **Lost replies.** A crew's old place isn't held until it has the new advice. If every copy of a reply is lost, or a resting crew asks again and stays put, it may be in a shelter that has been given to others.
- **A device's clock may be 60 seconds out.** The server can't tell a wrong clock from a delay. A slow handheld can have a minute's work at 34 °C weighted by the 24 °C of the minute before, and miss an hour's rest. A fast one whose request is delayed can bring its crew to a full shelter early.
- **Clock resets.** Exposure and bookings are kept by clock time, so they move if all the site's clocks are reset. Until the crews have reported again, a shelter may be booked twice, and only a handheld's own activity restores its crew's exposure. Past heat moves too, so work from before the reset may then count as cooler than it was.
- **Advised work counts at its own strain.** The two cautions about a minute on the clock apply only to reported work. So a crew that resumes, or changes its task, partway through such a minute can keep to its advice and still show over 100% when it next asks. Its real work is within the tables.
- **A kept place's `minutes` don't allow for a slow handheld.** A wait counts from `sent_at`, so that a delayed crew is never early. If the handheld was slow instead, its crew arrives late, and may overstay a place that ends before its break does, by up to the clock's error.
- **A copy of a recalled report can still be refused.** The rules on clocks and order come first, so a copy that's over 60 seconds old is `wrong_clock`, and one that follows a check-in is `superseded`. The crew can still get its recall by checking in.
- **A recall is only made during the period.** A crew whose period ends while the server is down, or can't save, isn't recalled afterward, and the officer's list doesn't show it.
- **A reading above the limit shuts its location.** It counts as the limit, and not as the fallback, which would break rule 1.
- **It's kept as that limit,** so it allows work if the tables later gain a row that's as hot.
- **A reading that's refused counts as silence,** and not as a fault, however hot it is. That includes `wrong_clock`, and `superseded` just after a sensor's clock has been corrected.
- **A request that was refused as too early isn't remembered.** A stranger can send it again when its time comes, and so supersede the device's real ones.
- **A fault counts for the whole of its minute,** so it can cost an hour's rest for a crew that stopped at once.
- **Past work goes by the site file as it is when the work is reported,** including its fallback. Taking a sensor off a location erases its heat from unreported work, and adding one makes earlier work count at the fallback. Lowering `fallback.wbgt` or raising `max_age_minutes` lets unreported work during a failure count as cooler.
- **A report's `days_in_heat` applies to its whole hour,** so a newcomer's arrival can make earlier work count as forbidden.
- **A report with work at a lost location is refused,** even after a recall for that, until the work has left the moving hour.
- **A new place has to last until the break ends,** and a recalled crew keeps its booking. So a crew can get no shelter while every one is still empty.
- **Nobody is told when a shelter shrinks,** until they report again.
- **Bookings go by names.** A renamed shelter can be booked twice, and a crew that's renamed or removed holds its old booking until that ends.
- **A copy of a reading is judged by the present `coolest_credible_wbgt`,** so its `as_fault` can differ from the first reply's.

## Rules that must always hold
1. Hotter conditions, heavier work or a newcomer never give my crew a longer working period. Nor does a hotter reading, however large the number is.
2. We're never told to work more than the tables allow in any hour.
3. Changing location never erases the exposure that we've built up, and nor does a later report or a restart.
4. We're never told to work in no-work hours.
5. If a sensor near us has failed, we get the cautious fallback, or something stricter.
6. We're sent to the nearest shelter that has room for all of us, and never to one that's full. No shelter is booked beyond its capacity at any instant.
7. Nobody can pass off a request as another device's.
8. If we're rested and keep to our advice in steady heat, asking again costs us less than a minute of our period.
9. We're recalled if the tables come to allow us less during our period, and never otherwise.
10. Only our own new report ends a recall early. Cooling, a copy, a check-in, a refused report or a restart doesn't.
11. A recall, a check-in or an officer's request never changes our exposure or our place in a shelter.
12. A sensor near us that reads above the limit, or sends a number that's too large to hold, is named as failed, until it sends a good reading in a later minute.
13. If our check-in is refused, we're told to stop. While the server can't save, a new check-in never gets `no_recall`.
14. Reporting late never makes our work count as cooler than it was while we did it.

## Other rules that a user would notice
- The server goes by what a foreman reports. It doesn't assume that a crew worked the minutes that it was offered.
- The server's clock decides no-work hours, the 60 seconds allowed for `sent_at`, the minute that a reading belongs to, and when a break ends. It's followed at once when it's set back, by any amount. A handheld's decides how long its crew has worked, and which minute's heat that work had.
- Times that were saved before the clock was set back aren't moved, so what depends on them lags by the step. Periods, recalls and bookings end that much later, and so may trust in a sensor that was last heard in the present minute. A device whose clock was corrected too is `superseded` until it reaches its last `sent_at` again, unless that's over 60 seconds ahead.
- A sensor's silence is counted from when its last reading arrived. With a `max_age_minutes` of 5, a reading at 09:00:20 is trusted until 09:05:20.
- Past work counts at its minute's hottest reading, and at the fallback if the sensor had failed by that minute's end. It also counts at any heat that stood while it was done, before the minute's first reading arrived. So work from before a sensor's first ever reading gets the fallback. Readings that an earlier build saved are taken to have arrived as their minute began.
- After the clock is set back, work counts at no less than the heat that was given while it was done, unless the server was down or couldn't save. After a step of about a minute, it may also count at the reading from just before the step, for the whole of that reading's minute.
- The moving hour ends at `sent_at`. Reported work in one minute on the clock counts as the hardest work in that minute, and a pause between two spells within it counts as work.
- A rest counts the same wherever it's taken. The walk to the shelter isn't counted as work.
- Work where the tables allow none, however brief, stops a crew until it has left the moving hour.
- A crew that has overrun the moving hour doesn't start again until the whole of its last 60 minutes is within it.
- When it's too hot to work, the rest is 60 minutes. A crew can ask again sooner, and may work if it has cooled.
- A crew that asks partway through a rest may be offered a shorter period, if the moving hour has room for one.
- No rest is longer than a day. If no-work hours go on, the crew is told so when it asks again.
- A season with only a `first_day` runs to 31 December, and one with only a `last_day` from 1 January.
- No-work hours that run past midnight belong to the season of the day that they began on. The offset from UTC is fixed, with no daylight saving.
- A reading is rounded up to a tenth of a degree. Within a minute, a sensor's hottest reading counts, and any fault does too.
- A reading above the limit is kept as the limit of that time. Changing or removing the limit later doesn't alter it, or the reply to a copy of it.
- Tables with no rows allow no work at all, so their fallback has no first row to be above.
- A sensor that has never reported has failed. So has one whose last report is in a later minute than the server's clock, after that has been set back, until it reports again or the clock catches up.
- A copy of a report gets the first one's advice unless the crew has been recalled, even if the heat has changed in between. Advice can be two minutes old that way, and a report with a new `sent_at` gets it afresh.
- Once a save has failed, check-ins are refused until there's room for more than a reading that recalls every crew: 8 KB, and 1,200 bytes for each crew that has been given work. A reading that was refused isn't recorded afterward.
- A crew that's given no work has no period, so it's never recalled.
- A sensor's silence recalls crews however briefly it has been too long, even if the late reading is cool.
- A recall for a lost location has no failed sensors. One for a lost task has its location's heat.
- A check-in from a new address doesn't bring the next repeat forward. After a restart, the crew's first accepted request does start the repeats at once.
- Periods and recalls go by the server's clock. If that's set back, they last until it reaches their end again, even if it had already passed it, and a recall that now seems to be in the future has an age of 0.
- A crew that's taken out of the site file and put back still has its recall, if that stands.
- Each new piece of advice replaces the crew's booking. A crew is never split between shelters, and a tie goes to the shelter that its location lists first.
- A place is held to the millisecond. If `sent_at` is earlier than the server's time, it's held from that much sooner, since the request may have been delayed. A wait, and its limit of 60 seconds, count from that sooner time too. `minutes` leaves out the extra time.
- A crew loses a place that it would have kept if the site file no longer has room for it there.
- Names are 1 to 32 lower-case letters, digits or hyphens. To revoke a device's key, rename it in the site file. A renamed crew's exposure starts again from its next report.
