# For the safety officer

You decide everything that the server advises, through one site file. This page describes that file, how the advice follows from it, and what to watch for.

## The site file
**The numbers in [site.json](site.json) are only an example, and aren't safety guidance.**

| Field | Meaning |
|-|-|
| `tables.rows` | The minutes of work per hour up to each WBGT (wet-bulb globe temperature, °C), for `light`, `moderate`, `heavy` and `very_heavy` work. Above the last row, nobody works. |
| `tables.days_to_acclimatize` | A crew gets the `newcomers` columns if any worker has had fewer days in the heat. |
| `tables.fallback` | When a sensor has failed, and what it then counts as. See [Failed sensors](#failed-sensors). |
| `no_work_hours` | The site's offset from UTC, and the daily periods with no work. One without `first_day` and `last_day` applies all year. |
| `tasks` | Each task's workload. |
| `crews`, `sensors`, `officers` | The devices that may send requests. `officers` may be left out, as it is in site.json. |
| `shelter_capacity` | How many workers each shelter holds. |
| `locations` | Each one's sensors (1 to 24), of which the hottest counts, and the walk to each shelter within reach. |

The file is read at startup. The server won't start, and exits with code 2, unless:
- the tables never allow more for harder conditions
- `fallback.wbgt` is above the first row's `up_to_wbgt`, and no lower than `coolest_credible_wbgt`
- `hottest_credible_wbgt`, if it's given, is above every row's `up_to_wbgt`, and no lower than `fallback.wbgt`.

## Warnings
- **A server that's down or out of reach can't stop anyone.** One that's running but can't save stops each crew at its next check-in.
- **Change shelters, a location's sensors or the fallback between shifts.** Crews aren't told when a shelter shrinks, and one that's renamed can be booked twice. Work that hasn't been reported yet goes by the new sensors and fallback, so it can count as cooler or hotter than it was.
- **Give a device a new name if its clock has been far ahead.** Anyone who overheard its refused requests can send them again when their time comes, and shut out its real ones. A new name has a new key, so they're no longer accepted.
- **Leave the environment variable STET_UNKNOWN_KEYS unset.** It can let a misspelled field through, and a misspelled `first_day` or `last_day` changes the no-work season.

## How the advice is worked out
Where the tables allow n minutes an hour, a minute of work uses 1/n of the moving hour. Work is weighed by its real length, to the millisecond, and by the heat at that place and time. However late it's reported, that's no less than the heat that the server would have given while it was done.

A crew gets the most whole minutes, up to an hour, for which no 60 minutes that end during them add up to more than 1, and no-work hours don't begin. It then rests until it could work the table's full period, and until no-work hours are over.

A shelter has room if the whole crew fits from at most 60 seconds after its break begins until the break ends, for at least a minute. The nearest with room wins, with or without a wait, and the place is booked from the earliest such instant. If nowhere has room, a crew keeps a place that it already holds for all its workers, if that covers at least a minute of the new break, however late it begins.

## Recalls
A crew's period lasts `work_minutes` from when its latest report first arrived. The crew is recalled if, during it, the tables come to allow fewer minutes an hour than its advice was based on, for that report's location, task and `days_in_heat`. No-work hours allow none, and nor does a location or a task that the site file has lost. Advice that was saved by a build without recalls is never recalled.

A reading or a fault recalls crews before it's confirmed. A sensor's silence, or a restart with a changed site file, does so within a second.

A recall stands until the crew's next report is accepted, or until an hour after its period ends. To see the recalls that stand, list a name under `officers`, and send [an officer's request](PROTOCOL.md#an-officer).

## Failed sensors
A sensor has failed if it reports a fault, reads below `coolest_credible_wbgt`, or is silent for over `max_age_minutes`. **Allow longer than the gap between its readings.** It then counts as `fallback.wbgt`, or as its last reading if that was hotter.

`hottest_credible_wbgt` is the limit on readings. One that's above it, once it's rounded up to a tenth, is a fault until the sensor sends a good one in a later minute. **It counts as the limit, so nobody works near that sensor.** With just the fallback, a hotter reading would let a crew work longer. Adding, changing or removing the limit affects only the readings that arrive afterward.

If you leave the limit out, a number that's too large to hold (over about 9.2e17) is still such a fault. It counts as the largest that can be held, 922337203685477580.7.

### Reopening a location whose sensor died on a hot reading
That reading stands until the sensor sends a good one, and so does the limit after a reading above it. Waiting, a fault and a restart don't clear it. Once you've checked the heat there, do one of these:
- Repair or replace the sensor, with the same name and key. Its first good reading in a later minute clears the old one. You can also send a reading that was measured by hand, with device.py and that key. The fallback applies once that's older than `max_age_minutes`.
- Give the sensor a new name in the site file, or take it off the location's list if another is left, and restart. A new name needs a new key, and counts as the fallback until it reports.

Work that was already reported in that heat still counts until it has left the moving hour.
