# Notes

## Open questions
The spec is a brief, so these are decisions that the safety officer should confirm.

- **How is mixed work weighted?** A minute of work uses 1/n of the moving hour, where n is the table's minutes per hour for that heat and workload. So an hour of unrestricted work also uses the whole hour, and a crew has to rest before it moves on to restricted work.
- **What do the earlier hours of activity count for?** Nothing. They're accepted, but the spec only weights a moving hour.
- **What if a sensor's last reading was hotter than the fallback?** That reading stands until the sensor reports again, however long that takes. Otherwise a failure could lengthen a working period.
- **Which sensors are nearby, and which shelter is nearest?** The site file says, for each location. Straight lines mislead on a tower, where a basement can be a few metres from an open deck.
- **Can a foreman take back work that was reported by mistake?** No. It counts until it has left the moving hour.

## Rules that must always hold
1. Hotter conditions, heavier work or a newcomer never give my crew a longer working period.
2. We're never told to work more than the tables allow in any hour.
3. Changing location never erases the exposure that we've built up, and nor does a later report or a restart.
4. We're never told to work in no-work hours.
5. If a sensor near us has failed, we get the cautious fallback, or something stricter.
6. We're sent to the nearest shelter that has room for all of us, and never to one that's full.
7. Nobody can pass off a reading or a report as another device's.
