# For makers of handhelds and sensors

This page describes the server's protocol. [device.py](device.py) is a working example of it, and [SAFETY-OFFICER.md](SAFETY-OFFICER.md) says how advice and recalls are decided.

## What a handheld must do
- **Never take a refusal, silence or `no_recall` as permission to work.** Only advice gives that.
- **Check in every 30 seconds while the crew works,** and listen in between. Otherwise a recall can't reach the handheld once its address has changed or the server has restarted. Begin only once the advice has come, since a check-in supersedes any more copies of the report.
- **On a recall, stop the crew, and report again.** A recall can arrive before the advice that it takes back, which must then be ignored.
- **Treat a refused check-in as a recall.** That goes for any `error`, and for any check-in of the period, however late its refusal comes. A server that can't save can't make recalls, so it refuses every new check-in as `unavailable`. The refusal of a late copy of the report stops nobody. Tell the two apart by which request the reply is signed for.

**A server that's down can't stop anyone,** and nor can one that's out of reach. A check-in then gets no reply, and the example handheld goes on waiting.

## Datagrams
A request is one UDP datagram, `SIGNATURE ROLE NAME JSON`, where the role is `sensor`, `crew` or `officer`. The reply is `SIGNATURE JSON`. Nothing is encrypted. Signatures and keys are HMAC-SHA-256 in lower-case hex, and a key is used as that text.

| | Is the HMAC of | Under |
|-|-|-|
| A device's key | `ROLE NAME` | SITE_KEY |
| A request's signature | `ROLE NAME JSON` | the device's key |
| A reply's signature | the request's signature, a space, and the reply's JSON | the device's key |

A datagram that isn't properly signed gets no reply and changes nothing, even if its only flaw is an upper-case letter in the signature.

Every request has `sent_at`, an RFC 3339 time within 60 seconds of the server's clock, and no earlier than the device's last. Up to 64 may share a time. **A device whose clock has been far ahead [needs a new name](SAFETY-OFFICER.md#warnings).**

If no reply comes, send the same datagram again. A copy of the device's latest request changes nothing:
- A copy of a report gets the same advice, or its recall if the crew has been recalled.
- A copy of a reading gets the same reply, except that it's judged by the present `coolest_credible_wbgt`.
- A copy of a check-in or an officer's request is answered as things now stand.

A refusal has the `status` `refused`, a `detail`, and an `error`: `malformed`, `wrong_clock`, `superseded`, `bad_activity`, `unknown_location`, `unknown_task` or `unavailable`.

## A sensor
A sensor sends `wbgt`, and **must send null for a fault.** A bare NaN isn't JSON, so it's refused as `malformed` and counts as silence: the last reading is trusted until `max_age_minutes` have passed. The reply's `status` is `recorded`, and `as_fault` says how the reading was taken.

## A handheld
### Reports
A handheld sends the `location` and `task` that the crew is on or about to begin, its number of `workers`, the `days_in_heat` of its least accustomed worker, and its `activity`. That's a list of spells in order, going back at least an hour. Each has the time that it runs `from`, a `task` and a `location`, and lasts until the next. Time off is the task `rest`, which needs no location.

The reply's `status` is `advice`:

| Field | Meaning |
|-|-|
| `work_minutes`, `rest_minutes` | Work for at most this long, and then rest for this long. Count the work from `sent_at`, so that a late reply can't stretch it. Ask again before starting work after the rest. |
| `reason` | `exposure`, `too_hot`, `no_work_hours`, or `no_break_due` if the crew may work the whole hour and then ask again. |
| `shelter` | Its `name`, and how many whole `minutes` of the break the place covers. If the place begins after the work ends, it also has `wait_seconds`, the time between them, rounded up. With no work to do, count that from the reply. The wait is part of the rest. `shelter` is left out if no break is due or nowhere has room. The rest is still required. |
| `wbgt`, `failed_sensors` | The heat that was used, and the nearby sensors that have failed. A reading above `hottest_credible_wbgt` shows as that limit. With no limit, a number that's too large to hold shows as 922337203685477580.7. |
| `exposure_percent` | How much of the moving hour is used, rounded up. It's over 100 just when the crew has overrun, or has worked where the tables allow none. Such forbidden work shows as 100 for each minute, by its real length, and keeps the total at 101 or more until the last of it has left the hour. |

### Recalls
A recall has the `status` `recall`. Its `wbgt` and `failed_sensors` are from when it was made, and a lost location's `wbgt` is the fallback's.

While it stands and the crew's period lasts, it's sent unasked, at once and then every 5 seconds. It's then signed as a reply to the recalled report, so **a handheld has to keep that report's signature.** It goes to the address of the crew's latest accepted request, which a copy never changes. After a restart, sending waits for the crew's next accepted request.

### Check-ins
A check-in has just `sent_at` and `"check_in": true`, and any other field is `malformed`. The reply is the recall if one stands, and otherwise `{"status": "no_recall"}`.

## An officer
An officer sends `sent_at` and an optional `skip`, a whole number from 0. Any other field is `malformed`. The reply lists the recalls that stand:
```json
{"status": "recalls", "total": 1, "crews": [{"crew": "steel-1", "location": "deck", "workers": 8, "seconds": 900}]}
```
`seconds` is the recall's age, rounded down. The oldest comes first, with ties by name. `crews` leaves out the first `skip` and holds at most 8, and `total` counts them all. A crew that the site file has lost is left out.
