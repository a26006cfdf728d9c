// Tells a fresh request from a copy, and refuses one that's stale or out of order.
part of state

// How many of a device's requests may share a `sent_at`. That's over one a second, even if its
// clock only counts minutes.
const max_ties = 64

pub type Admission = fresh | repeat

// Refuses a request that's stale, or older than one that its device has already had accepted. The
// latest may be repeated, since its reply may have been lost, but it mustn't be acted on again.
pub fn State.admit(
  edit self,
  role: Role,
  name: Name,
  mac: Mac,
  sent_at: Moment,
  now: Moment,
) -> Admission fails Refusal {
  spec latest = (old @last_sent_at).row((role.name, name)) else sent_at
  spec tied = (old self).accepted_at(role, name, sent_at)
  claim succeeds
    == (now - 60s <= sent_at <= now + 60s
      and (sent_at >= latest or latest > now + 60s)
      and (tied.last() == mac or (not tied.has(mac) and tied.size < 64)))

  // A request is only fresh once, and nothing else changes anything.
  claim if succeeds { (result is :fresh) == not tied.has(mac) }
  claim if succeeds and result is :fresh {
    @last_sent_at.row((role.name, name)) == sent_at
      and @accepted_at(role, name, sent_at) == tied + [mac]
  } else {
    identical(self, old self)
  }

  claim @last_sent_at.differs_only_at(old @last_sent_at, (role.name, name))
    and @last_macs.differs_only_at(old @last_macs, (role.name, name))
  claim identical(self, State { ..old self, last_sent_at: @last_sent_at, last_macs: @last_macs })

  if not (now - max_clock_error <= sent_at <= now + max_clock_error) {
    fail Refusal { error: :wrong_clock, detail: "the server's time is {now}" }
  }

  macs = @accepted_at(role, name, sent_at)
  if macs.last() == mac { return :repeat }

  // A time far in the future was saved before the clock was set back. It mustn't lock a device out.
  last = @last_sent_at.get((role.name, name)) else sent_at
  if sent_at < last <= now + max_clock_error or macs.has(mac) {
    fail Refusal { error: :superseded, detail: "a later request has been answered" }
  }

  if macs.size >= max_ties {
    fail Refusal { error: :superseded, detail: "too many requests have that sent_at" }
  }

  @last_sent_at.put((role.name, name), sent_at)
  @last_macs.put((role.name, name), macs + [mac])
  :fresh
}

// The device's accepted requests that were sent at this time, in order, if it's the latest time.
fn State.accepted_at(self, role: Role, name: Name, sent_at: Moment) -> List<Mac> {
  if @last_sent_at.get((role.name, name)) != sent_at { return [] }
  @last_macs.get((role.name, name)) else []
}
