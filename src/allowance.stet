// Counts acknowledgments, so that no mailbox gets more than the limit in any hour.

// How long after it's granted an acknowledgment may still reach the relay.
pub const max_transit = 1m

pub type Allowance {
  // When each mailbox's acknowledgments were granted. None is ever dropped for its age, since the
  // clock could be set back.
  granted: Map<Text, List<Moment>> = Map(),
}

pub fn Allowance.new() -> Allowance { Allowance {} }

pub spec fn may_arrive_in_hour(granted: Moment, start: Moment) -> Bool {
  start - granted <= max_transit and granted - start < 1h
}

// How many of the mailbox's acknowledgments could arrive in the hour from `start`.
pub spec fn Allowance.in_hour(self, mailbox: Str, start: Moment) -> Int {
  times = @granted.get(mailbox) else return 0
  times.count(time => may_arrive_in_hour(time, start))
}

pub fn Allowance.has_room(self, mailbox: Str, now: Moment, limit: Size) -> Bool {
  // There's room in every hour in which it could arrive.
  claim if result {
    every start: Moment {
      if may_arrive_in_hour(now, start) { @in_hour(mailbox, start) < limit }
    }
  }

  claim if limit > 0 and not @granted.has(mailbox) { result }

  times = @granted.get(mailbox) else return limit > 0
  times.count(time => now - time < 1h + max_transit) < limit
}

pub fn Allowance.add(edit self, mailbox: Str, now: Moment) {
  claim every other: Text {
    every start: Moment {
      @in_hour(other, start)
        == (old self).in_hour(other, start)
          + if other == mailbox and may_arrive_in_hour(now, start) { 1 } else { 0 }
    }
  }

  @granted.get_or_insert(mailbox, []).push(now)
}

// Takes back the mailbox's latest acknowledgment, which certainly wasn't sent.
pub fn Allowance.refund(edit self, mailbox: Str) { _ = @granted[mailbox].pop() }

// Many servers deliver ann+1@ and ann+2@ to Ann, and some responders change that tag each time.
pub fn mailbox_of(address: Str) -> Text {
  (local_part, some(domain)) = address.cut_last('@') else return address
  "{local_part.cut('+').0}@{domain}"
}
