// Decides when each acknowledgment is sent. They go one at a time, so a refund is always of the
// latest grant, and none is dropped because of another that then isn't sent.
import ./acks { Ack, Sent }
import ./agenda { Agenda }
import ./allowance
import ./ledger { Ledger }

// An acknowledgment that has been counted against its limit, and has until `deadline` to be sent.
pub data Granted { ack: Ack, deadline: MonotonicTime }

// This leaves the rest of the transit time for the relay to act on what it was sent.
const send_time = allowance.max_transit / 2
const retry_delay = 1m

pub type Outbox {
  limit: Size,
  attempts: Int,
  // The ids of the acknowledgments to send.
  agenda: Agenda<Text> = Agenda.new(),
  deferrals: Map<Text, Int> = Map(),
  paused_until: MonotonicTime = MonotonicTime.distant_past(),
  pub readonly is_sending: Bool = false,
}

pub fn Outbox.new(limit: Size, attempts: Int) -> Outbox { Outbox { limit, attempts } }
pub fn Outbox.add(edit self, id: Str) { @agenda.add(id, Clock.monotonic()) }
pub fn Outbox.is_finished(self) -> Bool { not @is_sending and @agenda.next_time() is none }

pub fn Outbox.next_time(self) -> MonotonicTime? {
  if @is_sending { none } else { max(try @agenda.next_time(), @paused_until) }
}

pub fn Outbox.start(edit self, edit book: Ledger) -> Granted? {
  claim if result is some(granted) {
    any Ledger.grant_ack(_, ack, _, limit) returned true { ack == granted.ack and limit == @limit }
  }

  now = Clock.monotonic()
  if @is_sending or now < @paused_until { return none }
  while @agenda.pop_due(now) is some(id) {
    ack = book.owed_acks.get(id) else panic("only an acknowledgment that's owed is in the agenda")
    if book.grant_ack(ack, Clock.now(), @limit) {
      @is_sending = true
      return Granted { ack, deadline: now + send_time }
    }

    @deferrals.swap_remove(id)
    Log.line("ticket {ack.ticket}: not acknowledged: {ack.to} is at the hourly limit")
  }

  none
}

pub fn Outbox.finish(edit self, edit book: Ledger, ack: Ack, sent: Sent) {
  @is_sending = false
  var deferrals = @deferrals.swap_remove(ack.id) else 0
  match sent {
    :accepted => Log.line("ticket {ack.ticket}: acknowledged to {ack.to}")
    :unknown => Log.line("ticket {ack.ticket}: perhaps acknowledged: the relay didn't confirm it")
    :rejected(reason) => Log.line("ticket {ack.ticket}: not acknowledged: {reason}")
    :deferred(reason, is_outage) => {
      retry_at = Clock.monotonic() + retry_delay
      if is_outage { @paused_until = retry_at } else { deferrals += 1 }
      if deferrals >= @attempts {
        return Log.line("ticket {ack.ticket}: not acknowledged: {reason}")
      }

      Log.line("ticket {ack.ticket}: will be acknowledged later: {reason}")
      book.refund_ack(ack)
      @deferrals[ack.id] = deferrals
      @agenda.add(ack.id, retry_at)
    }
  }
}
