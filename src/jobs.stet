// The slow work, which waits for other systems. Several jobs run at once, and share no state.
import ./message { Message }
import ./schedule { Turn }
import ./tickets { Filed, Reserved, TicketSystem }

pub data Job { turn: Turn, reserved: List<Reserved>, mail: Message?, is_last_attempt: Bool }

pub type Outcome = filed(Filed) | failed(reason: LogLine) | outage(reason: LogLine, pause: Duration)

pub data Event { job: Job, outcome: Outcome }

pub fn perform(system: TicketSystem, take job: Job) -> Event {
  // An outage can end between a failed call and the check that follows it. So before a message is
  // given up, the ticket system has to have been well beforehand too.
  if job.is_last_attempt {
    system.check_health() catch e {
      return Event { job, outcome: :outage("{e}", tickets.pause_after(e)) }
    }
  }

  outcome = Outcome.filed(file(system, job)) catch e {
    if system.outage(e) is some(pause) { :outage("{e}", pause) } else { :failed("{e}") }
  }

  Event { job, outcome }
}

fn file(system: TicketSystem, job: Job) -> Filed {
  mail = job.mail else return system.unite(job.reserved, subject: "")
  system.deliver(job.reserved, mail)
}
