// The slow work, which waits for other systems. Several jobs run at once, and share no state.
import ./acks { Ack, Mailer, Sent }
import ./message { Message }
import ./outbox { Granted }
import ./schedule { Turn }
import ./tickets { Filed, Reserved, TicketSystem }

pub data Services { system: TicketSystem, mailer: Mailer }

pub type Job = ticket(TicketJob) | ack(Granted)
pub data TicketJob { turn: Turn, reserved: List<Reserved>, mail: Message?, is_last_attempt: Bool }

pub type Event = ticket(TicketJob, Outcome) | ack(Ack, Sent) | stop
pub type Outcome = filed(Filed) | failed(reason: LogLine) | outage(reason: LogLine, pause: Duration)

pub fn perform(services: Services, take job: Job) -> Event {
  match take job {
    :ticket(work) => {
      outcome = attempt(services.system, work)
      :ticket(work, outcome)
    }
    :ack(granted) => :ack(granted.ack, services.mailer.send(granted.ack, granted.deadline))
  }
}

fn attempt(system: TicketSystem, job: TicketJob) -> Outcome {
  // An outage can end between a failed call and the check that follows it. So before a message is
  // given up, the ticket system has to have been well beforehand too.
  if job.is_last_attempt {
    system.check_health() catch e { return :outage("{e}", tickets.pause_after(e)) }
  }

  Outcome.filed(file(system, job)) catch e {
    if system.outage(e) is some(pause) { :outage("{e}", pause) } else { :failed("{e}") }
  }
}

fn file(system: TicketSystem, job: TicketJob) -> Filed {
  mail = job.mail else return system.unite(job.reserved, subject: "")
  system.deliver(job.reserved, mail)
}
