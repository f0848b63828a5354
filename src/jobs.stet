// The slow work, which waits for other systems. Several jobs run at once, and share no state.
import ./message { Message }
import ./schedule { Turn }
import ./tickets { Filed, Reserved, TicketSystem }

pub data Job { turn: Turn, reserved: List<Reserved>, mail: Message }

pub type Event = filed(Job, Filed) | failed(Job, reason: Text)

pub fn perform(system: TicketSystem, take job: Job) -> Event {
  filed = system.deliver(job.reserved, job.mail) catch e {
    return :failed(job, e.operator_message())
  }

  :filed(job, filed)
}
