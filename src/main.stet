// threader SPOOL --from ADDRESS [options]
//
// Turns the mail that arrives in SPOOL/new into tickets, in the system at TICKETS_URL, and
// acknowledges new ones through the mail relay at SMTP.
import cli
import io
import smtp
import sockets
import web
import ./acks { Mailer }
import ./desk { Desk }
import ./jobs { Services }
import ./schedule { Policy }
import ./spool { Spool }
import ./tickets { TicketSystem }
import ./worker

// Turns the mail that arrives in SPOOL/new into tickets.
data Options {
  spool: cli.File,
  from: Text,                // the address that acknowledgments come from
  ack_limit: Size = 3,       // the most acknowledgments that a sender gets in an hour
  jobs: Jobs = 8,            // how many conversations to work on at once
  hold: Delay = 30s,         // how long a reply waits for its parent
  attempts: Attempts = 5,    // how many failures set a message aside
  retry_delay: Delay = 10s,  // the wait after a message's first failure, which then doubles
  drain: Bool,               // stop when there's nothing left to do
}

Options is cli.Cli { spool as "SPOOL", from as "--from ADDRESS" }

// Each job has a task and a connection of its own.
type Jobs = Int where 1 <= it <= 256
type Attempts = Int where it >= 1
type Delay = Duration where it >= 0s

// How long the jobs that are under way have to finish, after a signal.
const grace = 1m

fn run(options: Options, services: Services) -> u8 {
  top = options.spool.path()
  folders = Spool.create(top)
  _lock = io.lock("{top}/", 0s) catch io.Error { reason: :busy, .. } {
    return io.report(1, "threader: another worker is using {top.display()}")
  }

  policy = Policy {
    max_running: options.jobs,
    hold: options.hold,
    attempts: options.attempts,
    retry_delay: options.retry_delay,
  }

  var state = Desk.open(folders, policy, options.from, options.ack_limit)
  worker.run(edit state, services, options.jobs, options.drain)
  0
}

fn main() -> u8 {
  options = cli.read<Options>("threader") catch e { return cli.report(e) }
  from = smtp.Address.parse(options.from)
    else return cli.report(cli.invalid("threader", "--from isn't a mail address"))

  services = (Services {
    system: TicketSystem.new(web.from_env(url: "TICKETS_URL", bearer: "TICKETS_TOKEN")),
    mailer: Mailer.from_env(from),
  }) catch e {
    return io.report(2, "threader: {e}")
  }

  (exit_code, received) = sockets.until_signal([:int, :term, :hup], grace, () => {
    run(options, services) catch e { io.report(1, "threader: {e}") }
  })

  if received is some(signal) { Signals.exit_with_signal(signal) }
  exit_code
}
