// Owns all of the state. It takes in mail, hands out jobs and records how they ended, one thing at
// a time, so no two decisions can race.
import tasks
import uuid
import ./acks
import ./jobs { Event, Job, TicketJob }
import ./journal { Journal }
import ./ledger { Ledger }
import ./message { Message }
import ./outbox { Outbox }
import ./schedule { Policy, Schedule, Turn, Waiting }
import ./spool { Spool }
import ./threads { Conversation }
import ./tickets { Filed }

const scan_interval = 1s

pub unique type Desk {
  policy: Policy,
  address: Text,
  spool: Spool,
  journal: Journal,
  book: Ledger,
  schedule: Schedule,
  outbox: Outbox,
  // The files in the inbox that are in the schedule.
  scheduled: Set<Text> = Set(),
  // How many scans in a row have failed to read each file.
  unreadable: Map<Text, Size> = Map(),
  next_scan: MonotonicTime = MonotonicTime.distant_past(),
  // Whether the last scan found nothing to do, with no job under way.
  is_idle: Bool = false,
  is_stopping: Bool = false,
}

// `address` is the one that acknowledgments come from.
pub fn Desk.open(take folders: Spool, policy: Policy, address: Str, ack_limit: Size) -> Desk {
  var book = Ledger.new()
  log = Journal.open(folders.state_folder(), edit book)
  var turns = Schedule.new(policy)
  for conversation in book.unmerged() { turns.add_unmerged(conversation, Clock.monotonic()) }

  var to_send = Outbox.new(ack_limit, policy.attempts)
  for id, _ in book.owed_acks { to_send.add(id) }
  Desk { policy, address, spool: folders, journal: log, book, schedule: turns, outbox: to_send }
}

pub fn Desk.is_done(self, drains: Bool) -> Bool {
  if @is_stopping {
    not @schedule.is_running() and not @outbox.is_sending
  } else {
    drains and @is_idle
  }
}

// When there may be more jobs, if no event comes first.
pub fn Desk.next_wake(self) -> MonotonicTime {
  if @is_stopping { return MonotonicTime.distant_future() }
  var wake = @next_scan
  for time in [@schedule.next_time(), @outbox.next_time()] { wake = min(wake, time else wake) }
  wake
}

// Returns the jobs that can start now. What they depend on is on disk by then.
pub fn Desk.start_jobs(edit self) -> List<Job> {
  if @is_stopping { return [] }
  var started = List<Job>()
  if Clock.monotonic() >= @next_scan { @scan() }
  while @schedule.start(@book, Clock.monotonic()) is some(turn) {
    if @prepare(turn) is some(job) { started.push(:ticket(job)) }
  }

  if @outbox.start(edit @book) is some(granted) { started.push(:ack(granted)) }
  @journal.save(edit @book)
  started
}

fn Desk.scan(edit self) {
  unreadable = replace(edit @unreadable, Map())
  for file in @spool.list() {
    if @scheduled.has(file) { continue }
    mail = @spool.read(file) catch e {
      match e {
        // Parsing it again would only hold everyone up again.
        tasks.StopReport(stop) => @set_aside(file, "{stop}")
        else => @record_unreadable(file, (unreadable.get(file) else 0) + 1, "{e}")
      }

      continue
    }

    envelope = (mail else continue).envelope
    @schedule.add(@book.admit(envelope), Waiting { file, envelope, arrived: Clock.monotonic() })
    @scheduled.add(file)
  }

  @is_idle = @schedule.is_finished() and @outbox.is_finished() and @unreadable.is_empty()
  @next_scan = Clock.monotonic() + scan_interval
}

fn Desk.record_unreadable(edit self, file: Str, failures: Size, reason: LogLine) {
  if failures < @policy.attempts { @unreadable[file] = failures } else { @set_aside(file, reason) }
}

// A backlog can be large, so a message's text is only in memory during its turn.
fn Desk.prepare(edit self, turn: Turn) -> TicketJob? {
  waiting = turn.message else return TicketJob {
    turn,
    reserved: @book.tickets_of(turn.conversation),
    mail: none,
    is_last_attempt: false,
  }

  Waiting { file, envelope, .. } = waiting
  if @book.has_delivered(envelope) {
    Log.line("{file}: is on its ticket already")
    @spool.archive(file, envelope)
  } else if @spool.read_again(file, envelope) is some(mail) {
    reserved = @book.reserve(turn.conversation, envelope)
    return TicketJob { turn, reserved, mail, is_last_attempt: @policy.is_last_attempt(waiting) }
  }

  @finish(turn)
  none
}

pub fn Desk.handle(edit self, event: Event) {
  match event {
    :ticket(job, :filed(filed)) => @record_success(job, filed)
    :ticket(job, :failed(reason)) => @record_failure(job.turn, reason)
    :ticket(job, :outage(reason, pause)) => {
      Log.line("the ticket system is unavailable, so waiting {pause}: {reason}")
      @schedule.pause(@book, job.turn, Clock.monotonic(), pause)
    }
    :ack(ack, sent) => @outbox.finish(edit @book, ack, sent)
    :stop => @is_stopping = true
  }

  @journal.save(edit @book)
}

fn Desk.record_success(edit self, job: TicketJob, filed: Filed) {
  @book.note_united(job.turn.conversation, job.reserved)
  for ticket in filed.merged { Log.line("merged ticket {ticket} into {filed.ticket}") }
  if job.turn.message is some(waiting) and job.mail is some(mail) {
    @record_delivery(job.turn.conversation, waiting.file, mail, filed)
  }

  @finish(job.turn)
}

fn Desk.record_delivery(
  edit self,
  conversation: Conversation,
  file: Str,
  mail: Message,
  filed: Filed,
) {
  // The file leaves the inbox only once the journal has its delivery.
  claim before Spool.archive(_, _, _) { Journal.save returned _ }

  is_new = not @book.has_mail(conversation)
  @book.note_delivered(conversation, mail.envelope)
  if is_new { @acknowledge(mail, filed.ticket) }
  @journal.save(edit @book)
  @spool.archive(file, mail.envelope)

  action: LogLine = if filed.was_reopened {
    "reopened"
  } else if is_new {
    "opened"
  } else {
    "extended"
  }

  Log.line("{file}: {action} ticket {filed.ticket}")
}

fn Desk.acknowledge(edit self, opener: Message, ticket: Str) {
  ack = acks.ack_for(opener, ticket, @address, uuid.v4(Random.bytes(16)).text()) else return
  @book.owe_ack(ack)
  @outbox.add(ack.id)
}

fn Desk.record_failure(edit self, turn: Turn, reason: LogLine) {
  will_retry = @schedule.retry(@book, turn, Clock.monotonic())
  waiting = turn.message else return Log.line("a merge will be tried again: {reason}")
  Waiting { file, envelope, .. } = waiting
  if will_retry { return Log.line("{file}: will be tried again: {reason}") }

  // The links that this message made are on disk already, so any merge is still owed.
  if @spool.read_again(file, envelope) is not none { @set_aside(file, reason) }
  @scheduled.swap_remove(file)
}

fn Desk.set_aside(self, file: Str, reason: LogLine) {
  @spool.set_aside(file, reason)
  Log.line("{file}: set aside: {reason}")
}

fn Desk.finish(edit self, turn: Turn) {
  @schedule.finish(@book, turn, Clock.monotonic())
  if turn.message is some(waiting) { @scheduled.swap_remove(waiting.file) }
}
