// Owns all of the state. It takes in mail, hands out jobs and records how they ended, one thing at
// a time, so no two decisions can race.
import error
import ./jobs { Event, Job }
import ./journal { Journal }
import ./ledger { Ledger }
import ./schedule { Policy, Schedule, Turn, Waiting }
import ./spool { Spool }
import ./tickets { Filed }

const scan_interval = 1s

pub unique type Desk {
  spool: Spool,
  journal: Journal,
  book: Ledger,
  schedule: Schedule,
  // The files in the inbox that are in the schedule.
  scheduled: Set<Text> = Set(),
  next_scan: MonotonicTime = MonotonicTime.distant_past(),
  // Whether the last scan found nothing to do, with no job under way.
  pub readonly is_idle: Bool = false,
}

pub fn Desk.open(take folders: Spool, policy: Policy) -> Desk {
  var book = Ledger.new()
  log = Journal.open(folders.state_folder(), edit book)
  Desk { spool: folders, journal: log, book, schedule: Schedule.new(policy) }
}

pub fn Desk.is_running(self) -> Bool { @schedule.is_running() }

// When there may be more jobs, if no event comes first.
pub fn Desk.next_wake(self) -> MonotonicTime {
  min(@next_scan, @schedule.next_time() else @next_scan)
}

// Returns the jobs that can start now. What they depend on is on disk by then.
pub fn Desk.start_jobs(edit self) -> List<Job> {
  var started = List<Job>()
  if Clock.monotonic() >= @next_scan { @scan() }
  while @schedule.start(@book, Clock.monotonic()) is some(turn) {
    if @prepare(turn) is some(job) { started.push(job) }
  }

  @journal.save(edit @book)
  started
}

fn Desk.scan(edit self) {
  for file in @spool.list() {
    if @scheduled.has(file) { continue }
    envelope = (@spool.read(file) else continue).envelope
    @schedule.add(@book.admit(envelope), Waiting { file, envelope, arrived: Clock.monotonic() })
    @scheduled.add(file)
  }

  @is_idle = @schedule.is_finished()
  @next_scan = Clock.monotonic() + scan_interval
}

// A backlog can be large, so a message's text is only in memory during its turn.
fn Desk.prepare(edit self, turn: Turn) -> Job? {
  Waiting { file, envelope, .. } = turn.message
  if @book.has_delivered(envelope) {
    Log.line("{file}: is on its ticket already")
    @spool.archive(file, envelope)
  } else if @spool.read_again(file, envelope) is some(mail) {
    return Job { turn, reserved: @book.reserve(turn.conversation, envelope), mail }
  }

  @finish(turn)
  none
}

pub fn Desk.handle(edit self, event: Event) {
  match event {
    :filed(job, filed) => @record_delivery(job, filed)
    :failed(_, reason) => fail error.other("{reason}")
  }
}

fn Desk.record_delivery(edit self, job: Job, filed: Filed) {
  Waiting { file, envelope, .. } = job.turn.message
  is_new = not @book.has_mail(job.turn.conversation)
  @book.note_united(job.turn.conversation, job.reserved)
  @book.note_delivered(job.turn.conversation, envelope)
  @journal.save(edit @book)
  @spool.archive(file, envelope)
  @finish(job.turn)

  for ticket in filed.merged { Log.line("merged ticket {ticket} into {filed.ticket}") }
  action: LogLine = if filed.was_reopened {
    "reopened"
  } else if is_new {
    "opened"
  } else {
    "extended"
  }

  Log.line("{file}: {action} ticket {filed.ticket}")
}

fn Desk.finish(edit self, turn: Turn) {
  @schedule.finish(@book, turn, Clock.monotonic())
  @scheduled.swap_remove(turn.message.file)
}
