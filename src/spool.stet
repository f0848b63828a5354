// The folders that mail moves through. A file stays in new/ until it has been dealt with, so a
// crash can't lose it.
import io
import tasks
import uuid
import ./message { Envelope, Message }

pub type Spool { top: Path }

// Anyone can send mail, so a file that's built to stall the parser mustn't stop the worker.
const parse_limits = tasks.Limits { cpu: :total(10s) }

pub fn Spool.create(top: Path) -> Spool {
  for name in ["done", "failed", "new", "state"] {
    io.make_folders("{top}/{name}")
    io.sync("{top}/{name}")  // An earlier run may have been killed in the middle of a move.
  }

  Spool { top }
}

pub fn Spool.state_folder(self) -> Path { "{@top}/state" }
fn Spool.in_inbox(self, file: Str) -> Path { "{@top}/new/{file}" }

// A name that begins with a dot is for a file that's still being written.
pub fn Spool.list(self) -> List<Text> {
  io.list_names("{@top}/new").filter(name => not name.starts_with("."))
}

// Returns none if the file has been removed.
pub fn Spool.read(self, file: Str) -> Message? {
  contents = io.read(@in_inbox(file)) catch io.Error { reason: :missing, .. } { return none }
  tasks.isolated(limits: parse_limits, () => message.parse(contents))
}

// Returns none if the file no longer holds this message. If it can't be read now, the next scan
// finds that out and reports it.
pub fn Spool.read_again(self, file: Str, envelope: Envelope) -> Message? {
  mail = try (@read(file) catch _ { none })
  if mail.envelope.key == envelope.key { mail } else { none }
}

// Moves a message to done/, under the name that it has in the ticket system. A new message that
// has taken its place in the inbox stays there.
pub fn Spool.archive(self, file: Str, envelope: Envelope) {
  if @read_again(file, envelope) is none { return }
  io.make_folders("{@top}/done")
  @move(file, "{@top}/done", "{envelope.key}.eml")
}

// Moves a file to failed/, and adds the reason to failed.log.
pub fn Spool.set_aside(self, file: Str, reason: LogLine) {
  io.make_folders("{@top}/failed")
  is_taken = io.stat_no_follow("{@top}/failed/{file}") is not none
  name: Text = if is_taken { "{uuid.v4(Random.bytes(16))}.eml" } else { file }
  line: LogLine = "{Clock.now()} {name}: {reason}"
  io.append_lines("{@top}/failed.log", "{line}\n")
  @move(file, "{@top}/failed", name)
}

fn Spool.move(self, file: Str, folder: Path, name: Str) {
  // A durable rename would open the file, which may be one that can't be read.
  io.rename(
    @in_inbox(file),
    "{folder}/{name}",
    durable: false,
  ) catch io.Error { reason: :missing, .. } {}
  io.sync(folder)
  io.sync("{@top}/new")
}
