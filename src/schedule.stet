// Decides which message goes next. Conversations take turns, several at once, but each has only
// one turn at a time.
import ./agenda { Agenda }
import ./ledger { Ledger }
import ./message { Envelope }
import ./threads { Conversation, Joined }

// A message that's still in the inbox.
pub data Waiting { file: Text, envelope: Envelope, arrived: MonotonicTime }

pub data Turn { conversation: Conversation, message: Waiting }

// A conversation's messages, oldest first.
type Lane { messages: List<Waiting> = [] }

pub data Policy {
  max_running: Size = 8,
  hold: Duration = 30s,  // how long a reply waits for a parent that hasn't arrived
}

pub type Schedule {
  policy: Policy,
  lanes: Map<Conversation, Lane> = Map(),
  // How many of the messages in the lanes have each id.
  waiting_ids: Map<Text, Int> = Map(),
  // The conversation of each turn that's under way. It may have joined another since it began.
  running: List<Conversation> = [],
  // When to look at each lane again. A busy lane is put back here when its turn ends.
  agenda: Agenda<Conversation> = Agenda.new(),
}
  claim @running.size <= @policy.max_running

pub fn Schedule.new(policy: Policy) -> Schedule { Schedule { policy } }

pub fn Schedule.is_running(self) -> Bool { not @running.is_empty() }
pub fn Schedule.is_finished(self) -> Bool { @lanes.is_empty() and @running.is_empty() }

// When a turn may next start, unless a message arrives or a turn ends first.
pub fn Schedule.next_time(self) -> MonotonicTime? {
  if @running.size < @policy.max_running { @agenda.next_time() } else { none }
}

pub fn Schedule.add(edit self, joined: Joined, take waiting: Waiting) {
  var lane = @lanes.swap_remove(joined.conversation) else Lane {}
  for other in joined.absorbed {
    absorbed = @lanes.swap_remove(other) else continue
    lane.messages.append(absorbed.messages)
  }

  if not joined.absorbed.is_empty() { lane.messages.sort_by(each => each.arrived) }
  @agenda.add(joined.conversation, waiting.arrived)
  @waiting_ids.increment(waiting.envelope.id)
  lane.messages.push(waiting)
  @lanes[joined.conversation] = lane
}

// Starts the next turn, if there's room and one is due.
pub fn Schedule.start(edit self, book: Ledger, now: MonotonicTime) -> Turn? {
  claim @running
    == if result is some(turn) { old @running + [turn.conversation] } else { old @running }

  // No turn starts beside another in its conversation, even one that began before they were joined.
  claim if result is some(turn) {
    every other in old @running { book.current(other) != book.current(turn.conversation) }
  }

  if @running.size >= @policy.max_running { return none }
  while @agenda.pop_due(now) is some(conversation) {
    if @running.any(other => book.current(other) == book.current(conversation)) { continue }
    turn = @take_turn(book, conversation, now) else continue
    @running.push(turn.conversation)
    return turn
  }

  none
}

fn Schedule.take_turn(
  edit self,
  book: Ledger,
  conversation: Conversation,
  now: MonotonicTime,
) -> Turn? {
  match @choose(book, try @lanes.get(conversation), now) {
    :message(at) => return Turn { conversation, message: @remove_message(conversation, at) }
    :held_until(time) => @agenda.add(conversation, time)
    :nothing => @lanes.swap_remove(conversation)
  }

  none
}

type Choice = message(at: Size) | held_until(MonotonicTime) | nothing

// Chooses the oldest message that isn't waiting for its parent.
fn Schedule.choose(self, book: Ledger, lane: Lane, now: MonotonicTime) -> Choice {
  var first_release: MonotonicTime? = none
  for at, waiting in lane.messages {
    parent = waiting.envelope.earlier.last() else return :message(at)
    if book.has_delivered_id(parent) { return :message(at) }
    if @waiting_ids.has(parent) { continue }

    release = waiting.arrived + @policy.hold
    if release <= now { return :message(at) }
    if first_release is none { first_release = release }
  }

  if first_release is some(time) { return :held_until(time) }

  // Any messages that are left name each other as parents, in a circle.
  if lane.messages.is_empty() { :nothing } else { :message(0) }
}

fn Schedule.remove_message(edit self, conversation: Conversation, at: Size) -> Waiting {
  waiting = @lanes[conversation].messages.remove(at)
  id = waiting.envelope.id
  @waiting_ids[id] -= 1
  if @waiting_ids[id] == 0 { @waiting_ids.swap_remove(id) }
  waiting
}

pub fn Schedule.finish(edit self, book: Ledger, turn: Turn, now: MonotonicTime) {
  @running.remove(@running.find(turn.conversation) else panic("the turn was started"))
  @agenda.add(book.current(turn.conversation), now)
}
