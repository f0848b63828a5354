// Decides which message goes next. Conversations take turns, several at once, but each has only
// one turn at a time.
import ./agenda { Agenda }
import ./ledger { Ledger }
import ./message { Envelope }
import ./threads { Conversation, Joined }

// A message that's still in the inbox.
pub data Waiting { file: Text, envelope: Envelope, arrived: MonotonicTime }

pub data Turn { conversation: Conversation, message: Waiting }

// A conversation's messages, oldest first.
type Lane { messages: List<Waiting> = [] }

pub type Schedule {
  max_running: Size,
  lanes: Map<Conversation, Lane> = Map(),
  // The conversation of each turn that's under way. It may have joined another since it began.
  running: List<Conversation> = [],
  // When to look at each lane again. A busy lane is put back here when its turn ends.
  agenda: Agenda<Conversation> = Agenda.new(),
}
  claim @running.size <= @max_running

pub fn Schedule.new(max_running: Size) -> Schedule { Schedule { max_running } }

pub fn Schedule.is_running(self) -> Bool { not @running.is_empty() }
pub fn Schedule.is_finished(self) -> Bool { @lanes.is_empty() and @running.is_empty() }

pub fn Schedule.add(edit self, joined: Joined, take waiting: Waiting) {
  var lane = @lanes.swap_remove(joined.conversation) else Lane {}
  for other in joined.absorbed {
    absorbed = @lanes.swap_remove(other) else continue
    lane.messages.append(absorbed.messages)
  }

  if not joined.absorbed.is_empty() { lane.messages.sort_by(each => each.arrived) }
  @agenda.add(joined.conversation, waiting.arrived)
  lane.messages.push(waiting)
  @lanes[joined.conversation] = lane
}

// Starts the next turn, if there's room and one is due.
pub fn Schedule.start(edit self, book: Ledger, now: MonotonicTime) -> Turn? {
  claim @running
    == if result is some(turn) { old @running + [turn.conversation] } else { old @running }

  // No turn starts beside another in its conversation, even one that began before they were joined.
  claim if result is some(turn) {
    every other in old @running { book.current(other) != book.current(turn.conversation) }
  }

  if @running.size >= @max_running { return none }
  while @agenda.pop_due(now) is some(conversation) {
    if @running.any(other => book.current(other) == book.current(conversation)) { continue }
    turn = @take_turn(conversation) else continue
    @running.push(turn.conversation)
    return turn
  }

  none
}

fn Schedule.take_turn(edit self, conversation: Conversation) -> Turn? {
  edit lane = try @lanes.get(conversation)
  if not lane.messages.is_empty() {
    return Turn { conversation, message: lane.messages.remove(0) }
  }

  @lanes.swap_remove(conversation)
  none
}

pub fn Schedule.finish(edit self, book: Ledger, turn: Turn, now: MonotonicTime) {
  @running.remove(@running.find(turn.conversation) else panic("the turn was started"))
  @agenda.add(book.current(turn.conversation), now)
}
