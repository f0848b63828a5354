// Decides which message goes next. Conversations take turns, several at once, but each has only
// one turn at a time.
import ./agenda { Agenda }
import ./ledger { Ledger }
import ./message { Envelope }
import ./threads { Conversation, Joined }

// A message that's still in the inbox.
pub data Waiting { file: Text, envelope: Envelope, arrived: MonotonicTime, failures: Size = 0 }

// A turn with no message merges the conversation's tickets. That's needed when the message that
// joined them was set aside, removed or held.
pub data Turn { conversation: Conversation, message: Waiting? }

// A merge is never given up, since that would leave two open tickets.
const merge_retry_delay = 1m

// A conversation's messages, oldest first. After a failure they all wait, to keep their order.
type Lane { messages: List<Waiting> = [], not_before: MonotonicTime = MonotonicTime.distant_past() }

fn Lane.delay(edit self, until: MonotonicTime) { @not_before = max(@not_before, until) }

pub data Policy {
  max_running: Size = 8,
  hold: Duration = 30s,         // how long a reply waits for a parent that hasn't arrived
  attempts: Int = 5,            // how many times a message may fail
  retry_delay: Duration = 10s,  // the wait after its first failure, which doubles after each one
}

pub fn Policy.is_last_attempt(self, waiting: Waiting) -> Bool { waiting.failures + 1 >= @attempts }

pub type Schedule {
  policy: Policy,
  lanes: Map<Conversation, Lane> = Map(),
  // How many of the messages in the lanes have each id.
  waiting_ids: Map<Text, Int> = Map(),
  // The conversation of each turn that's under way. It may have joined another since it began.
  running: List<Conversation> = [],
  // When to look at each lane again. A busy lane is put back here when its turn ends.
  agenda: Agenda<Conversation> = Agenda.new(),
  paused_until: MonotonicTime = MonotonicTime.distant_past(),
}
  claim @running.size <= @policy.max_running

pub fn Schedule.new(policy: Policy) -> Schedule { Schedule { policy } }

pub fn Schedule.is_running(self) -> Bool { not @running.is_empty() }
pub fn Schedule.is_finished(self) -> Bool { @lanes.is_empty() and @running.is_empty() }

// When a turn may next start, unless a message arrives or a turn ends first.
pub fn Schedule.next_time(self) -> MonotonicTime? {
  if @running.size >= @policy.max_running { return none }
  max(try @agenda.next_time(), @paused_until)
}

pub fn Schedule.add(edit self, joined: Joined, take waiting: Waiting) {
  var lane = @lanes.swap_remove(joined.conversation) else Lane {}
  for other in joined.absorbed {
    absorbed = @lanes.swap_remove(other) else continue
    lane.delay(absorbed.not_before)
    lane.messages.append(absorbed.messages)
  }

  if not joined.absorbed.is_empty() { lane.messages.sort_by(each => each.arrived) }
  @agenda.add(joined.conversation, waiting.arrived)
  @waiting_ids.increment(waiting.envelope.id)
  lane.messages.push(waiting)
  @lanes[joined.conversation] = lane
}

// Adds a conversation that an earlier run left with several tickets.
pub fn Schedule.add_unmerged(edit self, conversation: Conversation, now: MonotonicTime) {
  _ = @lanes.get_or_insert(conversation, Lane {})
  @agenda.add(conversation, now)
}

// Starts the next turn, if there's room and one is due.
pub fn Schedule.start(edit self, book: Ledger, now: MonotonicTime) -> Turn? {
  claim @running
    == if result is some(turn) { old @running + [turn.conversation] } else { old @running }

  // No turn starts beside another in its conversation, even one that began before they were joined.
  claim if result is some(turn) {
    every other in old @running { book.current(other) != book.current(turn.conversation) }
  }

  if @running.size >= @policy.max_running or now < @paused_until { return none }
  while @agenda.pop_due(now) is some(conversation) {
    if @running.any(other => book.current(other) == book.current(conversation)) { continue }
    turn = @take_turn(book, conversation, now) else continue
    @running.push(turn.conversation)
    return turn
  }

  none
}

fn Schedule.take_turn(
  edit self,
  book: Ledger,
  conversation: Conversation,
  now: MonotonicTime,
) -> Turn? {
  match @choose(book, conversation, try @lanes.get(conversation), now) {
    :message(at) => return Turn { conversation, message: @remove_message(conversation, at) }
    :merge => return Turn { conversation, message: none }
    :held_until(time) => @agenda.add(conversation, time)
    :nothing => @lanes.swap_remove(conversation)
  }

  none
}

type Choice = message(at: Size) | merge | held_until(MonotonicTime) | nothing

// Chooses the oldest message that isn't waiting for its parent.
fn Schedule.choose(
  self,
  book: Ledger,
  conversation: Conversation,
  lane: Lane,
  now: MonotonicTime,
) -> Choice {
  // A conversation stays in the schedule until it has no mail left, and one ticket at most.
  claim if result is :nothing {
    lane.messages.is_empty() and not book.needs_merge(conversation)
  }

  if now < lane.not_before { return :held_until(lane.not_before) }

  var first_release: MonotonicTime? = none
  for at, waiting in lane.messages {
    parent = waiting.envelope.earlier.last() else return :message(at)
    if book.has_delivered_id(parent) { return :message(at) }
    if @waiting_ids.has(parent) { continue }

    release = waiting.arrived + @policy.hold
    if release <= now { return :message(at) }
    if first_release is none { first_release = release }
  }

  if book.needs_merge(conversation) { return :merge }
  if first_release is some(time) { return :held_until(time) }

  // Any messages that are left name each other as parents, in a circle.
  if lane.messages.is_empty() { :nothing } else { :message(0) }
}

fn Schedule.remove_message(edit self, conversation: Conversation, at: Size) -> Waiting {
  waiting = @lanes[conversation].messages.remove(at)
  id = waiting.envelope.id
  @waiting_ids[id] -= 1
  if @waiting_ids[id] == 0 { @waiting_ids.swap_remove(id) }
  waiting
}

pub fn Schedule.finish(edit self, book: Ledger, turn: Turn, now: MonotonicTime) {
  @running.remove(@running.find(turn.conversation) else panic("the turn was started"))
  @agenda.add(book.current(turn.conversation), now)
}

// Ends a turn that failed. Returns false if its message has had all of its attempts.
pub fn Schedule.retry(edit self, book: Ledger, turn: Turn, now: MonotonicTime) -> Bool {
  @finish(book, turn, now)
  conversation = book.current(turn.conversation)
  waiting = turn.message else {
    @lanes[conversation].delay(now + merge_retry_delay)
    return true
  }

  if @policy.is_last_attempt(waiting) { return false }
  var delay = @policy.retry_delay
  for _ in 0..waiting.failures { delay = delay * 2 }
  @lanes[conversation].delay(now + delay)
  @put_back(conversation, Waiting { ..waiting, failures: waiting.failures + 1 })
  true
}

// Ends a turn that met an outage, which doesn't count against its message. No turn starts for a
// while, since it would only meet the outage too.
pub fn Schedule.pause(edit self, book: Ledger, turn: Turn, now: MonotonicTime, length: Duration) {
  @finish(book, turn, now)
  if turn.message is some(waiting) { @put_back(book.current(turn.conversation), waiting) }
  @paused_until = max(@paused_until, now + length)
}

fn Schedule.put_back(edit self, conversation: Conversation, take waiting: Waiting) {
  @waiting_ids.increment(waiting.envelope.id)
  edit messages = @lanes[conversation].messages
  messages.insert(messages.partition_point(each => each.arrived < waiting.arrived), waiting)
}
