// All that the worker has to remember across a restart. Every edit is a Change, so replaying the
// saved changes rebuilds the ledger.
import bytes { Bytes }
import ./conversations { Conversations, Link }
import ./message { Envelope }
import ./threads { Conversation, Joined }
import ./tickets { Reserved }

pub type Change =
  | linked(Link)
  | reserved(Conversation, Reserved)
  | merged(Conversation, tickets: List<Text>)
  | delivered(Conversation, key: Text, id: Text)

pub Change is Bytes { is_saved = true }

pub type Ledger {
  conversations: Conversations = Conversations.new(),
  // A conversation has several tickets only between a join and the merge that follows it.
  tickets: Map<Conversation, List<Reserved>> = Map(),
  with_mail: Set<Conversation> = Set(),
  delivered_keys: Set<Text> = Set(),
  delivered_ids: Set<Text> = Set(),
  unsaved: List<Change> = [],
}

pub fn Ledger.new() -> Ledger { Ledger {} }

pub fn Ledger.current(self, conversation: Conversation) -> Conversation {
  @conversations.threads.current(conversation)
}

pub fn Ledger.tickets_of(self, conversation: Conversation) -> List<Reserved> {
  @tickets.get(@current(conversation)) else []
}

pub fn Ledger.needs_merge(self, conversation: Conversation) -> Bool {
  @tickets_of(conversation).size > 1
}

pub fn Ledger.unmerged(self) -> List<Conversation> {
  @tickets.keys().filter(conversation => @needs_merge(conversation))
}

// Whether any of the conversation's messages has reached a ticket.
pub fn Ledger.has_mail(self, conversation: Conversation) -> Bool {
  @with_mail.has(@current(conversation))
}

pub fn Ledger.has_delivered(self, envelope: Envelope) -> Bool { @delivered_keys.has(envelope.key) }
pub fn Ledger.has_delivered_id(self, id: Str) -> Bool { @delivered_ids.has(id) }

// Puts a message that has arrived in its conversation.
pub fn Ledger.admit(edit self, envelope: Envelope) -> Joined {
  link = @conversations.link_for(envelope)
  @unsaved.push(:linked(link))
  @link(link)
}

// Returns the conversation's tickets. If it has none, it gets one that's named after this message.
pub fn Ledger.reserve(edit self, conversation: Conversation, envelope: Envelope) -> List<Reserved> {
  claim result == @tickets_of(conversation) and not result.is_empty()

  // A conversation that has a ticket never gets another.
  claim if not (old self).tickets_of(conversation).is_empty() { identical(self, old self) }

  if @tickets_of(conversation).is_empty() {
    @record(:reserved(conversation, Reserved { id: envelope.key, customer: envelope.sender }))
  }

  @tickets_of(conversation)
}

// Notes that these tickets have become one. The first then stands for them all, since the ticket
// system says what it was merged into.
pub fn Ledger.note_united(edit self, conversation: Conversation, united: [Reserved]) {
  if united.size > 1 {
    @record(:merged(conversation, united[1..].map(ticket => ticket.id)))
  }
}

pub fn Ledger.note_delivered(edit self, conversation: Conversation, envelope: Envelope) {
  @record(:delivered(conversation, envelope.key, envelope.id))
}

// Returns the changes since the last call. They have to be saved before anything acts on them.
pub fn Ledger.take_unsaved(edit self) -> List<Change> { replace(edit @unsaved, []) }

fn Ledger.record(edit self, take change: Change) {
  @apply(change)
  @unsaved.push(change)
}

pub fn Ledger.apply(edit self, change: Change) {
  match change {
    :linked(link) => _ = @link(link)
    :reserved(conversation, ticket) => @tickets_to_edit(conversation).push(ticket)
    :merged(conversation, ids) =>
      @tickets_to_edit(conversation).retain(each => not ids.has(each.id))
    :delivered(conversation, key, id) => {
      @with_mail.add(@current(conversation))
      @delivered_keys.add(key)
      @delivered_ids.add(id)
    }
  }
}

fn Ledger.tickets_to_edit(edit self, conversation: Conversation) -> edit List<Reserved> {
  current = @current(conversation)
  @tickets.get_or_insert(current, [])
}

fn Ledger.link(edit self, link: Link) -> Joined {
  joined = @conversations.add(link)
  for other in joined.absorbed {
    if @with_mail.swap_remove(other) { @with_mail.add(joined.conversation) }
    moved = @tickets.swap_remove(other) else continue
    @tickets.get_or_insert(joined.conversation, []).append(moved)
  }

  joined
}
