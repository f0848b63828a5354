// All that the worker has to remember across a restart. Every edit is a Change, so replaying the
// saved changes rebuilds the ledger.
import bytes { Bytes }
import ./acks { Ack }
import ./allowance { Allowance, mailbox_of, may_arrive_in_hour }
import ./conversations { Conversations, Link }
import ./message { Envelope }
import ./threads { Conversation, Joined }
import ./tickets { Reserved }

pub type Change =
  | linked(Link)
  | reserved(Conversation, Reserved)
  | merged(Conversation, tickets: List<Text>)
  | delivered(Conversation, key: Text, id: Text)
  | ack_owed(Ack)
  | ack_granted(Ack, Moment)
  | ack_refunded(Ack)
  | ack_dropped(id: Text)

pub Change is Bytes { is_saved = true }

pub type Ledger {
  conversations: Conversations = Conversations.new(),
  // A conversation has several tickets only between a join and the merge that follows it.
  tickets: Map<Conversation, List<Reserved>> = Map(),
  with_mail: Set<Conversation> = Set(),
  delivered_keys: Set<Text> = Set(),
  delivered_ids: Set<Text> = Set(),
  // The acknowledgments that are still to be sent, by their ids.
  pub readonly owed_acks: Map<Text, Ack> = Map(),
  allowance: Allowance = Allowance.new(),
  unsaved: List<Change> = [],
}

pub fn Ledger.new() -> Ledger { Ledger {} }

pub fn Ledger.current(self, conversation: Conversation) -> Conversation {
  @conversations.threads.current(conversation)
}

pub fn Ledger.tickets_of(self, conversation: Conversation) -> List<Reserved> {
  @tickets.get(@current(conversation)) else []
}

pub fn Ledger.needs_merge(self, conversation: Conversation) -> Bool {
  @tickets_of(conversation).size > 1
}

pub fn Ledger.unmerged(self) -> List<Conversation> {
  @tickets.keys().filter(conversation => @needs_merge(conversation))
}

// Whether any of the conversation's messages has reached a ticket.
pub fn Ledger.has_mail(self, conversation: Conversation) -> Bool {
  @with_mail.has(@current(conversation))
}

pub fn Ledger.has_delivered(self, envelope: Envelope) -> Bool { @delivered_keys.has(envelope.key) }
pub fn Ledger.has_delivered_id(self, id: Str) -> Bool { @delivered_ids.has(id) }

// Puts a message that has arrived in its conversation.
pub fn Ledger.admit(edit self, envelope: Envelope) -> Joined {
  link = @conversations.link_for(envelope)
  @unsaved.push(:linked(link))
  @link(link)
}

// Returns the conversation's tickets. If it has none, it gets one that's named after this message.
pub fn Ledger.reserve(edit self, conversation: Conversation, envelope: Envelope) -> List<Reserved> {
  claim result == @tickets_of(conversation) and not result.is_empty()

  // A conversation that has a ticket never gets another.
  claim if not (old self).tickets_of(conversation).is_empty() { identical(self, old self) }

  if @tickets_of(conversation).is_empty() {
    @record(:reserved(conversation, Reserved { id: envelope.key, customer: envelope.sender }))
  }

  @tickets_of(conversation)
}

// Notes that these tickets have become one. The first then stands for them all, since the ticket
// system says what it was merged into.
pub fn Ledger.note_united(edit self, conversation: Conversation, united: [Reserved]) {
  if united.size > 1 {
    @record(:merged(conversation, united[1..].map(ticket => ticket.id)))
  }
}

pub fn Ledger.note_delivered(edit self, conversation: Conversation, envelope: Envelope) {
  @record(:delivered(conversation, envelope.key, envelope.id))
}

// The acknowledgment joins the conversation, since a customer's reply may name nothing else.
pub fn Ledger.owe_ack(edit self, ack: Ack) {
  @record(:linked(Link { id: ack.id, earlier: [ack.in_reply_to], sender: ack.to, topic: "" }))
  @record(:ack_owed(ack))
}

// Returns whether the acknowledgment may be sent now, and otherwise drops it. It's counted before
// it's sent, so that a crash can lose one but can't let an extra one through.
pub fn Ledger.grant_ack(edit self, ack: Ack, now: Moment, limit: Size) -> Bool {
  claim not @owed_acks.has(ack.id)

  // It's counted in every hour in which it could arrive, and takes none of them over the limit.
  claim if result {
    every start: Moment {
      if may_arrive_in_hour(now, start) {
        (old @allowance).in_hour(mailbox_of(ack.to), start)
          < @allowance.in_hour(mailbox_of(ack.to), start)
          <= limit
      }
    }
  }

  has_room = @allowance.has_room(mailbox_of(ack.to), now, limit)
  @record(if has_room { :ack_granted(ack, now) } else { :ack_dropped(ack.id) })
  has_room
}

// Undoes the latest grant, because the relay certainly didn't take that acknowledgment.
pub fn Ledger.refund_ack(edit self, ack: Ack) { @record(:ack_refunded(ack)) }

// Returns the changes since the last call. They have to be saved before anything acts on them.
pub fn Ledger.take_unsaved(edit self) -> List<Change> { replace(edit @unsaved, []) }

fn Ledger.record(edit self, take change: Change) {
  @apply(change)
  @unsaved.push(change)
}

pub fn Ledger.apply(edit self, change: Change) {
  match change {
    :linked(link) => _ = @link(link)
    :reserved(conversation, ticket) => @tickets_to_edit(conversation).push(ticket)
    :merged(conversation, ids) =>
      @tickets_to_edit(conversation).retain(each => not ids.has(each.id))
    :delivered(conversation, key, id) => {
      @with_mail.add(@current(conversation))
      @delivered_keys.add(key)
      @delivered_ids.add(id)
    }
    :ack_owed(ack) => {
      @owed_acks[ack.id] = ack
      @delivered_ids.add(ack.id)  // A reply to it has no parent to wait for.
    }
    :ack_granted(ack, time) => {
      @owed_acks.swap_remove(ack.id)
      @allowance.add(mailbox_of(ack.to), time)
    }
    :ack_refunded(ack) => {
      @owed_acks[ack.id] = ack
      @allowance.refund(mailbox_of(ack.to))
    }
    :ack_dropped(id) => @owed_acks.swap_remove(id)
  }
}

fn Ledger.tickets_to_edit(edit self, conversation: Conversation) -> edit List<Reserved> {
  current = @current(conversation)
  @tickets.get_or_insert(current, [])
}

fn Ledger.link(edit self, link: Link) -> Joined {
  joined = @conversations.add(link)
  for other in joined.absorbed {
    if @with_mail.swap_remove(other) { @with_mail.add(joined.conversation) }
    moved = @tickets.swap_remove(other) else continue
    @tickets.get_or_insert(joined.conversation, []).append(moved)
  }

  joined
}
