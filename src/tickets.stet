// The calls to the ticket system. The worker chooses the id of each ticket and message, so every
// call is safe to repeat after a lost response or a crash.
import error
import json { Json }
import web
import ./message { Message }

const min_pause = 5s

pub type TicketSystem { api: web.Client }

// A ticket that has been given an id. The ticket system may not have heard of it yet.
pub data Reserved { id: Text, customer: Text }

// Where a conversation's mail now goes, and what was done to the tickets on the way.
pub data Filed { ticket: Text, merged: List<Text>, was_reopened: Bool = false }

type Status = open | closed | merged
data Ticket is Json { id: Text, status: Status, message_count: Size, merged_into: Text? }
data NewTicket is Json { customer: Text, subject: Text }
data Merge is Json { into: Text }

data NewMessage is Json {
  message_id: Text,
  sender: Text,
  subject: Text,
  text: Text,
  attachments: List<Text>,
  is_automatic: Bool,
}

pub fn TicketSystem.new(api: web.Client) -> TicketSystem { TicketSystem { api } }

// Leaves a conversation with one ticket, and adds the message to it.
pub fn TicketSystem.deliver(self, reserved: [Reserved], mail: Message) -> Filed {
  // Reopening any sooner could leave the conversation with two open tickets.
  claim before TicketSystem.reopen(_, _) { TicketSystem.unite returned _ }

  filed = @unite(reserved, mail.subject)
  body = json.encode(NewMessage {
    message_id: mail.envelope.id,
    sender: mail.envelope.sender,
    subject: mail.subject,
    text: mail.text,
    attachments: mail.attachments,
    is_automatic: mail.is_automatic,
  })

  // The status comes from this response, in case an agent has closed the ticket just now.
  ticket = @call("PUT", "/tickets/{filed.ticket}/messages/{mail.envelope.key}", body)

  // If a responder could reopen a ticket, it would answer each notice of closing for ever.
  was_reopened = ticket.status is :closed and not mail.is_automatic
  if was_reopened { @reopen(ticket.id) }
  Filed { ..filed, was_reopened }
}

// Merges a conversation's tickets into one. Any that's missing is created first, since an earlier
// call to create it may still be on its way, and would open it after the merge.
pub fn TicketSystem.unite(self, reserved: [Reserved], subject: Str) -> Filed {
  var tickets = List<Ticket>()
  for each in reserved {
    body = json.encode(NewTicket { customer: each.customer, subject })
    ticket = @follow_merges(@call("PUT", "/tickets/{each.id}", body))
    if not tickets.any(other => other.id == ticket.id) { tickets.push(ticket) }
  }

  survivor = choose_survivor(tickets)
  merged = tickets.map(ticket => ticket.id).filter(id => id != survivor.id)
  for id in merged {
    _ = @call("POST", "/tickets/{id}/merge", json.encode(Merge { into: survivor.id }))
  }

  Filed { ticket: survivor.id, merged }
}

fn choose_survivor(tickets: [Ticket]) -> Ticket {
  require not tickets.is_empty()
  claim tickets.has(result)

  // A merge doesn't bury mail that's waiting for an answer in a closed ticket.
  claim if tickets.any(ticket => ticket.status is :open and ticket.message_count > 0) {
    result.status is :open
  }

  tickets.first_where(ticket => ticket.message_count > 0 and ticket.status is :open)
    else tickets.first_where(ticket => ticket.message_count > 0)
    else tickets[0]
}

// Agents merge tickets too, so the way to the surviving one may have several steps.
fn TicketSystem.follow_merges(self, take start: Ticket) -> Ticket {
  var ticket = start, visited = Set<Text>()
  while ticket.status is :merged {
    next = ticket.merged_into else fail error.other("ticket {ticket.id} was merged into nothing")
    if not visited.add(next) { fail error.other("ticket {next} was merged into itself") }
    ticket = @api.get_json<Ticket>("/tickets/{next}")
  }

  ticket
}

// Returns how long to leave the ticket system alone, if it's to blame for a call's failure.
// Returns none if it's well, so that the fault is likely the message's.
pub fn TicketSystem.outage(self, failure: error.Error) -> Duration? {
  pause = pause_after(failure)
  if failure.code is "429" | "503" { return pause }
  @check_health() catch _ { return pause }
  none
}

pub fn pause_after(failure: error.Error) -> Duration { max(failure.wait(), min_pause) }

pub fn TicketSystem.check_health(self) { _ = @api.get("/health") }

fn TicketSystem.reopen(self, id: Str) { _ = @call("POST", "/tickets/{id}/reopen", "\{\}") }

fn TicketSystem.call(self, method: Str, path: Url, body: Str) -> Ticket {
  request = web.Request { method, body: :json(body), effect: :repeatable }
  @api.request(path, request).parse_json<Ticket>()
}
