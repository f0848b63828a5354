// A ticket system that follows the API in README.md.
import json
import server/scenarios { FakeResponse, PeerRequest, Peers }

// `texts` has the text of each message, by its key.
pub data Ticket {
  customer: Text,
  status: Text = "open",
  merged_into: Text? = none,
  texts: Map<Text, Text> = Map(),
}

pub shared type FakeTickets {
  pub tickets: Map<Text, Ticket> = Map(),
  pub delay_ms: Int = 0,
  // Any call that has this in its body fails.
  pub poison: Text? = none,
}

pub FakeTickets is Peers {
  fn respond(edit self, request: PeerRequest) -> FakeResponse {
    if request.header("authorization") != "Bearer placeholder" {
      return FakeResponse { status: 401 }
    }

    if request.route is ["GET", "health"] { return FakeResponse {} }
    if @poison is some(word) and request.body.contains(word) { return FakeResponse { status: 500 } }
    FakeResponse { ..answer(edit @tickets, request), delay_ms: @delay_ms }
  }
}

fn answer(edit tickets: Map<Text, Ticket>, request: PeerRequest) -> FakeResponse {
  [_, "tickets", id, ..] = request.route else return FakeResponse { status: 404 }
  if request.route is ["PUT", _, _] and not tickets.has(id) {
    tickets[id] = Ticket { customer: request.text_at("customer") }
  }

  var ticket = copy (tickets.get(id) else return FakeResponse { status: 404 })
  if request.route.size > 3 and ticket.status == "merged" { return FakeResponse { status: 409 } }
  match request.route {
    ["PUT" | "GET", _, _] => {}
    ["PUT", _, _, "messages", key] => ticket.texts[key] = request.text_at("text")
    ["POST", _, _, "reopen"] => ticket.status = "open"
    ["POST", _, _, "merge"] => {
      into = request.text_at("into")
      edit survivor = tickets.get(into) else return FakeResponse { status: 404 }
      if into == id or survivor.status == "merged" { return FakeResponse { status: 409 } }
      for key, text in ticket.texts { survivor.texts[key] = text }
      ticket = Ticket { customer: ticket.customer, status: "merged", merged_into: into }
    }
    else => return FakeResponse { status: 404 }
  }

  tickets[id] = ticket
  var body = json.object().put("id", id).put("status", ticket.status)
  if ticket.merged_into is some(into) { body = body.put("merged_into", into) }
  FakeResponse { body: body.put("message_count", ticket.texts.size).finish() }
}

// Returns the tickets that haven't been merged away, sorted, as in "closed: a b; open: c".
pub fn FakeTickets.summary(self) -> Text {
  @tickets.values()
    .filter(ticket => ticket.status != "merged")
    .map(ticket => "{ticket.status}: {ticket.texts.values().join(" ")}")
    .sorted()
    .join("; ")
}

pub fn FakeTickets.texts_of_open_tickets(self) -> List<List<Text>> {
  @tickets.values()
    .filter(ticket => ticket.status == "open")
    .map(ticket => ticket.texts.values().sorted())
    .sorted()
}

pub fn FakeTickets.close_all(edit self) {
  for _, edit ticket in @tickets {
    if ticket.status == "open" { ticket.status = "closed" }
  }
}
