import ./samples { mail }

fn ticket(id: Str, status: Status, message_count: Size = 1, merged_into: Text? = none) -> Text {
  json.encode(Ticket { id, status, message_count, merged_into })
}

// Delivers a message to the tickets `ids`, and returns each call's method and path.
fn calls_for(ids: [Str], responses: [Text], file: Str = mail("a")) -> List<Text> {
  var http = web.FakeHttp { replies: responses.map(body => web.reply(200, body)) }
  system = TicketSystem.new(web.Client { site: web.site("https://desk.example") })
  read = message.parse(file)
  with Http = edit http {
    _ = system.deliver(ids.map(id => Reserved { id, customer: "ann" }), read)
  }

  http.sent.map(call => {
    path = call.url.trim_prefix("https://desk.example/tickets/")
    "{call.method} {path.replace(read.envelope.key, "KEY")}"
  })
}

test "a message is added to an open ticket" {
  expect calls_for(["a"], [ticket("a", :open), ticket("a", :open)])
    == ["PUT a", "PUT a/messages/KEY"]
}

test "a closed ticket is reopened, even if it closed a moment ago" {
  responses = [ticket("a", each(:open, :closed)), ticket("a", :closed), ticket("a", :open)]
  expect calls_for(["a"], responses) == ["PUT a", "PUT a/messages/KEY", "POST a/reopen"]
}

test "an automatic reply leaves a ticket closed" {
  away = mail("a", header: "Auto-Submitted: auto-replied")
  responses = [ticket("a", :closed), ticket("a", :closed)]
  expect calls_for(["a"], responses, away) == ["PUT a", "PUT a/messages/KEY"]
}

test "a closed or empty ticket is merged into the one that's being worked on" {
  first = each(ticket("a", :closed), ticket("a", :open, 0))
  responses = [first, ticket("b", :open), ticket("a", :merged, 0, "b"), ticket("b", :open)]
  expect calls_for(["a", "b"], responses)
    == ["PUT a", "PUT b", "POST a/merge", "PUT b/messages/KEY"]
}

test "a merge that has been made is followed, and not made again" {
  responses = [ticket("a", :merged, 0, "b")] + List.filled(3, ticket("b", :open))
  expect calls_for(["a", "b"], responses) == ["PUT a", "GET b", "PUT b", "PUT b/messages/KEY"]
}

test "merges that go in a circle are a failure" {
  responses = List.filled(2, ticket("a", :merged, 0, "a"))
  expect calls_for(["a"], responses) fails error.Error { .. }
}
