import ./samples { mail }

// Returns the conversation that each of the files ends up in.
fn sort_out(files: [Text]) -> List<Conversation> {
  var all = Conversations.new()
  envelopes = files.map(file => samples.envelope(file))
  for envelope in envelopes { _ = all.add(all.link_for(envelope)) }
  envelopes.map(envelope => all.threads.conversation_of(envelope.id) else panic("it was added"))
}

test "a reply with no ids joins its sender's latest message on that topic" {
  expect sort_out([mail("a"), mail("b"), mail("c", subject: "RE: printer")]) == [0, 1, 1]
}

test "a subject doesn't join another customer's mail" {
  expect sort_out([mail("a"), mail("b", from: "bob", subject: "Re: Printer")]) == [0, 1]
}

test "a subject doesn't lead into a conversation that someone else has written in" {
  reply = mail("c", subject: "Re: Printer")
  expect sort_out([mail("a"), mail("b", "a", from: "bob"), reply]) == [0, 0, 1]
  expect sort_out([mail("a"), mail("b", "c", from: "bob"), reply]) == [0, 1, 1]
}

test "a subject isn't used if the reply names a message that's yet to come" {
  files = [mail("a"), mail("c", "b", subject: "Re: Printer"), mail("b", from: "bob")]
  expect sort_out(files) == [0, 1, 1]
}

test "an empty subject matches nothing" {
  expect sort_out([mail("a", subject: ""), mail("b", subject: "Re:")]) == [0, 1]
}
