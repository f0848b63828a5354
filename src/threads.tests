test "a reply joins its parent, whichever comes first" {
  var threads = Threads.new()
  reply = threads.link(["b", "a"])
  expect threads.link(["a"]) == reply
  expect threads.link(["other"]).conversation != reply.conversation
}

test "a message that names two conversations joins them" {
  var threads = Threads.new()
  for id in ["a", "other", "b"] { _ = threads.link([id]) }
  expect threads.link(["c", "b", "a", "b"]) == Joined { conversation: 0, absorbed: [2] }
  expect threads.conversation_of("b") == 0 and threads.conversation_of("other") == 1
}

type Id = a | b | c | d | e | f | g | h

// Follows the messages outward from `start`, until no more ids are found.
fn reachable(messages: [(Id, Id?, Id?)], start: Id) -> Set<Text> {
  var found = Set<Text>()
  found.add(start.name)
  for _ in Id.all {
    for message in messages {
      if names(message).any(id => found.has(id)) { found.extend(names(message)) }
    }
  }

  found
}

fn names(message: (Id, Id?, Id?)) -> List<Text> {
  var ids: List<Text> = [message.0.name]
  if message.1 is some(id) { ids.push(id.name) }
  if message.2 is some(id) { ids.push(id.name) }
  ids
}

test "ids share a conversation just when messages connect them" (messages: List<(Id, Id?, Id?)>) {
  var threads = Threads.new()
  for message in messages { _ = threads.link(names(message)) }
  for message in messages {
    connected = reachable(messages, message.0)
    for other in Id.all {
      is_together = threads.conversation_of(other.name) == threads.conversation_of(message.0.name)
      expect is_together == connected.has(other.name)
    }
  }
}
