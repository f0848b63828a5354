// Groups message ids into conversations. Two ids are in one conversation if a message names both,
// or a chain of such messages connects them.

// A conversation's number. When conversations join, the lowest of their numbers lives on.
pub type Conversation = Size

// The conversation that a message is in, and the others that it has just joined to that one.
pub data Joined { conversation: Conversation, absorbed: List<Conversation> }

pub type Threads {
  // The conversation that each id was first put in.
  first_home: Map<Text, Conversation> = Map(),
  // For each conversation there has ever been, the one that it's now part of.
  roots: List<Conversation> = [],
}
  claim every _, home in @first_home { home < @roots.size }
  claim every at, root in @roots { root <= at and @roots[root] == root }

pub fn Threads.new() -> Threads { Threads {} }

pub fn Threads.conversation_of(self, id: Str) -> Conversation? { @roots[try @first_home.get(id)] }

// Returns the conversation that this one is now part of, which may be itself.
pub fn Threads.current(self, conversation: Conversation) -> Conversation { @roots[conversation] }

// Records a message, given its own id and those of the earlier messages.
pub fn Threads.link(edit self, ids: [Text]) -> Joined {
  // All of the message's ids are now in one conversation.
  claim every id in ids { @conversation_of(id) == result.conversation }

  // A conversation is never split, and moves only if it's reported as absorbed.
  claim every id: Text {
    if (old self).conversation_of(id) is some(was) {
      @conversation_of(id) == if result.absorbed.has(was) { result.conversation } else { was }
    }
  }

  // No conversation is involved unless the message names one of its ids.
  claim every other: Text {
    if (old self).conversation_of(other) is some(was)
        and @conversation_of(other) == result.conversation {
      any id in ids { (old self).conversation_of(id) == was }
    }
  }

  named = ids.filter_map(id => @conversation_of(id))
  conversation = named.min() else @start()
  absorbed = Set.of(named.filter(other => other != conversation)).keys()
  prove every was in named {
    any id in ids { (old self).conversation_of(id) == was }
  }

  prove every was in absorbed { named.has(was) }
  prove named.has(conversation) or conversation == old @roots.size
  @absorb(absorbed, conversation)
  @add_ids(ids, conversation)
  Joined { conversation, absorbed }
}

fn Threads.start(edit self) -> Conversation {
  @roots.push(@roots.size)
  @roots.size - 1
}

fn Threads.absorb(edit self, others: [Conversation], into: Conversation) {
  proved require into < @roots.size and @roots[into] == into
  proved require every other in others { into < other }
  claim @roots.size == old @roots.size
  claim every at, was in old @roots {
    @roots[at] == if others.has(was) { into } else { was }
  }

  // A conversation's parts all come after it, and most joins are of recent conversations.
  first = others.min() else return
  for at in first..@roots.size {
    if others.has(@roots[at]) { @roots[at] = into }
  }
}

fn Threads.add_ids(edit self, ids: [Text], home: Conversation) {
  proved require home < @roots.size
  claim every id: Text {
    @first_home.get(id)
      == if ids.has(id) and not (old @first_home).has(id) {
        home
      } else {
        (old @first_home).get(id)
      }
  }

  for done, id in ids {
    invariant every other: Text {
      @first_home.get(other)
        == if ids[..done].has(other) and not (old @first_home).has(other) {
          home
        } else {
          (old @first_home).get(other)
        }
    }

    if not @first_home.has(id) { @first_home[id] = home }
  }
}
