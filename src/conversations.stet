// Finds each message's conversation: by the ids that it names, or else by its subject.
import ./message { Envelope }
import ./threads { Conversation, Joined, Threads }

// A message, and the earlier ones that it's taken to belong with.
pub data Link { id: Text, earlier: List<Text>, sender: Text, topic: Text }

data Sent { id: Text, sender: Text }

pub type Conversations {
  pub readonly threads: Threads = Threads.new(),
  // The sender of all of a conversation's mail. It has no entry once it has several.
  sole_senders: Map<Conversation, Text> = Map(),
  // The id of each sender's latest message on each topic.
  latest: Map<(Text, Text), Text> = Map(),
  history: ProofOnly<List<Sent>> = proof_only([]),
}
  claim every sent in @history {
    @threads.conversation_of(sent.id) is some(home)
      and (not @sole_senders.has(home) or @sole_senders.get(home) == sent.sender)
  }

pub fn Conversations.new() -> Conversations { Conversations {} }

// Some mail programs name no earlier message in a reply. Such a reply goes with the same
// customer's latest message on that topic, unless someone else has written in that conversation.
pub fn Conversations.link_for(self, envelope: Envelope) -> Link {
  claim result.id == envelope.id and result.sender == envelope.sender
  claim every id in envelope.earlier { result.earlier.has(id) }

  // If the subject adds a link, all of the mail that it brings together is this sender's.
  claim if result.earlier != envelope.earlier {
    every sent in @history {
      if any id in [result.id] + result.earlier {
        @threads.conversation_of(id) == @threads.conversation_of(sent.id)
      } {
        sent.sender == envelope.sender
      }
    }
  }

  earlier = if @subject_match(envelope) is some(id) { [id] } else { envelope.earlier }
  Link { id: envelope.id, earlier, sender: envelope.sender, topic: envelope.topic }
}

fn Conversations.subject_match(self, envelope: Envelope) -> Text? {
  // If the id is known, another customer's reply may have named it.
  has_links = not envelope.earlier.is_empty() or @threads.conversation_of(envelope.id) is not none
  if has_links or not envelope.has_reply_prefix or envelope.topic.is_empty() { return none }

  id = try @latest.get((envelope.sender, envelope.topic))
  if @admits(envelope.sender, id) { id } else { none }
}

// Whether nobody but `sender` has written in the conversation of `id`, if it has one.
fn Conversations.admits(self, sender: Str, id: Str) -> Bool {
  home = @threads.conversation_of(id) else return true
  @sole_senders.get(home) == sender
}

pub fn Conversations.add(edit self, link: Link) -> Joined {
  claim @history == old @history + [Sent { id: link.id, sender: link.sender }]
  claim @threads.conversation_of(link.id) == result.conversation
  claim every id in link.earlier { @threads.conversation_of(id) == result.conversation }

  ids = link.earlier + [link.id]
  is_sole_sender = ids.all(id => @admits(link.sender, id))
  joined = @threads.link(ids)
  if is_sole_sender {
    @sole_senders[joined.conversation] = link.sender
  } else {
    @sole_senders.swap_remove(joined.conversation)
  }

  @latest[(link.sender, link.topic)] = link.id
  @history = proof_only(@history + [Sent { id: link.id, sender: link.sender }])
  joined
}
