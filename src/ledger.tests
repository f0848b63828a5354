import system { Disks, FakeDisk }
import ./journal { Journal }
import ./samples { mail }

// Admits a message, and returns its conversation's tickets.
fn Ledger.tickets_for(edit self, file: Str) -> List<Reserved> {
  envelope = samples.envelope(file)
  joined = @admit(envelope)
  @reserve(joined.conversation, envelope)
}

test "a reply and its parent share a ticket" {
  var ledger = Ledger.new()
  first = ledger.tickets_for(mail("b", "a"))
  expect first.size == 1 and ledger.tickets_for(mail("a")) == first
  expect ledger.tickets_for(mail("other")) != first
}

test "joined conversations keep both tickets until they're merged" {
  var ledger = Ledger.new()
  both = ledger.tickets_for(mail("a")) + ledger.tickets_for(mail("c", "b"))
  expect ledger.tickets_for(mail("b", "a")) == both and ledger.unmerged() == [0]

  ledger.note_united(1, both)
  expect ledger.tickets_of(1) == both[..1] and ledger.unmerged().is_empty()
}

test "a join during a merge leaves another merge to make" {
  var ledger = Ledger.new()
  for id in ["a", "b", "c"] { _ = ledger.tickets_for(mail(id)) }
  being_merged = ledger.tickets_for(mail("d", "b c"))
  all = ledger.tickets_for(mail("e", "a b"))
  ledger.note_united(1, being_merged)
  expect all.size == 3 and ledger.tickets_of(0) == all[..2]
}

test "the journal brings back the same ledger"
    with Fs, Disk, Disks, FileInfo, FileControl = FakeDisk.new() {
  var ledger = Ledger.new()
  var saved = Journal.open("state", edit ledger)
  for id in ["a", "b"] { _ = ledger.tickets_for(mail(id)) }
  saved.save(edit ledger)
  ledger.note_united(0, ledger.tickets_for(mail("c", "a b")))
  ledger.note_delivered(0, samples.envelope(mail("a")))
  saved.save(edit ledger)

  Disk.restart(0)
  var replayed = Ledger.new()
  _ = Journal.open("state", edit replayed)
  expect replayed.tickets == ledger.tickets
  expect replayed.conversations.threads == ledger.conversations.threads
  expect replayed.has_delivered(samples.envelope(mail("a")))
  expect not replayed.has_delivered(samples.envelope(mail("b")))
}

fn ack_to(to: Str, id: Str) -> Ack {
  Ack { id: "{id}@shop.example", to, ticket: "t", subject: "Hi", in_reply_to: "a@shop.example" }
}

test "a reply to an acknowledgment is in the ticket's conversation" {
  var ledger = Ledger.new()
  first = ledger.tickets_for(mail("a"))
  ledger.owe_ack(ack_to("ann@shop.example", "ack"))
  expect ledger.tickets_for(mail("b", "ack")) == first
}

test "an acknowledgment that's over the limit is dropped, and one that's refunded is owed again" {
  var ledger = Ledger.new()
  (first, second) = (ack_to("ann@shop.example", "1"), ack_to("ann+2@shop.example", "2"))
  for ack in [first, second] { ledger.owe_ack(ack) }
  expect ledger.grant_ack(first, Moment.epoch(), 1)
  ledger.refund_ack(first)
  expect ledger.owed_acks.size == 2
  expect ledger.grant_ack(second, Moment.epoch(), 1)
  expect not ledger.grant_ack(first, Moment.epoch(), 1)
  expect ledger.owed_acks.is_empty()
}
