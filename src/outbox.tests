import tasks

type Bench { outbox: Outbox = Outbox.new(limit: 1, attempts: 2), book: Ledger = Ledger.new() }

fn Bench.owe(edit self, id: Str, to: Str) {
  @book.owe_ack(Ack { id, to, ticket: "t", subject: "Hi", in_reply_to: "a" })
  @outbox.add(id)
}

// Sends the next acknowledgment with this result, and returns its id.
fn Bench.send(edit self, sent: Sent) -> Text? {
  granted = try @outbox.start(edit @book)
  if @outbox.start(edit @book) is not none { panic("they go one at a time") }
  @outbox.finish(edit @book, granted.ack, sent)
  granted.ack.id
}

test "one that may have been sent counts, and isn't sent again" {
  var bench = Bench {}
  for id in ["1", "2"] { bench.owe(id, "ann") }
  expect bench.send(each(:accepted, :unknown)) == "1"
  expect bench.send(:accepted) is none
  expect bench.outbox.is_finished()
}

test "all of them wait out an outage of the relay, however long it is" {
  var bench = Bench {}
  bench.owe("1", "ann")
  bench.owe("2", "bob")
  for _ in 0..10 {
    expect bench.send(:deferred("down", true)) is not none
    expect bench.send(:accepted) is none
    _ = tasks.sleep(1m)
  }

  for id in ["1", "2"] { expect bench.send(:accepted) == id }
}

test "one that the relay keeps deferring is given up, and doesn't hold up the rest" {
  var bench = Bench {}
  bench.owe("1", "ann")
  bench.owe("2", "bob")
  expect bench.send(:deferred("full", false)) == "1"
  expect bench.send(:accepted) == "2"
  _ = tasks.sleep(1m)
  expect bench.send(:deferred("full", false)) == "1"
  expect bench.outbox.is_finished() and bench.book.owed_acks.is_empty()
}
