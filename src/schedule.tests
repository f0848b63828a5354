import ./samples { mail }

// A schedule with its ledger, and a clock that the test moves.
type Bench {
  schedule: Schedule,
  book: Ledger = Ledger.new(),
  now: MonotonicTime = MonotonicTime.distant_past(),
}

fn bench(max_running: Size = 8) -> Bench {
  Bench { schedule: Schedule.new(Policy { max_running }) }
}

fn Bench.arrive(edit self, id: Str, earlier: Str = "") {
  @now += 1ms
  envelope = samples.envelope(mail(id, earlier))
  @schedule.add(@book.admit(envelope), Waiting { file: id, envelope, arrived: @now })
}

// Starts every turn that can start, and expects them to be for these messages.
fn Bench.start(edit self, expected: [Str]) -> List<Turn> {
  var turns = List<Turn>()
  while @schedule.start(@book, @now) is some(turn) { turns.push(turn) }
  expect turns.map(turn => turn.message?.file else "merge").join(" ") == expected.join(" ")
  turns
}

fn Bench.deliver(edit self, turns: [Turn]) {
  @now += 1ms
  for turn in turns {
    if turn.message is some(waiting) {
      _ = @book.reserve(turn.conversation, waiting.envelope)
      @book.note_delivered(turn.conversation, waiting.envelope)
    }

    @book.note_united(turn.conversation, @book.tickets_of(turn.conversation))
    @schedule.finish(@book, turn, @now)
  }
}

test "unrelated messages run together, and related ones in order" {
  var desk = bench()
  desk.arrive("a")
  desk.arrive("b", "a")
  desk.arrive("x")
  desk.deliver(desk.start(["a", "x"]))
  desk.deliver(desk.start(["b"]))
  _ = desk.start([])
  expect desk.schedule.is_finished()
}

test "a long conversation doesn't keep the others waiting" {
  var desk = bench(max_running: 1)
  desk.arrive("a")
  desk.arrive("b", "a")
  desk.arrive("x")
  for id in ["a", "x", "b"] { desk.deliver(desk.start([id])) }
}

test "a message that joins two busy conversations waits for both" {
  var desk = bench()
  desk.arrive("a")
  desk.arrive("x")
  turns = desk.start(["a", "x"])
  desk.arrive("y", "x")
  desk.arrive("b", "x a")

  first = each(0, 1)
  desk.deliver([turns[first]])
  _ = desk.start([])
  desk.deliver([turns[1 - first]])
  for id in ["y", "b"] { desk.deliver(desk.start([id])) }
}

test "a reply waits for its parent, and then follows it" {
  var desk = bench()
  desk.arrive("c", "a b")
  desk.arrive("b", "a")
  desk.now += 29s
  _ = desk.start([])
  desk.arrive("a")
  for id in ["a", "b", "c"] { desk.deliver(desk.start([id])) }
}

test "a reply goes ahead without its parent once the hold is over" {
  var desk = bench()
  desk.arrive("b", "a")
  _ = desk.start([])
  expect desk.schedule.next_time() == desk.now + 30s
  desk.now += 30s
  _ = desk.start(["b"])
}

test "a reply stays behind a parent that's being held" {
  var desk = bench()
  desk.arrive("c", "b")
  desk.now += 20s
  desk.arrive("b", "a")
  desk.now += 20s
  _ = desk.start([])
  desk.now += 10s
  for id in ["b", "c"] { desk.deliver(desk.start([id])) }
}

test "messages that name each other as parents don't wait for ever" {
  var desk = bench()
  desk.arrive("a", "b")
  desk.arrive("b", "a")
  for id in ["a", "b"] { desk.deliver(desk.start([id])) }
}

test "a failing message is tried at doubling intervals, ahead of its replies, and then given up" {
  var desk = bench()
  desk.arrive("a")
  desk.arrive("b", "a")
  for delay in [10s, 20s, 40s, 80s] {
    turns = desk.start(["a"])
    expect desk.schedule.retry(desk.book, turns[0], desk.now)
    _ = desk.start([])
    expect desk.schedule.next_time() == desk.now + delay
    desk.now += delay
  }

  last_turns = desk.start(["a"])
  expect not desk.schedule.retry(desk.book, last_turns[0], desk.now)
  _ = desk.start(["b"])
}

test "an outage pauses every conversation, and uses up no attempt" {
  var desk = bench()
  desk.arrive("a")
  turns = desk.start(["a"])
  desk.schedule.pause(desk.book, turns[0], desk.now, 5s)
  desk.arrive("x")
  _ = desk.start([])
  desk.now += 5s
  expect desk.start(["a", "x"])[0] == turns[0]
}

test "tickets are merged while the message that joined them is held, however often that fails" {
  var desk = bench()
  for id in ["a", "x"] { desk.arrive(id) }
  desk.deliver(desk.start(["a", "x"]))
  desk.schedule.policy.hold = 24h
  desk.arrive("c", "x a b")
  for _ in 0..20 {
    turns = desk.start(["merge"])
    expect desk.schedule.retry(desk.book, turns[0], desk.now)
    _ = desk.start([])
    desk.now += 1m
  }

  desk.deliver(desk.start(["merge"]))
  _ = desk.start([])
}
