// These tests run the real main on a simulated machine, against a fake ticket system.
import server/scenarios {
  Behavior, Checkpoint, HostProcess, OutgoingCall, Peers, mail_relay_address, checkpoint, main_host,
  peer_address, read_file, remove_file, run_command, set_peer, set_peer_behavior, start_command,
  wait, write_file,
}
import ./fake_tickets { FakeTickets }
import ./samples { mail }

with scenarios
with Peers = FakeTickets {}

fn with_desk(story: fn()) {
  variables: [Str] = [
    "TICKETS_URL={peer_address("tickets")}",
    "TICKETS_TOKEN=placeholder",
    "SMTP={mail_relay_address("relay")}",
  ]
  scenarios.run(main, autostart: false, settings: variables, story)
}

fn arrive(name: Str, file: Str) { write_file("spool/new/{name}", file) }

fn files_in(folder: Str) -> List<Text> {
  main_host().edit_disk(disk => {
    disk.files.keys().filter_map(path => path.strip_prefix("spool/{folder}/").map(name => "{name}"))
  })
}

const command = "spool --from help@desk.example"

fn start_worker(options: Str = "") -> HostProcess { start_command("{command} {options}") }

fn acks_since(since: Checkpoint) -> List<OutgoingCall> {
  since.outgoing_calls("").filter(call => call.peer == "relay")
}

// Runs the worker until it has nothing left to do, and returns its log.
fn drain(options: Str = "") -> Text {
  ended = run_command("{command} --drain {options}")
  expect ended.exit_code == 0
  ended.stderr
}

test "mail opens, extends, reopens and merges tickets, across restarts" {
  with_desk(() => {
    arrive("1", mail("a"))
    arrive("2", mail("b", "a"))
    arrive("3", mail("x"))
    log = drain()
    expect log.contains(`"1": opened ticket`) and log.contains(`"2": extended ticket`)
    expect Peers.summary() == "open: a b; open: x"

    Peers.close_all()
    arrive("4", mail("c", "a b"))
    expect drain().contains(`"4": reopened ticket`)
    expect Peers.summary() == "closed: x; open: a b c"

    arrive("5", mail("d", "x c"))
    expect drain().contains("merged ticket")
    expect Peers.summary() == "open: a b c x d"
    expect files_in("new").is_empty() and files_in("done").size == 5
  })
}

test "a second copy of a message changes nothing" {
  with_desk(() => {
    for name in ["1", "2"] { arrive(name, mail("a")) }
    _ = drain()
    Peers.close_all()
    arrive("3", mail("a"))
    _ = drain()
    expect Peers.summary() == "closed: a" and files_in("new").is_empty()
  })
}

test "unrelated conversations proceed together, up to the number of jobs" {
  with_desk(() => {
    Peers.delay_ms = 4000
    for n in 0..6 { arrive("{n}", mail("m{n}")) }
    _ = start_worker("--jobs 4")
    wait(10s)
    expect files_in("done").size == 4
    wait(10s)
    expect files_in("done").size == 6
  })
}

test "tickets that are being opened as their conversations join end up as one" {
  with_desk(() => {
    Peers.delay_ms = 4000
    arrive("1", mail("a"))
    arrive("2", mail("x"))
    _ = start_worker()
    wait(2s)
    arrive("3", mail("b", "x a"))
    wait(1m)
    expect Peers.summary() == "open: a x b"
  })
}

test "a reply that comes first waits briefly for its parent" {
  with_desk(() => {
    arrive("1", mail("b", "a"))
    arrive("2", mail("y", "x"))
    _ = start_worker("--hold 10s")
    wait(5s)
    arrive("3", mail("a"))
    wait(3s)
    expect Peers.summary() == "open: a b"
    wait(3s)
    expect Peers.summary() == "open: a b; open: y"

    arrive("4", mail("x"))
    wait(2s)
    expect Peers.summary() == "open: a b; open: y x" and Peers.tickets.size == 2
  })
}

test "a file that's replaced during its turn isn't taken for done" {
  with_desk(() => {
    Peers.delay_ms = 4000
    arrive("1", mail("a"))
    _ = start_worker()
    wait(2s)
    arrive("1", mail("x"))
    wait(1m)
    expect Peers.summary() == "open: a; open: x"
  })
}

test "a message that keeps failing is set aside, and can be put back" {
  with_desk(() => {
    Peers.poison = "Bad"
    arrive("1", mail("a", subject: "Bad"))
    arrive("2", mail("b", "a"))
    arrive("3", mail("x"))
    worker_process = start_worker("--attempts 3")
    wait(5s)
    expect Peers.summary() == "open: x"
    wait(1m)
    expect Peers.summary() == "open: b; open: x" and files_in("failed") == ["1"]
    expect worker_process.stderr().count("will be tried again") == 2
    expect read_file("spool/failed.log") is some(log) and log.contains("500")

    Peers.poison = none
    arrive("1", mail("a", subject: "Bad"))
    wait(5s)
    expect Peers.summary() == "open: b a; open: x"
  })
}

test "tickets are merged even if the message that joined them is set aside" {
  with_desk(() => {
    arrive("1", mail("a"))
    arrive("2", mail("x"))
    _ = drain()

    Peers.poison = "into"
    arrive("3", mail("b", "x a"))
    worker_process = start_worker()
    wait(5m)
    expect files_in("failed") == ["3"] and Peers.summary() == "open: a; open: x"

    Peers.poison = none
    if each(true, false) {
      wait(2m)
    } else {
      worker_process.signal(:kill)
      _ = worker_process.wait_for_exit(1s)
      _ = drain()
    }

    expect Peers.summary() == "open: a x"
  })
}

test "a file that isn't mail is set aside, without replacing an earlier one" {
  with_desk(() => {
    for junk in ["junk", "more junk"] {
      arrive("1", junk)
      expect drain().contains("set aside: it has no From address")
    }

    expect files_in("failed").size == 2 and read_file("spool/failed/1") == "junk"
  })
}

test "an outage sets nothing aside, and isn't met with a call for every message" {
  with_desk(() => {
    for n in 0..20 { arrive("{n}", mail("m{n}")) }
    set_peer("tickets", each(:down, :stall, :status(500), :status(503), :status(401)))
    since = checkpoint()
    worker_process = start_worker("--attempts {each(1, 5)} --jobs 2")
    wait(1m)
    expect since.outgoing_calls("PUT").size <= 2 * 13
    expect not worker_process.stderr().contains("will be tried again")

    set_peer("tickets", :ok)
    wait(1m)
    expect files_in("done").size == 20
  })
}

test "a ticket system that asks for a rest gets it" {
  with_desk(() => {
    arrive("1", mail("a"))
    busy = Behavior { path: "/tickets", response: :status(429), headers: [("retry-after", "120")] }
    set_peer_behavior("tickets", busy)
    _ = start_worker("--attempts 1")
    wait(1s)
    set_peer("tickets", :ok)
    set_peer_behavior("tickets", Behavior { path: "/tickets" })
    wait(110s)
    expect Peers.summary() == ""
    wait(20s)
    expect Peers.summary() == "open: a"
  })
}

test "only a person's new ticket is acknowledged, and a reply to that joins it at once" {
  with_desk(() => {
    since = checkpoint()
    arrive("1", mail("a"))
    arrive("2", mail("b", "a", from: "bob"))
    arrive("3", mail("x", from: "eve", header: "Auto-Submitted: auto-replied"))
    _ = start_worker()
    wait(5s)
    [ack] = acks_since(since) else panic("there should be one acknowledgment")
    expect ack.header("to").contains("ann@shop.example")

    arrive("4", mail("c", subject: "Thanks", header: "In-Reply-To: {ack.header("message-id")}"))
    wait(5s)
    expect Peers.summary() == "open: a b c; open: x" and acks_since(since).size == 1
  })
}

test "a responder that hides what it is stops at the limit, even across restarts" {
  with_desk(() => {
    since = checkpoint()
    for n in 0..4 {
      arrive("{n}", mail("m{n}", from: "Ann+{n}"))
      _ = drain("--ack-limit 2")
    }

    expect acks_since(since).size == 2 and Peers.tickets.size == 4

    wait(62m)
    for n in 4..8 { arrive("{n}", mail("m{n}")) }
    arrive("8", mail("x", from: "bob"))
    _ = drain("--ack-limit 2")
    expect acks_since(since).size == 2 + 2 + 1
  })
}

test "tickets don't wait for a relay that's down, and their acknowledgments aren't lost" {
  with_desk(() => {
    since = checkpoint()
    set_peer("relay", :down)
    for n in 0..2 { arrive("{n}", mail("m{n}")) }
    worker_process = start_worker()
    wait(450s)
    expect files_in("done").size == 2
    worker_process.signal(:kill)
    _ = worker_process.wait_for_exit(1s)

    set_peer("relay", :ok)
    _ = drain()
    expect acks_since(since).size == 2
  })
}

test "a signal lets the jobs that are under way finish, and starts no more" {
  with_desk(() => {
    since = checkpoint()
    Peers.delay_ms = 4000
    for n in 0..3 { arrive("{n}", mail("m{n}")) }
    worker_process = start_worker("--jobs 2")
    wait(2s)
    worker_process.signal(:term)
    expect worker_process.wait_for_exit(10s) == 143
    expect files_in("done").size == 2 and files_in("new") == ["2"]

    _ = drain()
    expect acks_since(since).size == 3
  })
}

test "only one worker can use a spool" {
  with_desk(() => {
    _ = start_worker()
    wait(1s)
    second = run_command("{command} --drain")
    expect second.exit_code == 1 and second.stderr.contains("another worker")
  })
}

test "a wrong option or setting is refused" {
  with_desk(() => {
    expect run_command(
      each(
        "spool",
        "spool --from help",
        "{command} --jobs 0",
        "TICKETS_URL=nowhere {command}",
        "SMTP=nowhere {command}",
      )
    ).exit_code == 2
  })
}

// ## Faults, and mail in any order

// Enough faults in a row rightly set a message aside. This is what an operator does next.
fn put_back_failed() {
  for name in files_in("failed") {
    expect read_file("spool/failed.log") is some(log) and log.contains("Z {name}: ")
    arrive(name, read_file("spool/failed/{name}") else panic("it was listed"))
    remove_file("spool/failed/{name}")
  }
}

test "whatever fails, a conversation ends with one ticket, and no more than the limit is sent" {
  with_desk(() => {
    since = checkpoint()
    arrive("1", mail("a"))
    _ = drain("--ack-limit 2")

    arrive("2", mail("x"))
    arrive("3", mail("other"))
    _ = simulate(() => run_command("{command} --drain --ack-limit 2"))
    put_back_failed()
    arrive("4", mail("b", "x a"))
    _ = drain("--ack-limit 2")
    wait(1m)  // Calls that were held up arrive in this time.

    expect Peers.texts_of_open_tickets() == [["a", "b", "x"], ["other"]]
    expect 1 <= acks_since(since).size <= 2
    expect files_in("done").size == 4 and files_in("new").is_empty()
  })
}

test "whatever fails during a merge, one ticket is left, with each message once" {
  with_desk(() => {
    arrive("1", mail("a"))
    arrive("2", mail("x"))
    _ = drain("--ack-limit 0")
    Peers.close_all()

    arrive("3", mail("b", "x a"))
    _ = simulate(() => run_command("{command} --drain --ack-limit 0"))
    put_back_failed()
    _ = drain("--ack-limit 0")
    wait(1m)
    expect Peers.summary() == "open: a x b" and files_in("done").size == 3
  })
}

type Id = a | b | c | d | e | f
type Sender = ann | bob
type Pause = Int where 0 <= it <= 3

data Arrival { id: Id, earlier: (Id?, Id?), sender: Sender, pause: Pause, kills_worker: Bool }

fn Arrival.names(self) -> List<Text> {
  [@earlier.0, @earlier.1].filter_map(id => id.map(each => "{each.name}"))
}

// Puts messages that share an id in one group, and returns each group's texts.
fn expected_tickets(arrivals: [Arrival]) -> List<List<Text>> {
  var groups = List<(Set<Text>, List<Text>)>()
  for number, arrival in arrivals {
    var ids = Set.of(arrival.names()), texts: List<Text> = ["{arrival.id.name}{number}"]
    ids.add(arrival.id.name)
    for (other_ids, other_texts) in groups.filter(group => group.0.has_any(ids)) {
      ids.add_all(other_ids)
      texts.extend(other_texts)
    }

    groups.retain(group => not group.0.has_any(ids))
    groups.push((ids, texts.sorted()))
  }

  groups.map(group => group.1).sorted()
}

test "in any order, with kills and a flaky ticket system, each conversation gets one ticket" (
  arrivals: [Arrival; 6],
) {
  with_desk(() => {
    since = checkpoint()
    options = "--hold 2s --retry-delay 1s --attempts 100 --ack-limit 1"
    Peers.delay_ms = 700
    set_peer("tickets", :flaky(20))
    var worker_process = start_worker(options)
    for number, arrival in arrivals {
      file = mail(arrival.id.name, arrival.names().join(" "), arrival.sender.name)
      arrive("{number}", file.replace("\n> ", "{number}\n> "))
      wait(1s * arrival.pause)
      if arrival.kills_worker {
        worker_process.signal(:kill)
        _ = worker_process.wait_for_exit(1s)
        worker_process = start_worker(options)
      }
    }

    worker_process.signal(:kill)
    _ = worker_process.wait_for_exit(1s)
    _ = drain(options)
    wait(1m)

    expect Peers.texts_of_open_tickets() == expected_tickets(arrivals)
    for sender in Sender.all {
      expect acks_since(since).count(ack => ack.header("to").contains(sender.name)) <= 1
    }
  })
}
