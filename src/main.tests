// These tests run the real main on a simulated machine, against a fake ticket system.
import server/scenarios {
  Peers, main_host, peer_address, run_command, start_command, wait, write_file,
}
import ./fake_tickets { FakeTickets }
import ./samples { mail }

with scenarios
with Peers = FakeTickets {}

fn with_desk(story: fn()) {
  variables: [Str] = ["TICKETS_URL={peer_address("tickets")}", "TICKETS_TOKEN=placeholder"]
  scenarios.run(main, autostart: false, settings: variables, story)
}

fn arrive(name: Str, file: Str) { write_file("spool/new/{name}", file) }

fn files_in(folder: Str) -> List<Text> {
  main_host().edit_disk(disk => {
    disk.files.keys().filter_map(path => path.strip_prefix("spool/{folder}/").map(name => "{name}"))
  })
}

// Runs the worker until it has nothing left to do, and returns its log.
fn drain(options: Str = "") -> Text {
  ended = run_command("spool --drain {options}")
  expect ended.exit_code == 0
  ended.stderr
}

test "mail opens, extends, reopens and merges tickets, across restarts" {
  with_desk(() => {
    arrive("1", mail("a"))
    arrive("2", mail("b", "a"))
    arrive("3", mail("x"))
    log = drain()
    expect log.contains(`"1": opened ticket`) and log.contains(`"2": extended ticket`)
    expect Peers.summary() == "open: a b; open: x"

    Peers.close_all()
    arrive("4", mail("c", "a b"))
    expect drain().contains(`"4": reopened ticket`)
    expect Peers.summary() == "closed: x; open: a b c"

    arrive("5", mail("d", "x c"))
    expect drain().contains("merged ticket")
    expect Peers.summary() == "open: a b c x d"
    expect files_in("new").is_empty() and files_in("done").size == 5
  })
}

test "a second copy of a message changes nothing" {
  with_desk(() => {
    for name in ["1", "2"] { arrive(name, mail("a")) }
    _ = drain()
    Peers.close_all()
    arrive("3", mail("a"))
    _ = drain()
    expect Peers.summary() == "closed: a" and files_in("new").is_empty()
  })
}

test "unrelated conversations proceed together, up to the number of jobs" {
  with_desk(() => {
    Peers.delay_ms = 4000
    for n in 0..6 { arrive("{n}", mail("m{n}")) }
    _ = start_command("spool --jobs 4")
    wait(10s)
    expect files_in("done").size == 4
    wait(10s)
    expect files_in("done").size == 6
  })
}

test "tickets that are being opened as their conversations join end up as one" {
  with_desk(() => {
    Peers.delay_ms = 4000
    arrive("1", mail("a"))
    arrive("2", mail("x"))
    _ = start_command("spool")
    wait(2s)
    arrive("3", mail("b", "x a"))
    wait(1m)
    expect Peers.summary() == "open: a x b"
  })
}

test "a reply that comes first waits briefly for its parent" {
  with_desk(() => {
    arrive("1", mail("b", "a"))
    arrive("2", mail("y", "x"))
    _ = start_command("spool --hold 10s")
    wait(5s)
    arrive("3", mail("a"))
    wait(3s)
    expect Peers.summary() == "open: a b"
    wait(3s)
    expect Peers.summary() == "open: a b; open: y"

    arrive("4", mail("x"))
    wait(2s)
    expect Peers.summary() == "open: a b; open: y x" and Peers.tickets.size == 2
  })
}

test "a file that's replaced during its turn isn't taken for done" {
  with_desk(() => {
    Peers.delay_ms = 4000
    arrive("1", mail("a"))
    _ = start_command("spool")
    wait(2s)
    arrive("1", mail("x"))
    wait(1m)
    expect Peers.summary() == "open: a; open: x"
  })
}

test "only one worker can use a spool" {
  with_desk(() => {
    _ = start_command("spool")
    wait(1s)
    second = run_command("spool --drain")
    expect second.exit_code == 1 and second.stderr.contains("another worker")
  })
}

test "a wrong option or setting is refused" {
  with_desk(() => {
    expect run_command(each("", "spool --jobs 0", "TICKETS_URL=nowhere spool")).exit_code == 2
  })
}
