#!/usr/bin/env python3
"""Runs the built program on a shuffled backlog, with real files, sockets and signals.

Mail keeps arriving while it works, and it's killed partway. Set CONVERSATIONS for a larger run.
"""
import collections
import os
import pathlib
import random
import signal
import socketserver
import subprocess
import sys
import threading
import time

sys.dont_write_bytecode = True
sys.path.insert(0, str(pathlib.Path(__file__).resolve().parent.parent / "demo"))
from ticket_system import TicketSystem

CONVERSATIONS = int(os.environ.get("CONVERSATIONS", 300))
LENGTH, CUSTOMERS, ACK_LIMIT = 5, 20, 3
PORT = int(os.environ["PORT"])
acks = collections.Counter()


class Relay(socketserver.StreamRequestHandler):
    def handle(self):
        self.wfile.write(b"220 ready\r\n")
        for line in self.rfile:
            if line.startswith(b"RCPT"):
                recipient = line
            elif line.startswith(b"DATA"):
                self.wfile.write(b"354 go on\r\n")
                if b".\r\n" not in self.rfile:
                    return
                acks[recipient] += 1
            self.wfile.write(b"250 ok\r\n")


def arrive(name, text):
    draft = pathlib.Path("spool/new/.draft")
    draft.write_text(text)
    draft.rename(f"spool/new/{name}")


def mail(conversation, position):
    """Each message names only its parent, so one that comes late has to join two tickets."""
    parent = f"In-Reply-To: <{conversation}.{position - 1}@x>\n" if position else ""
    return (
        f"From: c{conversation % CUSTOMERS}@shop.example\nSubject: Re: Printer\n"
        f"Message-ID: <{conversation}.{position}@x>\n{parent}\n{conversation}.{position}\n> Earlier.\n"
    ).replace("Re: ", "Re: " if position else "")


def start_worker(*options):
    variables = {
        "TICKETS_URL": f"http://127.0.0.1:{PORT}",
        "TICKETS_TOKEN": "placeholder",
        "SMTP": f"127.0.0.1:{PORT + 1}",
    }
    command = [os.environ["PROGRAM"], "spool", "--from", "help@desk.example", "--hold", "200ms"]
    command += ["--ack-limit", str(ACK_LIMIT), *options]
    return subprocess.Popen(command, env=variables, stderr=open("worker.log", "a"))


def work_until(done_count, ending):
    worker = start_worker()
    try:
        deadline = time.monotonic() + 600
        while len(os.listdir("spool/done")) < done_count:
            assert worker.poll() is None and time.monotonic() < deadline, "the worker is stuck"
            time.sleep(0.05)
    finally:
        worker.send_signal(ending)
    assert worker.wait(60) == -ending


system = TicketSystem(PORT, delay=0.002)
socketserver.ThreadingTCPServer.allow_reuse_address = True
for server in system, socketserver.ThreadingTCPServer(("127.0.0.1", PORT + 1), Relay):
    server.handle_error = lambda *_: None  # A killed worker resets its connections.
    threading.Thread(target=server.serve_forever, daemon=True).start()

for folder in "new", "done":
    os.makedirs(f"spool/{folder}")
order = [(c, position) for c in range(CONVERSATIONS) for position in range(LENGTH)]
random.Random(1).shuffle(order)
third = len(order) // 3

for number, each in enumerate(order):
    arrive(f"{number:07}", mail(*each))
    if number == third:
        work_until(third * 2 // 3, signal.SIGKILL)
    elif number == 2 * third:
        work_until(third * 3 // 2, signal.SIGTERM)

arrive("large", "From: big@shop.example\n\nlarge\n" + "> A long quotation.\n" * 1_000_000)
worker = start_worker("--drain")
try:
    assert worker.wait(600) == 0
finally:
    worker.kill()

tickets = system.tickets.values()
texts = [sorted(m["text"] for m in t["messages"].values()) for t in tickets if t["status"] == "open"]
expected = [[f"{c}.{position}" for position in range(LENGTH)] for c in range(CONVERSATIONS)]
assert sorted(texts) == sorted(expected + [["large"]]), "each conversation has one ticket"
assert any(t["status"] == "merged" for t in tickets), "some tickets had to be merged"
assert os.listdir("spool/new") == [] and len(os.listdir("spool/done")) == len(order) + 1

# The kill can lose the one acknowledgment that was being sent.
assert max(acks.values()) == ACK_LIMIT and acks.total() >= CUSTOMERS * ACK_LIMIT, acks
