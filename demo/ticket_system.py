"""A ticket system that keeps its tickets in memory, for trying the worker.

usage: python3 ticket_system.py PORT

It has the API in README.md, and GET /tickets lists every ticket.
"""
import json
import sys
import threading
import time
from http.server import BaseHTTPRequestHandler, ThreadingHTTPServer


class TicketSystem(ThreadingHTTPServer):
    request_queue_size = 256

    def __init__(self, port, delay=0.0):
        super().__init__(("127.0.0.1", port), Handler)
        self.delay = delay
        self.lock = threading.Lock()
        self.tickets = {}

    def answer(self, route, body):
        """Returns the status and the body of the response."""
        match route:
            case ["GET", "health"]:
                return 200, {}
            case ["GET", "tickets"]:
                return 200, list(self.tickets.values())
            case ["PUT", "tickets", id]:
                self.tickets.setdefault(id, {"id": id, "status": "open", **body, "messages": {}})

        ticket = self.tickets.get(route[2]) if len(route) > 2 else None
        if ticket is None:
            return 404, {}
        if len(route) > 3 and ticket["status"] == "merged":
            return 409, {}

        match route:
            case ["PUT" | "GET", "tickets", _]:
                pass
            case ["PUT", "tickets", _, "messages", key]:
                ticket["messages"].setdefault(key, body)
            case ["POST", "tickets", _, "reopen"]:
                ticket["status"] = "open"
            case ["POST", "tickets", _, "merge"]:
                survivor = self.tickets.get(body["into"])
                if survivor is None or survivor is ticket or survivor["status"] == "merged":
                    return 409, {}
                survivor["messages"].update(ticket["messages"])
                ticket.update(status="merged", merged_into=survivor["id"], messages={})
            case _:
                return 404, {}

        summary = {name: value for name, value in ticket.items() if name != "messages"}
        return 200, {**summary, "message_count": len(ticket["messages"])}


class Handler(BaseHTTPRequestHandler):
    protocol_version = "HTTP/1.1"
    disable_nagle_algorithm = True

    def respond(self):
        size = int(self.headers.get("content-length", 0))
        data = self.rfile.read(size)
        if len(data) < size:
            return  # The caller has gone.

        time.sleep(self.server.delay)
        route = [self.command, *self.path.strip("/").split("/")]
        with self.server.lock:
            status, answer = self.server.answer(route, json.loads(data or "{}"))
            text = (json.dumps(answer, indent=2) + "\n").encode()

        self.send_response(status)
        self.send_header("content-type", "application/json")
        self.send_header("content-length", str(len(text)))
        self.end_headers()
        self.wfile.write(text)

    do_GET = do_PUT = do_POST = respond

    def log_message(self, *_):
        pass


if __name__ == "__main__":
    TicketSystem(int(sys.argv[1])).serve_forever()
