#!/usr/bin/env python3
"""A toy version of the service in SERVICE.md, for the README's demo and test/season.py.

It keeps its offers in memory and takes any token. POST /replies stands in for a graduate.
Usage: service.py PORT
"""
import json
import sys
from datetime import datetime, timedelta, timezone
from http.server import BaseHTTPRequestHandler, HTTPServer


class Service(HTTPServer):
    def __init__(self, port):
        super().__init__(("127.0.0.1", port), Handler)
        self.offers = {}
        self.days_ahead = 0  # A test moves the clock with this.

    def time(self, days=0):
        moment = datetime.now(timezone.utc) + timedelta(days=self.days_ahead + days)
        return moment.strftime("%Y-%m-%dT%H:%M:%SZ")

    def post(self, path, body):
        """Returns the offer as the call leaves it, or None if there's no such offer or path."""
        key = (body["division"], body["graduate"])
        if key not in self.offers and path in ("/offers", "/withdrawals"):
            self.offers[key] = {
                "division": key[0], "graduate": key[1], "round": body["round"],
                "status": "open", "expires_at": self.time(body.get("reply_days", 0)),
            }

        changes = {
            "/offers": {},
            "/withdrawals": {"open": "withdrawn"},
            "/releases": {"accepted": "released"},
            "/replies": {"open": body.get("status"), "accepted": body.get("status")},
        }.get(path)
        if changes is None or key not in self.offers:
            return None
        offer = self.offers[key]
        offer["status"] = changes.get(offer["status"], offer["status"])
        return offer


class Handler(BaseHTTPRequestHandler):
    def do_GET(self):
        listing = {"now": self.server.time(), "offers": list(self.server.offers.values())}
        self.respond(listing if self.path == "/offers" else None)

    def do_POST(self):
        body = json.loads(self.rfile.read(int(self.headers["Content-Length"])))
        self.respond(self.server.post(self.path, body))

    def respond(self, value):
        body = json.dumps(value).encode() + b"\n"
        self.send_response(404 if value is None else 200)
        self.send_header("Content-Type", "application/json")
        self.send_header("Content-Length", str(len(body)))
        self.end_headers()
        self.wfile.write(body)

    def log_message(self, *_):
        pass


if __name__ == "__main__":
    Service(int(sys.argv[1])).serve_forever()
