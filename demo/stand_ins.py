"""Stand-ins for a name service, two hosts and three lookup services, on one loopback port.

This writes a plan.json for them in the working folder. Their records are remembered for seconds
and not for hours, so a whole move can be watched.
"""
import argparse
import hashlib
import json
import sys
import threading
import time
from datetime import datetime, timezone
from http.server import BaseHTTPRequestHandler, ThreadingHTTPServer
from urllib.parse import parse_qs, unquote, urlsplit

DOMAIN = "shop.example"
OLD_ADDRESS = "192.0.2.1"
NEW_ADDRESS = "198.51.100.7"
NEGATIVE_TTL = 2
LOOKUPS = ["lisbon", "osaka", "quito"]


def record(name, kind, value):
    return {"name": name, "type": kind, "ttl": 4, "values": [value]}


def order_lines(item, count):
    return "".join(f"{number},{item}\n" for number in range(count)).encode()


class World:
    def __init__(self, options):
        self.lock = threading.Lock()
        self.breaks_after_switch = options.break_new_host
        self.takes_pages_down = options.take_pages_down
        self.orders_to_take = options.orders
        self.version = 1
        mail_server = DOMAIN if options.mail_on_old_host else "mx.post.example"
        self.records = [
            record(DOMAIN, "A", OLD_ADDRESS),
            record(f"www.{DOMAIN}", "CNAME", DOMAIN),
            record(DOMAIN, "MX", f"10 {mail_server}"),
        ]
        self.outside = [record("mx.post.example", "A", "203.0.113.25")]
        self.remembered = {}

        site = {"index.html": b"<h1>Jam</h1>", "img/jar.png": bytes(range(256))}
        for number in range(options.more_pages):
            site[f"jams/{number}.html"] = f"<h1>Jam {number}</h1>".encode() * 1000
        if options.video_megabytes:
            site["video.mp4"] = bytes(range(256)) * 4096 * options.video_megabytes
        if options.orders:
            site["orders.csv"] = order_lines("plum", 100 * options.orders)
        self.pages = {"old": site, "new": {}}

    def is_switched(self):
        return any(NEW_ADDRESS in each["values"] for each in self.records)

    def take_orders(self):
        count, self.orders_to_take = self.orders_to_take, 0
        for host, item in [("old", "pear"), ("new", "fig")]:
            self.pages[host]["orders.csv"] += order_lines(item, 100 * count)
            for number in range(count):
                self.pages[host][f"orders/{item}-{number}"] = item.encode()

    def zone(self, method, body):
        if method == "PUT":
            change = json.loads(body)
            if change["version"] != self.version:
                return 409, {}
            self.records = change["records"]
            self.version += 1
            if self.orders_to_take and self.is_switched():
                self.take_orders()
        return 200, {
            "version": self.version,
            "time": datetime.now(timezone.utc).isoformat(),
            "negative_ttl": NEGATIVE_TTL,
            "records": self.records,
        }

    def page(self, host, method, name, headers, body):
        pages = self.pages[host]
        if host == "new" and self.breaks_after_switch and self.is_switched():
            return 500, {}
        if host == "old" and self.takes_pages_down and self.is_switched():
            pages = {"index.html": pages["index.html"]}
        if not name:
            return 200, list(pages)
        if method == "GET":
            return (200, pages[name]) if name in pages else (404, {})

        tag = f'"{hashlib.sha256(pages[name]).hexdigest()}"' if name in pages else None
        if headers["if-match"] != tag:
            return 412, {}
        pages[name] = body
        return 200, {}

    def recall(self, service, name, kind):
        """Returns a record, from this service's memory if it's there, and its time left."""
        found, expiry = self.remembered.get((service, name, kind), (None, 0))
        if expiry <= time.monotonic():
            matches = (
                each for each in self.records + self.outside
                if each["name"] == name and each["type"] in (kind, "CNAME")
            )
            found = next(matches, {"type": kind, "ttl": NEGATIVE_TTL, "values": []})
            expiry = time.monotonic() + found["ttl"]
            self.remembered[service, name, kind] = found, expiry
        return found, max(0, int(expiry - time.monotonic()))

    def look_up(self, service, name, kind):
        via = []
        while True:
            found, ttl = self.recall(service, name, kind)
            if found["type"] != "CNAME":
                return 200, {"values": found["values"], "via": via, "ttl": ttl}
            name = found["values"][0]
            via.append(name)

    def respond(self, method, target, headers, body):
        url = urlsplit(target)
        match [unquote(part) for part in url.path.split("/")[1:]]:
            case ["names", "zones", domain] if domain == DOMAIN:
                return self.zone(method, body)
            case ["new", "addresses"]:
                return 200, [NEW_ADDRESS]
            case ["old" | "new" as host, "pages", *name]:
                return self.page(host, method, "/".join(name), headers, body)
            case [service, "lookup"] if service in LOOKUPS:
                query = parse_qs(url.query)
                return self.look_up(service, query["name"][0], query["type"][0])
        return 404, {}


class Handler(BaseHTTPRequestHandler):
    protocol_version = "HTTP/1.1"
    disable_nagle_algorithm = True

    def do_GET(self):
        body = self.rfile.read(int(self.headers.get("content-length", 0)))
        with self.server.world.lock:
            status, reply = self.server.world.respond(self.command, self.path, self.headers, body)
        if not isinstance(reply, bytes):
            reply = json.dumps(reply).encode()
        self.send_response(status)
        self.send_header("content-length", str(len(reply)))
        self.end_headers()
        self.wfile.write(reply)

    do_PUT = do_GET

    def log_message(self, *_):
        pass


class Server(ThreadingHTTPServer):
    request_queue_size = 64

    def handle_error(self, request, client_address):
        # When one page fails, the program hangs up on the others.
        if not isinstance(sys.exc_info()[1], ConnectionError):
            super().handle_error(request, client_address)


def plan(base, options):
    return {
        "zone": DOMAIN,
        "names": [DOMAIN, f"www.{DOMAIN}"],
        "name_service": f"{base}/names",
        "old_host": {"url": f"{base}/old", "addresses": [OLD_ADDRESS]},
        "new_host": {"url": f"{base}/new", "addresses": [NEW_ADDRESS]},
        "lookups": [f"{base}/{service}" for service in LOOKUPS],
        "orders": ["orders.csv", "orders/"] if options.orders else [],
        "leave_behind": options.leave_behind,
        "short_ttl_seconds": 2,
        "margin_seconds": 0,
        "watch_seconds": 3,
        "poll_seconds": 1,
    }


def main():
    parser = argparse.ArgumentParser(description=__doc__)
    parser.add_argument("--port", type=int, default=0, help="by default, any free one")
    parser.add_argument("--seconds", type=int, default=300, help="stop after this long")
    parser.add_argument("--mail-on-old-host", action="store_true")
    parser.add_argument("--break-new-host", action="store_true", help="fail after the switch")
    parser.add_argument("--take-pages-down", action="store_true", help="all but one, at the switch")
    parser.add_argument(
        "--orders", type=int, default=0,
        help="at the switch, each host takes this many as pages, and 100 times as many in a book",
    )
    parser.add_argument("--leave-behind", nargs="+", default=[], metavar="ENTRY")
    parser.add_argument("--more-pages", type=int, default=0)
    parser.add_argument("--video-megabytes", type=int, default=0)
    options = parser.parse_args()

    server = Server(("127.0.0.1", options.port), Handler)
    server.world = World(options)
    with open("plan.json", "x") as file:  # A real plan is never overwritten.
        json.dump(plan(f"http://127.0.0.1:{server.server_port}", options), file, indent=2)
    threading.Thread(target=server.serve_forever, daemon=True).start()
    time.sleep(options.seconds)


main()
