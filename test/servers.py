# One HTTP server that stands in for both the directory and the app, for run.py.
import collections
import contextlib
import http.server
import json
import os
import threading
import urllib.parse

PAGE_SIZE = 1_000


class World:
    """What the servers hold, and how they behave."""

    def __init__(self, groups, users):
        self.groups = groups  # Each group's users and subgroups, by its name.
        self.accounts = [
            {"id": str(i), "user": user, "enabled": True} for i, user in enumerate(users)
        ]
        self.padded_groups = set()  # Their pages are larger than the HTTP library's default limit.
        self.refused_users = set()
        self.hanging_users = set()
        self.pipes_to_close = []  # The next change closes these, before it's answered.
        self.fetches = collections.Counter()

    def enabled_users(self):
        return sorted(account["user"] for account in self.accounts if account["enabled"])


class Handler(http.server.BaseHTTPRequestHandler):
    protocol_version = "HTTP/1.1"
    disable_nagle_algorithm = True

    @property
    def world(self):
        return self.server.world

    def do_GET(self):
        url = urllib.parse.urlsplit(self.path)
        query = dict(urllib.parse.parse_qsl(url.query))
        if url.path == "/directory/members":
            group = query["group"]
            self.world.fetches[group] += 1
            users, subgroups = self.world.groups[group]
            padding = "x" * (32 << 20) if group in self.world.padded_groups else ""
            self.reply(200, {"users": users, "groups": subgroups, "padding": padding})
        else:
            assert url.path == "/app/accounts", url.path
            start = int(query.get("cursor", 0))
            end = start + PAGE_SIZE
            cursor = str(end) if end < len(self.world.accounts) else None
            self.reply(200, {"accounts": self.world.accounts[start:end], "next": cursor})

    def do_POST(self):
        account = {"id": str(len(self.world.accounts)), "enabled": True, **self.body()}
        if self.accepts(account):
            self.world.accounts.append(account)
            self.reply(201, {})

    def do_PATCH(self):
        account = self.world.accounts[int(self.path.removeprefix("/app/accounts/"))]
        change = self.body()
        if self.accepts(account):
            account.update(change)
            self.reply(200, {})

    def accepts(self, account):
        while self.world.pipes_to_close:
            os.close(self.world.pipes_to_close.pop())
        if account["user"] in self.world.refused_users:
            self.reply(403, {})
        elif account["user"] in self.world.hanging_users:
            with contextlib.suppress(ConnectionResetError):
                self.rfile.read()  # Until the program hangs up.
        else:
            return True
        return False

    def body(self):
        return json.loads(self.rfile.read(int(self.headers["Content-Length"])))

    def reply(self, status, value):
        body = json.dumps(value).encode()
        self.send_response(status)
        self.send_header("Content-Length", str(len(body)))
        self.end_headers()
        self.wfile.write(body)

    def log_message(self, *_):
        pass


def start(port):
    """Returns a server that runs until the script ends. It answers from its `world`."""
    server = http.server.ThreadingHTTPServer(("127.0.0.1", port), Handler)
    threading.Thread(target=server.serve_forever, daemon=True).start()
    return server
