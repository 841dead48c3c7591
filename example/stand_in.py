#!/usr/bin/env python3
# Runs a command with a small stand-in for the directory and the app, as README.md's example does:
#
#     python3 example/stand_in.py COMMAND [ARGUMENT]...
#
# It sets the servers' URLs and tokens for the command, and stops when that ends.
import http.server
import json
import os
import subprocess
import sys
import threading
import urllib.parse

# Bob has just joined, and Cy has left.
groups = {
    "engineering": {"users": ["ann"], "groups": ["oncall"]},
    "oncall": {"users": ["bob"], "groups": ["engineering"]},
}
accounts = [
    {"id": "0", "user": "ann", "enabled": True},
    {"id": "1", "user": "cy", "enabled": True},
]


class StandIn(http.server.BaseHTTPRequestHandler):
    protocol_version = "HTTP/1.1"

    def do_GET(self):
        url = urllib.parse.urlsplit(self.path)
        group = dict(urllib.parse.parse_qsl(url.query)).get("group")
        if url.path == "/accounts":
            self.reply(200, {"accounts": accounts})
        elif url.path == "/members" and group in groups:
            self.reply(200, groups[group])
        else:
            self.reply(404, {})

    def do_POST(self):
        accounts.append({"id": str(len(accounts)), "user": self.body()["user"], "enabled": True})
        self.reply(201, {})

    def do_PATCH(self):
        accounts[int(self.path.removeprefix("/accounts/"))].update(self.body())
        self.reply(200, {})

    def body(self):
        return json.loads(self.rfile.read(int(self.headers["Content-Length"])))

    def reply(self, status, value):
        body = json.dumps(value).encode()
        self.send_response(status)
        self.send_header("Content-Length", str(len(body)))
        self.end_headers()
        self.wfile.write(body)

    def log_message(self, *_):
        pass


if len(sys.argv) < 2:
    sys.exit("usage: stand_in.py COMMAND [ARGUMENT]...")

server = http.server.ThreadingHTTPServer(("127.0.0.1", 0), StandIn)
threading.Thread(target=server.serve_forever, daemon=True).start()
url = f"http://127.0.0.1:{server.server_port}"
settings = {"DIRECTORY_URL": url, "DIRECTORY_TOKEN": "any", "APP_URL": url, "APP_TOKEN": "any"}
sys.exit(subprocess.run(sys.argv[1:], env={**os.environ, **settings}).returncode)
