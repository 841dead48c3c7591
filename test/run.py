#!/usr/bin/env python3
# Runs the built program, $PROGRAM, over real sockets against a large directory. One server on
# $PORT stands in for both the directory and the app.
import collections
import contextlib
import http.server
import json
import os
import subprocess
import threading
import time
import urllib.parse

PEOPLE, TEAMS, DEPARTMENTS, PAGE_SIZE = 100_000, 5_000, 20, 1_000

# The teams form one long cycle, which every department shares.
people = [f"user{i}" for i in range(PEOPLE)]
teams = [f"team{i}" for i in range(TEAMS)]
departments = [f"department{i}" for i in range(DEPARTMENTS)]
groups = {team: (people[i::TEAMS], [teams[(i + 1) % TEAMS]]) for i, team in enumerate(teams)}
groups |= {department: ([], [teams[i]]) for i, department in enumerate(departments)}

joiners, leavers = people[:2_000], [f"leaver{i}" for i in range(2_000)]
accounts = [
    {"id": str(i), "user": user, "enabled": True}
    for i, user in enumerate(people[len(joiners):] + leavers)
]
fetches = collections.Counter()
refused_users, hanging_users = set(), set()
pipes_to_close = []  # The next change closes these, before it's answered.


class Servers(http.server.BaseHTTPRequestHandler):
    protocol_version = "HTTP/1.1"
    disable_nagle_algorithm = True

    def do_GET(self):
        url = urllib.parse.urlsplit(self.path)
        query = dict(urllib.parse.parse_qsl(url.query))
        if url.path == "/directory/members":
            fetches[query["group"]] += 1
            users, subgroups = groups[query["group"]]
            # One page is larger than the HTTP library accepts by default.
            padding = "x" * (32 << 20) if query["group"] == departments[-1] else ""
            self.reply(200, {"users": users, "groups": subgroups, "padding": padding})
        else:
            assert url.path == "/app/accounts", url.path
            start = int(query.get("cursor", 0))
            end = start + PAGE_SIZE
            cursor = str(end) if end < len(accounts) else None
            self.reply(200, {"accounts": accounts[start:end], "next": cursor})

    def do_POST(self):
        account = {"id": str(len(accounts)), "enabled": True, **self.body()}
        if self.accepts(account):
            accounts.append(account)
            self.reply(201, {})

    def do_PATCH(self):
        account, change = accounts[int(self.path.removeprefix("/app/accounts/"))], self.body()
        if self.accepts(account):
            account.update(change)
            self.reply(200, {})

    def accepts(self, account):
        while pipes_to_close:
            os.close(pipes_to_close.pop())
        if account["user"] in refused_users:
            self.reply(403, {})
        elif account["user"] in hanging_users:
            with contextlib.suppress(ConnectionResetError):
                self.rfile.read()  # Until the program hangs up.
        else:
            return True
        return False

    def body(self):
        return json.loads(self.rfile.read(int(self.headers["Content-Length"])))

    def reply(self, status, value):
        body = json.dumps(value).encode()
        self.send_response(status)
        self.send_header("Content-Length", str(len(body)))
        self.end_headers()
        self.wfile.write(body)

    def log_message(self, *_):
        pass


server = http.server.ThreadingHTTPServer(("127.0.0.1", int(os.environ["PORT"])), Servers)
threading.Thread(target=server.serve_forever, daemon=True).start()

url = f"http://127.0.0.1:{server.server_port}"
settings = {
    "DIRECTORY_URL": f"{url}/directory",
    "DIRECTORY_TOKEN": "placeholder",
    "APP_URL": f"{url}/app",
    "APP_TOKEN": "placeholder",
}
command = [os.environ["PROGRAM"], "--state", "state"]
environment = {**os.environ, **settings}


def run(*arguments, stdout=subprocess.PIPE, timeout=None):
    fetches.clear()
    started = time.monotonic()
    result = subprocess.run(
        [*command, *arguments], env=environment, stdout=stdout, text=True, timeout=timeout
    )
    print(f"exit code {result.returncode} after {time.monotonic() - started:.1f} s")
    return result


def enabled_users():
    return sorted(account["user"] for account in accounts if account["enabled"])


def users_in(log, prefix):
    return sorted(line.removeprefix(prefix).split(":")[0] for line in log if line.startswith(prefix))


def permissions(path):
    details = os.stat(path)
    return details.st_uid, details.st_gid, details.st_mode


def changes_sent(result):
    log = result.stdout.splitlines()
    return [line.removeprefix("about to ") for line in log if line.startswith("about to ")]


# This stands in for an hour's wait.
def backdate_absences():
    with open("state/absences.json") as file:
        saved = json.load(file)
    an_hour_ago = time.strftime("%Y-%m-%dT%H:%M:%SZ", time.gmtime(time.time() - 3600))
    for absence in saved["absences"].values():
        absence["since"] = an_hour_ago
    with open("state/absences.json", "w") as file:
        json.dump(saved, file)


# Nothing is changed if the log can't be written.
if os.path.exists("/dev/full"):
    before = enabled_users()
    with open("/dev/full", "w") as full:
        result = run("department0", stdout=full)
    assert result.returncode == 1 and enabled_users() == before

before = enabled_users()
dry = run("--dry-run", *departments)
assert dry.returncode == 0 and enabled_users() == before and os.listdir("state") == []
assert users_in(dry.stdout.splitlines(), "would create ") == sorted(joiners)

first = run(*departments)
log = first.stdout.splitlines()
assert first.returncode == 0
assert fetches == {group: 1 for group in groups}
assert [line.split()[1:] for line in log if line.startswith("cycle:")] == [sorted(teams)]
assert users_in(log, "created ") == sorted(joiners)
assert users_in(log, "held back ") == sorted(leavers)
assert enabled_users() == sorted(people + leavers)

backdate_absences()

# A dry run whose long preview nobody is reading doesn't keep other runs out.
groups["nobody"] = ([], [])
with subprocess.Popen(
    [*command, "--dry-run", "--max-disable", "100%", "nobody"],
    env=environment,
    stdout=subprocess.PIPE,
    text=True,
) as paged:
    assert paged.stdout.readline().startswith("dry run started at ")
    assert paged.stdout.readline().startswith("held back ")
    dry = run("--dry-run", "--max-disable", "2000", *departments)
    assert dry.returncode == 0 and paged.poll() is None
    assert users_in(dry.stdout.splitlines(), "would disable ") == sorted(leavers)
    assert paged.stdout.read().endswith("dry run finished\n")

# One too many are due, and the next run can follow at once.
over = run("--max-disable", "1999", *departments)
assert over.returncode == 4 and changes_sent(over) == []
assert users_in(over.stdout.splitlines(), "held back ") == sorted(leavers)

# Every disabling but the last gets stuck.
refused_users.update(leavers[:-1])
second = run(*departments)
assert second.returncode == 1
assert users_in(second.stdout.splitlines(), "failed to disable ") == sorted(leavers[:-1])
assert enabled_users() == sorted(people + leavers[:-1])

# A joiner goes ahead of them, and they keep their order.
refused_users.clear()
people.append("newcomer")
groups[teams[0]][0].append("newcomer")
third = run(*departments)
assert third.returncode == 0
assert changes_sent(third) == ["create newcomer"] + [f"disable {user}" for user in leavers[:-1]]
assert enabled_users() == sorted(people)

# A run that has nothing to change still has a log to write.
if os.path.exists("/dev/full"):
    groups["everyone"] = (people, [])
    with open("/dev/full", "w") as full:
        assert run("everyone", stdout=full).returncode == 1

# The leavers come back. A run whose log is closed partway forgets none that it didn't enable.
read_end, write_end = os.pipe()
pipes_to_close.append(read_end)
groups["returners"] = (people + leavers, [])
assert run("returners", stdout=write_end).returncode == 1
assert enabled_users() == sorted(people + leavers[:1])

back = run("returners")
assert back.returncode == 0
assert changes_sent(back) == [f"enable {user}" for user in leavers[1:]]
assert enabled_users() == sorted(people + leavers)

# Everyone is missed once, and a dry run then finds all but the leavers, a team at a time.
assert run("nobody").returncode == 0
os.umask(0o022)
os.chmod("state/absences.json", 0o600)
with contextlib.suppress(OSError):  # Only root may give a file away.
    os.chown("state/absences.json", 1234, 5678)
private = permissions("state/absences.json")
assert run("--dry-run", *departments).returncode == 0
assert permissions("state/absences.json") == private
with open("state/absences.json") as file:
    absences = json.load(file)["absences"]
assert sorted(absence["user"] for absence in absences.values()) == sorted(leavers)

# By the real clock, a change that hangs uses up the lifetime, and comes last in the next run.
accounts.clear()
groups["eng"] = (["bob", "cy"], [])
hanging_users.add("bob")
assert changes_sent(run("--lifetime", "3s", "eng")) == ["create bob"]
assert changes_sent(run("--lifetime", "3s", "eng")) == ["create cy", "create bob"]
assert enabled_users() == ["cy"]

# Every team is chosen and holds helpdesk, and then helpdesk comes to hold them all.
hanging_users.clear()
staff = [f"first.last{i}@example.com" for i in range(PEOPLE)]
chosen = [f"t{i}" for i in range(TEAMS)]
accounts[:] = [
    {"id": str(i), "user": user, "enabled": True} for i, user in enumerate(staff + ["bob"])
]
groups = {team: (staff[i::TEAMS], ["helpdesk"]) for i, team in enumerate(chosen)}
groups |= {"helpdesk": ([], []), "staff": ([], chosen)}
assert users_in(run("--lifetime", "1m", *chosen).stdout.splitlines(), "held back ") == ["bob"]

backdate_absences()
groups["helpdesk"] = ([], ["staff"])
tangled = run("--lifetime", "1m", *chosen, timeout=30)
assert tangled.returncode == 0 and fetches == {group: 1 for group in groups}
assert tangled.stdout.splitlines()[1:] == [
    "cycle: " + " ".join(sorted(groups)),
    "about to disable bob",
    "disabled bob",
    "run finished",
]
