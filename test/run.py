#!/usr/bin/env python3
# Runs the built program, $PROGRAM, over real sockets on $PORT, mostly against a large directory.
# Each test sets up its own servers and state folder. To run only some, give their names.
import contextlib
import json
import os
import subprocess
import sys
import tempfile
import time

import servers

PEOPLE = [f"user{i}" for i in range(100_000)]
JOINERS = PEOPLE[:2_000]
LEAVERS = [f"leaver{i}" for i in range(2_000)]
TEAMS = [f"team{i}" for i in range(5_000)]
DEPARTMENTS = [f"department{i}" for i in range(20)]

SERVER = servers.start(int(os.environ["PORT"]))
URL = f"http://127.0.0.1:{SERVER.server_port}"
COMMAND = [os.path.abspath(os.environ["PROGRAM"]), "--state", "state"]
ENVIRONMENT = {
    **os.environ,
    "DIRECTORY_URL": f"{URL}/directory",
    "DIRECTORY_TOKEN": "placeholder",
    "APP_URL": f"{URL}/app",
    "APP_TOKEN": "placeholder",
}


# ## Setting up


def serve(groups, users):
    SERVER.world = servers.World(groups, users)
    return SERVER.world


def serve_company(users):
    """PEOPLE are in TEAMS, which form one long cycle that all of DEPARTMENTS share."""
    groups = {
        team: (PEOPLE[i :: len(TEAMS)], [TEAMS[(i + 1) % len(TEAMS)]])
        for i, team in enumerate(TEAMS)
    }
    groups |= {department: ([], [TEAMS[i]]) for i, department in enumerate(DEPARTMENTS)}
    world = serve(groups, users)
    world.padded_groups.add(DEPARTMENTS[-1])
    return world


def serve_company_with_leavers_due():
    world = serve_company(PEOPLE + LEAVERS)
    assert run(*DEPARTMENTS).returncode == 0
    backdate_absences()
    return world


def backdate_absences():
    """This stands in for an hour's wait."""
    with open("state/absences.json") as file:
        saved = json.load(file)
    an_hour_ago = time.strftime("%Y-%m-%dT%H:%M:%SZ", time.gmtime(time.time() - 3600))
    for absence in saved["absences"].values():
        absence["since"] = an_hour_ago
    with open("state/absences.json", "w") as file:
        json.dump(saved, file)


# ## Making a run, and reading what it left


def run(*arguments, stdout=subprocess.PIPE, timeout=None):
    SERVER.world.fetches.clear()
    started = time.monotonic()
    result = subprocess.run(
        [*COMMAND, *arguments], env=ENVIRONMENT, stdout=stdout, text=True, timeout=timeout
    )
    print(f"  exit code {result.returncode} after {time.monotonic() - started:.1f} s")
    return result


def lines_after(prefix, result):
    return [
        line.removeprefix(prefix) for line in result.stdout.splitlines() if line.startswith(prefix)
    ]


def users_after(prefix, result):
    return sorted(line.split(":")[0] for line in lines_after(prefix, result))


def changes_sent(result):
    return lines_after("about to ", result)


def permissions(path):
    details = os.stat(path)
    return details.st_uid, details.st_gid, details.st_mode


# ## Tests


def test_a_first_run_fetches_each_group_once_and_creates_the_joiners():
    world = serve_company(PEOPLE[len(JOINERS) :] + LEAVERS)
    result = run(*DEPARTMENTS)
    assert result.returncode == 0
    assert world.fetches == {group: 1 for group in world.groups}
    assert [line.split() for line in lines_after("cycle:", result)] == [sorted(TEAMS)]
    assert users_after("created ", result) == sorted(JOINERS)
    assert users_after("held back ", result) == sorted(LEAVERS)
    assert world.enabled_users() == sorted(PEOPLE + LEAVERS)


def test_a_first_dry_run_changes_and_saves_nothing():
    world = serve_company(PEOPLE[len(JOINERS) :] + LEAVERS)
    before = world.enabled_users()
    result = run("--dry-run", *DEPARTMENTS)
    assert result.returncode == 0 and world.enabled_users() == before and os.listdir("state") == []
    assert users_after("would create ", result) == sorted(JOINERS)


def test_a_log_that_cant_be_written_stops_the_run_even_with_nothing_to_change():
    if not os.path.exists("/dev/full"):
        return
    for users in PEOPLE[len(JOINERS) :] + LEAVERS, PEOPLE:
        world = serve_company(users)
        with open("/dev/full", "w") as full:
            assert run(DEPARTMENTS[0], stdout=full).returncode == 1
        assert world.enabled_users() == sorted(users)


def test_a_dry_run_whose_long_log_nobody_reads_doesnt_keep_other_runs_out():
    world = serve_company_with_leavers_due()
    world.groups["nobody"] = ([], [])
    with subprocess.Popen(
        [*COMMAND, "--dry-run", "--max-disable", "100%", "nobody"],
        env=ENVIRONMENT,
        stdout=subprocess.PIPE,
        text=True,
    ) as paged:
        assert paged.stdout.readline().startswith("dry run started at ")
        assert paged.stdout.readline().startswith("held back ")
        other = run("--dry-run", "--max-disable", "2000", *DEPARTMENTS)
        assert other.returncode == 0 and paged.poll() is None
        assert users_after("would disable ", other) == sorted(LEAVERS)
        assert paged.stdout.read().endswith("dry run finished\n")


def test_one_disabling_too_many_holds_all_back_and_the_next_run_can_follow_at_once():
    world = serve_company_with_leavers_due()
    over = run("--max-disable", "1999", *DEPARTMENTS)
    assert over.returncode == 4 and changes_sent(over) == []
    assert users_after("held back ", over) == sorted(LEAVERS)

    assert run(*DEPARTMENTS).returncode == 0
    assert world.enabled_users() == sorted(PEOPLE)


def test_stuck_disablings_keep_their_order_behind_a_joiner():
    world = serve_company_with_leavers_due()
    stuck = LEAVERS[:-1]
    world.refused_users.update(stuck)
    refused = run(*DEPARTMENTS)
    assert refused.returncode == 1
    assert users_after("failed to disable ", refused) == sorted(stuck)
    assert world.enabled_users() == sorted(PEOPLE + stuck)

    world.refused_users.clear()
    world.groups[TEAMS[0]][0].append("newcomer")
    mended = run(*DEPARTMENTS)
    assert mended.returncode == 0
    assert changes_sent(mended) == ["create newcomer"] + [f"disable {user}" for user in stuck]
    assert world.enabled_users() == sorted(PEOPLE + ["newcomer"])


def test_a_run_whose_log_is_closed_partway_forgets_no_account_that_it_didnt_enable():
    world = serve_company_with_leavers_due()
    assert run(*DEPARTMENTS).returncode == 0
    world.groups["returners"] = (PEOPLE + LEAVERS, [])
    read_end, write_end = os.pipe()
    world.pipes_to_close.append(read_end)
    assert run("returners", stdout=write_end).returncode == 1
    assert world.enabled_users() == sorted(PEOPLE + LEAVERS[:1])

    rest = run("returners")
    assert rest.returncode == 0
    assert changes_sent(rest) == [f"enable {user}" for user in LEAVERS[1:]]
    assert world.enabled_users() == sorted(PEOPLE + LEAVERS)


def test_a_dry_run_that_finds_people_a_team_at_a_time_keeps_the_files_permissions():
    world = serve_company(PEOPLE + LEAVERS)
    world.groups["nobody"] = ([], [])
    assert run("nobody").returncode == 0
    os.chmod("state/absences.json", 0o600)
    with contextlib.suppress(OSError):  # Only root may give a file away.
        os.chown("state/absences.json", 1234, 5678)
    private = permissions("state/absences.json")

    assert run("--dry-run", *DEPARTMENTS).returncode == 0
    assert permissions("state/absences.json") == private
    with open("state/absences.json") as file:
        absences = json.load(file)["absences"]
    assert sorted(absence["user"] for absence in absences.values()) == sorted(LEAVERS)


def test_a_change_that_hangs_uses_up_a_real_lifetime_and_then_comes_last():
    world = serve({"eng": (["bob", "cy"], [])}, users=[])
    world.hanging_users.add("bob")
    assert changes_sent(run("--lifetime", "3s", "eng")) == ["create bob"]
    assert changes_sent(run("--lifetime", "3s", "eng")) == ["create cy", "create bob"]
    assert world.enabled_users() == ["cy"]


def test_a_cycle_through_every_chosen_team_takes_seconds():
    staff = [f"first.last{i}@example.com" for i in range(len(PEOPLE))]
    groups = {team: (staff[i :: len(TEAMS)], ["helpdesk"]) for i, team in enumerate(TEAMS)}
    world = serve(groups | {"helpdesk": ([], []), "staff": ([], TEAMS)}, staff + ["bob"])
    assert users_after("held back ", run("--lifetime", "1m", *TEAMS)) == ["bob"]

    backdate_absences()
    world.groups["helpdesk"] = ([], ["staff"])
    tangled = run("--lifetime", "1m", *TEAMS, timeout=30)
    assert tangled.returncode == 0 and world.fetches == {group: 1 for group in world.groups}
    assert tangled.stdout.splitlines()[1:] == [
        "cycle: " + " ".join(sorted(world.groups)),
        "about to disable bob",
        "disabled bob",
        "run finished",
    ]


def main():
    os.umask(0o022)  # So a file that is made anew isn't private by chance.
    start = os.getcwd()
    for name in sys.argv[1:] or [name for name in globals() if name.startswith("test_")]:
        print(name, flush=True)
        with tempfile.TemporaryDirectory(dir=start) as folder:
            os.chdir(folder)
            globals()[name]()
            os.chdir(start)


main()
