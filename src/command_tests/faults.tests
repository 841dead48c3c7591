// Simulated failures of the machine and the network, and runs that overlap.
import tasks
import server/scenarios { Behavior, Peers, checkpoint, run_command, set_peer_behavior, wait }
import /src/directory { Members }
import /src/main { with_servers }
import ./harness { expect_log, held_first, next_hour }
import ./servers { account_of, enabled_users, set_by_hand, usual_servers }
import ./situations { get_stuck_on_bob, have_disabled, miss_two_and_get_bob_back }

with scenarios, Peers = usual_servers()

test "whatever fails, a run that saw someone breaks their series of absences" {
  with_servers(() => {
    _ = next_hour()
    Peers.groups["ops"] = Members { users: ["bob", "cy"] }
    wait(1h)
    since = checkpoint()
    _ = simulate(() => run_command("--state state eng"))
    asked_directory = not since.outgoing_calls("GET /members").is_empty()

    // If that run failed before it asked, the runs on either side are consecutive observations.
    Peers.groups["ops"] = Members { users: ["bob"] }
    expect next_hour().exit_code == 0
    if asked_directory { expect enabled_users() == ["ann", "cy", "bob"] }
  })
}

test "whatever fails in a first run, nobody is disabled, and later runs finish the job" {
  with_servers(() => {
    _ = simulate(() => run_command("--state state eng"))
    wait(1h)
    expect enabled_users().has("ann") and enabled_users().has("cy")
    expect next_hour().exit_code == 0 and next_hour().exit_code == 0
    expect enabled_users() == ["ann", "bob"]
  })
}

test "whatever fails in the one run that misses a subgroup, its people keep their accounts" {
  with_servers(() => {
    _ = next_hour()
    ops = Peers.groups.swap_remove("ops") else panic("ops is one of the usual groups")
    wait(1h)
    _ = simulate(() => run_command("--state state eng"))

    Peers.groups["ops"] = ops
    wait(1h)
    expect enabled_users().has("bob")
    expect next_hour().exit_code == 0 and next_hour().exit_code == 0
    expect enabled_users() == ["ann", "bob"]
  })
}

test "whatever fails in a second run, the log is true to what the app did" {
  with_servers(() => {
    _ = next_hour()
    wait(1h)
    run = simulate(() => run_command("--state state eng"))
    wait(1h)
    is_disabled = not enabled_users().has("cy")
    if run.stdout.contains("disabled cy") { expect is_disabled }
    if run.stdout.contains("failed to disable cy") { expect not is_disabled }
    if is_disabled {
      expect run.stdout.contains("about to disable cy") and run.exit_code != 3
    }

    expect next_hour().exit_code == 0 and next_hour().exit_code == 0
    expect enabled_users() == ["ann", "bob"]
  })
}

test "whatever fails in a run with a stuck change, later runs make the others" {
  with_servers(() => {
    get_stuck_on_bob()
    wait(1h)
    _ = simulate(() => run_command("--state state --lifetime 3s eng"))
    for _ in 0..2 { expect next_hour("--lifetime 3s eng").exit_code <= 1 }
    expect enabled_users() == ["ann", "bob", "di"]
  })
}

test "whatever fails in a run that enables, an account disabled by hand afterward stays so" {
  with_servers(() => {
    have_disabled(["bob", "cy"])
    Peers.groups["eng"].users = ["ann", "bob"]
    wait(1h)
    run = simulate(() => run_command("--state state eng"))
    wait(1h)

    // A run that exits with 3 has forgotten nothing, and no run forgets an account that isn't due.
    set_by_hand("bob", is_enabled: false)
    Peers.groups["eng"].users = ["ann", "bob", "cy"]
    expect next_hour().exit_code == 0 and enabled_users().has("cy")
    if run.stdout.contains("enabled bob") { expect not enabled_users().has("bob") }
    if run.exit_code == 3 { expect enabled_users().has("bob") }
  })
}

test "runs that overlap count as one" {
  with_servers(() => {
    set_peer_behavior("directory", Behavior { delay: 5s })
    runs = simulate(only: [], () => tasks.map_index(3, _ => run_command("--state state eng")))
    expect runs.map(run => run.exit_code).sorted() == [0, 3, 3]
    expect runs.count(run => run.stderr.contains("another run is using the state folder")) == 2
    expect enabled_users() == ["ann", "cy", "bob"]
  })
}

test "whatever fails in a dry run that finds no absent person, the next run is as it would be" {
  with_servers(() => {
    have_disabled(["ed"])
    Peers.accounts.push(account_of("bob"))
    Peers.groups["eng"].users = ["ann", "di"]
    Peers.refused_users = ["di"]
    expect_log(next_hour(), 1, [held_first("bob"), "failed to create di"])

    Peers.groups["eng"].users = ["ann", "di", "ed", "gus"]
    Peers.refused_users = []
    wait(1h)
    since = checkpoint()
    _ = simulate(() => run_command("--state state --dry-run eng"))
    expect since.outgoing_calls("POST").is_empty() and since.outgoing_calls("PATCH").is_empty()
    expect_log(next_hour(), 0, ["disabled bob", "enabled ed", "created gus", "created di"])
  })
}

test "whatever fails in a dry run, it starts no count, and it saves before it logs a change" {
  with_servers(() => {
    miss_two_and_get_bob_back()
    Peers.groups["eng"].users = ["bob"]
    run = simulate(() => run_command("--state state --dry-run eng"))

    Peers.groups["eng"].users = []
    log = next_hour().log
    expect log.has(held_first("ann"))
    if run.stdout.contains("would disable cy") {
      expect log.has(held_first("bob")) and log.has("disabled cy")
    }
  })
}
