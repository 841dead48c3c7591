// Ordinary runs, and what the log says of each change.
import server/scenarios {
  Behavior, FakeResponse, Peers, set_peer, set_peer_behavior, wait, write_file,
}
import /src/directory { Members }
import /src/main { with_servers }
import ./harness { expect_log, held_first, next_hour, run_now }
import ./servers { enabled_users, set_up, usual_servers }

with scenarios, Peers = usual_servers()

test "two hours bring the accounts into line" {
  with_servers(() => {
    first = next_hour()
    expect first.exit_code == 0 and first.stderr == ""
    expect first.log == [
      "cycle: eng ops",
      "held back cy: absent for the first time",
      "about to create bob",
      "created bob",
      "run finished",
    ]
    expect next_hour().log
      == ["cycle: eng ops", "about to disable cy", "disabled cy", "run finished"]
    expect enabled_users() == ["ann", "bob"]
  })
}

test "partial answers that aren't in a row cost nobody their account" {
  with_servers(() => {
    whole = copy Peers.groups["eng"]
    for _ in 0..3 {
      Peers.groups["eng"] = whole
      expect next_hour().exit_code == 0
      Peers.groups["eng"] = Members {}
      expect next_hour().log.has("held back ann: absent for the first time")
    }

    expect enabled_users() == ["ann", "bob"]
  })
}

test "every group on the command line counts" {
  with_servers(() => {
    Peers.groups["support"] = Members { users: ["cy", "di"] }
    for _ in 0..2 { expect next_hour("eng support").exit_code == 0 }
    expect enabled_users() == ["ann", "cy", "bob", "di"]
  })
}

test "--keep spares an account, and --lifetime sets how far apart two runs must be" {
  with_servers(() => {
    _ = next_hour()
    expect next_hour("--keep root --keep CY eng").log
      .has("held back cy: absent, but named by --keep")
    _ = next_hour("--lifetime 150m eng")
    expect enabled_users().has("cy")
    expect next_hour("--lifetime 150m eng").log.has("disabled cy")
  })
}

test "two runs have to be ten minutes apart by default" {
  with_servers(() => {
    (pause, is_disabled) = each((9m + 58s, false), (10m, true))
    _ = next_hour()
    wait(pause)
    expect run_now().exit_code == 0
    expect enabled_users().has("cy") == not is_disabled
  })
}

test "a run just after a slow one holds the account back" {
  with_servers(() => {
    Peers.groups["eng"] = Members { users: ["ann"] }
    set_peer_behavior("directory", Behavior { delay: 2.7s })
    expect next_hour("--lifetime 3s eng").exit_code == 0

    set_peer_behavior("directory", Behavior {})
    wait(400ms)
    expect run_now("--lifetime 3s eng").log == [
      "held back cy: absent again, but less than a lifetime after the first time",
      "run finished",
    ]
  })
}

test "nothing changes while a server is down or the state is damaged" {
  with_servers(() => {
    match each("directory", "app", "absences", "stuck", "ledger") {
      "absences" => write_file("state/absences.json", "\{")
      "stuck" => write_file("state/stuck.json", "\{")
      "ledger" => write_file("state/disabled.json", "\{")
      peer => set_peer(peer, :status(503))
    }

    for _ in 0..3 {
      run = next_hour()
      expect run.exit_code == 3 and run.log[0].starts_with("run stopped with no account changed")
    }

    expect enabled_users() == ["ann", "cy"]
  })
}

test "a change that the app refuses is logged, and the exit code is 1" {
  with_servers(() => {
    _ = next_hour()
    set_peer_behavior("app", Behavior { path: "/accounts/id-cy", response: :status(403) })
    run = next_hour()
    expect run.exit_code == 1 and run.log[2].starts_with("failed to disable cy: ")
  })
}

test "a change that the app doesn't confirm is never logged as made" {
  with_servers(() => {
    _ = next_hour()
    Peers.groups["eng"].users.push("di")
    (status, outcomes) = each<(Int, List<Text>)>(
      (403, ["failed to disable cy", "failed to create di"]),
      (
        500,
        [
          "tried to disable cy, but the app didn't confirm it",
          "tried to create di, but the app didn't confirm it",
        ],
      ),
    )
    Peers.refusal = FakeResponse { status }
    run = next_hour()
    expect run.log.map(line => Text(line.cut(':').0)) == [
      "cycle",
      "about to disable cy",
      outcomes[0],
      "about to create di",
      outcomes[1],
      "run finished",
    ]
    expect run.exit_code == 1 and run.stderr.contains("has 2 failed or expired changes")
  })
}

test "an account that turns out to exist isn't logged as created, and isn't a failure" {
  with_servers(() => {
    Peers.refusal = FakeResponse { status: 409 }
    run = next_hour()
    expect run.exit_code == 0
      and run.log[2..] == [
        "about to create bob",
        "exists bob: the app says that it has this account already",
        "run finished",
      ]
  })
}

test "a misspelled group costs nobody their account" {
  with_servers(() => {
    for _ in 0..3 {
      expect next_hour("egn").log
        == ["run stopped with no account changed: the directory has no group egn"]
    }

    expect enabled_users() == ["ann", "cy"]
  })
}

test "a chosen group has to exist, even if it was met as a subgroup first" {
  with_servers(() => {
    Peers.groups["eng"] = Members { users: ["ann"], groups: ["nope"] }
    run = next_hour("eng nope")
    expect run.exit_code == 3
      and run.log == [
        "missing subgroup nope: taken as empty",
        "run stopped with no account changed: the directory has no group nope",
      ]
  })
}

test "a missing subgroup's people are held back, then disabled, and enabled when it's back" {
  with_servers(() => {
    set_up(eng: ["ann"], accounts: ["ann", "bob"])
    Peers.groups["eng"].groups = ["ops"]
    _ = Peers.groups.swap_remove("ops")
    missing = "missing subgroup ops: taken as empty"
    expect_log(next_hour(), 0, [missing, held_first("bob")])
    expect_log(next_hour(), 0, [missing, "disabled bob"])

    Peers.groups["ops"] = Members { users: ["bob"] }
    expect_log(next_hour(), 0, ["enabled bob"])
  })
}
