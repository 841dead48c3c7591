// What a dry run logs, and what it leaves as it was.
import server/scenarios {
  Behavior, FakeResponse, Peers, checkpoint, main_host, read_file, set_peer_behavior, start_command,
  wait, write_file,
}
import /src/directory { Members }
import /src/main { with_servers }
import ./harness {
  dry_run_now, expect_log, held_disabled, held_expired, held_first, held_over, next_hour, run_now,
  stopped, too_many,
}
import ./servers { account_of, numbered, set_by_hand, set_up, usual_servers }
import ./situations { get_stuck_on_two, have_disabled }

with scenarios, Peers = usual_servers()

test "a dry run logs what the real run after it does" {
  with_servers(() => {
    set_up(eng: ["ann", "bob", "cy"], accounts: ["ann", "bob", "cy", "ed"])
    for _ in 0..2 { _ = next_hour() }
    wait(22h)
    Peers.groups["eng"].users = ["ann", "cy"]
    expect_log(next_hour(), 0, [held_first("bob")])

    wait(1h)
    Peers.groups["eng"].users = ["ann", "di", "ed"]
    expect_log(dry_run_now(), 0, [
      "would disable bob",
      held_first("cy"),
      "would enable ed",
      "would create di",
    ])
    expect_log(run_now(), 0, ["disabled bob", held_first("cy"), "enabled ed", "created di"])
  })
}

test "a dry run logs stuck changes of each kind in the order in which a real run makes them" {
  with_servers(() => {
    have_disabled(["ed"])
    Peers.accounts.push(account_of("bob"))
    expect_log(next_hour(), 0, [held_first("bob")])

    Peers.groups["eng"].users = ["ann", "ed", "di"]
    Peers.refusal = FakeResponse { status: 403 }
    expect_log(next_hour(), 1, [
      "failed to disable bob",
      "failed to enable ed",
      "failed to create di",
    ])

    Peers.refusal = none
    wait(1h)
    expect_log(dry_run_now(), 0, ["would disable bob", "would enable ed", "would create di"])
    expect_log(next_hour(), 0, ["disabled bob", "enabled ed", "created di"])
  })
}

test "a dry run names a damaged file, asks the servers nothing and leaves the file as it is" {
  with_servers(() => {
    (name, loss, line) = each<(Text, Text, Text)>(
      ("absences.json", "start the count again", held_first("bob")),
      ("stuck.json", "forget which changes are stuck", "disabled bob"),
      ("disabled.json", "forget which accounts may be enabled", "disabled bob"),
    )
    set_up(eng: ["ann"], accounts: ["ann", "bob"])
    expect_log(next_hour(), 0, [held_first("bob")])
    write_file("state/{name}", "\{")

    wait(1h)
    since = checkpoint()
    run = dry_run_now()
    expect run.exit_code == 3
    expect run.log[0].starts_with(stopped("{name} is damaged, so remove it to {loss}: "))
    expect since.outgoing_calls("GET").is_empty() and read_file("state/{name}") == "\{"

    main_host().edit_disk(disk => _ = disk.files.swap_remove("state/{name}"))
    expect_log(next_hour(), 0, [line])
  })
}

test "a dry run starts nobody's count" {
  with_servers(() => {
    set_up(eng: ["ann"], accounts: ["ann", "bob"])
    for _ in 0..2 {
      wait(1h)
      expect_log(dry_run_now(), 0, [held_first("bob")])
    }

    expect_log(next_hour(), 0, [held_first("bob")])
    expect_log(next_hour(), 0, ["disabled bob"])
  })
}

test "an absence keeps its date through dry runs" {
  with_servers(() => {
    set_up(eng: ["ann"], accounts: ["ann", "bob"])
    _ = next_hour()
    wait(5m)
    expect_log(dry_run_now(), 0, [
      "held back bob: absent again, but less than a lifetime after the first time",
    ])
    wait(50m)
    expect_log(dry_run_now(), 0, ["would disable bob"])
    wait(5m)
    expect_log(run_now(), 0, ["disabled bob"])
  })
}

test "a dry run can try a higher limit" {
  set_time_limit(120s)
  with_servers(() => {
    everyone = numbered("user", 2000)
    missing = everyone[100..]
    set_up(eng: copy everyone[..100], accounts: everyone)
    _ = next_hour()
    wait(1h)
    expect_log(dry_run_now(), 4, [too_many(1900, 200)] + missing.map(user => held_over(user)))
    expect_log(
      dry_run_now("--max-disable 1900 eng"),
      0,
      missing.map(user => Text("would disable {user}")),
    )
    run = run_now("--max-disable 1900 eng")
    expect_log(run, 0, missing.map(user => Text("disabled {user}")))
  })
}

test "a dry run counts each disabling toward the limit, and stuck ones don't take turns in it" {
  with_servers(() => {
    get_stuck_on_two()
    wait(1h)
    for _ in 0..2 {
      expect_log(dry_run_now("--max-disable 2 eng"), 4, [
        "would disable cy",
        "would disable bob",
        held_over("bea"),
      ])
    }

    expect_log(run_now("--max-disable 2 eng"), 4, [
      "disabled cy",
      "failed to disable bob",
      held_over("bea"),
    ])
  })
}

test "a dry run for other groups starts no count, and leaves a change stuck" {
  with_servers(() => {
    set_up(eng: ["ann", "bob", "di"], accounts: ["ann", "bob"])
    Peers.refused_users = ["di"]
    expect_log(next_hour(), 1, ["failed to create di"])
    Peers.groups["sales"] = Members { users: ["flo"] }
    expect_log(dry_run_now("sales"), 0, [held_first("ann"), held_first("bob"), "would create flo"])

    Peers.groups["eng"].users = ["bob", "di", "gus"]
    expect_log(next_hour(), 1, [held_first("ann"), "created gus", "failed to create di"])
  })
}

test "a dry run that can't read a group exits with 3, and every count goes on" {
  with_servers(() => {
    _ = next_hour()
    expect_log(dry_run_now("nope"), 3, [stopped("the directory has no group nope")])
    expect next_hour().log.has("disabled cy")
  })
}

test "a dry run goes by the other options, and logs cycles and missing subgroups" {
  with_servers(() => {
    have_disabled(["ed"])
    Peers.accounts.extend([account_of("bob"), account_of("root")])
    _ = next_hour()
    wait(1h)
    Peers.groups["eng"] = Members { users: ["ann", "ed"], groups: ["eng", "gone"] }
    expect_log(dry_run_now("--lifetime 2h --keep root --enable-within 1h eng"), 0, [
      "cycle: eng",
      "missing subgroup gone: taken as empty",
      held_disabled("ed"),
      "held back bob: absent again, but less than a lifetime after the first time",
      "held back root: absent, but named by --keep",
    ])
  })
}

test "a dry run holds back what rests on expired answers, and exits with 1" {
  with_servers(() => {
    have_disabled(["ed"])
    Peers.groups["eng"].users = ["ed", "di"]
    Peers.groups["sales"] = Members { users: ["flo"] }
    set_peer_behavior("directory", Behavior { delay: 2s })
    held = ["ann", "ed", "di"].map(user => held_expired(user))
    expect_log(dry_run_now("--lifetime 3s eng sales"), 1, held + ["would create flo"])
  })
}

test "a dry run exits with 3 while another run is going" {
  with_servers(() => {
    set_peer_behavior("directory", Behavior { delay: 5s })
    other = start_command(each("--state state eng", "--state state --dry-run eng"))
    wait(1s)
    expect_log(dry_run_now(), 3, [stopped("another run is using the state folder")])
    expect other.wait_for_exit(1m) == 0
  })
}

test "an account that a dry run lists as enabled is no longer the program's to enable" {
  with_servers(() => {
    have_disabled(["bob", "cy"])
    Peers.groups["eng"].users = ["ann", "bob", "cy"]
    set_by_hand("bob", is_enabled: true)
    expect_log(dry_run_now(), 0, ["would enable cy"])

    set_by_hand("bob", is_enabled: false)
    expect_log(next_hour(), 0, [held_disabled("bob"), "enabled cy"])
  })
}

test "a real run that begins during a dry run is kept out, and every count goes on" {
  with_servers(() => {
    _ = next_hour()
    wait(1h)
    set_peer_behavior("directory", Behavior { delay: 5s })
    dry = start_command("--state state --dry-run eng")
    wait(1s)
    expect run_now().exit_code == 3
    expect dry.wait_for_exit(1m) == 0
    expect run_now().log.has("disabled cy")
  })
}
