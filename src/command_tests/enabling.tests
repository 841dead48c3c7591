// Enabling the accounts of people who come back.
import server/scenarios {
  Behavior, Peers, main_host, set_peer_behavior, start_command, wait, write_file,
}
import /src/main { with_servers }
import ./harness { expect_log, held_disabled, next_hour, run_now, short_run }
import ./servers { account_of, enabled_users, numbered, set_by_hand, set_up, usual_servers }
import ./situations { have_disabled }

with scenarios, Peers = usual_servers()

test "a mass disabling needs a limit that covers it, and is undone when everyone is back" {
  set_time_limit(120s)
  with_servers(() => {
    everyone = numbered("user", 2000)
    missing = everyone[100..]
    set_up(eng: copy everyone[..100], accounts: everyone)
    expect next_hour().exit_code == 0 and next_hour().exit_code == 4
    expect run_now("--max-disable 1899 eng").exit_code == 4
    expect enabled_users() == everyone
    run = run_now("--max-disable 1900 eng")
    expect_log(run, 0, missing.map(user => Text("disabled {user}")))

    Peers.groups["eng"].users = everyone
    expect_log(next_hour(), 0, missing.map(user => Text("enabled {user}")))
    expect enabled_users() == everyone
  })
}

test "only an account whose disabling the app confirmed is enabled, and only once" {
  with_servers(() => {
    set_up(eng: ["ann"], accounts: ["ann", "bob", "cy", "ed"], hanging: ["ed"])
    set_by_hand("cy", is_enabled: false)
    _ = next_hour()
    expect_log(short_run(), 1, ["disabled bob", "tried to disable ed"])
    set_by_hand("ed", is_enabled: false)  // The disabling took effect after all.

    Peers.groups["eng"].users = ["ann", "bob", "cy", "ed"]
    expect_log(next_hour(), 0, [held_disabled("cy"), held_disabled("ed"), "enabled bob"])
    set_by_hand("bob", is_enabled: false)
    expect_log(next_hour(), 0, ["bob", "cy", "ed"].map(user => held_disabled(user)))
  })
}

test "a run that can't read the directory only forgets an account that it finds changed" {
  with_servers(() => {
    (was_enabled_by_hand, line) =
      each<(Bool, Text)>((false, "enabled bob"), (true, held_disabled("bob")))
    have_disabled(["bob"])
    set_by_hand("bob", is_enabled: was_enabled_by_hand)
    set_peer_behavior("directory", Behavior { response: :status(503) })
    expect next_hour().exit_code == 3

    set_peer_behavior("directory", Behavior {})
    set_by_hand("bob", is_enabled: false)
    Peers.groups["eng"].users.push("bob")
    expect_log(next_hour(), 0, [line])
  })
}

test "an account that was disabled 8 days ago needs a longer --enable-within, and the same user" {
  with_servers(() => {
    have_disabled(["bob"])
    wait(8 * 24h)
    Peers.groups["eng"].users.push("bob")
    expect_log(next_hour(), 0, [held_disabled("bob")])
    if each(false, true) {
      Peers.accounts[1].user = "di"
      Peers.groups["eng"].users.push("di")
      expect_log(next_hour("--enable-within 10d eng"), 0, [held_disabled("di"), "created bob"])
    } else {
      expect_log(next_hour("--enable-within 10d eng"), 0, ["enabled bob"])
    }
  })
}

test "--enable-within 0s turns enabling off, and forgets nothing" {
  with_servers(() => {
    have_disabled(["bob"])
    Peers.groups["eng"].users.push("bob")
    expect_log(run_now("--enable-within 0s eng"), 0, [held_disabled("bob")])
    expect_log(next_hour("--max-disable 0 eng"), 0, ["enabled bob"])
  })
}

test "an enabling that the app refuses gets stuck" {
  with_servers(() => {
    have_disabled(["bob"])
    Peers.groups["eng"].users.push("bob")
    Peers.refused_users = ["bob"]
    run = next_hour()
    expect_log(run, 1, ["failed to enable bob"])
    expect run.log[1].contains("403")

    Peers.groups["eng"].users.push("di")
    Peers.refused_users = []
    expect_log(next_hour(), 0, ["created di", "enabled bob"])
  })
}

test "a state folder from before enabling keeps its counts and stuck changes, and enables nobody" {
  with_servers(() => {
    set_up(eng: ["ed"], accounts: ["bob", "cy", "ed"])
    set_by_hand("ed", is_enabled: false)
    write_file(
      "state/absences.json",
      `{"stet_version":3,"absences":{"id-bob":{"user":"bob","since":"2027-01-01T08:00:00.000Z"},`
        + `"id-cy":{"user":"cy","since":"2027-01-01T08:00:00.000Z"}}}`,
    )
    write_file("state/stuck.json", `{"changes":[{"disable":["id-bob","bob"]}]}`)
    expect_log(next_hour(), 0, ["disabled cy", held_disabled("ed"), "disabled bob"])
  })
}

test "a killed run forgets an account that it has enabled, and keeps those that weren't due" {
  with_servers(() => {
    have_disabled(["old"])
    wait(200h)
    Peers.accounts.extend(["bob", "cy", "di"].map(user => account_of(user)))
    for _ in 0..2 { _ = next_hour() }

    Peers.groups["eng"].users = ["ann", "old", "bob", "cy"]
    Peers.hanging_users = ["cy"]
    run = start_command("--state state eng")
    wait(1s)
    run.signal(:kill)
    expect run.wait_for_exit(1s) is not none and run.stdout().contains("enabled bob")

    set_by_hand("bob", is_enabled: false)
    Peers.groups["eng"].users = ["ann", "old", "bob", "di"]
    expect_log(next_hour("--enable-within 10d eng"), 0, [
      held_disabled("bob"),
      "enabled old",
      "enabled di",
    ])
  })
}

test "a run that can't save what it disabled says so, and exits with 1" {
  with_servers(() => {
    (denied, unsaved) = each<(List<Text>, Text)>(
      (["state/disabled.json"], "which accounts it may enable"),
      (
        ["state/disabled.json", "state/stuck.json"],
        "which changes are stuck, or which accounts it may enable",
      ),
    )
    _ = next_hour()
    wait(1h)
    set_peer_behavior("directory", Behavior { delay: 1s })
    run = start_command("--state state eng")
    wait(500ms)
    main_host().edit_disk(disk => disk.denied.extend(denied))
    expect run.wait_for_exit(10s) == 1 and enabled_users() == ["ann", "bob"]
    expect run.stderr().contains("provisioner: can't save {unsaved}: ")
    expect run.stdout().contains("run stopped after its changes: can't save {unsaved}: ")
  })
}
