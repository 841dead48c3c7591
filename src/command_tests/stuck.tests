// Changes that the app keeps failing.
import server/scenarios { Behavior, Peers, main_host, set_peer_behavior, start_command, wait }
import /src/main { with_servers }
import ./harness { expect_log, held_expired, held_first, next_hour, short_run }
import ./servers { enabled_users, set_up, usual_servers }
import ./situations { get_stuck_on_bob }

with scenarios, Peers = usual_servers()

test "a stuck disabling is tried after the other changes" {
  with_servers(() => {
    get_stuck_on_bob()
    expect_log(short_run(), 1, ["disabled cy", "created di", "tried to disable bob"])
    expect enabled_users() == ["ann", "bob", "di"]
  })
}

test "stuck changes take turns" {
  with_servers(() => {
    set_up(eng: ["ann"], accounts: ["ann", "bob", "bea", "cy"], hanging: ["bob", "bea"])
    expect_log(short_run(), 0, [held_first("bob"), held_first("bea"), held_first("cy")])
    Peers.groups["eng"].users.push("di")
    (bob, bea, cy, di) =
      (held_expired("bob"), held_expired("bea"), held_expired("cy"), held_expired("di"))
    expect_log(short_run(), 1, ["tried to disable bob", bea, cy, di])
    expect_log(short_run(), 1, ["tried to disable bea", cy, di, bob])
    expect_log(short_run(), 1, ["disabled cy", "created di", "tried to disable bob", bea])

    Peers.hanging_users = ["bob"]
    expect_log(short_run(), 1, ["disabled bea", "tried to disable bob"])
  })
}

test "a stuck creation is tried after the other changes, and only while its user is in a group" {
  with_servers(() => {
    set_up(eng: ["ann", "bob", "cy"], accounts: ["ann"], hanging: ["bob"])
    expect_log(short_run(), 1, ["tried to create bob", held_expired("cy")])
    if each(false, true) {
      Peers.groups["eng"].users = ["ann", "cy"]
      expect_log(short_run(), 0, ["created cy"])
    } else {
      expect_log(short_run(), 1, ["created cy", "tried to create bob"])
    }
  })
}

test "a stuck disabling is dropped when its user is back, and needs two new absences" {
  with_servers(() => {
    get_stuck_on_bob()
    Peers.groups["eng"].users.push("bob")
    expect_log(short_run(), 0, ["disabled cy", "created di"])

    Peers.groups["eng"].users = ["ann", "di"]
    expect_log(short_run(), 0, [held_first("bob")])
  })
}

test "seven stuck changes don't keep the others waiting with the default lifetime" {
  with_servers(() => {
    hanging = List.filled_by(7, at => Text("user{at}"))
    set_up(eng: ["ann"], accounts: hanging + ["cy", "ann"], hanging)
    expect next_hour().exit_code == 0
    Peers.groups["eng"].users.push("di")
    expect next_hour().log.has(held_expired("cy"))
    expect next_hour().exit_code == 1 and enabled_users() == hanging + ["ann", "di"]
  })
}

test "a run that has sent changes and can't save what is stuck says so, and exits with 1" {
  with_servers(() => {
    set_up(eng: ["ann", "bob"], accounts: [], hanging: each<List<Text>>([], ["bob"]))
    set_peer_behavior("directory", Behavior { delay: 1s })
    run = start_command("--state state --lifetime 3s eng")
    wait(500ms)
    main_host().edit_disk(disk => disk.denied.push("state/stuck.json"))
    expect run.wait_for_exit(10s) == 1 and enabled_users().has("ann")
    expect run.stderr().contains("provisioner: can't save which changes are stuck: ")
    expect run.stdout()
      .contains("run stopped after its changes: can't save which changes are stuck")
  })
}

test "a log whose reader has gone stops the run with 1, and what is stuck is still saved" {
  with_servers(() => {
    set_up(eng: ["bob", "cy"], accounts: [], hanging: ["bob"])
    run = start_command("--state state --lifetime 3s eng")
    wait(1s)
    run.close_output()
    expect run.wait_for_exit(10s) == 1 and run.stderr().contains("the log can't be written")
    expect_log(short_run(), 1, ["created cy", "tried to create bob"])
  })
}
