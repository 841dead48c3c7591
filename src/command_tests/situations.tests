// Runs that bring about a situation from which several tests go on.
import server/scenarios { Peers, wait }
import ./harness { expect_log, held_expired, held_first, next_hour, short_run }
import ./servers { set_up, usual_servers }

with scenarios, Peers = usual_servers()

// After these two runs the program has disabled these users' accounts, and only ann is in eng.
pub fn have_disabled(users: List<Text>) {
  set_up(eng: ["ann"], accounts: ["ann"] + users)
  _ = next_hour()
  expect_log(next_hour(), 0, users.map(user => Text("disabled {user}")))
}

// After this, bob and cy have been absent once, and bob is back.
pub fn miss_two_and_get_bob_back() {
  set_up(eng: ["ann"], accounts: ["ann", "bob", "cy"])
  expect_log(next_hour(), 0, [held_first("bob"), held_first("cy")])
  wait(30m)
  Peers.groups["eng"].users.push(" BOB")
}

// After these two runs, the disabling of bob is stuck, and cy and di are waiting.
pub fn get_stuck_on_bob() {
  set_up(eng: ["ann"], accounts: ["ann", "bob", "cy"], hanging: ["bob"])
  expect_log(short_run(), 0, [held_first("bob"), held_first("cy")])
  Peers.groups["eng"].users.push("di")
  expect_log(short_run(), 1, ["tried to disable bob", held_expired("cy"), held_expired("di")])
}

// After this, the disablings of bob and bea are stuck in that order, and cy is absent once.
pub fn get_stuck_on_two() {
  set_up(eng: ["ann", "cy", "di", "ed"], accounts: ["ann", "bob", "bea", "cy", "di", "ed"])
  Peers.refused_users = ["bob", "bea"]
  _ = next_hour()
  Peers.groups["eng"].users = ["ann", "di", "ed"]
  expect_log(next_hour("--max-disable 2 eng"), 1, [
    "failed to disable bob",
    "failed to disable bea",
    held_first("cy"),
  ])
}
