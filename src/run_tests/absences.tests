// When an absence counts, and when it leads to a disabling.
import error
import sim
import system { FakeDisk, FakeStdout }
import unix { FakeProcess, Process }
import /src/app { Account, App }
import /src/directory { Directory }
import /src/expansion
import /src/fakes { FakeApp, FakeDirectory, Slow }
import /src/state
import ./harness { Someone, Visit, enabled_users, play, run_after, set_accounts, set_group }

with Directory = FakeDirectory {}, App = FakeApp {}, Process = FakeProcess.new()
with Fs, Disk, FileInfo, FileControl = FakeDisk.new(), Stdout = FakeStdout.new()

test "an account is held back once, then disabled, and enabled when its user is back" {
  set_group("eng", ["ann"])
  set_accounts(["ann", "bob"])
  expect run_after(1h) == ["held back bob: absent for the first time"]
  expect run_after(1h) == ["about to disable bob", "disabled bob"]
  expect run_after(1h) == []

  set_group("eng", ["ann", "bob"])
  expect run_after(1h) == ["about to enable bob", "enabled bob"]
  expect enabled_users() == ["ann", "bob"]
}

test "one partial answer doesn't disable an account that was just renamed" {
  set_group("eng", ["ann.new"])
  set_accounts(["ann.old"])
  App.create.answer_next(:failed(error.new(403)))
  expect run_after(1h)[0] == "held back ann.old: absent for the first time"

  App.rows[0].user = "ann.new"
  set_group("eng", [])
  expect run_after(1h) == ["held back ann.new: absent for the first time"]
  expect run_after(1h) == ["about to disable ann.new", "disabled ann.new"]
}

test "runs in quick succession count as one observation, and don't put off the next" {
  set_group("eng", [])
  set_accounts(["bob"])
  _ = run_after(1h)
  expect run_after(3m)
    == ["held back bob: absent again, but less than a lifetime after the first time"]
  expect run_after(3m) == ["about to disable bob", "disabled bob"]
}

test "the next absence counts from the first run's last answer, and an early run doesn't move that" {
  set_group("eng", [], ["ops"])
  set_group("ops", [], ["oncall"])
  set_group("oncall", [])
  set_accounts(["bob"])

  // The runs begin at 10:00:00, 10:10:30 and 10:19:30. The first gets its last answer at 10:09:00.
  _ = with Directory = Slow { delay: 3m } { run_after(0s, lifetime: 10m) }
  expect run_after(90s, lifetime: 10m)
    == ["held back bob: absent again, but less than a lifetime after the first time"]
  expect run_after(9m, lifetime: 10m) == ["about to disable bob", "disabled bob"]
}

test "the later run counts from when it begins to ask, however long it takes" {
  set_group("eng", [])
  set_accounts(["bob"])
  _ = run_after(1h)
  log = with Directory = Slow { delay: 3m } { run_after(3m) }
  expect log == ["held back bob: absent again, but less than a lifetime after the first time"]
}

test "an absence is dated by when its run got the directory's last answer" {
  sim.set_max_delay(0ms)  // The times below are exact.
  set_group("eng", [])
  set_accounts(["bob"])
  start = Clock.now()
  _ = with Directory = Slow { delay: 3m } { run_after(0s) }
  expect (state.open("state").take_absences()["id-bob"].since - (start + 3m)).abs() < 1ms
}

test "a run that can't read a group changes nothing, and starts the count again" {
  set_group("eng", ["ann"])
  set_accounts(["bob"])
  _ = run_after(1h)
  set_group("eng", ["ann", "cy"])
  expect run_after(1h, ["eng", "typo"]) fails expansion.Failure.no_such_group("typo")
  expect enabled_users() == ["bob", "ann"]
  expect run_after(1h)
    == ["held back bob: absent for the first time", "about to create cy", "created cy"]
}

test "an observation that outlasts the lifetime counts against nobody" {
  set_group("eng", ["ann"])
  set_group("ops", ["bob"])
  set_accounts(["cy"])
  log = with Directory = Slow { delay: 3m } { run_after(1h, ["eng", "ops"]) }
  expect log == [
    "held back cy: the directory's answers expired first",
    "held back ann: the directory's answers expired first",
    "about to create bob",
    "created bob",
  ]

  expect run_after(1h, ["eng", "ops"])
    == ["held back cy: absent for the first time", "about to create ann", "created ann"]
}

// ## Generated histories

// Whether a run itself fetched both groups, and neither had the user. It goes by the recorded calls
// alone, in which each run begins by listing the accounts. The latest run is 1 run back.
fn was_freshly_absent(user: Str, runs_back: Int) -> Bool {
  starts = App.accounts.calls.map(call => call.start_index)
  at = starts.size - runs_back
  start = starts.get(at) else return false
  end = starts.get(at + 1) else Int.max_value()
  fetched = Directory.page.calls.filter(call => start < call.start_index < end)
  fetched.map(call => call.args.group) == ["eng", "ops"]
    and fetched.all(call => call.result is some(:found(page)) and not page.members.users.has(user))
}

test "two fresh observations of absence come before every disabling" (history: List<Visit>) {
  set_accounts(["ann", "bob", "cy"])
  for visit in history { _ = play(visit) }
  expect before App.disable(account) {
    was_freshly_absent(account.user, runs_back: 1)
      and was_freshly_absent(account.user, runs_back: 2)
  }
}

// Before a run, the app may give its one account to another user.
test "only the user who was absent twice loses a renamed account" (
  history: List<(Someone?, Visit)>,
) {
  App.rows = [Account { id: "7", user: "ann", is_enabled: true }]
  for (new_user, visit) in history {
    if new_user is some(user) { App.rows[0].user = user.name }
    _ = play(visit)
    App.rows.truncate(1)  // A new account would have the user that this one is given next.
  }

  expect before App.disable(account) {
    was_freshly_absent(account.user, runs_back: 1)
      and was_freshly_absent(account.user, runs_back: 2)
  }
}

test "the accounts agree with a plain model after every run" (history: List<Visit>) {
  set_accounts(["ann"])
  var is_enabled = Map.of_pairs([(Someone.ann, true)])
  var minutes = 0, absent_at = Map<Someone, List<Int>>()
  for visit in history {
    expect play(visit) == (visit.trouble is none)
    minutes += if visit.is_hasty { 2 } else { 60 }
    for person in Someone.all {
      edit times = absent_at.get_or_insert(person, [])
      if visit.trouble is not none {
        times.clear()
      } else if visit.eng.has(person) or visit.ops.has(person) {
        times.clear()
        is_enabled[person] = true
      } else if is_enabled.has(person) {
        times.push(minutes)
        if minutes - times[0] >= 5 { is_enabled[person] = false }
      }
    }

    expect Map.of(App.rows, row => (row.user, row.is_enabled))
      == Map.of_pairs(is_enabled.map((person, flag) => (Text(person.name), flag)))
    expect App.rows.size == is_enabled.size
  }
}

// ## Generated timings

type Seconds = Int where 0 <= it <= 140

// Two answers always fit in the lifetime of five minutes.
data Pace { pause: Seconds, answer_time: Seconds }

test "an account is disabled just when its two absences rest on answers a lifetime apart" (
  history: List<Pace>,
) {
  sim.set_max_delay(0ms)  // The times below are exact.
  set_group("eng", [], ["ops"])
  set_group("ops", [])
  set_accounts(["bob"])
  var first_answered: Moment? = none, is_due = false
  for pace in history {
    (pause, delay) = (Duration.from_seconds(pace.pause), Duration.from_seconds(pace.answer_time))
    asked = Clock.now() + pause
    _ = with Directory = Slow { delay } { run_after(pause) }
    match first_answered {
      none => first_answered = asked + delay * 2
      some(answered) => is_due = asked - answered >= 5m
    }

    expect enabled_users().is_empty() == is_due
  }
}
