// Which changes are stuck, and the order in which changes are tried.
import error
import system { FakeDisk, FakeStdout }
import unix { FakeProcess, Process }
import /src/app { Account, App }
import /src/directory { Directory }
import /src/expansion
import /src/fakes { FakeApp, FakeDirectory, Moody, Reaction, Slow }
import /src/run_log
import ./harness {
  Dozing, SmallLimit, Someone, Trouble, announced, enabled_users, lose_log_after, run_after,
  saved_stuck, set_accounts, set_group,
}

with Directory = FakeDirectory {}, App = FakeApp {}, Process = FakeProcess.new()
with Fs, Disk, FileInfo, FileControl = FakeDisk.new(), Stdout = FakeStdout.new()

// After this, the disabling of bob and the creation of cy are stuck.
fn get_stuck() {
  set_group("eng", [])
  set_accounts(["bob"])
  _ = run_after(1h)
  set_group("eng", ["cy"])
  App.disable.answer_next(:failed(error.new(403)))
  App.create.answer_next(:timed_out)
  _ = run_after(1h)
}

// Makes a run of eng and ops, in which each answer takes a second and each change at least two.
fn run_slowly(app: Moody) {
  with App = app {
    with App = Slow { delay: 2s }, Directory = Slow { delay: 1s } {
      _ = run_after(1h, ["eng", "ops"])
    }
  }
}

test "a change stays stuck through --keep, and through answers that have expired" {
  get_stuck()
  match each("kept", "expired") {
    "kept" => {
      App.create.answer_next(:timed_out)
      _ = run_after(0s, kept_users: ["bob"])
    }
    else => {
      set_group("eng", [])
      _ = with Directory = Dozing { time: 5m } { run_after(1h) }
    }
  }

  expect saved_stuck() == [:disable("id-bob", "bob"), :create("cy")]
}

test "a change stays stuck if its user is spelled another way" {
  get_stuck()
  App.rows[0].user = "BOB"
  set_group("eng", ["Cy", "di"])
  expect announced(run_after(1h)) == ["create di", "disable BOB", "create Cy"]
}

test "a change stops being stuck when it's made, or no longer called for" {
  get_stuck()
  match each("made", "exists", "by hand", "moved", "renamed", "back too late") {
    "made" => {}
    "exists" => App.create.answer_next(:exists)
    "by hand" => set_accounts(["cy"])
    "moved" => set_group("eng", ["bob"])
    "renamed" => App.rows[0].user = "rob"
    else => {
      App.rows[0].is_enabled = false
      set_group("eng", ["bob"])
    }
  }

  _ = run_after(1h)
  expect saved_stuck().is_empty()
}

// The answer for ops expires a second later, so di is sent in the second after bob's time is up.
test "a stuck change isn't left with only the end of every lifetime" {
  set_group("eng", [])
  set_group("ops", [])
  set_accounts(["bob"])
  _ = run_after(1h, ["eng", "ops"])

  set_group("ops", ["di"])
  for _ in 0..3 {
    run_slowly(Moody { reactions: Map.of_pairs([("bob", :hangs), ("di", :works)]) })
  }

  expect enabled_users() == ["bob", "di"]
}

test "a stuck disabling waits again when its count starts again" {
  get_stuck()
  expect run_after(1h, ["typo"]) fails expansion.Failure.no_such_group("typo")
  expect run_after(1h)
    == ["held back bob: absent for the first time", "about to create cy", "created cy"]
  expect saved_stuck() == [:disable("id-bob", "bob")]
}

test "a run that loses its log still saves what is stuck" {
  set_group("eng", ["ann"])
  lose_log_after(lines: 2)
  App.create.answer_next(:timed_out)
  expect run_after(1h) fails run_log.Lost {}
  expect saved_stuck() == [:create("ann")]
}

// ## Generated failures of the app

type Need = leaver | eng_joiner | ops_joiner
type Needs = List<(Need, Reaction)> where it.size <= 8
type Runs = Int where 0 <= it <= 6

// In the first runs every change hangs, so even one that then works may be stuck.
test "changes that keep failing never keep another waiting for ever" (
  needs: Needs,
  bad_runs: Runs,
) {
  var reactions = Map<Text, Reaction>(), leavers = List<Str>()
  users = List.filled_by(needs.size, at => Text("user{at}"))
  set_group("eng", [])
  set_group("ops", [])
  for at, (need, reaction) in needs {
    reactions[users[at]] = reaction
    match need {
      :leaver => leavers.push(users[at])
      :eng_joiner => Directory.groups["eng"].users.push(users[at])
      :ops_joiner => Directory.groups["ops"].users.push(users[at])
    }
  }

  set_accounts(leavers)
  broken = Moody { reactions: Map.of(users, user => (user, Reaction.hangs)) }
  for _ in 0..bad_runs { run_slowly(broken) }

  // One run finds the absences. A change can then use up one run as it gets stuck, and one more in
  // its turn.
  for _ in 0..=2 * needs.size { run_slowly(Moody { reactions }) }
  for at, (need, reaction) in needs {
    if reaction is :works {
      expect enabled_users().has(users[at]) == (need is not :leaver)
    }
  }
}

// ## A model of the order

// Before a run, someone may join or leave, and someone's account may be made or deleted by hand.
data Hour {
  moved: Someone?,
  edited: Someone?,
  reactions: [Reaction; 3],
  trouble: Trouble?,
  limit: SmallLimit,
}

// README.md's rules for the order of changes and the limit on disablings, with a number for each
// try.
type OrderModel {
  absent_before: List<Text> = [],
  // The users whose accounts the program disabled.
  ours: List<Text> = [],
  last_tries: Map<Text, Int> = Map(),
  tries: Int = 0,
}

// Returns the changes that a run sends, in order.
fn OrderModel.run(edit self, eng: [Text], rows: [Account], app: Moody, limit: Int) -> List<Text> {
  absent = rows.filter(row => row.is_enabled and not eng.has(row.user)).map(row => row.user)
  missing = eng.filter(user => rows.all(row => row.user != user))
  disablings = absent.map(user => Text("disable {user}"))
  enablings = rows
    .filter(row => @ours.has(row.user) and eng.has(row.user))
    .map(row => Text("enable {row.user}"))
  creations = missing.map(user => Text("create {user}"))
  @last_tries.retain((change, _) => (disablings + enablings + creations).has(change))

  due = disablings.filter(change => @absent_before.has(user_of(change))) + enablings + creations
  stuck = due.filter(change => @last_tries.has(change)).sorted_by(change => @last_tries[change])
  order = due.filter(change => not @last_tries.has(change)) + stuck
  @absent_before = absent

  is_too_many = due.count(change => disablings.has(change) and not stuck.has(change)) > limit
  var sent = List<Text>(), minutes = 0
  for change in order {
    if minutes >= 5 { break }
    if disablings.has(change) {
      if is_too_many { continue }
      if stuck.has(change) and sent.count(other => disablings.has(other)) >= limit { continue }
    }

    sent.push(change)
    reaction = app.reactions[user_of(change)]

    // After two changes have dawdled, only one minute is left for a third.
    is_crowded_out = minutes == 4 and reaction is :dawdles | :hangs and stuck.has(change)
    @tries += 1
    if not is_crowded_out { @last_tries[change] = @tries }
    match reaction {
      :works => {
        @last_tries.swap_remove(change)
        @ours.retain(user => user != user_of(change))
        if disablings.has(change) { @ours.push(user_of(change)) }
      }
      :refuses => {}
      :dawdles => minutes += 2
      :hangs => minutes += 60
    }
  }

  sent
}

fn user_of(change: Str) -> Text { change.cut(' ').1 else panic("a change has two words") }

test "the order of changes agrees with a plain model" (history: List<Hour>) {
  set_accounts(["ann", "bob"])
  var eng: List<Text> = ["cy"], model = OrderModel {}
  for hour in history {
    if hour.moved is some(person) {
      if eng.find(person.name) is some(at) { _ = eng.remove(at) } else { eng.push(person.name) }
    }

    if hour.edited is some(person) {
      model.ours.retain(user => user != person.name)
      match App.rows.find_where(row => row.user == person.name) {
        some(at) => _ = App.rows.remove(at)
        none => _ = App.create(person.name)
      }
    }

    set_group("eng", eng)
    if hour.trouble is :directory_down {
      Directory.page.answer_next(:timed_out)
      expect run_after(1h) fails expansion.Failure.unreadable("eng", _)
      model.absent_before.clear()
      continue
    }

    app = Moody {
      reactions: Map.of(Someone.all, who => (Text(who.name), hour.reactions[Int(who)])),
    }

    expected = model.run(eng, copy App.rows, app, hour.limit)
    log = with App = app { run_after(1h, max_disable: :count(hour.limit)) }
    expect announced(log) == expected
  }
}
