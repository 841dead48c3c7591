import error
import file_details
import io
import sim
import system { FakeDisk, FakeStdout }
import tasks
import unix { FakeProcess, Process }
import ./directory { Members, Page }
import ./dry_run
import ./fakes { FakeApp, FakeDirectory, Slow }
import ./quotas
import ./app { Account }
import ./changes
import ./observation
import ./service

with Directory = FakeDirectory {}, App = FakeApp {}, Process = FakeProcess.new()
with Fs, Disk, FileInfo, FileControl = FakeDisk.new(), Stdout = FakeStdout.new()

fn set_group(group: Str, users: List<Text>, groups: List<Text> = []) {
  Directory.groups[group] = Members { users, groups }
}

fn set_accounts(users: [Str]) {
  App.rows = users.map(user => Account { id: "id-{user}", user, is_enabled: true })
}

fn enabled_users() -> List<Text> { App.rows.filter(row => row.is_enabled).map(row => row.user) }

// Starts a log for `work`, and returns its result with the lines that it added.
fn capture_log<R: Owned, E>(work: fn(edit RunLog) -> R fails E) -> (R, List<Text>) {
  var log = RunLog.start(Clock.now())
  logged = Stdout.out.size
  outcome = work(edit log)
  (outcome, Stdout.out[logged..].utf8_lossy().lines().map(line => Text(line)))
}

// Waits, makes a real run, and returns its log.
fn run_after(
  wait: Duration,
  groups: Groups = ["eng"],
  lifetime: Duration = 5m,
  max_disable: quotas.Limit? = none,
  kept_users: List<Text> = [],
) -> List<Text> {
  _ = tasks.sleep(wait)
  policy = Policy { lifetime, max_disable, kept_users }
  capture_log((edit log) => run(groups, policy, "state", edit log)).1
}

// Makes a dry run at once, and returns its log.
fn dry_run_now(groups: Groups = ["eng"], max_disable: quotas.Limit? = none) -> List<Text> {
  policy = Policy { lifetime: 5m, max_disable }
  capture_log((edit log) => dry_run.run(groups, policy, "state", edit log)).1
}

// The changes that a run announced, such as "disable bob".
fn announced(log: [Text]) -> List<Text> {
  log.filter_map(line => line.strip_prefix("about to ").map(change => Text(change)))
}

fn lose_log_after(lines: Size) {
  for _ in 0..lines { Stdout.write_unbuffered.answer_next(:done) }
  Stdout.write_unbuffered.answer_next(:failed(:full))
}

test "missing accounts are created, and each cycle is logged once" {
  set_group("eng", ["Ann"], ["ops", "gone"])
  set_group("ops", ["bob", "ann"], ["eng"])
  set_accounts(["ANN"])
  expect run_after(1h, ["eng", "ops"]) == [
    "cycle: eng ops",
    "missing subgroup gone: taken as empty",
    "about to create bob",
    "created bob",
  ]
  expect enabled_users() == ["ANN", "bob"]
  expect Directory.page.calls.size == 3
}

test "an account is created with the directory's spelling" {
  set_group("eng", ["Émile"])
  _ = run_after(1h)
  expect enabled_users() == ["Émile"]
}

test "separate cycles and missing subgroups are all logged, whichever group leads to them" {
  set_group("eng", [], ["a", "c", "gone", "lost"])
  set_group("a", [], ["b"])
  set_group("b", [], ["e"])
  set_group("e", [], ["a"])
  set_group("c", [], ["c"])
  set_group("ops", [], ["b", "d", "lost", "retired"])
  set_group("d", [], ["ops"])
  expect run_after(1h, ["eng", "ops"]) == [
    "cycle: a b e",
    "cycle: c",
    "missing subgroup gone: taken as empty",
    "missing subgroup lost: taken as empty",
    "cycle: d ops",
    "missing subgroup retired: taken as empty",
  ]
}

test "an account is held back once, then disabled, and enabled when its user is back" {
  set_group("eng", ["ann"])
  set_accounts(["ann", "bob"])
  expect run_after(1h) == ["held back bob: absent for the first time"]
  expect run_after(1h) == ["about to disable bob", "disabled bob"]
  expect run_after(1h) == []

  set_group("eng", ["ann", "bob"])
  expect run_after(1h) == ["about to enable bob", "enabled bob"]
  expect enabled_users() == ["ann", "bob"]
}

test "one partial answer doesn't disable an account that was just renamed" {
  set_group("eng", ["ann.new"])
  set_accounts(["ann.old"])
  App.create.answer_next(:failed(error.new(403)))
  expect run_after(1h)[0] == "held back ann.old: absent for the first time"

  App.rows[0].user = "ann.new"
  set_group("eng", [])
  expect run_after(1h) == ["held back ann.new: absent for the first time"]
  expect run_after(1h) == ["about to disable ann.new", "disabled ann.new"]
}

test "runs in quick succession count as one observation, and don't put off the next" {
  set_group("eng", [])
  set_accounts(["bob"])
  _ = run_after(1h)
  expect run_after(3m)
    == ["held back bob: absent again, but less than a lifetime after the first time"]
  expect run_after(3m) == ["about to disable bob", "disabled bob"]
}

test "the next absence counts from the first run's last answer, and an early run doesn't move that" {
  set_group("eng", [], ["ops"])
  set_group("ops", [], ["oncall"])
  set_group("oncall", [])
  set_accounts(["bob"])

  // The runs begin at 10:00:00, 10:10:30 and 10:19:30. The first gets its last answer at 10:09:00.
  _ = with Directory = Slow { delay: 3m } { run_after(0s, lifetime: 10m) }
  expect run_after(90s, lifetime: 10m)
    == ["held back bob: absent again, but less than a lifetime after the first time"]
  expect run_after(9m, lifetime: 10m) == ["about to disable bob", "disabled bob"]
}

test "the later run counts from when it begins to ask, however long it takes" {
  set_group("eng", [])
  set_accounts(["bob"])
  _ = run_after(1h)
  log = with Directory = Slow { delay: 3m } { run_after(3m) }
  expect log == ["held back bob: absent again, but less than a lifetime after the first time"]
}

test "an absence is dated by when its run got the directory's last answer" {
  sim.set_max_delay(0ms)  // The times below are exact.
  set_group("eng", [])
  set_accounts(["bob"])
  start = Clock.now()
  _ = with Directory = Slow { delay: 3m } { run_after(0s) }
  expect (state.open("state").take_absences()["id-bob"].since - (start + 3m)).abs() < 1ms
}

test "a run that can't read a group changes nothing, and starts the count again" {
  set_group("eng", ["ann"])
  set_accounts(["bob"])
  _ = run_after(1h)
  set_group("eng", ["ann", "cy"])
  expect run_after(1h, ["eng", "typo"]) fails expansion.Failure.no_such_group("typo")
  expect enabled_users() == ["bob", "ann"]
  expect run_after(1h)
    == ["held back bob: absent for the first time", "about to create cy", "created cy"]
}

test "changes stop when the answers expire, and the next run makes the rest" {
  set_group("eng", [])
  set_accounts(["ann", "bob", "cy"])
  _ = run_after(1h)
  set_group("eng", ["di"])
  log = with App = Slow { delay: 3m } { run_after(1h) }
  expect log == [
    "about to disable ann",
    "disabled ann",
    "about to disable bob",
    "tried to disable bob, but the app didn't confirm it: there was no answer",
    "held back cy: the directory's answers expired first",
    "held back di: the directory's answers expired first",
  ]
  expect run_after(1h) == [
    "about to disable cy",
    "disabled cy",
    "about to create di",
    "created di",
    "about to disable bob",
    "disabled bob",
  ]
}

test "a creation only gets the time that its expansion has left" {
  sim.set_max_delay(0ms)  // The times below are exact.
  set_group("eng", ["ann", "bob", "cy"])
  start = Clock.monotonic()
  log = with App = Slow { delay: 3m } { run_after(0s) }
  expect log == [
    "about to create ann",
    "created ann",
    "about to create bob",
    "tried to create bob, but the app didn't confirm it: there was no answer",
    "held back cy: the directory's answers expired first",
  ]
  expect Clock.monotonic() == start + 5m
}

test "an observation that outlasts the lifetime counts against nobody" {
  set_group("eng", ["ann"])
  set_group("ops", ["bob"])
  set_accounts(["cy"])
  log = with Directory = Slow { delay: 3m } { run_after(1h, ["eng", "ops"]) }
  expect log == [
    "held back cy: the directory's answers expired first",
    "held back ann: the directory's answers expired first",
    "about to create bob",
    "created bob",
  ]

  expect run_after(1h, ["eng", "ops"])
    == ["held back cy: absent for the first time", "about to create ann", "created ann"]
}

// The machine goes to sleep for this long just after each of the directory's answers.
data Dozing { time: Duration }

Dozing is Directory {
  fn page(self, group: Str, cursor: Text?) -> Directory.page {
    answer = Directory.page(group, cursor)
    Process.time_asleep += @time
    answer
  }
}

test "answers expire while the machine is asleep" {
  set_group("eng", [])
  set_accounts(["ann"])
  _ = run_after(1h)
  set_group("eng", ["bob"])
  log = with Directory = Dozing { time: 72h } { run_after(1h) }
  expect log == [
    "held back ann: the directory's answers expired first",
    "held back bob: the directory's answers expired first",
  ]
}

test "a change that fails doesn't stop the others, and the next run tries it again" {
  set_group("eng", [])
  set_accounts(["ann", "bob"])
  _ = run_after(1h)
  App.disable.answer_next(:timed_out)
  expect run_after(1h) == [
    "about to disable ann",
    "tried to disable ann, but the app didn't confirm it: there was no answer",
    "about to disable bob",
    "disabled bob",
  ]
  expect run_after(1h) == ["about to disable ann", "disabled ann"]
}

test "no change is made once the log can't be written" {
  set_group("eng", ["ann"])
  lose_log_after(lines: each(0, 1))  // The first line may still fit.
  expect run_after(1h) fails run_log.Lost {}
  expect App.create never called
}

// The machine goes to sleep for a lifetime while a change's "about to" line is being written.
data DozingLog {}

DozingLog is Stdout {
  forward write, flush

  fn write_unbuffered(self, line: [u8], more_ms: Int) -> Stdout.write_unbuffered {
    if line.starts_with("about to ") { Process.time_asleep += 5m }
    Stdout.write_unbuffered(line, more_ms)
  }
}

// Makes the next hour's run with such a log, and a limit of one disabling.
fn run_dozing() -> (RunLog, List<Text>) {
  _ = tasks.sleep(1h)
  policy = Policy { lifetime: 5m, max_disable: :count(1) }
  capture_log((edit log) => {
    with Stdout = DozingLog {} { run(["eng"], policy, "state", edit log) }
    copy log
  })
}

test "a change whose answers expire while it's being logged isn't sent, and isn't stuck" {
  disable_everyone(["ann"])
  App.rows.push(Account { id: "id-bob", user: "bob", is_enabled: true })
  _ = run_after(1h)
  (eng, action, user) = each<(List<Text>, Text, Text)>(
    ([], "disable", "bob"),
    (["ann", "bob"], "enable", "ann"),
    (["bob", "cy"], "create", "cy"),
  )
  set_group("eng", eng)
  (log, lines) = run_dozing()
  expect log.unfinished == 1
  expect lines.last_items(2)
    == ["about to {action} {user}", "held back {user}: the directory's answers expired first"]
  expect saved_stuck().is_empty()
  expect App.disable.calls.size == 1 and App.enable never called and App.create never called
}

test "a disabling that expires while it's being logged doesn't put the next over the limit" {
  set_group("eng", [])
  set_accounts(["ann", "bob"])
  _ = run_after(1h)
  for _ in 0..2 { App.disable.answer_next(:timed_out) }
  _ = run_after(1h)  // Both are now stuck, so they don't count as due.

  (log, _) = run_dozing()
  expect log.unfinished == 2 and log.over_limit == 0
}

test "a name can't forge a line of the log" {
  set_group("eng", ["eve\ndisabled ann"])
  expect run_after(1h) == [`about to create "eve\x0adisabled ann"`, `created "eve\x0adisabled ann"`]
}

// ## Stuck changes

fn saved_stuck() -> List<changes.Change> { state.open("state").read_stuck().list() }

// After this, the disabling of bob and the creation of cy are stuck.
fn get_stuck() {
  set_group("eng", [])
  set_accounts(["bob"])
  _ = run_after(1h)
  set_group("eng", ["cy"])
  App.disable.answer_next(:failed(error.new(403)))
  App.create.answer_next(:timed_out)
  _ = run_after(1h)
}

test "a change stays stuck through --keep, and through answers that have expired" {
  get_stuck()
  match each("kept", "expired") {
    "kept" => {
      App.create.answer_next(:timed_out)
      _ = run_after(0s, kept_users: ["bob"])
    }
    else => {
      set_group("eng", [])
      _ = with Directory = Dozing { time: 5m } { run_after(1h) }
    }
  }

  expect saved_stuck() == [:disable("id-bob", "bob"), :create("cy")]
}

test "a change stays stuck if its user is spelled another way" {
  get_stuck()
  App.rows[0].user = "BOB"
  set_group("eng", ["Cy", "di"])
  expect announced(run_after(1h)) == ["create di", "disable BOB", "create Cy"]
}

test "a change stops being stuck when it's made, or no longer called for" {
  get_stuck()
  match each("made", "exists", "by hand", "moved", "renamed", "back too late") {
    "made" => {}
    "exists" => App.create.answer_next(:exists)
    "by hand" => set_accounts(["cy"])
    "moved" => set_group("eng", ["bob"])
    "renamed" => App.rows[0].user = "rob"
    else => {
      App.rows[0].is_enabled = false
      set_group("eng", ["bob"])
    }
  }

  _ = run_after(1h)
  expect saved_stuck().is_empty()
}

// The answer for ops expires a second later, so di is sent in the second after bob's time is up.
test "a stuck change isn't left with only the end of every lifetime" {
  set_group("eng", [])
  set_group("ops", [])
  set_accounts(["bob"])
  _ = run_after(1h, ["eng", "ops"])

  set_group("ops", ["di"])
  for _ in 0..3 {
    run_slowly(Moody { reactions: Map.of_pairs([("bob", :hangs), ("di", :works)]) })
  }

  expect enabled_users() == ["bob", "di"]
}

test "a stuck disabling waits again when its count starts again" {
  get_stuck()
  expect run_after(1h, ["typo"]) fails expansion.Failure.no_such_group("typo")
  expect run_after(1h)
    == ["held back bob: absent for the first time", "about to create cy", "created cy"]
  expect saved_stuck() == [:disable("id-bob", "bob")]
}

test "a run that loses its log still saves what is stuck" {
  set_group("eng", ["ann"])
  lose_log_after(lines: 2)
  App.create.answer_next(:timed_out)
  expect run_after(1h) fails run_log.Lost {}
  expect saved_stuck() == [:create("ann")]
}

// ## The accounts that the program may enable

fn saved_ledger() -> List<Text> { state.open("state").read_ledger().keys().sorted() }

fn disable_everyone(users: [Str]) {
  set_group("eng", [])
  set_accounts(users)
  for _ in 0..2 { _ = run_after(1h) }
}

test "only a disabling that the app confirms is remembered, with the time of that" {
  sim.set_max_delay(0ms)  // The times below are exact.
  set_group("eng", [])
  set_accounts(["ann", "bob"])
  _ = run_after(1h)
  App.disable.answer_next(each(:timed_out, :malformed, :failed(error.new(403))))
  start = Clock.now()
  _ = with App = Slow { delay: 1m } { run_after(1h) }
  expect saved_ledger() == ["id-bob"]
  entry = state.open("state").read_ledger()["id-bob"]
  expect entry.user == "bob" and (entry.disabled_at - (start + 62m)).abs() < 1ms
}

test "an account is forgotten once it's listed as changed, even if the directory is down" {
  disable_everyone(["ann", "bob", "cy", "di", "ed"])
  App.rows[0].is_enabled = true
  App.rows[1].user = "rob"
  App.rows[2].user = " CY"
  _ = App.rows.remove(3)
  expect run_after(1h, ["typo"]) fails expansion.Failure.no_such_group("typo")
  expect saved_ledger() == ["id-cy", "id-ed"]
}

test "an account isn't forgotten for its age, or by a run that can't list the accounts" {
  disable_everyone(["bob"])
  App.accounts.answer_next(:timed_out)
  expect run_after(1h) fails opening.AccountsUnreadable { .. }
  _ = run_after(10_000h)
  expect saved_ledger() == ["id-bob"]
}

test "a run that loses its log still remembers what it disabled" {
  set_group("eng", [])
  set_accounts(["ann", "bob"])
  _ = run_after(1h)
  lose_log_after(lines: 2)
  expect run_after(1h) fails run_log.Lost {}
  expect enabled_users() == ["bob"] and saved_ledger() == ["id-ann"]
}

test "enablings come after disablings and before creations, in the app's order" {
  disable_everyone(["ann", "bob"])
  App.rows.push(Account { id: "id-cy", user: "cy", is_enabled: true })
  _ = run_after(1h)
  set_group("eng", ["di", "BOB", "ann"])
  expect announced(run_after(1h)) == ["disable cy", "enable ann", "enable bob", "create di"]
  expect saved_ledger() == ["id-cy"]
}

test "an enabling only gets the time that its own expansion has left" {
  disable_everyone(["ann", "bob", "cy", "di"])
  set_group("eng", ["ann"])
  set_group("ops", ["bob", "cy", "di"])
  log = with Directory = Slow { delay: 3m }, App = Slow { delay: 90s } {
    run_after(1h, ["eng", "ops"])
  }

  expect log == [
    "held back ann: the directory's answers expired first",
    "about to enable bob",
    "enabled bob",
    "about to enable cy",
    "tried to enable cy, but the app didn't confirm it: there was no answer",
    "held back di: the directory's answers expired first",
  ]
  expect saved_ledger() == ["id-ann", "id-cy", "id-di"]
  expect saved_stuck() == [:enable("id-cy", "cy")]
}

test "an enabling stays stuck while it's too old, but not once its user has left again" {
  disable_everyone(["bob"])
  set_group("eng", ["bob"])
  App.enable.answer_next(:timed_out)
  _ = run_after(1h)
  _ = run_after(200h)
  expect saved_stuck() == [:enable("id-bob", "bob")]

  set_group("eng", [])
  _ = run_after(1h)
  expect saved_stuck().is_empty() and saved_ledger() == ["id-bob"]
}

test "a disabling's age is taken when the run begins to ask the directory" {
  disable_everyone(["bob"])
  set_group("eng", ["bob"])
  (wait, enabled) = each<(Duration, List<Text>)>((168h - 1m, ["bob"]), (168h, []))
  _ = with Directory = Slow { delay: 3m } { run_after(wait) }
  expect enabled_users() == enabled
}

test "a run that loses its log only forgets the accounts that it has enabled" {
  disable_everyone(["ann", "bob", "cy"])
  set_group("eng", ["ann", "bob"])
  (lines, left) = each<(Size, List<Text>)>(
    (1, ["id-ann", "id-bob", "id-cy"]),
    (2, ["id-bob", "id-cy"]),
    (4, ["id-cy"]),
  )
  lose_log_after(lines)
  expect run_after(1h) fails run_log.Lost {}
  expect saved_ledger() == left
}

test "a full disk that leaves the ledger as it was is like any other failure of the state" {
  disable_everyone(["bob"])
  folder = state.open("state")
  ledger = folder.read_ledger()
  Fs.free_bytes = 0
  expect saving.set_aside(folder, ledger, to_enable: ledger) fails state.Failure.unusable(_)
  expect folder.read_ledger() == ledger
}

test "whichever writes fail, a run only forgets an account if it says that it couldn't save" {
  disable_everyone(["ann", "bob", "cy"])
  set_group("eng", ["ann", "bob"])
  App.enable.answer_next(:failed(error.new(403)))
  Fs.failing_changes = [each(0..30)] + List.filled(each(0, 1, 30), 0)
  is_said = {
    _ = run_after(1h)
    false
  } catch e {
    e is saving.NotSaved(:ledger(_) | :both(_))
  }

  Fs.failing_changes = []
  disabled = App.rows.filter(row => not row.is_enabled).map(row => row.id)
  if is_said {
    expect saved_ledger().has("id-cy") and saved_ledger().all(id => disabled.has(id))
  } else {
    expect saved_ledger() == disabled
  }
}

// ## Generated histories

type Someone = ann | bob | cy
type Trouble = directory_down | subgroup_down | app_down

// What one run meets. The groups eng and ops hold each other.
data Visit { is_hasty: Bool, eng: List<Someone>, ops: List<Someone>, trouble: Trouble? }

// Returns whether the run succeeded.
fn play(visit: Visit, is_dry_run: Bool = false) -> Bool {
  set_group("eng", visit.eng.map(person => person.name), ["ops"])
  set_group("ops", visit.ops.map(person => person.name), ["eng"])
  match visit.trouble {
    none => {}
    some(:directory_down) => Directory.page.answer_next(:timed_out)
    some(:subgroup_down) => {
      Directory.page.answer_next(:found(Page { members: Directory.groups["eng"] }))
      Directory.page.answer_next(:failed(error.other("down"), []))
    }
    some(:app_down) => App.accounts.answer_next(:malformed)
  }

  _ = tasks.sleep(if visit.is_hasty { 2m } else { 1h })
  _ = (if is_dry_run { dry_run_now() } else { run_after(0s) }) catch _ { return false }
  true
}

// Whether a run itself fetched both groups, and neither had the user. It goes by the recorded calls
// alone, in which each run begins by listing the accounts. The latest run is 1 run back.
fn was_freshly_absent(user: Str, runs_back: Int) -> Bool {
  starts = App.accounts.calls.map(call => call.start_index)
  at = starts.size - runs_back
  start = starts.get(at) else return false
  end = starts.get(at + 1) else Int.max_value()
  fetched = Directory.page.calls.filter(call => start < call.start_index < end)
  fetched.map(call => call.args.group) == ["eng", "ops"]
    and fetched.all(call => call.result is some(:found(page)) and not page.members.users.has(user))
}

test "two fresh observations of absence come before every disabling" (history: List<Visit>) {
  set_accounts(["ann", "bob", "cy"])
  for visit in history { _ = play(visit) }
  expect before App.disable(account) {
    was_freshly_absent(account.user, runs_back: 1)
      and was_freshly_absent(account.user, runs_back: 2)
  }
}

// Before a run, the app may give its one account to another user.
test "only the user who was absent twice loses a renamed account" (
  history: List<(Someone?, Visit)>,
) {
  App.rows = [Account { id: "7", user: "ann", is_enabled: true }]
  for (new_user, visit) in history {
    if new_user is some(user) { App.rows[0].user = user.name }
    _ = play(visit)
    App.rows.truncate(1)  // A new account would have the user that this one is given next.
  }

  expect before App.disable(account) {
    was_freshly_absent(account.user, runs_back: 1)
      and was_freshly_absent(account.user, runs_back: 2)
  }
}

test "the accounts agree with a plain model after every run" (history: List<Visit>) {
  set_accounts(["ann"])
  var is_enabled = Map.of_pairs([(Someone.ann, true)])
  var minutes = 0, absent_at = Map<Someone, List<Int>>()
  for visit in history {
    expect play(visit) == (visit.trouble is none)
    minutes += if visit.is_hasty { 2 } else { 60 }
    for person in Someone.all {
      edit times = absent_at.get_or_insert(person, [])
      if visit.trouble is not none {
        times.clear()
      } else if visit.eng.has(person) or visit.ops.has(person) {
        times.clear()
        is_enabled[person] = true
      } else if is_enabled.has(person) {
        times.push(minutes)
        if minutes - times[0] >= 5 { is_enabled[person] = false }
      }
    }

    expect Map.of(App.rows, row => (row.user, row.is_enabled))
      == Map.of_pairs(is_enabled.map((person, flag) => (Text(person.name), flag)))
    expect App.rows.size == is_enabled.size
  }
}

// What an administrator does to the app's one account before a run.
type Meddling = enable | disable | rename(Someone)

data Day {
  is_after_four_days: Bool,
  meddling: Meddling?,
  is_in_eng: [Bool; 3],
  is_directory_down: Bool,
  is_refused: Bool,
}

test "an account is enabled just when a plain model says that it's the program's to enable" (
  history: List<Day>,
) {
  disable_everyone(["ann"])
  var hours = 0, disabled: (Text, Int)? = ("ann", 0)
  for day in history {
    match day.meddling {
      none => {}
      some(:enable) => App.rows[0].is_enabled = true
      some(:disable) => App.rows[0].is_enabled = false
      some(:rename(user)) => App.rows[0].user = user.name
    }

    before = copy App.rows[0]
    if before.is_enabled or disabled is some((user, _)) and user != before.user { disabled = none }

    eng = Someone.all.filter(who => day.is_in_eng[Int(who)]).map(who => Text(who.name))
    set_group("eng", eng)
    wait = if day.is_after_four_days { 96 } else { 1 }
    hours += wait
    reaction: Reaction = if day.is_refused { :refuses } else { :works }
    app = Moody { reactions: Map.of(Someone.all, who => (Text(who.name), reaction)) }
    log = with App = app {
      run_after(1h * wait, [if day.is_directory_down { "typo" } else { "eng" }]) catch _ { [] }
    }

    is_due = not day.is_directory_down
      and disabled is some((user, at))
      and eng.has(user)
      and hours - at < 7 * 24
    expect log.has("about to enable {before.user}") == is_due
    if not before.is_enabled {
      expect App.rows[0].is_enabled == (is_due and not day.is_refused)
    }

    if App.rows[0].is_enabled { disabled = none }
    if before.is_enabled and not App.rows[0].is_enabled { disabled = (before.user, hours) }
    App.rows.truncate(1)  // A new account would have the user that this one is given next.
  }
}

// ## Generated timings

type Seconds = Int where 0 <= it <= 140

// Two answers always fit in the lifetime of five minutes.
data Pace { pause: Seconds, answer_time: Seconds }

test "an account is disabled just when its two absences rest on answers a lifetime apart" (
  history: List<Pace>,
) {
  sim.set_max_delay(0ms)  // The times below are exact.
  set_group("eng", [], ["ops"])
  set_group("ops", [])
  set_accounts(["bob"])
  var first_answered: Moment? = none, is_due = false
  for pace in history {
    (pause, delay) = (Duration.from_seconds(pace.pause), Duration.from_seconds(pace.answer_time))
    asked = Clock.now() + pause
    _ = with Directory = Slow { delay } { run_after(pause) }
    match first_answered {
      none => first_answered = asked + delay * 2
      some(answered) => is_due = asked - answered >= 5m
    }

    expect enabled_users().is_empty() == is_due
  }
}

// ## Generated failures of the app

// What the app does with a change. One that dawdles fails after two minutes.
type Reaction = works | refuses | dawdles | hangs

data Moody { reactions: Map<Text, Reaction> }

Moody is App {
  forward accounts

  fn create(self, user: Str) -> App.create {
    if @failure(user) is some(reason) { :failed(reason) } else { App.create(user) }
  }

  fn disable(self, account: Account) -> App.disable {
    if @failure(account.user) is some(reason) { :failed(reason) } else { App.disable(account) }
  }

  fn enable(self, account: Account) -> App.enable {
    if @failure(account.user) is some(reason) { :failed(reason) } else { App.enable(account) }
  }
}

fn Moody.failure(self, user: Str) -> error.Error? {
  match @reactions[user] {
    :works => return none
    :refuses => return error.new(403)
    :dawdles => _ = tasks.sleep(2m)
    :hangs => _ = tasks.sleep(1h)
  }

  service.no_answer()
}

// Makes a run of eng and ops, in which each answer takes a second and each change at least two.
fn run_slowly(app: Moody) {
  with App = app {
    with App = Slow { delay: 2s }, Directory = Slow { delay: 1s } {
      _ = run_after(1h, ["eng", "ops"])
    }
  }
}

type Need = leaver | eng_joiner | ops_joiner
type Needs = List<(Need, Reaction)> where it.size <= 8
type Runs = Int where 0 <= it <= 6

// In the first runs every change hangs, so even one that then works may be stuck.
test "changes that keep failing never keep another waiting for ever" (
  needs: Needs,
  bad_runs: Runs,
) {
  var reactions = Map<Text, Reaction>(), leavers = List<Str>()
  users = List.filled_by(needs.size, at => Text("user{at}"))
  set_group("eng", [])
  set_group("ops", [])
  for at, (need, reaction) in needs {
    reactions[users[at]] = reaction
    match need {
      :leaver => leavers.push(users[at])
      :eng_joiner => Directory.groups["eng"].users.push(users[at])
      :ops_joiner => Directory.groups["ops"].users.push(users[at])
    }
  }

  set_accounts(leavers)
  broken = Moody { reactions: Map.of(users, user => (user, Reaction.hangs)) }
  for _ in 0..bad_runs { run_slowly(broken) }

  // One run finds the absences. A change can then use up one run as it gets stuck, and one more in
  // its turn.
  for _ in 0..=2 * needs.size { run_slowly(Moody { reactions }) }
  for at, (need, reaction) in needs {
    if reaction is :works {
      expect enabled_users().has(users[at]) == (need is not :leaver)
    }
  }
}

// Before a run, someone may join or leave, and someone's account may be made or deleted by hand.
data Hour {
  moved: Someone?,
  edited: Someone?,
  reactions: [Reaction; 3],
  trouble: Trouble?,
  limit: SmallLimit,
}

type SmallLimit = Int where 0 <= it <= 3

// README.md's rules for the order of changes and the limit on disablings, with a number for each
// try.
type OrderModel {
  absent_before: List<Text> = [],
  // The users whose accounts the program disabled.
  ours: List<Text> = [],
  last_tries: Map<Text, Int> = Map(),
  tries: Int = 0,
}

// Returns the changes that a run sends, in order.
fn OrderModel.run(edit self, eng: [Text], rows: [Account], app: Moody, limit: Int) -> List<Text> {
  absent = rows.filter(row => row.is_enabled and not eng.has(row.user)).map(row => row.user)
  missing = eng.filter(user => rows.all(row => row.user != user))
  disablings = absent.map(user => Text("disable {user}"))
  enablings = rows
    .filter(row => @ours.has(row.user) and eng.has(row.user))
    .map(row => Text("enable {row.user}"))
  creations = missing.map(user => Text("create {user}"))
  @last_tries.retain((change, _) => (disablings + enablings + creations).has(change))

  due = disablings.filter(change => @absent_before.has(user_of(change))) + enablings + creations
  stuck = due.filter(change => @last_tries.has(change)).sorted_by(change => @last_tries[change])
  order = due.filter(change => not @last_tries.has(change)) + stuck
  @absent_before = absent

  is_too_many = due.count(change => disablings.has(change) and not stuck.has(change)) > limit
  var sent = List<Text>(), minutes = 0
  for change in order {
    if minutes >= 5 { break }
    if disablings.has(change) {
      if is_too_many { continue }
      if stuck.has(change) and sent.count(other => disablings.has(other)) >= limit { continue }
    }

    sent.push(change)
    reaction = app.reactions[user_of(change)]

    // After two changes have dawdled, only one minute is left for a third.
    is_crowded_out = minutes == 4 and reaction is :dawdles | :hangs and stuck.has(change)
    @tries += 1
    if not is_crowded_out { @last_tries[change] = @tries }
    match reaction {
      :works => {
        @last_tries.swap_remove(change)
        @ours.retain(user => user != user_of(change))
        if disablings.has(change) { @ours.push(user_of(change)) }
      }
      :refuses => {}
      :dawdles => minutes += 2
      :hangs => minutes += 60
    }
  }

  sent
}

fn user_of(change: Str) -> Text { change.cut(' ').1 else panic("a change has two words") }

test "the order of changes agrees with a plain model" (history: List<Hour>) {
  set_accounts(["ann", "bob"])
  var eng: List<Text> = ["cy"], model = OrderModel {}
  for hour in history {
    if hour.moved is some(person) {
      if eng.find(person.name) is some(at) { _ = eng.remove(at) } else { eng.push(person.name) }
    }

    if hour.edited is some(person) {
      model.ours.retain(user => user != person.name)
      match App.rows.find_where(row => row.user == person.name) {
        some(at) => _ = App.rows.remove(at)
        none => _ = App.create(person.name)
      }
    }

    set_group("eng", eng)
    if hour.trouble is :directory_down {
      Directory.page.answer_next(:timed_out)
      expect run_after(1h) fails expansion.Failure.unreadable("eng", _)
      model.absent_before.clear()
      continue
    }

    app = Moody {
      reactions: Map.of(Someone.all, who => (Text(who.name), hour.reactions[Int(who)])),
    }

    expected = model.run(eng, copy App.rows, app, hour.limit)
    log = with App = app { run_after(1h, max_disable: :count(hour.limit)) }
    expect announced(log) == expected
  }
}

// ## Generated dry runs

test "dry runs only affect a count by finding its user" (history: List<(Visit, Bool)>) {
  set_accounts(["ann", "bob", "cy"])
  var is_enabled = [true; 3], first_absent_at: [Int?; 3] = [none; 3], minutes = 0
  for (visit, is_dry_run) in history {
    expect play(visit, is_dry_run) == (visit.trouble is none)
    minutes += if visit.is_hasty { 2 } else { 60 }
    found = match visit.trouble {
      none => visit.eng + visit.ops
      some(:subgroup_down) => copy visit.eng
      else => []
    }

    for at, person in Someone.all {
      if found.has(person) { first_absent_at[at] = none }
      if is_dry_run { continue }

      if visit.trouble is not none {
        first_absent_at[at] = none
      } else if found.has(person) {
        is_enabled[at] = true
      } else {
        first = first_absent_at[at] else minutes
        first_absent_at[at] = first
        if minutes - first >= 5 { is_enabled[at] = false }
      }
    }

    expect App.rows.map(row => row.is_enabled) == is_enabled
  }
}

// What a dry run should log in place of this line of a real run, whose changes work or are refused.
fn as_in_dry_run(line: Str) -> Text? {
  if line.strip_prefix("about to ") is some(change) { return "would {change}" }
  if line.cut(' ').0 is "disabled" | "enabled" | "created" | "failed" { none } else { Text(line) }
}

data Rehearsal { is_hasty: Bool, is_in_eng: [Bool; 3], is_refused: [Bool; 3], limit: SmallLimit }

test "a dry run logs what the next real run does, and one that finds nobody saves nothing" (
  history: List<Rehearsal>,
) {
  set_accounts(["ann", "bob"])
  set_group("empty", [])
  for step in history {
    _ = tasks.sleep(if step.is_hasty { 2m } else { 1h })
    set_group("eng", Someone.all.filter(who => step.is_in_eng[Int(who)]).map(who => Text(who.name)))
    files = copy Fs.files
    _ = dry_run_now(["empty"])
    expect Fs.files == files

    dry_log = dry_run_now(max_disable: :count(step.limit))
    app = Moody {
      reactions: Map.of(Someone.all, who => {
        (Text(who.name), if step.is_refused[Int(who)] { Reaction.refuses } else { Reaction.works })
      }),
    }

    log = with App = app { run_after(0s, max_disable: :count(step.limit)) }
    expect dry_log == log.filter_map(line => as_in_dry_run(line))
  }
}

// ## Generated directories

fn observe_now(groups: Groups) -> (observation.Observation, List<Text>) {
  capture_log((edit log) => survey.observe(groups, 5m, edit log))
}

type Office = north | south | west
type ChosenOffices = List<Office> where 1 <= it.size <= 4

// Each office's group holds its 50 teams, and a link puts one office in every team of another.
test "however the chosen groups share others, the work grows with the number of groups" (
  links: List<(Office, Office)>,
  chosen: ChosenOffices,
) {
  for office in Office.all {
    set_group(office.name, [], List.filled_by(50, at => Text("{office.name}{at}")))
    held = links.filter(link => link.0 == office).map(link => Text(link.1.name))
    for team in copy Directory.groups[office.name].groups { set_group(team, [team], held) }
  }

  teams = chosen.flat_map(office => copy Directory.groups[office.name].groups)
  _ = observe_now(teams)

  // The clock is read each time that a group is looked up, even in the cache.
  expect Process.read_clock.calls.size <= 4 * (Directory.page.calls.size + teams.size)
}

type Team = a | b | c | d | e | f | gone
type ChosenTeams = List<Team> where 1 <= it.size <= 6

test "a run sees just what it would if it expanded each chosen group by itself" (
  links: List<(Team, Team)>,
  people: List<(Team, Someone)>,
  chosen: ChosenTeams,
) {
  sim.set_max_delay(0ms)  // The times below are exact.
  for team in Team.all {
    if team is :gone { continue }
    users = people.filter(pair => pair.0 == team).map(pair => Text(pair.1.name)) + [team.name]
    set_group(team.name, users, links.filter(link => link.0 == team).map(link => link.1.name))
  }

  groups: Groups = chosen.map(team => team.name)
  if chosen.has(:gone) {
    expect observe_now(groups) fails expansion.Failure.no_such_group("gone")
    return
  }

  start = read_clock()
  (seen, log) = with Directory = Slow { delay: 1s } { observe_now(groups) }

  // Each group is asked for once, a second after the one before.
  var asked = List<Text>(), lasts = Map<Text, Duration>(), lines = List<Text>()
  for group in groups {
    inside = held_by(group)
    for name in inside { asked.push_unique(name) }
    oldest = asked.find_where(name => inside.has(name)) else panic("a group holds itself")
    for name in inside {
      for user in Directory.groups.get(name)?.users else [] {
        lasts[user] = max(lasts.get(user) else 0s, 5m + 1s * oldest)
      }
    }

    for cycle in inside.filter_map(name => cycle_of(name)).sorted() {
      lines.push_unique("cycle: {cycle.join(" ")}")
    }

    if inside.has("gone") { lines.push_unique("missing subgroup gone: taken as empty") }
  }

  expect Directory.page.calls.map(call => call.args.group) == asked
  expect seen.people.map((user, person) => (user, person.expires - start))
    == lasts.map((user, time) => (user, time))
  expect seen.expires == start + 5m and log == lines
}

fn subgroups_of(group: Str) -> List<Text> { Directory.groups.get(group)?.groups else [] }

// The group and all of its subgroups, beginning with the nearest.
fn held_by(group: Str) -> List<Text> {
  var inside: List<Text> = [group], at = 0
  while at < inside.size {
    for subgroup in subgroups_of(inside[at]) { inside.push_unique(subgroup) }
    at += 1
  }

  inside
}

fn cycle_of(group: Str) -> List<Text>? {
  if not subgroups_of(group).any(subgroup => held_by(subgroup).has(group)) { return none }
  held_by(group).filter(other => held_by(other).has(group)).sorted()
}

// The answer for shared expires while the run waits for that of the group that is asked third.
test "a shared subgroup that expires during a run is read again for a later group" {
  set_group("eng", [], ["shared"])
  set_group("shared", ["ann"])
  set_group("ops", ["bob"], ["shared"])
  set_group("sales", ["cy"])
  (groups, asked) = each<(List<Text>, List<Text>)>(
    (["shared", "eng", "ops"], ["shared", "eng", "ops", "shared"]),
    (["shared", "eng", "sales", "ops"], ["shared", "eng", "sales", "ops", "shared"]),
  )
  (seen, _) = with Directory = Slow { delay: 2m } { observe_now(groups) }
  expect Directory.page.calls.map(call => call.args.group) == asked
  expect not seen.is_fresh(read_clock())
  expect ["ann", "bob"].all(user => read_clock() < seen.people[user].expires)
}

// ## Generated spellings

// Each row has the ways to write one letter, and no two rows are the same letter.
table Letter  | spellings: Str {
  i           | "i I ı İ i\u{307} I\u{307} ı\u{307} İ\u{307}"
  i_acute     | "í Í i\u{301} ı\u{301} İ\u{301}"
  i_dot_below | "ị Ị ı\u{323} İ\u{323} Ị\u{307}"
  i_acute_dot | "í\u{307} Í\u{307} ı\u{301}\u{307}"
  z           | "z Z"
  z_dot       | "ż Ż z\u{307}"
  sharp_s     | "ß ẞ ss SS"
}

type Name = List<Letter> where 1 <= it.size <= 3

// Writes the name in one of its ways, which may differ at each call.
fn spell(name: Name) -> Text {
  letters = name.map(letter => Text(sim.one_of(letter.spellings.words().list())))
  "{sim.one_of(["", " "])}{letters.join("")}"
}

test "two names are one person just if they have the same letters" (listed: Name, other: Name?) {
  in_app = other else copy listed
  set_group("eng", [spell(listed), spell(listed)])
  set_accounts([spell(in_app)])
  for _ in 0..2 { _ = run_after(1h) }
  expect App.rows.map(row => row.is_enabled)
    == if in_app == listed { [true] } else { [false, true] }
}

// The first word of each line that a run logs, after the app has spelled its one user anew.
fn respelled_run(name: Name, kept_users: List<Text> = []) -> List<Text> {
  App.rows[0].user = spell(name)
  run_after(1h, kept_users: kept_users).map(line => Text(line.cut(' ').0))
}

test "every rule knows a person, however their name is spelled each time" (name: Name) {
  set_group("eng", [])
  set_group("sales", [spell(name)])
  set_accounts(["someone"])
  expect respelled_run(name) == ["held"]
  _ = dry_run_now(["sales"])
  expect respelled_run(name) == ["held"]
  expect respelled_run(name, kept_users: [spell(name)]) == ["held"]

  App.disable.answer_next(:failed(error.new(403)))
  expect respelled_run(name) == ["about", "failed"]
  expect respelled_run(name, kept_users: [spell(name)]) == ["held"] and saved_stuck().size == 1
  expect respelled_run(name) == ["about", "disabled"]

  set_group("eng", [spell(name)])
  expect respelled_run(name) == ["about", "enabled"]
}

// ## The state folder's permissions

const state_files: List<Text> = ["absences.json", "disabled.json", "stuck.json"]

fn permissions(name: Str) -> (Int, Int, Int) {
  details = file_details.metadata("state/{name}", follow: true) else panic("{name} is missing")
  (details.user, details.group, details.mode)
}

type DiskTrouble = sound | full | one_failure | failures | power_cut

test "whatever a run meets, the state's files keep their owner, group and mode" {
  // The run has an absence to end, an account to forget and a stuck change to drop.
  disable_everyone(["ann"])
  App.rows.extend(["bob", "cy"].map(user => Account { id: "id-{user}", user, is_enabled: true }))
  set_group("eng", ["di"])
  App.create.answer_next(:timed_out)
  _ = run_after(1h)
  App.rows[0].is_enabled = true
  set_group("eng", ["ann", "bob"])
  for name in state_files {
    file_details.chown("state/{name}", 1234, 5678)
    file_details.chmod("state/{name}", 0o640)
    io.sync("state/{name}")
  }

  if each(false, true) { App.rows[0].is_enabled = false }  // Then the absences are saved first.
  trouble = each(DiskTrouble.all)
  match trouble {
    :sound => {}
    :full => Fs.free_bytes = 0
    :one_failure => Fs.failing_changes = [each(0..30)]
    :failures => Fs.failing_changes = [each(0..30)] + List.filled(each(1, 30), 0)
    :power_cut => Disk.power_loss_after = each(0..30)
  }

  groups: Groups = each<List<Text>>(["eng"], ["eng", "typo"])
  _ = (if each(false, true) { dry_run_now(groups) } else { run_after(1h, groups) }) catch _ { [] }

  Fs.failing_changes = []
  Fs.free_bytes = 1 << 20
  Disk.power_loss_after = -1
  Disk.restart(0)

  // If the disk fails the very call that sets a new file's owner or mode, `io.save` goes on, and
  // leaves the file with the run's user or with mode 0600.
  var allowed: List<(Int, Int, Int)> = [(1234, 5678, 0o640)]
  if trouble is :one_failure | :failures { allowed.extend([(0, 5678, 0o640), (1234, 5678, 0o600)]) }
  if trouble is :failures { allowed.push((0, 5678, 0o600)) }

  // An unfinished save's file is hidden.
  for name in io.list_names("state") {
    if not name.starts_with(".") { expect allowed.has(permissions(name)) }
  }

  _ = run_after(1h)
  for name in state_files { expect allowed.has(permissions(name)) }
}
