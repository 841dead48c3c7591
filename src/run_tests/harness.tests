// What the tests in this folder share. They call a real run or a dry run directly, with fakes in
// place of the servers, the disk and the log. Each file has the same `with` lines as this one.
import error
import system { FakeDisk, FakeStdout }
import tasks
import unix { FakeProcess, Process }
import /src/app { Account, App }
import /src/changes { Change }
import /src/directory { Directory, Members, Page }
import /src/dry_run
import /src/fakes { FakeApp, FakeDirectory }
import /src/quotas
import /src/real_run
import /src/run_log { RunLog }
import /src/state
import /src/survey { Groups }
import /src/verdicts { Policy }

with Directory = FakeDirectory {}, App = FakeApp {}, Process = FakeProcess.new()
with Fs, Disk, FileInfo, FileControl = FakeDisk.new(), Stdout = FakeStdout.new()

// ## The fakes

pub fn set_group(group: Str, users: List<Text>, groups: List<Text> = []) {
  Directory.groups[group] = Members { users, groups }
}

pub fn set_accounts(users: [Str]) {
  App.rows = users.map(user => Account { id: "id-{user}", user, is_enabled: true })
}

pub fn enabled_users() -> List<Text> { App.rows.filter(row => row.is_enabled).map(row => row.user) }

pub fn lose_log_after(lines: Size) {
  for _ in 0..lines { Stdout.write_unbuffered.answer_next(:done) }
  Stdout.write_unbuffered.answer_next(:failed(:full))
}

// The machine goes to sleep for this long just after each of the directory's answers.
pub data Dozing { time: Duration }

pub Dozing is Directory {
  fn page(self, group: Str, cursor: Text?) -> Directory.page {
    answer = Directory.page(group, cursor)
    Process.time_asleep += @time
    answer
  }
}

// ## Making a run

// Starts a log for `work`, and returns its result with the lines that it added.
pub fn capture_log<R: Owned, E>(work: fn(edit RunLog) -> R fails E) -> (R, List<Text>) {
  var log = RunLog.start(Clock.now())
  logged = Stdout.out.size
  outcome = work(edit log)
  (outcome, Stdout.out[logged..].utf8_lossy().lines().map(line => Text(line)))
}

// Waits, makes a real run, and returns its log.
pub fn run_after(
  wait: Duration,
  groups: Groups = ["eng"],
  lifetime: Duration = 5m,
  max_disable: quotas.Limit? = none,
  kept_users: List<Text> = [],
) -> List<Text> {
  _ = tasks.sleep(wait)
  policy = Policy { lifetime, max_disable, kept_users }
  capture_log((edit log) => real_run.run(groups, policy, "state", edit log)).1
}

// Makes a dry run at once, and returns its log.
pub fn dry_run_now(groups: Groups = ["eng"], max_disable: quotas.Limit? = none) -> List<Text> {
  policy = Policy { lifetime: 5m, max_disable }
  capture_log((edit log) => dry_run.run(groups, policy, "state", edit log)).1
}

pub fn disable_everyone(users: [Str]) {
  set_group("eng", [])
  set_accounts(users)
  for _ in 0..2 { _ = run_after(1h) }
}

// ## What a run leaves

// The changes that a run announced, such as "disable bob".
pub fn announced(log: [Text]) -> List<Text> {
  log.filter_map(line => line.strip_prefix("about to ").map(change => Text(change)))
}

pub fn saved_stuck() -> List<Change> { state.open("state").read_stuck().list() }

pub fn saved_ledger() -> List<Text> { state.open("state").read_ledger().keys().sorted() }

// ## Generated histories

pub type Someone = ann | bob | cy
pub type Trouble = directory_down | subgroup_down | app_down
pub type SmallLimit = Int where 0 <= it <= 3

// What one run meets. The groups eng and ops hold each other.
pub data Visit { is_hasty: Bool, eng: List<Someone>, ops: List<Someone>, trouble: Trouble? }

// Returns whether the run succeeded.
pub fn play(visit: Visit, is_dry_run: Bool = false) -> Bool {
  set_group("eng", visit.eng.map(person => person.name), ["ops"])
  set_group("ops", visit.ops.map(person => person.name), ["eng"])
  match visit.trouble {
    none => {}
    some(:directory_down) => Directory.page.answer_next(:timed_out)
    some(:subgroup_down) => {
      Directory.page.answer_next(:found(Page { members: Directory.groups["eng"] }))
      Directory.page.answer_next(:failed(error.other("down"), []))
    }
    some(:app_down) => App.accounts.answer_next(:malformed)
  }

  _ = tasks.sleep(if visit.is_hasty { 2m } else { 1h })
  _ = (if is_dry_run { dry_run_now() } else { run_after(0s) }) catch _ { return false }
  true
}
