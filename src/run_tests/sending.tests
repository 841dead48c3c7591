// How changes are sent and logged, and what becomes of them when the time or the log runs out.
import sim
import system { FakeDisk, FakeStdout }
import tasks
import unix { FakeProcess, Process }
import /src/app { Account, App }
import /src/directory { Directory }
import /src/fakes { FakeApp, FakeDirectory, Slow }
import /src/real_run
import /src/run_log { RunLog }
import /src/verdicts { Policy }
import ./harness {
  Dozing, capture_log, disable_everyone, enabled_users, lose_log_after, run_after, saved_stuck,
  set_accounts, set_group,
}

with Directory = FakeDirectory {}, App = FakeApp {}, Process = FakeProcess.new()
with Fs, Disk, FileInfo, FileControl = FakeDisk.new(), Stdout = FakeStdout.new()

// The machine goes to sleep for a lifetime while a change's "about to" line is being written.
data DozingLog {}

DozingLog is Stdout {
  forward write, flush

  fn write_unbuffered(self, line: [u8], more_ms: Int) -> Stdout.write_unbuffered {
    if line.starts_with("about to ") { Process.time_asleep += 5m }
    Stdout.write_unbuffered(line, more_ms)
  }
}

// Makes the next hour's run with such a log, and a limit of one disabling.
fn run_dozing() -> (RunLog, List<Text>) {
  _ = tasks.sleep(1h)
  policy = Policy { lifetime: 5m, max_disable: :count(1) }
  capture_log((edit log) => {
    with Stdout = DozingLog {} { real_run.run(["eng"], policy, "state", edit log) }
    copy log
  })
}

test "an account is created with the directory's spelling" {
  set_group("eng", ["Émile"])
  _ = run_after(1h)
  expect enabled_users() == ["Émile"]
}

test "changes stop when the answers expire, and the next run makes the rest" {
  set_group("eng", [])
  set_accounts(["ann", "bob", "cy"])
  _ = run_after(1h)
  set_group("eng", ["di"])
  log = with App = Slow { delay: 3m } { run_after(1h) }
  expect log == [
    "about to disable ann",
    "disabled ann",
    "about to disable bob",
    "tried to disable bob, but the app didn't confirm it: there was no answer",
    "held back cy: the directory's answers expired first",
    "held back di: the directory's answers expired first",
  ]
  expect run_after(1h) == [
    "about to disable cy",
    "disabled cy",
    "about to create di",
    "created di",
    "about to disable bob",
    "disabled bob",
  ]
}

test "a creation only gets the time that its expansion has left" {
  sim.set_max_delay(0ms)  // The times below are exact.
  set_group("eng", ["ann", "bob", "cy"])
  start = Clock.monotonic()
  log = with App = Slow { delay: 3m } { run_after(0s) }
  expect log == [
    "about to create ann",
    "created ann",
    "about to create bob",
    "tried to create bob, but the app didn't confirm it: there was no answer",
    "held back cy: the directory's answers expired first",
  ]
  expect Clock.monotonic() == start + 5m
}

test "answers expire while the machine is asleep" {
  set_group("eng", [])
  set_accounts(["ann"])
  _ = run_after(1h)
  set_group("eng", ["bob"])
  log = with Directory = Dozing { time: 72h } { run_after(1h) }
  expect log == [
    "held back ann: the directory's answers expired first",
    "held back bob: the directory's answers expired first",
  ]
}

test "a change that fails doesn't stop the others, and the next run tries it again" {
  set_group("eng", [])
  set_accounts(["ann", "bob"])
  _ = run_after(1h)
  App.disable.answer_next(:timed_out)
  expect run_after(1h) == [
    "about to disable ann",
    "tried to disable ann, but the app didn't confirm it: there was no answer",
    "about to disable bob",
    "disabled bob",
  ]
  expect run_after(1h) == ["about to disable ann", "disabled ann"]
}

test "no change is made once the log can't be written" {
  set_group("eng", ["ann"])
  lose_log_after(lines: each(0, 1))  // The first line may still fit.
  expect run_after(1h) fails run_log.Lost {}
  expect App.create never called
}

test "a change whose answers expire while it's being logged isn't sent, and isn't stuck" {
  disable_everyone(["ann"])
  App.rows.push(Account { id: "id-bob", user: "bob", is_enabled: true })
  _ = run_after(1h)
  (eng, action, user) = each<(List<Text>, Text, Text)>(
    ([], "disable", "bob"),
    (["ann", "bob"], "enable", "ann"),
    (["bob", "cy"], "create", "cy"),
  )
  set_group("eng", eng)
  (log, lines) = run_dozing()
  expect log.unfinished == 1
  expect lines.last_items(2)
    == ["about to {action} {user}", "held back {user}: the directory's answers expired first"]
  expect saved_stuck().is_empty()
  expect App.disable.calls.size == 1 and App.enable never called and App.create never called
}

test "a disabling that expires while it's being logged doesn't put the next over the limit" {
  set_group("eng", [])
  set_accounts(["ann", "bob"])
  _ = run_after(1h)
  for _ in 0..2 { App.disable.answer_next(:timed_out) }
  _ = run_after(1h)  // Both are now stuck, so they don't count as due.

  (log, _) = run_dozing()
  expect log.unfinished == 2 and log.over_limit == 0
}

test "a name can't forge a line of the log" {
  set_group("eng", ["eve\ndisabled ann"])
  expect run_after(1h) == [`about to create "eve\x0adisabled ann"`, `created "eve\x0adisabled ann"`]
}
