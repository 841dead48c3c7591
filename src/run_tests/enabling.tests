// Which accounts are the program's to enable.
import error
import sim
import system { FakeDisk, FakeStdout }
import unix { FakeProcess, Process }
import /src/app { Account, App }
import /src/directory { Directory }
import /src/expansion
import /src/fakes { FakeApp, FakeDirectory, Moody, Reaction, Slow }
import /src/opening
import /src/run_log
import /src/saving
import /src/state
import ./harness {
  Someone, announced, disable_everyone, enabled_users, lose_log_after, run_after, saved_ledger,
  saved_stuck, set_accounts, set_group,
}

with Directory = FakeDirectory {}, App = FakeApp {}, Process = FakeProcess.new()
with Fs, Disk, FileInfo, FileControl = FakeDisk.new(), Stdout = FakeStdout.new()

test "only a disabling that the app confirms is remembered, with the time of that" {
  sim.set_max_delay(0ms)  // The times below are exact.
  set_group("eng", [])
  set_accounts(["ann", "bob"])
  _ = run_after(1h)
  App.disable.answer_next(each(:timed_out, :malformed, :failed(error.new(403))))
  start = Clock.now()
  _ = with App = Slow { delay: 1m } { run_after(1h) }
  expect saved_ledger() == ["id-bob"]
  entry = state.open("state").read_ledger()["id-bob"]
  expect entry.user == "bob" and (entry.disabled_at - (start + 62m)).abs() < 1ms
}

test "an account is forgotten once it's listed as changed, even if the directory is down" {
  disable_everyone(["ann", "bob", "cy", "di", "ed"])
  App.rows[0].is_enabled = true
  App.rows[1].user = "rob"
  App.rows[2].user = " CY"
  _ = App.rows.remove(3)
  expect run_after(1h, ["typo"]) fails expansion.Failure.no_such_group("typo")
  expect saved_ledger() == ["id-cy", "id-ed"]
}

test "an account isn't forgotten for its age, or by a run that can't list the accounts" {
  disable_everyone(["bob"])
  App.accounts.answer_next(:timed_out)
  expect run_after(1h) fails opening.AccountsUnreadable { .. }
  _ = run_after(10_000h)
  expect saved_ledger() == ["id-bob"]
}

test "a run that loses its log still remembers what it disabled" {
  set_group("eng", [])
  set_accounts(["ann", "bob"])
  _ = run_after(1h)
  lose_log_after(lines: 2)
  expect run_after(1h) fails run_log.Lost {}
  expect enabled_users() == ["bob"] and saved_ledger() == ["id-ann"]
}

test "enablings come after disablings and before creations, in the app's order" {
  disable_everyone(["ann", "bob"])
  App.rows.push(Account { id: "id-cy", user: "cy", is_enabled: true })
  _ = run_after(1h)
  set_group("eng", ["di", "BOB", "ann"])
  expect announced(run_after(1h)) == ["disable cy", "enable ann", "enable bob", "create di"]
  expect saved_ledger() == ["id-cy"]
}

test "an enabling only gets the time that its own expansion has left" {
  disable_everyone(["ann", "bob", "cy", "di"])
  set_group("eng", ["ann"])
  set_group("ops", ["bob", "cy", "di"])
  log = with Directory = Slow { delay: 3m }, App = Slow { delay: 90s } {
    run_after(1h, ["eng", "ops"])
  }

  expect log == [
    "held back ann: the directory's answers expired first",
    "about to enable bob",
    "enabled bob",
    "about to enable cy",
    "tried to enable cy, but the app didn't confirm it: there was no answer",
    "held back di: the directory's answers expired first",
  ]
  expect saved_ledger() == ["id-ann", "id-cy", "id-di"]
  expect saved_stuck() == [:enable("id-cy", "cy")]
}

test "an enabling stays stuck while it's too old, but not once its user has left again" {
  disable_everyone(["bob"])
  set_group("eng", ["bob"])
  App.enable.answer_next(:timed_out)
  _ = run_after(1h)
  _ = run_after(200h)
  expect saved_stuck() == [:enable("id-bob", "bob")]

  set_group("eng", [])
  _ = run_after(1h)
  expect saved_stuck().is_empty() and saved_ledger() == ["id-bob"]
}

test "a disabling's age is taken when the run begins to ask the directory" {
  disable_everyone(["bob"])
  set_group("eng", ["bob"])
  (wait, enabled) = each<(Duration, List<Text>)>((168h - 1m, ["bob"]), (168h, []))
  _ = with Directory = Slow { delay: 3m } { run_after(wait) }
  expect enabled_users() == enabled
}

test "a run that loses its log only forgets the accounts that it has enabled" {
  disable_everyone(["ann", "bob", "cy"])
  set_group("eng", ["ann", "bob"])
  (lines, left) = each<(Size, List<Text>)>(
    (1, ["id-ann", "id-bob", "id-cy"]),
    (2, ["id-bob", "id-cy"]),
    (4, ["id-cy"]),
  )
  lose_log_after(lines)
  expect run_after(1h) fails run_log.Lost {}
  expect saved_ledger() == left
}

test "a full disk that leaves the ledger as it was is like any other failure of the state" {
  disable_everyone(["bob"])
  folder = state.open("state")
  ledger = folder.read_ledger()
  Fs.free_bytes = 0
  expect saving.set_aside(folder, ledger, to_enable: ledger) fails state.Failure.unusable(_)
  expect folder.read_ledger() == ledger
}

test "whichever writes fail, a run only forgets an account if it says that it couldn't save" {
  disable_everyone(["ann", "bob", "cy"])
  set_group("eng", ["ann", "bob"])
  App.enable.answer_next(:failed(error.new(403)))
  Fs.failing_changes = [each(0..30)] + List.filled(each(0, 1, 30), 0)
  is_said = {
    _ = run_after(1h)
    false
  } catch e {
    e is saving.NotSaved(:ledger(_) | :both(_))
  }

  Fs.failing_changes = []
  disabled = App.rows.filter(row => not row.is_enabled).map(row => row.id)
  if is_said {
    expect saved_ledger().has("id-cy") and saved_ledger().all(id => disabled.has(id))
  } else {
    expect saved_ledger() == disabled
  }
}

// ## Generated histories

// What an administrator does to the app's one account before a run.
type Meddling = enable | disable | rename(Someone)

data Day {
  is_after_four_days: Bool,
  meddling: Meddling?,
  is_in_eng: [Bool; 3],
  is_directory_down: Bool,
  is_refused: Bool,
}

test "an account is enabled just when a plain model says that it's the program's to enable" (
  history: List<Day>,
) {
  disable_everyone(["ann"])
  var hours = 0, disabled: (Text, Int)? = ("ann", 0)
  for day in history {
    match day.meddling {
      none => {}
      some(:enable) => App.rows[0].is_enabled = true
      some(:disable) => App.rows[0].is_enabled = false
      some(:rename(user)) => App.rows[0].user = user.name
    }

    before = copy App.rows[0]
    if before.is_enabled or disabled is some((user, _)) and user != before.user { disabled = none }

    eng = Someone.all.filter(who => day.is_in_eng[Int(who)]).map(who => Text(who.name))
    set_group("eng", eng)
    wait = if day.is_after_four_days { 96 } else { 1 }
    hours += wait
    reaction: Reaction = if day.is_refused { :refuses } else { :works }
    app = Moody { reactions: Map.of(Someone.all, who => (Text(who.name), reaction)) }
    log = with App = app {
      run_after(1h * wait, [if day.is_directory_down { "typo" } else { "eng" }]) catch _ { [] }
    }

    is_due = not day.is_directory_down
      and disabled is some((user, at))
      and eng.has(user)
      and hours - at < 7 * 24
    expect log.has("about to enable {before.user}") == is_due
    if not before.is_enabled {
      expect App.rows[0].is_enabled == (is_due and not day.is_refused)
    }

    if App.rows[0].is_enabled { disabled = none }
    if before.is_enabled and not App.rows[0].is_enabled { disabled = (before.user, hours) }
    App.rows.truncate(1)  // A new account would have the user that this one is given next.
  }
}
