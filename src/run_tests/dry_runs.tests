// Generated histories that mix dry runs with real ones.
import system { FakeDisk, FakeStdout }
import tasks
import unix { FakeProcess, Process }
import /src/app { App }
import /src/directory { Directory }
import /src/fakes { FakeApp, FakeDirectory, Moody, Reaction }
import ./harness {
  SmallLimit, Someone, Visit, dry_run_now, play, run_after, set_accounts, set_group,
}

with Directory = FakeDirectory {}, App = FakeApp {}, Process = FakeProcess.new()
with Fs, Disk, FileInfo, FileControl = FakeDisk.new(), Stdout = FakeStdout.new()

// What a dry run should log in place of this line of a real run, whose changes work or are refused.
fn as_in_dry_run(line: Str) -> Text? {
  if line.strip_prefix("about to ") is some(change) { return "would {change}" }
  if line.cut(' ').0 is "disabled" | "enabled" | "created" | "failed" { none } else { Text(line) }
}

data Rehearsal { is_hasty: Bool, is_in_eng: [Bool; 3], is_refused: [Bool; 3], limit: SmallLimit }

test "dry runs only affect a count by finding its user" (history: List<(Visit, Bool)>) {
  set_accounts(["ann", "bob", "cy"])
  var is_enabled = [true; 3], first_absent_at: [Int?; 3] = [none; 3], minutes = 0
  for (visit, is_dry_run) in history {
    expect play(visit, is_dry_run) == (visit.trouble is none)
    minutes += if visit.is_hasty { 2 } else { 60 }
    found = match visit.trouble {
      none => visit.eng + visit.ops
      some(:subgroup_down) => copy visit.eng
      else => []
    }

    for at, person in Someone.all {
      if found.has(person) { first_absent_at[at] = none }
      if is_dry_run { continue }

      if visit.trouble is not none {
        first_absent_at[at] = none
      } else if found.has(person) {
        is_enabled[at] = true
      } else {
        first = first_absent_at[at] else minutes
        first_absent_at[at] = first
        if minutes - first >= 5 { is_enabled[at] = false }
      }
    }

    expect App.rows.map(row => row.is_enabled) == is_enabled
  }
}

test "a dry run logs what the next real run does, and one that finds nobody saves nothing" (
  history: List<Rehearsal>,
) {
  set_accounts(["ann", "bob"])
  set_group("empty", [])
  for step in history {
    _ = tasks.sleep(if step.is_hasty { 2m } else { 1h })
    set_group("eng", Someone.all.filter(who => step.is_in_eng[Int(who)]).map(who => Text(who.name)))
    files = copy Fs.files
    _ = dry_run_now(["empty"])
    expect Fs.files == files

    dry_log = dry_run_now(max_disable: :count(step.limit))
    app = Moody {
      reactions: Map.of(Someone.all, who => {
        (Text(who.name), if step.is_refused[Int(who)] { Reaction.refuses } else { Reaction.works })
      }),
    }

    log = with App = app { run_after(0s, max_disable: :count(step.limit)) }
    expect dry_log == log.filter_map(line => as_in_dry_run(line))
  }
}
