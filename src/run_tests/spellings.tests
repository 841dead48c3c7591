// Generated spellings of one person's name.
import error
import sim
import system { FakeDisk, FakeStdout }
import unix { FakeProcess, Process }
import /src/app { App }
import /src/directory { Directory }
import /src/fakes { FakeApp, FakeDirectory }
import ./harness { dry_run_now, run_after, saved_stuck, set_accounts, set_group }

with Directory = FakeDirectory {}, App = FakeApp {}, Process = FakeProcess.new()
with Fs, Disk, FileInfo, FileControl = FakeDisk.new(), Stdout = FakeStdout.new()

// Each row has the ways to write one letter, and no two rows are the same letter.
table Letter  | spellings: Str {
  i           | "i I ı İ i\u{307} I\u{307} ı\u{307} İ\u{307}"
  i_acute     | "í Í i\u{301} ı\u{301} İ\u{301}"
  i_dot_below | "ị Ị ı\u{323} İ\u{323} Ị\u{307}"
  i_acute_dot | "í\u{307} Í\u{307} ı\u{301}\u{307}"
  z           | "z Z"
  z_dot       | "ż Ż z\u{307}"
  sharp_s     | "ß ẞ ss SS"
}

type Name = List<Letter> where 1 <= it.size <= 3

// Writes the name in one of its ways, which may differ at each call.
fn spell(name: Name) -> Text {
  letters = name.map(letter => Text(sim.one_of(letter.spellings.words().list())))
  "{sim.one_of(["", " "])}{letters.join("")}"
}

// The first word of each line that a run logs, after the app has spelled its one user anew.
fn respelled_run(name: Name, kept_users: List<Text> = []) -> List<Text> {
  App.rows[0].user = spell(name)
  run_after(1h, kept_users: kept_users).map(line => Text(line.cut(' ').0))
}

test "two names are one person just if they have the same letters" (listed: Name, other: Name?) {
  in_app = other else copy listed
  set_group("eng", [spell(listed), spell(listed)])
  set_accounts([spell(in_app)])
  for _ in 0..2 { _ = run_after(1h) }
  expect App.rows.map(row => row.is_enabled)
    == if in_app == listed { [true] } else { [false, true] }
}

test "every rule knows a person, however their name is spelled each time" (name: Name) {
  set_group("eng", [])
  set_group("sales", [spell(name)])
  set_accounts(["someone"])
  expect respelled_run(name) == ["held"]
  _ = dry_run_now(["sales"])
  expect respelled_run(name) == ["held"]
  expect respelled_run(name, kept_users: [spell(name)]) == ["held"]

  App.disable.answer_next(:failed(error.new(403)))
  expect respelled_run(name) == ["about", "failed"]
  expect respelled_run(name, kept_users: [spell(name)]) == ["held"] and saved_stuck().size == 1
  expect respelled_run(name) == ["about", "disabled"]

  set_group("eng", [spell(name)])
  expect respelled_run(name) == ["about", "enabled"]
}
