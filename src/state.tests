import system { FakeDisk }
import ./ledgers { Entry }
import ./verdicts { Absence }

with Fs, Disk, FileInfo, FileControl = FakeDisk.new()

fn bob_is_absent() -> Absences {
  Map.of_pairs([("7", Absence { user: "bob", since: Moment.from_seconds(1_800_000_000) })])
}

test "absences are handed to the next run, and to no later one" {
  expect open("state").take_absences().is_empty()
  open("state").save_absences(bob_is_absent())
  expect io.read_text("state/absences.json")
    == `{"stet_version":3,"absences":{"7":{"user":"bob","since":"2027-01-15T08:00:00.000Z"}}}`

  expect open("state").take_absences() == bob_is_absent()
  Disk.restart(each(0..9))  // The power fails.
  expect open("state").take_absences().is_empty()
}

test "absences that were saved without their users count against nobody" {
  io.make_folders("state")
  io.save("state/absences.json", `{"absent_since":{"7":"2027-01-15T08:00:00.000Z"}}`)
  expect open("state").take_absences().is_empty()
}

test "absences that were dated by their run's start count against nobody" {
  io.make_folders("state")
  io.save(
    "state/absences.json",
    `{"stet_version":2,"absences":{"7":{"user":"bob","since":"2027-01-15T08:00:00.000Z"}}}`,
  )
  expect open("state").take_absences().is_empty()
}

test "an absence's date isn't rounded down as it's saved" {
  since = Moment.from_seconds(1_800_000_000) + 999us
  open("state").save_absences(Map.of_pairs([("7", Absence { user: "bob", since })]))
  expect open("state").take_absences()["7"].since == since
}

test "a damaged file is reported, and left as it is" {
  contents = each(
    "",
    "\{\}",
    `{"absent_since":{"7":"yesterday"}}`,
    `{"stet_version":2,"absences":{"7":{"since":"2027-01-15T08:00:00.000Z"}}}`,
    `{"stet_version":3,"absences":{"7":{"since":"2027-01-15T08:00:00.000Z"}}}`,
  )
  io.make_folders("state")
  io.save("state/absences.json", contents)
  expect open("state").take_absences() fails :damaged(:absences, _)
  expect io.read_text("state/absences.json") == contents
}

test "a file that can't be read isn't taken as empty" {
  io.make_folders("state/absences.json")
  expect open("state").take_absences() fails :unusable(_)
}

test "a file that is denied isn't taken as empty" {
  open("state").save_absences(bob_is_absent())
  Fs.denied.push("state/absences.json")
  expect open("state").take_absences() fails :unusable(_)
}

test "stuck changes keep their order through a power cut, and aren't erased by being read" {
  expect open("state").read_stuck().list().is_empty()
  listed: List<Change> = [:create("di"), :disable("7", "bob"), :create("cy")]
  open("state").save_stuck(Stuck.new(listed))
  Disk.restart(each(0..9))
  for _ in 0..2 { expect open("state").read_stuck().list() == listed }
}

test "the ledger lasts through a power cut, and isn't erased by being read" {
  expect open("state").read_ledger().is_empty()
  disabled_at = Moment.from_seconds(1_800_000_000)
  ledger: Ledger = Map.of_pairs([("7", Entry { user: "bob", disabled_at })])
  open("state").save_ledger(ledger)
  expect io.read_text("state/disabled.json")
    == `{"accounts":{"7":{"user":"bob","disabled_at":"2027-01-15T08:00:00.000Z"}}}`

  Disk.restart(each(0..9))
  for _ in 0..2 { expect open("state").read_ledger() == ledger }
}

test "only one run has the folder at a time" {
  first = open("state")
  expect open("state") fails :in_use
  _ = take first
  _ = open("state")
}
