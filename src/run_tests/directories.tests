// Cycles, missing subgroups and subgroups that the chosen groups share.
import sim
import system { FakeDisk, FakeStdout }
import unix { FakeProcess, Process }
import /src/app { App }
import /src/directory { Directory }
import /src/expansion
import /src/fakes { FakeApp, FakeDirectory, Slow }
import /src/observation { Observation }
import /src/survey { Groups }
import /src/timing { read_clock }
import ./harness { Someone, capture_log, enabled_users, run_after, set_accounts, set_group }

with Directory = FakeDirectory {}, App = FakeApp {}, Process = FakeProcess.new()
with Fs, Disk, FileInfo, FileControl = FakeDisk.new(), Stdout = FakeStdout.new()

fn observe_now(groups: Groups) -> (Observation, List<Text>) {
  capture_log((edit log) => survey.observe(groups, 5m, edit log))
}

test "missing accounts are created, and each cycle is logged once" {
  set_group("eng", ["Ann"], ["ops", "gone"])
  set_group("ops", ["bob", "ann"], ["eng"])
  set_accounts(["ANN"])
  expect run_after(1h, ["eng", "ops"]) == [
    "cycle: eng ops",
    "missing subgroup gone: taken as empty",
    "about to create bob",
    "created bob",
  ]
  expect enabled_users() == ["ANN", "bob"]
  expect Directory.page.calls.size == 3
}

test "separate cycles and missing subgroups are all logged, whichever group leads to them" {
  set_group("eng", [], ["a", "c", "gone", "lost"])
  set_group("a", [], ["b"])
  set_group("b", [], ["e"])
  set_group("e", [], ["a"])
  set_group("c", [], ["c"])
  set_group("ops", [], ["b", "d", "lost", "retired"])
  set_group("d", [], ["ops"])
  expect run_after(1h, ["eng", "ops"]) == [
    "cycle: a b e",
    "cycle: c",
    "missing subgroup gone: taken as empty",
    "missing subgroup lost: taken as empty",
    "cycle: d ops",
    "missing subgroup retired: taken as empty",
  ]
}

// The answer for shared expires while the run waits for that of the group that is asked third.
test "a shared subgroup that expires during a run is read again for a later group" {
  set_group("eng", [], ["shared"])
  set_group("shared", ["ann"])
  set_group("ops", ["bob"], ["shared"])
  set_group("sales", ["cy"])
  (groups, asked) = each<(List<Text>, List<Text>)>(
    (["shared", "eng", "ops"], ["shared", "eng", "ops", "shared"]),
    (["shared", "eng", "sales", "ops"], ["shared", "eng", "sales", "ops", "shared"]),
  )
  (seen, _) = with Directory = Slow { delay: 2m } { observe_now(groups) }
  expect Directory.page.calls.map(call => call.args.group) == asked
  expect not seen.is_fresh(read_clock())
  expect ["ann", "bob"].all(user => read_clock() < seen.people[user].expires)
}

// ## Generated directories

type Office = north | south | west
type ChosenOffices = List<Office> where 1 <= it.size <= 4

// Each office's group holds its 50 teams, and a link puts one office in every team of another.
test "however the chosen groups share others, the work grows with the number of groups" (
  links: List<(Office, Office)>,
  chosen: ChosenOffices,
) {
  for office in Office.all {
    set_group(office.name, [], List.filled_by(50, at => Text("{office.name}{at}")))
    held = links.filter(link => link.0 == office).map(link => Text(link.1.name))
    for team in copy Directory.groups[office.name].groups { set_group(team, [team], held) }
  }

  teams = chosen.flat_map(office => copy Directory.groups[office.name].groups)
  _ = observe_now(teams)

  // The clock is read each time that a group is looked up, even in the cache.
  expect Process.read_clock.calls.size <= 4 * (Directory.page.calls.size + teams.size)
}

// ## A model that expands each group by itself

type Team = a | b | c | d | e | f | gone
type ChosenTeams = List<Team> where 1 <= it.size <= 6

fn subgroups_of(group: Str) -> List<Text> { Directory.groups.get(group)?.groups else [] }

// The group and all of its subgroups, beginning with the nearest.
fn held_by(group: Str) -> List<Text> {
  var inside: List<Text> = [group], at = 0
  while at < inside.size {
    for subgroup in subgroups_of(inside[at]) { inside.push_unique(subgroup) }
    at += 1
  }

  inside
}

fn cycle_of(group: Str) -> List<Text>? {
  if not subgroups_of(group).any(subgroup => held_by(subgroup).has(group)) { return none }
  held_by(group).filter(other => held_by(other).has(group)).sorted()
}

test "a run sees just what it would if it expanded each chosen group by itself" (
  links: List<(Team, Team)>,
  people: List<(Team, Someone)>,
  chosen: ChosenTeams,
) {
  sim.set_max_delay(0ms)  // The times below are exact.
  for team in Team.all {
    if team is :gone { continue }
    users = people.filter(pair => pair.0 == team).map(pair => Text(pair.1.name)) + [team.name]
    set_group(team.name, users, links.filter(link => link.0 == team).map(link => link.1.name))
  }

  groups: Groups = chosen.map(team => team.name)
  if chosen.has(:gone) {
    expect observe_now(groups) fails expansion.Failure.no_such_group("gone")
    return
  }

  start = read_clock()
  (seen, log) = with Directory = Slow { delay: 1s } { observe_now(groups) }

  // Each group is asked for once, a second after the one before.
  var asked = List<Text>(), lasts = Map<Text, Duration>(), lines = List<Text>()
  for group in groups {
    inside = held_by(group)
    for name in inside { asked.push_unique(name) }
    oldest = asked.find_where(name => inside.has(name)) else panic("a group holds itself")
    for name in inside {
      for user in Directory.groups.get(name)?.users else [] {
        lasts[user] = max(lasts.get(user) else 0s, 5m + 1s * oldest)
      }
    }

    for cycle in inside.filter_map(name => cycle_of(name)).sorted() {
      lines.push_unique("cycle: {cycle.join(" ")}")
    }

    if inside.has("gone") { lines.push_unique("missing subgroup gone: taken as empty") }
  }

  expect Directory.page.calls.map(call => call.args.group) == asked
  expect seen.people.map((user, person) => (user, person.expires - start))
    == lasts.map((user, time) => (user, time))
  expect seen.expires == start + 5m and log == lines
}
