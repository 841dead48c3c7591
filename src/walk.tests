const no_groups: Set<Text> = Set()

// Walks from `root`, through a directory in which a group that isn't listed is empty.
fn walked(root: Str, directory: [(Text, Members)], covered: Set<Text> = no_groups) -> Walk {
  members = Map.of_pairs(directory)
  var walk = Walk.new(root, covered)
  while walk.next_group() is some(group) {
    walk.record(Frozen.of(members.get(group) else Members {}))
  }

  walk
}

test "a group has the people of its subgroups, and not of the groups that hold it" {
  walk = walked("eng", [
    ("staff", Members { users: ["boss"], groups: ["eng"] }),
    ("eng", Members { users: ["ann"], groups: ["web", "ops"] }),
    ("web", Members { users: ["bob", "ann"], groups: ["oncall"] }),
    ("ops", Members { groups: ["oncall", "oncall"] }),
    ("oncall", Members { users: ["cy"] }),
  ])
  expect walk.groups == ["eng", "web", "ops", "oncall"]
  expect walk.users().keys() == ["ann", "bob", "cy"]
}

test "a covered subgroup isn't read, and the walk says whether it came to one" {
  directory: List<(Text, Members)> = [
    ("eng", Members { users: ["ann"], groups: ["web", "ops"] }),
    ("web", Members { users: ["bob"] }),
    ("ops", Members { users: ["cy"] }),
  ]
  (covered, groups) =
    each<(Text, List<Text>)>(("web", ["eng", "ops"]), ("hr", ["eng", "web", "ops"]))
  covered_groups = Set.of([covered])
  walk = walked("eng", directory, covered_groups)
  expect walk.groups == groups and walk.has_left_out == (covered == "web")
}

test "groups that hold each other are each read once" {
  walk = walked("a", [
    ("a", Members { users: ["ann"], groups: ["a", "b"] }),
    ("b", Members { users: ["bob"], groups: ["a"] }),
  ])
  expect walk.groups == ["a", "b"]
  expect walk.users().keys() == ["ann", "bob"]
}

test "a cycle has all of its groups, and none that only lead in or out" {
  walk = walked("top", [
    ("top", Members { groups: ["c", "self"] }),
    ("c", Members { groups: ["a", "side"] }),
    ("a", Members { groups: ["c", "leaf"] }),
    ("side", Members { groups: ["a"] }),
    ("self", Members { groups: ["self", "leaf"] }),
  ])
  expect walk.cycles() == [["a", "c", "side"], ["self"]]
}

test "a cycle of 20,000 groups is found whole" {
  size = 20_000
  ring = List.filled_by(size, i => (Text("g{i}"), Members { groups: ["g{(i + 1) % size}"] }))
  expect walked("g0", ring).cycles().map(cycle => cycle.size) == [size]
}

// Returns whether each group holds each other one at any depth, by Warshall's algorithm.
fn at_any_depth(take holds: List<List<Bool>>) -> List<List<Bool>> {
  for via in 0..holds.size {
    for from in 0..holds.size {
      for to in 0..holds.size {
        if holds[from][via] and holds[via][to] { holds[from][to] = true }
      }
    }
  }

  holds
}

// Bit `from * size + to` of `links` says whether group `from` holds group `to`.
fn check_against_model(size: Size, links: Int) {
  all = List.filled_by(size, i => i)
  holds = all.map(from => all.map(to => ((links >> (from * size + to)) & 1) == 1))
  walk = walked(
    "g0",
    all.map(
      from => (
        Text("g{from}"),
        Members {
          users: ["u{from}"],
          groups: all.filter(to => holds[from][to]).map(to => Text("g{to}")),
        },
      )
    ),
  )

  leads = at_any_depth(holds)
  inside = all.filter(i => i == 0 or leads[0][i])
  var cycles = List<List<Text>>()
  for i in inside {
    cycle = all.filter(j => leads[i][j] and leads[j][i]).map(j => Text("g{j}"))
    if not cycle.is_empty() { cycles.push_unique(cycle) }
  }

  expect walk.users() == Set.of(inside.map(i => Text("u{i}")))
  expect walk.cycles() == cycles
}

test "every directory of four groups agrees with a plain model" {
  set_time_limit(120s)
  for links in 0..(1 << 16) { check_against_model(4, links) }
}

test "directories of seven groups agree with a plain model" (links: List<(u8, u8)>) {
  var bits = 0
  for (from, to) in links { bits |= 1 << (Int(from) % 7 * 7 + Int(to) % 7) }
  check_against_model(7, bits)
}
