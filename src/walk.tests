// Walks from `root`, through a directory in which a group that isn't listed is empty.
fn walked(root: Str, directory: [(Text, Members)]) -> Walk {
  members = Map.of_pairs(directory)
  var walk = Walk.new(root)
  while walk.next_group() is some(group) {
    walk.record(Frozen.of(members.get(group) else Members {}))
  }

  walk
}

test "a group has the people of its subgroups, and not of the groups that hold it" {
  walk = walked("eng", [
    ("staff", Members { users: ["boss"], groups: ["eng"] }),
    ("eng", Members { users: ["ann"], groups: ["web", "ops"] }),
    ("web", Members { users: ["bob", "ann"], groups: ["oncall"] }),
    ("ops", Members { groups: ["oncall", "oncall"] }),
    ("oncall", Members { users: ["cy"] }),
  ])
  expect walk.groups == ["eng", "web", "ops", "oncall"]
  expect walk.users().keys() == ["ann", "bob", "cy"]
}

test "groups that hold each other are each read once" {
  walk = walked("a", [
    ("a", Members { users: ["ann"], groups: ["a", "b"] }),
    ("b", Members { users: ["bob"], groups: ["a"] }),
  ])
  expect walk.groups == ["a", "b"]
  expect walk.users().keys() == ["ann", "bob"]
}
