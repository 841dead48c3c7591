// Keeps track of a walk through nested groups. It says which group to read next, and is told what
// that group holds, so it needs no ports.
import ./cycles { Link, is_round_trip, names_all }
import ./directory { Members }

pub type Walk {
  pub readonly root: Text,
  // The subgroups that it doesn't enter, and whether it has come to any.
  pub readonly covered: read Set<Text>,
  pub readonly has_left_out: Bool,
  // Each group that has been met, in the order in which they are read.
  pub readonly groups: List<Text>,
  // The members of the groups that have been read, which are the first ones in `groups`.
  pub readonly members: List<Frozen<Members>>,
  met: Set<Text>,
}
  claim @members.size <= @groups.size and @groups.size > 0 and @groups[0] == @root
  claim every group: Text { @met.has(group) == @groups.has(group) }
  // No group is read twice, so a cycle can't keep the walk going.
  claim every i in 0..@groups.size {
    every j in 0..i { @groups[i] != @groups[j] }
  }
  // It leaves out the subgroups that are covered, and no others.
  claim every answer in @members {
    every subgroup in answer.groups {
      @met.has(subgroup) or @covered.has(subgroup) and @has_left_out
    }
  }
  claim every i in 1..@groups.size { not @covered.has(@groups[i]) }
  claim if @has_left_out { not @covered.is_empty() }
  // No group is read unless an earlier one holds it.
  claim every i in 1..@groups.size {
    any parent in 0..min(i, @members.size) { @members[parent].groups.has(@groups[i]) }
  }

pub fn Walk.new(root: Str, covered: Set<Text>) -> Walk {
  Walk {
    root,
    covered,
    has_left_out: false,
    groups: [root],
    members: [],
    met: Set.of([Text(root)]),
  }
}

// Returns the group to read next, or none if every group that was met has been read.
pub fn Walk.next_group(self) -> Text? {
  claim terminates
  claim (result is none) == (@members.size == @groups.size)

  @groups.get(@members.size)
}

// Records the members of the group that `next_group` returned.
pub fn Walk.record(edit self, take members: Frozen<Members>) {
  require @members.size < @groups.size
  claim terminates
  claim @root == old @root and @members == old @members + [old members]
  claim @groups.size >= (old @groups).size
    and every at in 0..(old @groups).size { @groups[at] == (old @groups)[at] }

  for at, subgroup in members.groups {
    invariant if old @has_left_out { @has_left_out }
    invariant every group in old @met { @met.has(group) }
    invariant every done in members.groups[..at] {
      @met.has(done) or @covered.has(done) and @has_left_out
    }

    if @met.has(subgroup) { continue }
    if @covered.has(subgroup) {
      @has_left_out = true
    } else {
      _ = @met.add(subgroup)
      @groups.push(subgroup)
    }
  }

  @members.push(members)
}

// Returns everyone in the groups that have been read.
pub fn Walk.users(self) -> Set<Text> {
  claim terminates
  claim every user: Text {
    result.has(user) == @members.any(answer => answer.users.has(user))
  }

  var users = Set<Text>()
  for answer in @members { users.extend(answer.users) }
  users
}

// Whether the group has been read, and the subgroup is directly in it.
pub spec fn Walk.has_link(self, group: Text, subgroup: Text) -> Bool {
  any at in 0..@members.size { @groups[at] == group and @members[at].groups.has(subgroup) }
}

// Returns each set of groups that hold each other, as `cycles.find` does.
pub fn Walk.cycles(self) -> List<List<Text>> {
  claim terminates
  claim every path: List<Text> {
    if is_round_trip(path) and (every i in 1..path.size { @has_link(path[i - 1], path[i]) }) {
      names_all(result, path)
    }
  }

  var links = List<Link>()
  for at, answer in @members {
    invariant every done in 0..at {
      every subgroup in @members[done].groups { cycles.has_link(links, @groups[done], subgroup) }
    }

    for subgroup in answer.groups { links.push(Link { group: @groups[at], subgroup }) }
  }

  cycles.find(links)
}
