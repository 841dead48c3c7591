// Expands a group into the people that it contains, by asking the directory.
import error
import tasks
import ./answers { Answer, Cache }
import ./coverage { Coverage }
import ./cycles { is_round_trip, names_all }
import ./directory { Directory, Members }
import ./timing { read_clock }
import ./walk { Walk }

pub data Expansion {
  // The groups that it went through, and whether it left out any that were covered.
  groups: List<Text>,
  has_left_out: Bool,
  // The people and the cycles of the groups that it went through.
  users: Set<Text>,
  cycles: List<List<Text>>,
  // Subgroups that the directory lists but doesn't have. They count as empty.
  missing_groups: List<Text>,
  // When the oldest answer that went into it expires, or any that it may have left out.
  expires: MonotonicTime,
}

pub type Failure = no_such_group(Text) | unreadable(Text, error.Error) | too_slow(Text)

pub Failure is Shown {
  fn text(self) -> LogLine {
    match self {
      :no_such_group(group) => "the directory has no group {group}"
      :unreadable(group, reason) => "can't read the group {group}: {reason}"
      :too_slow(group) => "the group {group} can't be expanded within the lifetime"
    }
  }
}

// Goes through the group and its subgroups, apart from those that are `covered`, and fails unless
// the directory answers for each. It gives up after one lifetime, when the result would have
// expired anyway, so it finishes even if the directory's answers never end.
pub fn expand(root: Str, covered: Coverage, edit cache: Cache) -> Expansion {
  // It only looks up, and only fetches, groups that an answer has named. It looks none up twice, so
  // it needs no more lookups than the directory has groups.
  claim before look_up(group, _) {
    group == root or any look_up returned answer { answer.has_subgroup(group) }
  }

  claim before fetch(group, _) {
    group == root
      or (any fetch returned answer { answer.has_subgroup(group) })
      or any parent: Text, answer: Answer {
        (old cache).holds(parent, answer) and answer.has_subgroup(group)
      }
  }

  claim before look_up(group, _) { look_up(group) never called }

  // Each new answer gets the lifetime that the cache came with.
  claim before fetch(_, kept) { kept.lifetime == (old cache).lifetime }

  // The cache ends up with the answers that it used, so the claims below can go by that.
  claim if succeeds { has_kept_its_answers(result.groups, old cache, cache) }

  // The group itself exists.
  claim if succeeds and covered.is_true_of(old cache) {
    cache.latest(root) is some(answer) and answer.members is not none
  }

  // It has gone through the group and every subgroup, or left it out as covered.
  claim if succeeds {
    result.accounts_for(root, covered) and result.continues(covered, cache)
  }

  // It leaves the covered groups' answers alone.
  claim if succeeds and covered.is_true_of(old cache) { covered.is_true_of(cache) }

  // It has nobody else.
  claim if succeeds {
    every user in result.users {
      any group in result.groups {
        cache.latest(group) is some(answer) and answer.has_user(user)
      }
    }
  }

  // It only expires when one of its answers does, or the coverage.
  claim if succeeds {
    not covered.groups.is_empty() and covered.expires <= result.expires
      or any group in result.groups {
        cache.latest(group) is some(answer) and answer.expires <= result.expires
      }
  }

  // However the answers lead from one of its groups back to itself, one cycle names every group on
  // the way. So no cycle is split between it and the groups that it leaves out.
  claim if succeeds and covered.is_true_of(old cache) {
    every path: List<Text> {
      if is_round_trip(path)
          and follows(cache, path)
          and path.any(group => result.groups.has(group)) {
        names_all(result.cycles, path)
      }
    }
  }

  tasks.limit_waits(cache.lifetime, () => {
    walk_from(root, covered, edit cache) catch e {
      fail if tasks.is_canceled() { Failure.too_slow(root) } else { e }
    }
  })
}

// A root that doesn't exist is a failure, since a misspelled name would otherwise cost everyone
// their account.
fn walk_from(root: Str, covered: Coverage, edit cache: Cache) -> Expansion {
  if covered.missing_groups.has(root) { fail Failure.no_such_group(root) }
  if covered.groups.has(root) { return all_left_out(covered) }

  var walk = Walk.new(root, covered.groups)
  var missing_groups = List<Text>(), expires = MonotonicTime.distant_future()
  spec var turns = 0
  while walk.next_group() is some(group) {
    // Every turn makes a lookup, so the loop can't spin between them.
    invariant look_up never failed and look_up.calls.size == turns and turns == walk.members.size
    invariant walk.root == root and identical(walk.covered, covered.groups)
    invariant has_kept_its_answers(walk.groups[..walk.members.size], old cache, cache)
    invariant every at in 0..walk.members.size {
      cache.latest(walk.groups[at]) is some(answer)
        and walk.members[at] == (answer.members else Members {})
        and expires <= answer.expires
        and (answer.members is none) == missing_groups.has(walk.groups[at])
    }

    invariant every missing in missing_groups {
      any at in 0..walk.members.size { walk.groups[at] == missing }
    }

    invariant turns == 0 and expires == MonotonicTime.distant_future()
      or any at in 0..walk.members.size {
        cache.latest(walk.groups[at]) is some(answer) and answer.expires <= expires
      }

    prove not missing_groups.has(group)
    spec turns += 1
    answer = look_up(group, edit cache)
    expires = min(expires, answer.expires)
    if answer.members is none {
      if group == root { fail Failure.no_such_group(root) }
      missing_groups.push(group)
    }

    walk.record(answer.members else Frozen.of(Members {}))
  }

  spec walked = walk
  expanded = Expansion {
    groups: walk.groups,
    has_left_out: walk.has_left_out,
    users: walk.users(),
    cycles: walk.cycles(),
    missing_groups,
    expires: if walk.has_left_out { min(expires, covered.expires) } else { expires },
  }

  prove if covered.is_true_of(old cache) { covered.is_true_of(cache) }
  prove expanded.continues(covered, cache)
  prove every path: List<Text> {
    if covered.is_true_of(cache)
        and is_round_trip(path)
        and follows(cache, path)
        and path.any(group => expanded.groups.has(group)) {
      names_all(expanded.cycles, path)
    }
  } by {
    no_cycle_is_split(path, expanded, covered, cache)
    prove every i in 1..path.size { walked.has_link(path[i - 1], path[i]) }
  }

  expanded
}

// The expansion of a group that is itself covered.
fn all_left_out(covered: Coverage) -> Expansion {
  Expansion {
    groups: [],
    has_left_out: true,
    users: Set(),
    cycles: [],
    missing_groups: [],
    expires: covered.expires,
  }
}

fn look_up(group: Str, edit cache: Cache) -> Answer {
  // A kept answer is only used if it's still fresh, by a new reading of the clock.
  claim if succeeds and fetch never called {
    (old cache).holds(group, result) and last read_clock returned now and now < result.expires
  }

  // Any other answer was just fetched, for this group.
  claim if succeeds and fetch called { was_fetched(group, result) }
  claim if succeeds {
    every fetch(asked) returned answer { asked == group and identical(answer, result) }
  }

  claim if succeeds {
    cache.holds(group, result) and cache.only_differs_in(group, old cache)
  }

  cache.get(group, read_clock()) else fetch(group, edit cache)
}

// Asks the directory, and keeps its answer.
fn fetch(group: Str, edit cache: Cache) -> Answer {
  proved require cache.latest(group) is none

  // The answer is just what the directory said about this group, and a failure is never one.
  claim directory.read_members.calls.size <= 1
  claim if succeeds {
    last directory.read_members(group) returned said and match result.members {
      some(members) => said is some(found) and found == members
      none => said is none
    }
  }

  // It expires one lifetime after a reading of the clock from before the directory was asked.
  claim before read_clock { Directory.page never called }
  claim if succeeds {
    last read_clock returned asked_at and result.expires == asked_at + (old cache).lifetime
  }

  now = read_clock()
  members = directory.read_members(group) catch reason { fail Failure.unreadable(group, reason) }
  cache.keep(group, members, asked_at: now)
}

// ## Terms for the claims

// It went through the group, or left it out as covered and expires no later than that does.
pub spec fn Expansion.accounts_for(self, group: Text, covered: Coverage) -> Bool {
  @groups.has(group) or covered.groups.has(group) and @has_left_out and @expires <= covered.expires
}

// None of its groups is covered. By the cache's answer for each, it has that group's people, and
// accounts for its subgroups.
pub spec fn Expansion.continues(self, covered: Coverage, cache: Cache) -> Bool {
  (every group in @missing_groups { @groups.has(group) }) and every group in @groups {
    not covered.groups.has(group)
      and cache.latest(group) is some(answer)
      and @has_people_of(answer)
      and (answer.members is none) == @missing_groups.has(group)
      and if answer.members is some(members) {
        every subgroup in members.groups { @accounts_for(subgroup, covered) }
      }
  }
}

// It has the answer's people, and expires no later than it does.
pub spec fn Expansion.has_people_of(self, answer: Answer) -> Bool {
  @expires <= answer.expires
    and if answer.members is some(members) {
      every user in members.users { @users.has(user) }
    }
}

// Whether each group on the path holds the next, according to the cache.
spec fn follows(cache: Cache, path: [Text]) -> Bool {
  every i in 1..path.size {
    cache.latest(path[i - 1]) is some(answer) and answer.has_subgroup(path[i])
  }
}

pub spec fn was_fetched(group: Text, answer: Answer) -> Bool {
  any fetch(asked) returned given { asked == group and identical(given, answer) }
}

// Just these groups have been looked up, and the cache now holds what each lookup gave. Each of
// those answers was fetched or already there, and nothing else has been fetched or changed.
pub spec fn has_kept_its_answers(groups: [Text], before: Cache, after: Cache) -> Bool {
  after.lifetime == before.lifetime
    and (every group in groups {
      look_up(group) returned _
        and after.latest(group) is some(answer)
        and (was_fetched(group, answer) or before.holds(group, answer))
    })
    and (every look_up(group) returned answer { groups.has(group) and after.holds(group, answer) })
    and (every fetch(group) returned answer { groups.has(group) and after.holds(group, answer) })
    and every other: Text {
      groups.has(other) or identical(after.latest(other), before.latest(other))
    }
}

// No link leads from a covered group to one that an expansion went through, so a round trip that
// passes through one of those stays among them.
proof fn no_cycle_is_split(path: [Text], expanded: Expansion, covered: Coverage, cache: Cache) {
  require covered.is_true_of(cache) and expanded.continues(covered, cache)
  require is_round_trip(path)
    and follows(cache, path)
    and path.any(group => expanded.groups.has(group))
  claim every group in path { expanded.groups.has(group) }

  cycles.round_trip_is_level(path.map(group => {
    if covered.groups.has(group) { 0 } else if expanded.groups.has(group) { 1 } else { 2 }
  }))
}

// The same as `continues`, in the form in which a run's proof needs it.
pub proof fn has_answer_for_each_subgroup(expanded: Expansion, covered: Coverage, cache: Cache) {
  require covered.is_true_of(cache) and expanded.continues(covered, cache)
  claim every group: Text, answer: Answer {
    if expanded.groups.has(group) and cache.holds(group, answer) {
      expanded.has_people_of(answer)
        and if answer.members is some(members) {
          every subgroup in members.groups { cache.latest(subgroup) is not none }
        }
    }
  }
}
