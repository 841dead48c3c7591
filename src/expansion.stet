// Expands a group into the people that it contains, by asking the directory.
import error
import tasks
import ./answers { Answer, Cache }
import ./coverage { Coverage }
import ./cycles { is_round_trip, names_all }
import ./directory { Directory, Members }
import ./timing { read_clock }
import ./walk { Walk }

pub data Expansion {
  users: Set<Text>,
  cycles: List<List<Text>>,
  // Subgroups that the directory lists but doesn't have. They count as empty.
  missing_groups: List<Text>,
  // When the oldest answer that went into it expires, or any that it may have left out.
  expires: MonotonicTime,
  // The answers for the groups that it went through, and whether it met a covered group too.
  answers: Map<Text, Answer>,
  has_left_out: Bool,
}

pub type Failure = no_such_group(Text) | unreadable(Text, error.Error) | too_slow(Text)

pub Failure is Shown {
  fn text(self) -> LogLine {
    match self {
      :no_such_group(group) => "the directory has no group {group}"
      :unreadable(group, reason) => "can't read the group {group}: {reason}"
      :too_slow(group) => "the group {group} can't be expanded within the lifetime"
    }
  }
}

// Fails unless the directory answers for every subgroup. It gives up after one lifetime, when the
// result would have expired anyway, so it finishes even if the directory's answers never end.
//
// It leaves out the people, subgroups and cycles of the groups that are `covered`.
pub fn expand(root: Str, covered: Coverage, edit cache: Cache) -> Expansion {
  // It has the people of the group and of every subgroup, and expires with the oldest answer.
  claim if succeeds {
    look_up(root) returned _ and every look_up returned answer {
      result.expires <= answer.expires
        and if answer.members is some(members) {
          every user in members.users { result.users.has(user) }
        }
    }
  }

  claim if succeeds {
    every look_up returned answer {
      if answer.members is some(members) {
        every subgroup in members.groups { look_up(subgroup) returned _ }
      }
    }
  }

  // The group itself exists.
  claim if succeeds {
    any look_up(group) returned answer { group == root and answer.members is not none }
  }

  // It has nobody else.
  claim if succeeds {
    every user in result.users {
      any look_up returned answer { answer.has_user(user) }
    }
  }

  // However the answers lead from a group back to itself, one cycle names every group on the way.
  claim if succeeds {
    every path: List<Text> {
      if is_round_trip(path) and follows_answers(path) { names_all(result.cycles, path) }
    }
  }

  claim if succeeds {
    every path: List<Text> {
      if is_round_trip(path) and coverage.follows(result.answers, path) {
        names_all(result.cycles, path)
      }
    }
  }

  // It only looks up, and only fetches, groups that an answer has named.
  claim before look_up(group, _, _) {
    group == root or any look_up returned answer { answer.has_subgroup(group) }
  }

  claim before fetch(group, _) {
    group == root
      or (any fetch returned answer { answer.has_subgroup(group) })
      or any parent: Text, answer: Answer {
        (old cache).holds(parent, answer) and answer.has_subgroup(group)
      }
  }

  // It looks none up twice, so it needs no more lookups than the directory has groups.
  claim before look_up(group, _, _) { look_up(group) never called }

  // Each answer came from the directory, was in the cache for that same group, or stands in for a
  // covered one.
  claim if succeeds { uses_true_answers(covered, old cache, cache) }

  // The answers that it returns are the directory's own, and its people are theirs.
  claim if succeeds {
    every group, answer in result.answers {
      was_fetched(group, answer) or (old cache).holds(group, answer)
    }
  }

  claim if succeeds {
    every user in result.users {
      any _, answer in result.answers { answer.has_user(user) and result.expires <= answer.expires }
    }
  }

  // They have all that it fetched, and all that isn't covered.
  claim if succeeds {
    every fetch(group) returned answer { identical(result.answers.get(group), some(answer)) }
  }

  claim if succeeds {
    every _, answer in result.answers {
      result.expires <= answer.expires
        and if answer.members is some(members) {
          every user in members.users { result.users.has(user) }
        }
    }
  }

  claim if succeeds { covered.is_continued_by(result.answers) }

  tasks.limit_waits(cache.lifetime, () => {
    expand_without_limit(root, covered, edit cache) catch e {
      fail if tasks.is_canceled() { Failure.too_slow(root) } else { e }
    }
  })
}

fn expand_without_limit(root: Str, covered: Coverage, edit cache: Cache) -> Expansion {
  var walk = Walk.new(root), missing_groups = List<Text>(), expires = MonotonicTime.distant_future()
  var answers = Map<Text, Answer>(), has_left_out = false
  spec var turns = 0
  while walk.next_group() is some(group) {
    // Every turn makes a lookup, so the loop can't spin between them.
    invariant look_up never failed and look_up.calls.size == turns and turns == walk.members.size
    invariant every look_up(looked_up) returned _ {
      any at in 0..walk.members.size { walk.groups[at] == looked_up }
    }

    invariant walk.root == root
    invariant every at in 0..walk.members.size { look_up(walk.groups[at]) returned _ }
    invariant every look_up returned answer {
      expires <= answer.expires and if answer.members is some(members) { walk.members.has(members) }
    }

    invariant every members in walk.members {
      any look_up returned answer { members == (answer.members else Members {}) }
    }

    invariant every look_up(looked_up) returned answer {
      looked_up != root or answer.members is not none
    }

    invariant every look_up(parent) returned answer {
      if answer.members is some(members) {
        any at in 0..walk.members.size { walk.groups[at] == parent and walk.members[at] == members }
      }
    }

    invariant uses_true_answers(covered, old cache, cache)
    invariant every known, answer in answers {
      was_fetched(known, answer) or (old cache).holds(known, answer)
    }

    invariant every known, answer in answers {
      not covered.answers.has(known)
        and expires <= answer.expires
        and if answer.members is some(members) { walk.members.has(members) }
    }

    invariant every known, answer in answers {
      any at in 0..walk.members.size {
        walk.groups[at] == known and walk.members[at] == (answer.members else Members {})
      }
    }

    invariant every at in 0..walk.members.size {
      covered.answers.has(walk.groups[at]) or answers.has(walk.groups[at])
    }

    invariant every members in walk.members {
      every user in members.users {
        any _, answer in answers { answer.has_user(user) }
      }
    }

    invariant every fetch(fetched) returned answer { identical(answers.get(fetched), some(answer)) }

    prove not answers.has(group)
    spec turns += 1
    answer = look_up(group, covered, edit cache)
    if covered.answers.has(group) { has_left_out = true } else { answers[group] = answer }
    expires = min(expires, answer.expires)
    if answer.members is none {
      // A misspelled name would otherwise cost everyone their account.
      if group == root { fail Failure.no_such_group(root) }
      missing_groups.push(group)
    }

    walk.record(answer.members else Frozen.of(Members {}))
  }

  // The walk has read every group that it met.
  prove every group in walk.groups { look_up(group) returned _ }
  prove every members in walk.members {
    every subgroup in members.groups { walk.groups.has(subgroup) }
  }

  Expansion {
    users: walk.users(),
    cycles: walk.cycles(),
    missing_groups,
    expires,
    answers,
    has_left_out,
  }
}

fn look_up(group: Str, covered: Coverage, edit cache: Cache) -> Answer {
  // A kept answer is only used if it's still fresh, by a new reading of the clock.
  claim if succeeds and fetch never called and not covered.answers.has(group) {
    last read_clock returned now and now < result.expires
  }

  // It only has a stand-in for a covered group.
  claim if succeeds and covered.answers.has(group) {
    covered.is_stand_in(group, result) and fetch never called
  }

  // Any other answer, and all that the cache holds afterward, was either just fetched or already
  // there.
  claim if succeeds {
    (covered.answers.has(group) or was_fetched(group, result) or (old cache).holds(group, result))
      and every fetch(asked) returned answer { asked == group and identical(answer, result) }
  }

  claim if succeeds {
    cache.lifetime == (old cache).lifetime and every other: Text, answer: Answer {
      if cache.holds(other, answer) {
        was_fetched(other, answer) or (old cache).holds(other, answer)
      }
    }
  }

  covered.stand_in(group) else cache.get(group, read_clock()) else fetch(group, edit cache)
}

// Asks the directory, and keeps its answer.
fn fetch(group: Str, edit cache: Cache) -> Answer {
  // The answer is just what the directory said about this group, and a failure is never one.
  claim directory.read_members.calls.size <= 1
  claim if succeeds {
    last directory.read_members(group) returned said and match result.members {
      some(members) => said is some(found) and found == members
      none => said is none
    }
  }

  // It expires one lifetime after a reading of the clock from before the directory was asked.
  claim before read_clock { Directory.page never called }
  claim if succeeds {
    last read_clock returned asked_at and result.expires == asked_at + (old cache).lifetime
  }

  now = read_clock()
  members = directory.read_members(group) catch reason { fail Failure.unreadable(group, reason) }
  cache.keep(group, members, asked_at: now)
}

// ## Terms for the claims

// Whether each group on the path holds the next, according to an answer that was looked up.
spec fn follows_answers(path: [Text]) -> Bool {
  every i in 1..path.size {
    any look_up(group) returned answer { group == path[i - 1] and answer.has_subgroup(path[i]) }
  }
}

pub spec fn was_fetched(group: Text, answer: Answer) -> Bool {
  any fetch(asked) returned given { asked == group and identical(given, answer) }
}

// Relates the lookups and fetches so far to what the cache held before them, and holds after them.
spec fn uses_true_answers(covered: Coverage, before: Cache, after: Cache) -> Bool {
  after.lifetime == before.lifetime
    and (not any look_up(group) returned answer {
      not was_fetched(group, answer)
        and not before.holds(group, answer)
        and not covered.is_stand_in(group, answer)
    })
    and (not any fetch returned answer {
      not any look_up returned used { identical(used, answer) }
    })
    and every group: Text, answer: Answer {
      if after.holds(group, answer) { was_fetched(group, answer) or before.holds(group, answer) }
    }
}
