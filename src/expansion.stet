// Expands a group into the people that it contains, by asking the directory.
import error
import tasks
import ./answers { Answer, Cache }
import ./directory { Directory, Members }
import ./walk { Walk }

pub data Expansion {
  users: Set<Text>,
  cycles: List<List<Text>>,
  // Subgroups that the directory lists but doesn't have. They count as empty.
  missing_groups: List<Text>,
  // When the oldest answer that went into it expires.
  expires: MonotonicTime,
}

pub type Failure = no_such_group(Text) | unreadable(Text, error.Error) | too_slow(Text)

pub Failure is Shown {
  fn text(self) -> LogLine {
    match self {
      :no_such_group(group) => "the directory has no group {group}"
      :unreadable(group, reason) => "can't read the group {group}: {reason}"
      :too_slow(group) => "the group {group} can't be expanded within the lifetime"
    }
  }
}

// Fails unless the directory answers for every subgroup. It gives up after one lifetime, when the
// result would have expired anyway, so it finishes even if the directory's answers never end.
pub fn expand(root: Str, edit cache: Cache) -> Expansion {
  // It has the people of the group and of every subgroup, and expires with the oldest answer.
  claim if succeeds {
    look_up(root) returned _ and every look_up returned answer {
      result.expires <= answer.expires
        and if answer.members is some(members) {
          (every user in members.users { result.users.has(user) })
            and every subgroup in members.groups { look_up(subgroup) returned _ }
        }
    }
  }

  tasks.limit_waits(cache.lifetime, () => {
    expand_without_limit(root, edit cache) catch e {
      fail if tasks.is_canceled() { Failure.too_slow(root) } else { e }
    }
  })
}

fn expand_without_limit(root: Str, edit cache: Cache) -> Expansion {
  var walk = Walk.new(root), missing_groups = List<Text>(), expires = MonotonicTime.distant_future()
  while walk.next_group() is some(group) {
    invariant walk.root == root
    invariant every at in 0..walk.members.size { look_up(walk.groups[at]) returned _ }
    invariant every look_up returned answer {
      expires <= answer.expires and if answer.members is some(members) { walk.members.has(members) }
    }

    answer = look_up(group, edit cache)
    expires = min(expires, answer.expires)
    if answer.members is none {
      // A misspelled name would otherwise cost everyone their account.
      if group == root { fail Failure.no_such_group(root) }
      missing_groups.push(group)
    }

    walk.record(answer.members else Frozen.of(Members {}))
  }

  Expansion { users: walk.users(), cycles: walk.cycles(), missing_groups, expires }
}

fn look_up(group: Str, edit cache: Cache) -> Answer {
  now = Clock.monotonic()
  if cache.get(group, now) is some(kept) { return kept }

  match Directory.members(group) {
    :found(members) => cache.keep(group, members, asked_at: now)
    :missing => cache.keep(group, none, asked_at: now)
    :failed(reason) => fail Failure.unreadable(group, reason)
    :timed_out | :canceled | :malformed => {
      fail Failure.unreadable(group, error.other("there was no answer"))
    }
  }
}
